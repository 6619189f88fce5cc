import cli
import io
import random
import system
import ./draws { Draw }
import ./folder { Folder }
import ./history { Year }
import ./reports

// Draws secret gift assignments for a family. FOLDER holds people.csv, whose columns are name,
// household, country, ships_abroad (yes or no) and, if you like, spend_min and spend_max. It may
// also hold history.csv, whose columns are year, giver and recipient.
type Command =
  | draw(folder: cli.File, year: Year, DrawOptions)  // draw a year, and write a note for each giver
  | mend(folder: cli.File)  // follow changes to people.csv, moving as few givers as it can
  | bought(folder: cli.File, names: Names, BoughtOptions)  // record who has bought their present
  | status(folder: cli.File)  // show the summary of the latest draw

data DrawOptions {
  currency: Text?,  // what the spending ranges are in, such as EUR
}

data BoughtOptions {
  undo: Bool,  // record that they haven't after all
}

type Names = List<Text> where it.size > 0

Command is cli.Cli
DrawOptions is cli.Cli { currency as "--currency NAME" }

// Nobody can be sent a note from a draw that wasn't saved.
claim before Folder.write_notes(_, written) { Folder.save(_, written) returned _ }

// Nothing is written in any other way, so the claims about these calls cover the whole program.
claim never uses Folder.save except [run]

claim never uses files except [
  files.read,
  folder.open,
  Folder.save,
  Folder.write_notes,
  Folder.remove_notes,
]

// Each holds the words for the organizer.
type Failure = no_draw(Text) | refused(Text)

fn new_rng() -> random.Rng { random.new(Random.bytes(8).load_le64(0)) }

fn latest_draw(home: Folder) -> Draw {
  home.latest_draw() else fail Failure.refused("nothing has been drawn in this folder yet")
}

// Running this twice never draws twice, since the first notes may have been sent.
fn draw_year(home: Folder, year: Year, currency: Text?) -> Text {
  people = home.people()
  if home.latest_draw() is some(latest) and latest.year >= year {
    if latest.year != year or latest.people != people or latest.currency != currency {
      fail Failure.refused(
        "{latest.year} is already drawn; use mend, or delete the folder {latest.year} to start over"
      )
    }

    proof draws.honors_itself(latest)
    return "{year} is already drawn, and stays as it is.\n{publish(home, latest)}"
  }

  past = home.past(year)
  var rng = new_rng()
  drawn = draws.draw(year, currency, people, past, edit rng) catch e {
    fail Failure.no_draw(reports.no_draw(e, people))
  }

  reports.absent(history.absent(past, people)) + publish(home, drawn)
}

fn mend(home: Folder) -> Text {
  was = latest_draw(home)
  people = home.people()
  if not was.needs_mending(people) {
    proof draws.honors_itself(was)
    return "There is nothing to mend.\n{publish(home, was)}"
  }

  past = home.past(was.year)
  var rng = new_rng()
  now = was.mended(people, past, edit rng) catch e {
    fail Failure.no_draw("{reports.no_draw(e, people)}Edition {was.edition} still stands.")
  }

  home.remove_notes(was)
  reports.absent(history.absent(past, people))
    + reports.changes(was.people, people)
    + publish(home, now)
}

fn record_purchases(home: Folder, names: [Text], has_bought: Bool) -> Text {
  was = latest_draw(home)
  now = was.with_purchases(names, has_bought) catch e {
    fail Failure.refused("nobody called {e.name} is in the {was.year} draw")
  }

  home.save(now)
  reports.buyers(now)
}

// Saves the draw, writes its notes and returns what to tell the organizer.
fn publish(home: Folder, draw: Draw) -> Text {
  {
    home.save(draw)
    home.write_notes(draw)
  } catch e {
    fail Failure.refused("{e.unquoted()}; run this again before you send any notes")
  }

  "{reports.summary(draw)}Send everyone their own note from {draw.year}/notes, unopened.\n"
}

spec fn undone_by(command: Command) -> [Text] {
  if command is :bought(_, names, options) and options.undo { names } else { [] }
}

fn run(command: Command) -> Text {
  // Whatever a command saves either begins a new year, or honors the purchases in the draw that it
  // read. Only `bought --undo` takes one back.
  claim before Folder.save(_, now) {
    last Folder.latest_draw returned latest
      and if latest is some(was) {
        was.year < now.year or was.is_honored_by(now, undone_by(command))
      }
  }

  match command {
    :draw(path, year, options) => draw_year(folder.open(path.path()), year, options.currency)
    :mend(path) => mend(folder.open(path.path()))
    :bought(path, names, options) =>
      record_purchases(folder.open(path.path()), names, not options.undo)
    :status(path) => reports.summary(latest_draw(folder.open(path.path())))
  }
}

fn refuse(message: Str) -> u8 { io.report(2, "giftdraw: {system.unquoted_line(message)}") }

fn main() -> u8 {
  command = cli.read<Command>("giftdraw") catch e { return cli.report(e) }
  output = run(command) catch e {
    return match e {
      Failure(:no_draw(report)) => {
        io.print_error(report.trim_end())
        1
      }
      Failure(:refused(message)) => refuse(message)
      folder.BadFile(bad) => refuse(bad.message)
      io.Error(failed) => refuse(failed.unquoted())
    }
  }

  Console.print(output.trim_end())
  0
}
