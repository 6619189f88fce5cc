import cli
import io
import random
import system
import ./draws { Draw }
import ./family
import ./folder { Folder }
import ./history { Year }
import ./reports
import ./rosters { Roster }

// Draws secret gift assignments for a family. FOLDER holds people.csv, whose columns are name,
// household, country, ships_abroad (yes or no) and, if you like, spend_min, spend_max, address,
// former_names and keep_apart (both with / between names). It may also hold history.csv, whose
// columns are year, giver and recipient, and wishes.csv, whose columns are year, name, wish and, if
// you like, price.
type Command =
  | draw(folder: cli.File, year: Year, DrawOptions)  // draw a year, and write a note for each giver
  | mend(folder: cli.File, year: Year)  // follow changes to people and wishes, moving few givers
  | bought(folder: cli.File, names: Names, BoughtOptions)  // record who has bought their present
  | status(folder: cli.File)  // show the summary of the latest draw
  | details(folder: cli.File, name: Text)  // show someone's address and wishes in the latest draw

data DrawOptions {
  currency: Currency?,  // what the spending ranges are in, such as EUR
}

data BoughtOptions {
  undo: Bool,  // record that they haven't after all
}

// A saved draw's currency is any text, since earlier releases didn't have this rule.
type Currency = Text
  where not it.chars.any(character => character.is_unsafe_to_print()),
    "can't have a line break, a tab or a control character in it"

type Names = List<Text> where it.size > 0

Command is cli.Cli
DrawOptions is cli.Cli { currency as "--currency NAME" }

// Nobody can be sent a note from a draw that wasn't saved.
claim before Folder.write_notes(_, written) { Folder.save(_, written) returned _ }

// Nothing is written in any other way, so the claims about these calls cover the whole program.
claim never uses Folder.save except [run]

claim never uses files except [
  files.read,
  folder.open,
  Folder.save,
  Folder.write_notes,
  Folder.remove_other_notes,
]

// Each holds the words for the organizer.
type Failure = no_draw(Text) | refused(Text)

fn new_rng() -> random.Rng { random.new(Random.bytes(8).load_le64(0)) }

fn latest_draw(home: Folder) -> Draw {
  home.latest_draw() else fail Failure.refused("nothing has been drawn in this folder yet")
}

// Running this twice never draws twice, since the first notes may have been sent.
fn draw_year(home: Folder, year: Year, currency: Text?) -> Text {
  // It says nothing but one of these reports, which secrecy.stet proves to give nothing away.
  claim if succeeds {
    last Folder.latest_draw returned found
      and last Folder.roster returned sheet
      and if found is some(was) and was.year >= year {
        result == reports.already_drawn(was, sheet.unmatched)
      } else {
        last history.renamed returned gifts
          and last draws.draw returned now
          and Folder.write_notes(_, now) returned _
          and result == reports.drawn(now, gifts, sheet.unmatched)
      }
  }

  // It draws for the people and the history that it read, and a refusal is the search's own.
  claim before draws.draw(drawing, _, listed, gifts, _) {
    drawing == year
      and last Folder.roster(_, wished_in) returned sheet
      and wished_in == year
      and listed == sheet.people
      and last Folder.past(_, until) returned earlier
      and until == year
      and gifts == history.renamed(earlier, sheet)
  }

  claim if fails Failure(:no_draw(report)) {
    any draws.draw(_, _, listed, _, _) failed problem { report == reports.no_draw(problem, listed) }
  }

  roster = home.roster(year)
  match home.latest_draw() {
    some(latest) if latest.year == year => repeat_draw(home, latest, currency, roster)
    some(latest) if latest.year > year => fail already_drawn(latest.year)
    else => draw_new_year(home, year, currency, roster)
  }
}

fn draw_new_year(home: Folder, year: Year, currency: Text?, roster: Roster) -> Text {
  proved require family.is_unambiguous(roster.people), roster.index.reuses_no_name(roster.people)

  past = history.renamed(home.past(year), roster)
  var rng = new_rng()
  drawn = draws.draw(year, currency, roster.people, past, edit rng) catch e {
    fail Failure.no_draw(reports.no_draw(e, roster.people))
  }

  publish(home, drawn)
  reports.drawn(drawn, past, roster.unmatched)
}

// Writes the saved draw's notes again, which finishes a run that was cut short.
fn repeat_draw(home: Folder, saved: Draw, currency: Text?, roster: Roster) -> Text {
  home.check_is_current(saved)
  if saved.people != roster.people or saved.currency != currency { fail already_drawn(saved.year) }

  proof draws.honors_itself(saved)
  publish(home, saved)
  reports.already_drawn(saved, roster.unmatched)
}

fn already_drawn(year: Year) -> Failure {
  :refused("{year} is already drawn; use mend, or delete the folder {year} to start over")
}

// Only the latest year can be mended, since the earlier ones are its history.
fn draw_to_mend(home: Folder, year: Year) -> Draw {
  claim if succeeds {
    last Folder.latest_year returned latest
      and latest == year
      and last Folder.load(_, loaded) returned found
      and loaded == year
      and result == found
      and result.year == year
  }

  match home.latest_year() {
    some(latest) if latest == year => home.load(year)
    some(latest) if latest > year =>
      fail Failure.refused("{year} can't be mended, since the latest year drawn is {latest}")
    else => fail Failure.refused("{year} hasn't been drawn; use draw to draw it")
  }
}

fn mend(home: Folder, year: Year) -> Text {
  // It says nothing but one of these reports, which secrecy.stet proves to give nothing away.
  claim if succeeds {
    last draw_to_mend returned found
      and last Folder.roster returned sheet
      and if found.needs_mending(sheet.people) {
        last history.renamed returned gifts
          and last Draw.renamed returned standing
          and last Draw.mended returned saved
          and Folder.write_notes(_, saved) returned _
          and result == reports.mended(found, standing, saved, gifts, sheet.unmatched)
      } else {
        result == reports.nothing_to_mend(found, sheet.unmatched)
      }
  }

  // It mends from the draw, the people and the history that it read. A refusal is the search's own.
  claim before Draw.mended(standing, listed, gifts, _) {
    last draw_to_mend returned found
      and last Folder.roster(_, wished_in) returned sheet
      and wished_in == year
      and found.is_renamed_as(standing, sheet)
      and listed == sheet.people
      and last Folder.past(_, until) returned earlier
      and until == standing.year
      and gifts == history.renamed(earlier, sheet)
  }

  claim if fails Failure(:no_draw(report)) {
    any Draw.mended(standing, listed, _, _) failed problem {
      report == "{reports.no_draw(problem, listed)}Edition {standing.edition} still stands."
    }
  }

  // These are the mend's share of the claims on `run`.
  claim before Folder.write_notes(_, draw) { draw.year == year }
  claim before Folder.remove_other_notes(_, draw) { draw.year == year }
  claim before Folder.save(_, draw) {
    draw.year == year
      and last draw_to_mend returned found
      and last Folder.roster returned sheet
      and (draw == found or found.is_honored_under(sheet, draw))
  }

  was = draw_to_mend(home, year)
  home.check_is_current(was)
  roster = home.roster(year)
  people = roster.people
  if not was.needs_mending(people) {
    publish(home, was)
    return reports.nothing_to_mend(was, roster.unmatched)
  }

  renamed = was.renamed(roster) catch e {
    line = roster.index.line_of(e.first) else panic("a row matched that name")
    fail Failure.refused(
      "people.csv, line {line}: this row matches both {e.first} and {e.second}, who are two people "
        + "in the {year} draw"
    )
  }

  past = history.renamed(home.past(year), roster)
  var rng = new_rng()
  now = renamed.mended(people, past, edit rng) catch e {
    fail Failure.no_draw("{reports.no_draw(e, people)}Edition {was.edition} still stands.")
  }

  publish(home, now)
  reports.mended(was, renamed, now, past, roster.unmatched)
}

fn record_purchases(home: Folder, names: [Text], has_bought: Bool) -> Text {
  claim if succeeds {
    last Folder.save(_, saved) returned _ and result == reports.buyers(saved)
  }

  was = latest_draw(home)
  now = was.with_purchases(names, has_bought) catch e { fail nobody_called(e.name, was) }
  home.save(now)
  reports.buyers(now)
}

fn show_details(draw: Draw, name: Text) -> Text {
  reports.details_of(draw, name) else fail nobody_called(name, draw)
}

fn nobody_called(name: Str, draw: Draw) -> Failure {
  :refused("nobody called {name} is in the {draw.year} draw")
}

fn publish(home: Folder, draw: Draw) {
  {
    home.remove_other_notes(draw)
    home.save(draw)
    home.write_notes(draw)
  } catch e {
    fail Failure.refused("{e.unquoted()}; run this again before you send any notes")
  }
}

spec fn undone_by(command: Command) -> [Text] {
  if command is :bought(_, names, options) and options.undo { names } else { [] }
}

spec fn may_change(command: Command, draw: Draw) -> Bool {
  if command is :mend(_, year) { draw.year == year } else { true }
}

fn run(command: Command) -> Text {
  // A mend changes only the year that it was given. These three calls are all that write.
  claim before Folder.save(_, draw) { may_change(command, draw) }
  claim before Folder.write_notes(_, draw) { may_change(command, draw) }
  claim before Folder.remove_other_notes(_, draw) { may_change(command, draw) }

  // `details` changes nothing.
  claim if command is :details(_, _) {
    Folder.save never called
      and Folder.write_notes never called
      and Folder.remove_other_notes never called
  }

  // Whatever a command saves either begins a new year, or honors the purchases in the draw that it
  // read. Only `bought --undo` takes one back, and a mend follows people to their new names.
  claim before Folder.save(_, now) {
    if command is :mend(_, _) {
      last draw_to_mend returned was
        and last Folder.roster returned roster
        and (now == was or was.is_honored_under(roster, now))
    } else {
      last Folder.latest_draw returned latest
        and if latest is some(was) {
          was.year < now.year or was.is_honored_by(now, undone_by(command))
        }
    }
  }

  // `bought` saves the purchases that the command line gave it.
  claim if succeeds and command is :bought(_, names, options) {
    last Draw.with_purchases(_, named, has_bought) returned now
      and named == names
      and has_bought == not options.undo
      and last Folder.save(_, saved) returned _
      and saved == now
  }

  // A command prints nothing by itself, and nothing is added to its report.
  claim never uses Stdout
  claim never uses Log except [io.lock]
  claim if succeeds {
    match command {
      :draw(_, _, _) => last draw_year returned report and result == report
      :mend(_, _) => last mend returned report and result == report
      :bought(_, _, _) => last record_purchases returned report and result == report
      :status(_) =>
        last Folder.latest_draw returned some(found) and result == reports.summary(found)
      :details(_, name) =>
        last Folder.latest_draw returned some(found) and result == reports.details_of(found, name)
    }
  }

  match command {
    :draw(path, year, options) => draw_year(folder.open(path.path()), year, options.currency)
    :mend(path, year) => mend(folder.open(path.path()), year)
    :bought(path, names, options) =>
      record_purchases(folder.open(path.path()), names, not options.undo)
    :status(path) => reports.summary(latest_draw(folder.open(path.path())))
    :details(path, name) => show_details(latest_draw(folder.open(path.path())), name)
  }
}

fn refuse(message: Str) -> u8 { io.report(2, "giftdraw: {system.unquoted_line(message)}") }

fn main() -> u8 {
  claim before Console.print(text) { last run returned report and text == report.trim_end() }

  command = cli.read<Command>("giftdraw") catch e { return cli.report(e) }
  output = run(command) catch e {
    return match e {
      Failure(:no_draw(report)) => {
        io.print_error(report.trim_end())
        1
      }
      Failure(:refused(message)) => refuse(message)
      folder.BadFile(bad) => refuse(bad.message)
      io.Error(failed) => refuse(failed.unquoted())
    }
  }

  Console.print(output.trim_end())
  0
}
