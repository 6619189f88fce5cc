// The family's folder:
//
//     people.csv            written by the organizer
//     history.csv           written by the organizer, if there were draws before this program
//     wishes.csv            written by the organizer, if anyone has wishes
//     2027/draw.sealed      the draw, in a form that can't be read at a glance
//     2027/notes/Ada.txt    a note for each giver
import bytes
import io
import ./draws { Draw }
import ./family
import ./history { Gift, Year }
import ./notes
import ./rosters { Roster }
import ./sheets
import ./wishes

pub data BadFile { message: Text }

// Other runs wait until this is dropped.
pub type Folder { path: Path, _lock: io.Lock }

pub fn open(take path: Path) -> Folder {
  lock = io.lock("{path}/")
  Folder { path, _lock: lock }
}

// Everyone who takes part, with their address, their wishes for `year` and whom they're kept from.
pub fn Folder.roster(self, year: Year) -> Roster {
  claim if succeeds {
    family.is_unambiguous(result.people) and result.index.reuses_no_name(result.people)
  }

  // Those who are kept apart are just those whom people.csv asked to be.
  claim if succeeds {
    last sheets.read_people returned sheet and sheet.is_followed_by(result.people)
  }

  listed = sheets.read_people(io.read_text("{@path}/people.csv")) catch sheets.Mistake(e) {
    fail BadFile { message: "people.csv, line {e.line}: {e.message}" }
  }

  listed.roster(@wishes(), year)
}

fn Folder.wishes(self) -> List<wishes.Entry> {
  if not io.exists("{@path}/wishes.csv") { return [] }
  sheets.read_wishes(io.read_text("{@path}/wishes.csv")) catch sheets.Mistake(e) {
    fail BadFile { message: "wishes.csv, line {e.line}: {e.message}" }
  }
}

// The pairings from before `year`, both those in history.csv and those that were drawn here.
pub fn Folder.past(self, year: Year) -> List<Gift> {
  var gifts = List<Gift>()
  if io.exists("{@path}/history.csv") {
    gifts = sheets.read_history(io.read_text("{@path}/history.csv"), year) catch sheets.Mistake(e) {
      fail BadFile { message: "history.csv, line {e.line}: {e.message}" }
    }
  }

  for earlier in @years() {
    if earlier < year { gifts += @load(earlier).gifts() }
  }

  gifts
}

// The years that have been drawn here, oldest first. Notes show that even if the draw is lost.
fn Folder.years(self) -> List<Year> {
  var years = List<Year>()
  for name in io.list_names(@path) {
    year = Year.of(name.parse_digits(10) else continue) else continue
    if name != "{year}" or io.stat("{@path}/{year}")?.kind != :folder { continue }
    if io.exists(@draw_file(year)) or io.exists(@notes_folder(year)) { years.push(year) }
  }

  years.sorted()
}

pub fn Folder.latest_year(self) -> Year? { @years().last() }

pub fn Folder.latest_draw(self) -> Draw? { @load(try @latest_year()) }

pub fn Folder.load(self, year: Year) -> Draw {
  saved = io.read(@draw_file(year)) catch io.Error { reason: :missing, .. } {
    fail BadFile {
      message: "{year}/draw.sealed is missing; put back a copy of it, or delete the folder {year}",
    }
  }

  draw = bytes.try_decode<Draw>(saved)
    else fail BadFile { message: "{year}/draw.sealed is damaged; put back a copy of it" }
  if draw.year != year {
    fail BadFile { message: "{year}/draw.sealed is the draw of {draw.year}" }
  }

  draw
}

// Refuses a draw that later notes have replaced. A mend of it would use their edition's number
// again, and could tell a giver whom it moves that their recipient is the same.
pub fn Folder.check_is_current(self, draw: Draw) {
  for giver in @possible_givers(draw.year) {
    text = io.read(@note_file(draw.year, giver))
    if notes.edition_of(text, giver, draw.year) is some(edition) and edition > draw.edition {
      fail BadFile {
        message: "{draw.year}/draw.sealed is older than the notes; put back a newer copy, or delete "
          + "{draw.year}/notes and tell everyone to discard any note after edition {draw.edition}",
      }
    }
  }
}

pub fn Folder.save(self, draw: Draw) {
  claim if succeeds {
    last io.save_private(file, saved) returned _
      and file == @draw_file(draw.year)
      and saved == bytes.encode(draw)
  }

  claim never uses files except [io.make_private_folders, io.save_private]

  io.make_private_folders("{@path}/{draw.year}")
  io.save_private(@draw_file(draw.year), bytes.encode(draw))
}

// Save the draw first, so that nobody can be sent a note from a draw that was lost.
pub fn Folder.write_notes(self, draw: Draw) {
  // Each note goes in its own giver's file, and everyone gets one.
  claim before io.save_private(file, text) {
    any giver, person in draw.people {
      file == @note_file(draw.year, person.name) and text == notes.all(draw)[giver]
    }
  }

  claim if succeeds {
    every person in draw.people {
      any io.save_private(file, _) returned _ { file == @note_file(draw.year, person.name) }
    }
  }

  claim never uses files except [io.make_private_folders, io.save_private]

  io.make_private_folders(@notes_folder(draw.year))
  for giver, text in notes.all(draw) {
    io.save_private(@note_file(draw.year, draw.people[giver].name), text)
  }
}

// Removes every note that isn't one of this draw's, since a mix of two editions could have two
// people giving to the same person. Do this before saving, so that a crash can't leave a mix.
pub fn Folder.remove_other_notes(self, draw: Draw) {
  // Only a giver's note is removed, and only under the name that `write_notes` gives it.
  claim before io.remove(file, _) {
    last io.read(file) returned text and any giver: Text {
      file == @note_file(draw.year, giver) and notes.is_headed_for(giver, draw.year, text)
    }
  }

  claim never uses files except [files.read, io.remove]

  current = notes.all(draw)
  for giver in @possible_givers(draw.year) {
    file = @note_file(draw.year, giver)
    text = io.read(file)
    if notes.edition_of(text, giver, draw.year) is none { continue }
    if not current.any(note => note.bytes == text) { io.remove(file) }
  }
}

// The names whose note's file exists, though it may be one of the organizer's own.
fn Folder.possible_givers(self, year: Year) -> List<Text> {
  if not io.exists(@notes_folder(year)) { return [] }
  io.list(@notes_folder(year))
    .filter(entry => entry.stat.kind == :file)
    .filter_map(entry => entry.name.strip_suffix(".txt").map(name => "{name}"))
}

fn Folder.draw_file(self, year: Year) -> Path { "{@path}/{year}/draw.sealed" }

fn Folder.notes_folder(self, year: Year) -> Path { "{@path}/{year}/notes" }

fn Folder.note_file(self, year: Year, giver: Text) -> Path { "{@notes_folder(year)}/{giver}.txt" }
