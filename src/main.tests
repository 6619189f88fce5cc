// The helpers for the tests in commands/, which has a file for each group of rules. Those tests run
// the real main on a simulated machine, whose family folder is f.
import csv
import server/scenarios { CommandResult, read_file, run_command, write_file }
import ./samples

// ---- Running commands ----

// Runs `scene` on a machine whose people.csv lists `households(words)`.
pub fn with_family(words: Str, scene: fn()) {
  people = people_csv(households(words))
  scenarios.run(main, autostart: false, files: [("f/people.csv", people.bytes)], scene)
}

// The same, for a scene that writes its own files.
pub fn with_empty_disk(scene: fn()) { scenarios.run(main, autostart: false, scene) }

pub fn succeed(arguments: Str) -> Text {
  ran = run_command(arguments)
  expect (ran.exit_code, ran.stderr) == (0, "")
  ran.stdout
}

pub fn refusal(message: Str) -> CommandResult {
  CommandResult { exit_code: 2, stderr: "giftdraw: {message}\n" }
}

pub fn older_than_notes(edition: Int) -> CommandResult {
  refusal(
    "2027/draw.sealed is older than the notes; put back a newer copy, or delete 2027/notes and tell "
      + "everyone to discard any note after edition {edition}"
  )
}

// ---- Writing the sheets ----

// A row of people.csv.
pub data Row {
  name: Text,
  household: Text,
  country: Text,
  ships_abroad: Text,
  spend_max: Text?,
  former_names: Text?,
  address: Text?,
  keep_apart: Text?,
}

pub fn Row.new(
  name: Text,
  household: Text,
  country: Text = "Peru",
  ships_abroad: Text = "no",
  spend_max: Text? = none,
  former_names: Text? = none,
  address: Text? = none,
  keep_apart: Text? = none,
) -> Row {
  Row { name, household, country, ships_abroad, spend_max, former_names, address, keep_apart }
}

// Each letter is a person, and each word is a household.
pub fn households(words: Str) -> List<Row> {
  samples.households(words).map(person => Row(person.name, person.household))
}

// A column is left out unless some row has a cell for it, if only a blank one.
pub fn people_csv(rows: [Row]) -> Text {
  all_columns: List<(Text, List<Text?>)> = [
    ("name", rows.map(row => some(row.name))),
    ("household", rows.map(row => some(row.household))),
    ("country", rows.map(row => some(row.country))),
    ("ships_abroad", rows.map(row => some(row.ships_abroad))),
    ("spend_max", rows.map(row => row.spend_max)),
    ("former_names", rows.map(row => row.former_names)),
    ("address", rows.map(row => row.address)),
    ("keep_apart", rows.map(row => row.keep_apart)),
  ]
  columns = all_columns.filter(((_, cells)) => cells.any(cell => cell is not none))
  var sheet = csv.Writer.for_programs(',', :lf)
  sheet.write_row(columns.map(((heading, _)) => heading))
  for at in 0..rows.size {
    sheet.write_row(columns.map(((_, cells)) => cells[at] else ""))
  }

  sheet.take_text()
}

pub fn write_people(rows: [Row]) { write_file("f/people.csv", people_csv(rows)) }

pub fn write_history(rows: Str) { write_file("f/history.csv", "year,giver,recipient\n{rows}") }

pub fn write_wishes(rows: Str) { write_file("f/wishes.csv", "year,name,wish,price\n{rows}") }

// ---- Reading what the program wrote ----

pub fn note_file(giver: Str, year: Int = 2027) -> Text { "f/{year}/notes/{giver}.txt" }

pub fn has_note(giver: Str, year: Int = 2027) -> Bool {
  read_file(note_file(giver, year)) is not none
}

pub fn note_of(giver: Str, year: Int = 2027) -> Text {
  read_file(note_file(giver, year)) else panic("{giver} has no note")
}

pub data Recipient { name: Text, household: Text }

// Whom this giver finds in their note.
pub fn recipient_of(giver: Str, year: Int = 2027) -> Recipient {
  note = note_of(giver, year)
  rest = note.cut_text("You are giving a present to ").1 else panic("the note names nobody")
  (name, household) = rest.cut_text(").\n").0.cut_text(" (")
  Recipient { name, household: household else panic("the note names no household") }
}

// The same for several givers, in a family whose names are letters.
pub fn recipients_of(givers: Str, year: Int = 2027) -> Text {
  givers.char_list().map(giver => recipient_of("{giver}", year).name).join("")
}

pub fn edition_in(text: Str) -> Int {
  rest = text.cut_text("edition ").1 else panic("it gives an edition")
  rest[..rest.skip(0, ascii_set("0123456789"))].to_int() else panic("that's a number")
}

pub fn saved_draw() -> List<u8> {
  scenarios.read_file_bytes("f/2027/draw.sealed") else panic("2027 has been drawn")
}

// What this year's draw.sealed holds, and the notes of A to D.
pub fn files_of(year: Int) -> List<List<u8>?> {
  ["draw.sealed", "notes/A.txt", "notes/B.txt", "notes/C.txt", "notes/D.txt"].map(name => {
    scenarios.read_file_bytes("f/{year}/{name}")
  })
}

// ---- Families and files that several groups of tests start from ----

// Draws A to B, B to C, C to D and D to A, since last year rules out the rest.
pub fn draw_circle() {
  pairs = ["A,C", "A,D", "B,A", "B,D", "C,A", "C,B", "D,B", "D,C"]
  write_history(pairs.map(pair => "2026,{pair}\n").join(""))
  _ = succeed("draw f 2027")
  expect recipients_of("ABCD") == "BCDA"
}

pub fn draw_and_replace_b() {
  _ = succeed("draw f 2027")
  write_people(households("A C"))
}

// Two households of two, with each person's cell of keep_apart.
pub fn okafors_and_bergs(
  ada: Text = "",
  chidi: Text = "",
  bo: Text = "",
  elin: Text = "",
) -> List<Row> {
  [
    Row("Ada", "Okafor", keep_apart: ada),
    Row("Chidi", "Okafor", keep_apart: chidi),
    Row("Bo", "Berg", keep_apart: bo),
    Row("Elin", "Berg", keep_apart: elin),
  ]
}

// Each sheet has another separator in every line of a cell. They're typed out, since it's their
// punctuation that matters.
pub fn write_punctuated_sheets(separator: Str = ";") {
  people = "name;household;country;ships_abroad;address\n"
    + "Ada;Okafor;Nigeria;yes;\"Flat 2, Palm Court\nIkoyi, Lagos\"\n"
    + "Bo;Berg;Sweden;yes;\"Storgatan 1, lgh 1102\n222 21 Lund, Sweden\"\n"
  write_file("f/people.csv", people.replace(";", separator))
  write_file("f/wishes.csv", "year,name,wish\n2027,Bo,\"Socks; red\nA hat; warm\nTea; green\"\n")
}

pub const punctuated_summary: Text = """
  Gift draw 2027, edition 1: 2 people, 2 households, 2 countries.
    Berg: Bo
    Okafor: Ada
  No wishes yet:
    Ada
  Nobody has bought a present yet.
  Send everyone their own note from 2027/notes, unopened.

  """

pub const cover_letter: Text = "Family gift draw: my letter to everyone\n"
  + "Yours is attached. This note is for you alone, so don't show it.\n"

// ---- Generated seasons ----

pub type Relative = a | b | c | d | e | f

pub fn Relative.letter(self) -> Text { @name.upper_ascii() }

pub fn toggle<T: Key + Copy>(edit set: Set<T>, take item: T) {
  if set.has(item) { _ = set.swap_remove(item) } else { set.add(item) }
}
