// Reads the spreadsheets that the organizer writes.
import csv
import ./apart
import ./family { Amount, Person, Spending, Wish }
import ./history { Gift, Year }
import ./people_sheet { PeopleSheet }
import ./rosters { Listing, NameIndex }
import ./spelling
import ./wishes

// `line` counts from 1.
pub data Mistake { line: Int, message: Text }

// A row's cells as they were typed, by the name of their column. Its methods tidy what they return.
type Row { line: Int, cells: Map<Text, Text> }

// A note's file is named after its giver, and most disks allow 255 bytes for that.
const max_name_bytes = 251
const not_in_file_names = `/\:*?"<>|`

const separators: List<csv.Separator> = [',', ';', '\t', '|']

// The people come in order of their names. Each place is spelled as it is in its first row.
pub fn read_people(text: Str) -> PeopleSheet {
  // Nobody is listed twice, and each household and country has one spelling.
  claim if succeeds {
    family.has_distinct_names(result.people) and family.has_one_place_per_strict_key(result.people)
  }

  // That includes spellings that only look the same.
  claim if succeeds { family.has_one_place_per_loose_key(result.people) }
  claim if succeeds {
    result.people.all_distinct(person => spelling.loose_key(person.name))
  }

  // No former name can take over someone who is listed under it.
  claim if succeeds { result.index.reuses_no_name(result.people) }

  required = ["name", "household", "country", "ships_abroad"]
  optional = ["spend_min", "spend_max", "former_names", "address", "keep_apart"]
  rows = read_rows(text, required, optional)
  var people = List<Person>(), index = NameIndex {}
  var households = Map<Text, Text>(), countries = Map<Text, Text>()
  for row in rows {
    invariant every _, label in households { spelling.strict_key(label) returns _ }
    invariant every _, label in countries { spelling.strict_key(label) returns _ }
    invariant every key, label in households { spelling.loose_key(label) == key }
    invariant every key, label in countries { spelling.loose_key(label) == key }
    invariant every person in people {
      spelling.strict_key(person.name) returns _
        and spelling.strict_key(person.household) returns _
        and spelling.strict_key(person.country) returns _
    }

    invariant index.reuses_no_name(people)
    invariant every person in people {
      households.get(spelling.loose_key(person.household)) == person.household
    }

    invariant every person in people {
      countries.get(spelling.loose_key(person.country)) == person.country
    }

    invariant family.has_distinct_names(people)
    invariant people.all_distinct(person => spelling.loose_key(person.name))

    name = row.name()
    if index.line_of(name) is some(first) {
      fail row.mistake("{name} is on line {first} too; give each person a name of their own")
    }

    index.listings[spelling.loose_key(name)] = Listing { line: row.line, name }
    people.push(Person {
      name,
      household: first_spelling(edit households, row.filled("household")),
      country: first_spelling(edit countries, row.filled("country")),
      ships_abroad: row.yes_or_no("ships_abroad"),
      spending: row.spending(),
      address: row.lines("address"),
    })
  }

  if people.is_empty() {
    fail Mistake { line: 1, message: "nobody is listed below the headings" }
  }

  add_former_names(rows, edit index)
  keep_apart = read_keep_apart(rows, index)
  PeopleSheet {
    people: people.sorted_by(person => spelling.strict_key(person.name)),
    index,
    keep_apart,
  }
}

// `index` comes with every row's name.
fn add_former_names(rows: [Row], edit index: NameIndex) {
  claim every key, listing in old index.listings { index.listings.get(key) == listing }

  for row in rows {
    invariant every key, listing in old index.listings { index.listings.get(key) == listing }

    for former in row.names("former_names") {
      if index.line_of(former) is some(line) {
        if line == row.line { continue }
        fail row.mistake("{former} is on line {line} too; a name can only mean one person")
      }

      index.listings[spelling.loose_key(former)] = Listing { line: row.line, name: row.name() }
    }
  }
}

fn read_keep_apart(rows: [Row], index: NameIndex) -> apart.Cells {
  var cells = Map<Text, List<Text>>()
  for row in rows {
    names = row.names("keep_apart")
    for name in names {
      line = index.line_of(name)
      if line == row.line {
        fail row.mistake("{name} is this row's own person; keep_apart can only name others")
      }

      if line is none and name.has(',') {
        fail row.mistake("nobody is called \"{name}\"; use / between the names in keep_apart")
      }
    }

    if not names.is_empty() { cells[row.name()] = names }
  }

  cells
}

// `drawing` is the year that this is the history of.
pub fn read_history(text: Str, drawing: Year) -> List<Gift> {
  var gifts = List<Gift>()
  for row in read_rows(text, ["year", "giver", "recipient"], []) {
    year = row.year()
    if year >= drawing {
      fail row.mistake("{year} isn't before {drawing}, the year of this draw")
    }

    gifts.push(Gift { year, giver: row.filled("giver"), recipient: row.filled("recipient") })
  }

  gifts
}

pub fn read_wishes(text: Str) -> List<wishes.Entry> {
  read_rows(text, ["year", "name", "wish"], ["price"]).map(row => wishes.Entry {
    year: row.year(),
    name: row.filled("name"),
    wish: Wish { text: row.filled("wish"), price: row.amount("price") },
  })
}

fn first_spelling(edit spellings: Map<Text, Text>, label: Str) -> Text {
  spellings.get_or_insert(spelling.loose_key(label), label)
}

// An unknown column is refused, since a misspelled one would silently drop a rule. One that's
// wholly blank is ignored.
fn read_rows(text: Str, required: [Str], optional: [Str]) -> List<Row> {
  {
    // `named_reader` would take two headings that are each a space for a repeat.
    var reader = csv.reader(text, separator_of(text, required + optional))
    columns = read_columns(edit reader)
    headings = columns.filter(column => not column.is_empty())
    if Set.of(headings).size < headings.size {
      fail csv.ParseError { line: reader.line, kind: :duplicate_column }
    }

    check_headings(headings, required, optional)

    var rows = List<Row>()
    while reader.next() {
      if reader.row.size != columns.size {
        fail csv.ParseError { line: reader.line, kind: :wrong_cell_count }
      }

      var row = Row { line: reader.line, cells: Map() }
      for at, column in columns {
        cell = reader.row[at]
        if not column.is_empty() {
          row.cells[column] = cell
        } else if not is_blank(cell) {
          fail row.mistake("column {at + 1} has text in it, but no heading")
        }
      }

      if row.cells.any((_, cell) => has_control_character(cell)) {
        fail row.mistake("a cell has a control character in it")
      }

      if not row.cells.all((_, cell) => is_blank(cell)) { rows.push(row) }
    }

    rows
  } catch csv.ParseError(e) {
    fail Mistake { line: e.line, message: "{e.kind.message()}" }
  }
}

fn is_blank(cell: Str) -> Bool { cell.chars.all(character => character.is_space()) }

// A tab or a line break doesn't count, since tidying takes it out.
fn has_control_character(cell: Str) -> Bool {
  cell.chars.any(character => character.is_unsafe_to_print() and not character.is_space())
}

// The one that splits the row of headings into the most known columns. The other rows have no say,
// since an address or a wish can be full of any of them.
fn separator_of(text: Str, known: [Str]) -> csv.Separator {
  best = separators.max_by(separator => {
    var reader = csv.reader(text, separator)
    columns = read_columns(edit reader) catch _ { return -1 }  // Worse than any that can be read.
    columns.count(column => known.has(column))
  })

  best else panic("there are separators to choose from")
}

fn read_columns(edit reader: csv.Reader) -> List<Text> {
  _ = reader.next()
  reader.row.map(heading => spelling.strict_key(heading).replace(" ", "_"))
}

fn check_headings(headings: [Text], required: [Str], optional: [Str]) {
  for column in required {
    if not headings.any(heading => heading == column) {
      fail Mistake { line: 1, message: "there's no column called {column}" }
    }
  }

  known = required + optional
  for heading in headings {
    if not known.has(heading) {
      fail Mistake { line: 1, message: "the column \"{heading}\" isn't one of {known.join(", ")}" }
    }
  }
}

fn Row.mistake(self, message: Str) -> Mistake { Mistake { line: @line, message } }

// Returns none if the cell is blank, or the sheet doesn't have that column.
fn Row.cell(self, column: Str) -> Text? {
  cell = spelling.tidy(try @cells.get(column))
  if cell.is_empty() { none } else { cell }
}

fn Row.filled(self, column: Str) -> Text { @cell(column) else fail @mistake("{column} is blank") }

fn Row.name(self) -> Text {
  name = @filled("name")
  if name.starts_with(".") or name.bytes.any(byte => not_in_file_names.bytes.has(byte)) {
    fail @mistake("a name can't start with a dot or have any of {not_in_file_names} in it")
  }

  if name.size > max_name_bytes { fail @mistake("the name is too long to name a note's file") }
  name
}

// The names in a cell that has `/` between them, without the blank pieces.
fn Row.names(self, column: Str) -> List<Text> {
  cell = @cells.get(column) else return []
  cell.split('/')
    .map(piece => spelling.tidy(piece))
    .filter(name => not spelling.loose_key(name).is_empty())
}

// The lines of a cell, without the blank ones.
fn Row.lines(self, column: Str) -> List<Text> {
  cell = @cells.get(column) else return []
  var text = ""
  for character in cell.chars {
    // Spreadsheets and pasted text break lines in all of these ways.
    is_break = character is '\n'..='\r' | '\u{85}' | '\u{2028}' | '\u{2029}'
    text.push_char(if is_break { '\n' } else { character })
  }

  text.split('\n').map(line => spelling.tidy(line)).filter(line => not line.is_empty())
}

fn Row.yes_or_no(self, column: Str) -> Bool {
  match @filled(column).lower_ascii() {
    "yes" => true
    "no" => false
    else => fail @mistake("{column} has to be yes or no")
  }
}

fn Row.year(self) -> Year {
  if @filled("year").parse_digits(10) is some(number) and Year.of(number) is some(year) {
    return year
  }

  fail @mistake("year has to be a year, such as 2026")
}

fn Row.amount(self, column: Str) -> Amount? {
  digits = try @cell(column)
  number = digits.parse_digits(10) else fail @mistake("{column} has to be a whole number, or blank")
  Amount.of(number) else fail @mistake("{column} is too large")
}

fn Row.spending(self) -> Spending {
  least = @amount("spend_min") else 0
  most = @amount("spend_max")
  if most is some(limit) and limit < least { fail @mistake("spend_min is above spend_max") }
  Spending { least, most }
}
