import random
import unicode

const headings = "name,household,country,ships_abroad,spend_min,spend_max\n"

fn mistake_in(text: Str) -> Text {
  _ = read_people(text) catch e { return "{e.line}: {e.message}" }
  "none"
}

test "people are read in order of their names, with one spelling for each place" {
  sheet = read_people("{headings}bo, The  Bergs ,Sweden,YES,10,25\nAda,the bergs,SWEDEN,no,,\n")
  expect sheet.people == [
    Person { name: "Ada", household: "The Bergs", country: "Sweden" },
    Person {
      name: "bo",
      household: "The Bergs",
      country: "Sweden",
      ships_abroad: true,
      spending: Spending { least: 10, most: 25 },
    },
  ]
}

test "a spreadsheet's export is read, with its semicolons and empty rows" {
  text = "\u{feff}Country;Name;Ships abroad;Household\r\nPeru;Berg, Bo;no;B\r\n;;;\r\n"
  expect read_people(text).people == [Person { name: "Berg, Bo", household: "B", country: "Peru" }]
}

test "a mistake in a row is reported with its line" {
  for (row, message) in [
    ("ADA,B,Peru,no,,", "ADA is on line 2 too; give each person a name of their own"),
    ("Bo,,Peru,no,,", "household is blank"),
    ("Bo,B,Peru,maybe,,", "ships_abroad has to be yes or no"),
    ("Bo,B,Peru,no,-1,", "spend_min has to be a whole number, or blank"),
    ("Bo,B,Peru,no,,9.50", "spend_max has to be a whole number, or blank"),
    ("Bo,B,Peru,no,21,20", "spend_min is above spend_max"),
    ("../Bo,B,Peru,no,,", `a name can't start with a dot or have any of /\:*?"<>| in it`),
    ("Bo\u{1b},B,Peru,no,,", "a cell has a control character in it"),
    ("\"Bo,B,Peru,no,,", "a quote isn't closed"),
  ] {
    expect mistake_in("{headings}Ada,A,Peru,no,,\n{row}\n") == "3: {message}"
  }

  expect mistake_in("{headings}{"x".repeat(252)},A,Peru,no,,")
    == "2: the name is too long to name a note's file"
}

test "a missing or misspelled column is refused, and so is an empty list" {
  expect mistake_in("") == "1: there's no column called name"
  expect mistake_in("name,household,country\n") == "1: there's no column called ships_abroad"
  expect mistake_in(headings.replace("spend_max", "max")).starts_with("1: the column \"max\" isn't")
  expect mistake_in(headings) == "1: nobody is listed below the headings"
}

test "a damaged list is read or refused, and never crashes" (position: u16, new_byte: u8?) {
  var input = copy "{headings}Ada,A,Peru,no,5,20\n\"Bo\",B,Peru,yes,,\n".bytes
  at = Int(position) % input.size
  if new_byte is some(byte) { input[at] = byte } else { input.truncate(at) }
  _ = mistake_in(input.utf8_lossy())
}

test "history has to be from earlier years" {
  expect read_history("year,giver,recipient\n2026, Ada ,Bo\n", 2027)
    == [Gift { year: 2026, giver: "Ada", recipient: "Bo" }]
  for (row, message) in [
    ("2027,Ada,Bo", "2027 isn't before 2027, the year of this draw"),
    ("26,Ada,Bo", "year has to be a year, such as 2026"),
    ("2026,Ada,", "recipient is blank"),
  ] {
    expect read_history("year,giver,recipient\n{row}", 2027) fails e
      and e == Mistake { line: 2, message }
  }
}

// Whether these two are read as different households or countries. A refusal does no harm.
fn splits_a_place(label: Str, retyped: Str) -> Bool {
  sheet = read_people("{headings}A,{label},{label},no,,\nB,{retyped},{retyped},no,,\n") catch _ {
    return false
  }

  people = sheet.people
  people[0].household != people[1].household or people[0].country != people[1].country
}

fn characters_in(property: Str) -> List<Char> {
  ranges = unicode.property_ranges(property) else panic("that's a Unicode property")
  var characters = List<Char>()
  for at in 0..ranges.size by 2 {
    for code in ranges[at]..=ranges[at + 1] {
      characters.push(Char.of(u32(code)) else panic("it has no surrogates"))
    }
  }

  characters
}

test "no invisible character splits a place, wherever it is" {
  for unseen in characters_in("Default_Ignorable_Code_Point") {
    for retyped in ["* Los Ríos", "Los * Ríos", "Los Ri*\u{301}os", "Los Ríos*"] {
      expect not splits_a_place("Los Ríos", retyped.replace("*", "{unseen}"))
    }
  }
}

test "nor does the kind of dash or apostrophe, but an accent or a letter does" {
  for dash in characters_in("Pd") { expect not splits_a_place("Berg-Lund", "Berg{dash}Lund") }
  for mark in "\u{2018}\u{2019}\u{2bc}\u{b4}`".chars {
    expect not splits_a_place("O'Brien", "O{mark}Brien")
  }

  expect splits_a_place("Los Ríos", "Los Rios") and splits_a_place("Berg", "Borg")
}

fn in_either_case(label: Str) -> List<Text> {
  [
    unicode.upper(label),
    unicode.lower(label),
    unicode.upper(label.replace("i", "İ")),  // As Turkish and Azerbaijani do it.
    unicode.lower(label.replace("I", "ı").replace("İ", "i")),
  ]
}

test "no letter's case splits a place, in any language and however its accents are typed" {
  for letter in characters_in("Lu") + characters_in("Lt") + characters_in("Ll") {
    label = "x{letter}"
    for retyped in in_either_case(label) + in_either_case(unicode.nfd(label)) {
      expect not splits_a_place(label, retyped)
    }
  }
}

test "but every other accent counts, on an i too, and so does a dot on another letter" {
  labels = ["iz", "íz", "ìz", "îz", "ïz", "īz", "įz", "ịz", "iż", "i ż", "ize", "izė"]
  for label in labels {
    for other in labels { expect splits_a_place(label, other) == (label != other) }
  }
}

test "the empty columns that a spreadsheet saves are ignored" {
  expect read_people("name,household,country,ships_abroad,,\nAda,Okafor,Peru,no,,\n,,,,,\n").people
    == [Person { name: "Ada", household: "Okafor", country: "Peru" }]
  expect read_history("year,giver,recipient,\n2026,Ada,Bo,\n", 2027)
    == [Gift { year: 2026, giver: "Ada", recipient: "Bo" }]
}

// The cells of a small people.csv, or else of a history.csv.
fn plain_sheet(is_people: Bool) -> List<List<Text>> {
  lines = if is_people {
    ["name,household,country,ships_abroad", "Ada,A,Peru,no", "Bo,B,Peru,yes"]
  } else {
    ["year,giver,recipient", "2025,Ada,Bo", "2026,Bo,Ada"]
  }

  lines.map(line => line.split(',').map(cell => "{cell}"))
}

// What's read from these rows, or the line on which they're refused.
fn reading(is_people: Bool, rows: [List<Text>], separator: Str) -> Text {
  text = rows.map(row => "{row.join(separator)}\r\n").join("")
  (if is_people { "{read_people(text).people}" } else { "{read_history(text, 2027)}" }) catch e {
    "refused on line {e.line}"
  }
}

test "blank columns change nothing wherever they are, and text in any of them is refused" (
  seed: Int,
) {
  var rng = random.new(seed)
  (is_people, separator) = (rng.chance(0.5), [",", ";", "\t"][rng.below(3)])
  var rows = plain_sheet(is_people)
  plain = reading(is_people, rows, separator)
  expect plain.contains("Ada")

  blanks = ["", " ", "\u{a0}", "\"\""]
  for _ in 0..=rng.below(4) {
    column = rng.below(rows[0].size + 1)
    for edit row in rows { row.insert(column, blanks[rng.below(blanks.size)]) }
    expect reading(is_people, rows, separator) == plain

    var marked = copy rows
    row = 1 + rng.below(2)
    marked[row][column] = "x"
    expect reading(is_people, marked, separator) == "refused on line {row + 1}"
  }
}

test "a repeated column is refused, and so is a row with too few or too many cells" {
  expect mistake_in("name,household,country,ships_abroad,{each("name", "Name ")}\n")
    == "1: {csv.ErrorKind.duplicate_column.message()}"
  expect mistake_in("{headings}Ada,A,Peru,no,,\n{each("Bo,B,Peru,no,", "Bo,B,Peru,no,,,")}\n")
    == "3: {csv.ErrorKind.wrong_cell_count.message()}"
}

fn with_former_names(ada: Str, bo: Str) -> Text {
  "name,household,country,ships_abroad,Former names\nAda,A,Peru,no,{ada}\nBo,B,Peru,no,{bo}\n"
}

test "former names match as names do, and blank or repeated pieces add nothing" {
  sheet = read_people(with_former_names("/ Zoë  Ann /\u{a0}/ADA/ Addy/addy", " /\u{200b}"))
  expect sheet.index.listings.keys() == ["ada", "bo", "zoë ann", "addy"]
  expect sheet.index.name_today(each("ZOE\u{308} ann", "Addy", "ada")) == "Ada"
  for name in ["Zoe Ann", "Bo", ""] { expect sheet.index.name_today(name) == name }
}

test "a former name that's another row's name or former name is refused, with its line" {
  for (ada, bo, start) in [
    ("bo", "", "2: bo is on line 3"),
    ("", "Bob / ADA", "3: ADA is on line 2"),
    ("Al/Ed", "ed", "3: ed is on line 2"),
    ("Bo", "Ada", "2: Bo is on line 3"),
  ] {
    expect mistake_in(with_former_names(ada, bo)) == "{start} too; a name can only mean one person"
  }
}

fn with_keep_apart(cell: Str) -> Text {
  "name,household,country,ships_abroad,Keep apart,former_names\nAda,A,Peru,no,,Addy\n"
    + "Bo,B,Peru,no,{cell},Bob\n"
}

test "the names in keep_apart are tidied, and blank pieces are dropped" {
  sheet = read_people(with_keep_apart("/ addy /\u{a0}/Zoë  Ann/"))
  expect sheet.keep_apart.keys() == ["Bo"] and sheet.keep_apart["Bo"] == ["addy", "Zoë Ann"]
  expect sheet.people.all(person => person.kept_apart.is_empty())
}

test "a row that keeps its own person apart is refused with its line, under any of their names" {
  name = each("Bo", "bo", "BOB", "B\u{200b}o")
  expect mistake_in(with_keep_apart("Ada / {name}"))
    == "3: {name} is this row's own person; keep_apart can only name others"
}

test "a comma in keep_apart is part of someone's name or former name, or else it's refused" {
  known = ["Ada", "Berg, Bo", "berg,  BO\u{200b}", "Lund, Bo"]
  pieces = known[..] + ["Zed", "Ada, Zed", "Ada,Berg, Bo", "Ada,", ","]
  cell = [each(pieces), each(pieces)]
  text = "name;household;country;ships_abroad;former_names;keep_apart\nAda;A;Peru;no;;\n"
    + "Cy;C;Peru;no;;{cell.join(" / ")}\nBerg, Bo;B;Peru;no;Lund, Bo;\n"
  if cell.all(piece => known.has(piece) or piece == "Zed") {
    expect mistake_in(text) == "none"
  } else {
    expect mistake_in(text).starts_with("3: ") and mistake_in(text).contains("use /")
  }
}

fn with_address(cell: Str, separator: Str = ",") -> Text {
  "name,household,country,ships_abroad,Address\nAda,A,Peru,no,*\n"
    .replace(",", separator)
    .replace("*", "\"{cell}\"")
}

test "an address keeps its lines, however they end, and each is tidied" {
  end = each("\n", "\r\n", "\r", "\u{b}", "\u{c}", "\u{85}", "\u{2028}", "\u{2029}")
  cell = "{end} 4,\t Marina\u{a0}Road {end} \u{a0}{end}Lagos; Nigeria{end}"
  expect read_people(with_address(cell, each(",", ";", "\t"))).people[0].address
    == ["4, Marina Road", "Lagos; Nigeria"]
  expect read_people(with_address(" {end} ")).people[0].address.is_empty()
}

test "an address can't have a control character, and its lines count toward a later row's" {
  expect mistake_in(with_address("Lagos\n\u{1b}")) == "2: a cell has a control character in it"
  expect mistake_in(with_address("Marina Road\nLagos") + "Bo,,Peru,no,\n")
    == "4: household is blank"
}

test "a wish may have a price, and that column can be left out" {
  expect read_wishes("year,name,wish,price\n2027, Bo ,\"Wool\n socks\",15\n2030,Zed,Tea,\n") == [
    wishes.Entry { year: 2027, name: "Bo", wish: Wish { text: "Wool socks", price: 15 } },
    wishes.Entry { year: 2030, name: "Zed", wish: Wish { text: "Tea" } },
  ]
  expect read_wishes("Wish;Name;Year;\nTea;Bo;2027;\n")[0].wish == Wish { text: "Tea" }
  expect read_wishes("year,name,wish\n").is_empty()
}

test "a mistake in a wish is refused with its line, whatever its year" {
  for (row, message) in [
    ("27,Bo,Tea,", "year has to be a year, such as 2026"),
    ("2020,,Tea,", "name is blank"),
    ("2020,Bo,,5", "wish is blank"),
    ("2020,Bo,Tea,9.50", "price has to be a whole number, or blank"),
    ("2020,Bo,Tea,-1", "price has to be a whole number, or blank"),
    ("2020,Bo,Tea\u{1b},", "a cell has a control character in it"),
  ] {
    expect read_wishes("year,name,wish,price\n{row}") fails e and e == Mistake { line: 2, message }
  }

  expect read_wishes(each("year,name\n", "year,name,wish,address\n")) fails Mistake { line: 1, .. }
}

// A few lines, in which one separator is common and any other can turn up.
fn punctuated_cell(common: Str, edit rng: random.Rng) -> Text {
  pieces = [common, common, common, ",", ";", "\t", "|", "\"", " name "]
  var lines = List<Text>()
  for _ in 0..=rng.below(4) {
    var line = "x"
    for _ in 0..=rng.below(3) { line += "{pieces[rng.below(pieces.size)]}y" }
    lines.push(line)
  }

  lines.join("\n")
}

test "a sheet is read as it was written, whatever its separator and whatever its cells hold" (
  seed: Int,
) {
  var rng = random.new(seed)
  separator = each(csv.Separator(','), ';', '\t', '|')
  common = [",", ";", "\t", "|"][rng.below(4)]
  var written: List<List<Text>> = [["year", "giver", "recipient"]]
  for _ in 0..rng.below(25) {
    written.push(["2026", "Ada", punctuated_cell(common, edit rng)])
  }

  var sheet = csv.Writer.for_programs(separator)
  for row in written { sheet.write_row(row) }
  expect read_history(["", "\u{feff}", "\n\r\n"][rng.below(3)] + sheet.take_text(), 2027)
    == written[1..].map(row => Gift { year: 2026, giver: "Ada", recipient: spelling.tidy(row[2]) })
}

test "punctuation in a heading isn't taken for the separator either" {
  row = "\nAda,A,Peru,no\n"
  for first in [
    "name,\thousehold,\tcountry,\tships\tabroad", "name,household,country,\"ships\nabroad\"",
  ] {
    expect mistake_in(first + row) == "none"
  }

  expect mistake_in("name;household;country;ships_abroad;a,b,c,d,e,f\n")
    .starts_with("1: the column \"a,b,c,d,e,f\" isn't")
  expect mistake_in("\"namn\";\"land\"\n") == "1: there's no column called name"
}
