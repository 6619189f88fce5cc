// These tests run the real main on a simulated machine, whose family folder is f.
import csv
import server/scenarios {
  CommandResult, check_all_or_nothing, check_concurrent, read_file, remove_file, run_command,
  write_file,
}
import shlex
import ./samples
import ./sheets

// A row of people.csv.
pub data Row {
  name: Text,
  household: Text,
  country: Text,
  ships_abroad: Text,
  spend_max: Text?,
  former_names: Text?,
  address: Text?,
  keep_apart: Text?,
}

pub fn Row.new(
  name: Text,
  household: Text,
  country: Text = "Peru",
  ships_abroad: Text = "no",
  spend_max: Text? = none,
  former_names: Text? = none,
  address: Text? = none,
  keep_apart: Text? = none,
) -> Row {
  Row { name, household, country, ships_abroad, spend_max, former_names, address, keep_apart }
}

// Each letter is a person, and each word is a household.
pub fn households(words: Str) -> List<Row> {
  samples.households(words).map(person => Row(person.name, person.household))
}

// A column is left out unless some row has a cell for it, if only a blank one.
fn people_csv(rows: [Row]) -> Text {
  all_columns: List<(Text, List<Text?>)> = [
    ("name", rows.map(row => some(row.name))),
    ("household", rows.map(row => some(row.household))),
    ("country", rows.map(row => some(row.country))),
    ("ships_abroad", rows.map(row => some(row.ships_abroad))),
    ("spend_max", rows.map(row => row.spend_max)),
    ("former_names", rows.map(row => row.former_names)),
    ("address", rows.map(row => row.address)),
    ("keep_apart", rows.map(row => row.keep_apart)),
  ]
  columns = all_columns.filter(((_, cells)) => cells.any(cell => cell is not none))
  var sheet = csv.Writer.for_programs(',', :lf)
  sheet.write_row(columns.map(((heading, _)) => heading))
  for at in 0..rows.size {
    sheet.write_row(columns.map(((_, cells)) => cells[at] else ""))
  }

  sheet.take_text()
}

pub fn write_people(rows: [Row]) { write_file("f/people.csv", people_csv(rows)) }

pub fn write_history(rows: Str) { write_file("f/history.csv", "year,giver,recipient\n{rows}") }

pub fn write_wishes(rows: Str) { write_file("f/wishes.csv", "year,name,wish,price\n{rows}") }

// Runs `scene` on a machine whose people.csv lists `households(words)`.
pub fn with_family(words: Str, scene: fn()) {
  people = people_csv(households(words))
  scenarios.run(main, autostart: false, files: [("f/people.csv", people.bytes)], scene)
}

// The same, for a scene that writes its own files.
pub fn with_empty_disk(scene: fn()) { scenarios.run(main, autostart: false, scene) }

pub fn succeed(arguments: Str) -> Text {
  ran = run_command(arguments)
  expect (ran.exit_code, ran.stderr) == (0, "")
  ran.stdout
}

pub fn refusal(message: Str) -> CommandResult {
  CommandResult { exit_code: 2, stderr: "giftdraw: {message}\n" }
}

pub fn note_file(giver: Str, year: Int = 2027) -> Text { "f/{year}/notes/{giver}.txt" }

pub fn has_note(giver: Str, year: Int = 2027) -> Bool {
  read_file(note_file(giver, year)) is not none
}

pub fn note_of(giver: Str, year: Int = 2027) -> Text {
  read_file(note_file(giver, year)) else panic("{giver} has no note")
}

pub data Recipient { name: Text, household: Text }

// Whom this giver finds in their note.
pub fn recipient_of(giver: Str, year: Int = 2027) -> Recipient {
  note = note_of(giver, year)
  rest = note.cut_text("You are giving a present to ").1 else panic("the note names nobody")
  (name, household) = rest.cut_text(").\n").0.cut_text(" (")
  Recipient { name, household: household else panic("the note names no household") }
}

// The same for several givers, in a family whose names are letters.
pub fn recipients_of(givers: Str, year: Int = 2027) -> Text {
  givers.char_list().map(giver => recipient_of("{giver}", year).name).join("")
}

test "a draw writes a note for each giver, and prints a summary" with scenarios {
  with_family("AB CD", () => {
    summary =
      "Gift draw 2027, edition 1: 4 people, 2 households, 1 country.\n  AB: A, B\n  CD: C, D\n"
        + "Nobody has bought a present yet.\n"
    expect succeed("draw f 2027")
      == "{summary}Send everyone their own note from 2027/notes, unopened.\n"
    expect recipients_of("ABCD") is "CDAB" | "CDBA" | "DCAB" | "DCBA"
    expect succeed("status f") == summary
  })
}

test "a year is never drawn twice" with scenarios {
  with_family("A B C D E F G H", () => {
    _ = succeed("draw f 2027")
    first = recipients_of("ABCDEFGH")
    expect succeed("draw f 2027").starts_with("2027 is already drawn, and stays as it is.\n")

    refused = refusal("2027 is already drawn; use mend, or delete the folder 2027 to start over")
    expect run_command("draw f 2026") == refused
    expect run_command("draw f 2027 --currency EUR") == refused
    write_people(households("A B"))
    expect run_command("draw f 2027") == refused
    expect recipients_of("ABCDEFGH") == first
  })
}

test "an impossible draw exits with 1, and saves nothing" with scenarios {
  with_family("ABC D", () => {
    ran = run_command("draw f 2027")
    expect ran.exit_code == 1
    expect ran.stderr.contains("3 givers have only 1 possible recipient among them:\n  A, B, C\n")
    expect run_command("status f") == refusal("nothing has been drawn in this folder yet")
  })
}

test "bad input and a damaged draw exit with 2" with scenarios {
  with_family("A B", () => {
    expect run_command("draw f 20270").exit_code == 2
    expect run_command("draw g 2027") == refusal("g/: no such file or folder")
    write_file("f/2027/draw.sealed", "junk")
    expect run_command("draw f 2027")
      == refusal("2027/draw.sealed is damaged; put back a copy of it")
    write_people(households("A B") + [Row("C", "")])
    expect run_command("draw f 2027") == refusal("people.csv, line 4: household is blank")
  })
}

test "history.csv and this program's own draws are avoided, oldest giving way first"
    with scenarios {
  with_family("A B C", () => {
    write_history("2026,a,b\n2026,Zed,A\n")
    first = succeed("draw f 2027")
    expect first.starts_with(
      "In earlier years but not in people.csv (check the spelling):\n  Zed\n"
    )
    expect first.contains("The first draw repeated nothing from 2026.\nNobody")
    expect recipients_of("ABC") == "CAB"

    expect succeed("draw f 2028")
      .contains("repeated nothing from 2027.\nThe first draw had to relax 2026.\n")
    expect recipients_of("ABC", 2028) == "BCA"

    write_history("2030,A,B\n")
    expect run_command("draw f 2029")
      == refusal("history.csv, line 2: 2030 isn't before 2029, the year of this draw")
  })
}

test "purchases are recorded by name, all or none, and can be undone" with scenarios {
  with_family("A B C", () => {
    _ = succeed("draw f 2027")
    expect succeed("bought f c A") == "Presents bought, 2 of 3:\n  A, C\n"
    expect run_command("bought f B Zed") == refusal("nobody called Zed is in the 2027 draw")
    _ = succeed("bought f --undo A")
    _ = succeed("draw f 2027")
    expect succeed("status f").ends_with("Presents bought, 1 of 3:\n  C\n")
  })
}

// Draws A to B, B to C, C to D and D to A, since last year rules out the rest.
pub fn draw_circle() {
  pairs = ["A,C", "A,D", "B,A", "B,D", "C,A", "C,B", "D,B", "D,C"]
  write_history(pairs.map(pair => "2026,{pair}\n").join(""))
  _ = succeed("draw f 2027")
  expect recipients_of("ABCD") == "BCDA"
}

test "a newcomer changes one assignment, which only its giver is told" with scenarios {
  with_family("A B C D", () => {
    draw_circle()
    _ = succeed("bought f A B D")
    write_people(households("E D C B A"))
    expect succeed("mend f 2027").starts_with("Joined:\n  E\nMended. Every note is new")
    expect recipients_of("ABCDE") == "BCEAD"
    expect note_of("C").contains("edition 2\nThis note is for C only.\n\nYOUR RECIPIENT IS NEW")
    expect note_of("A").contains("Your recipient is the same as in edition 1.")

    write_people(households("A B C D E"))
    expect succeed("mend f 2027")
      .starts_with("There is nothing to mend.\nGift draw 2027, edition 2:")
    expect recipients_of("ABCDE") == "BCEAD"
  })
}

test "a withdrawal moves only the giver who lost their recipient, even a buyer" with scenarios {
  with_family("A B C D", () => {
    draw_circle()
    _ = succeed("bought f A C D")
    write_people(households("A C D"))
    output = succeed("mend f 2027")
    expect output.contains("Withdrew:\n  B\n") and output.contains("3 of 3:\n  A, C, D\n")
    expect recipients_of("ACD") == "CDA"
    expect not has_note("B")
  })
}

test "a mend that would move a buyer is refused, until one of them is willing" with scenarios {
  with_family("A B C D", () => {
    draw_circle()
    _ = succeed("bought f A B C D")
    write_people(households("A B C D E"))
    ran = run_command("mend f 2027")
    expect ran.exit_code == 1 and ran.stderr.ends_with("Edition 1 still stands.\n")
    expect ran.stderr.contains("This giver has no possible recipient:\n  E\n")
    expect recipients_of("ABCD") == "BCDA" and not has_note("E")

    _ = succeed("bought f --undo B")
    _ = succeed("mend f 2027")
    expect recipients_of("ABCDE") == "BEDAC"
  })
}

pub type Relative = a | b | c | d | e | f
type Event = buys(Relative) | undoes(Relative) | joins_or_withdraws(Relative)
type Season = List<Event> where it.size <= 12

pub fn Relative.letter(self) -> Text { @name.upper_ascii() }

test "over a season, a buyer stays a buyer and their note keeps its recipient" (season: Season)
    with scenarios {
  with_family("A B C D E", () => {
    var members: List<Text> = ["A", "B", "C", "D", "E"]
    _ = succeed("draw f 2027")
    _ = succeed("bought f A")
    var presents = Map<Text, Text>()
    presents["A"] = recipients_of("A")
    for event in season {
      match event {
        :buys(who) => if members.has(who.letter()) {
          _ = succeed("bought f {who.name}")
          presents[who.letter()] = recipients_of(who.letter())
        }
        :undoes(who) => if members.has(who.letter()) {
          _ = succeed("bought f --undo {who.name}")
          _ = presents.swap_remove(who.letter())
        }
        :joins_or_withdraws(who) => {
          var next = members.filter(member => member != who.letter())
          if next == members { next.push(who.letter()) }
          write_people(households(next.join(" ")))
          kept = presents.count((giver, recipient) => next.has(giver) and next.has(recipient))

          // They all live apart, so the only obstacle is one free giver who's left with themselves.
          is_blocked = kept == next.size - 1 and next.any(member => {
            not presents.any((giver, recipient) => {
              next.has(giver) and next.has(recipient) and (giver == member or recipient == member)
            })
          })

          expect run_command("mend f 2027").exit_code == if is_blocked { 1 } else { 0 }
          if not is_blocked { members = next }
          presents.retain((giver, _) => members.has(giver))
          for giver in presents.keys() {
            if not members.has(presents[giver]) { presents[giver] = recipients_of(giver) }
          }
        }
      }

      for giver, recipient in presents { expect recipients_of(giver) == recipient }
      buyers = presents.keys().sorted().join(", ")
      expect succeed("status f").ends_with(if buyers == "" { "yet.\n" } else { ":\n  {buyers}\n" })
    }
  })
}

pub fn draw_and_replace_b() {
  _ = succeed("draw f 2027")
  write_people(households("A C"))
}

// What the organizer does with draw.sealed, and then who joins or withdraws.
type Upkeep = nothing | backs_up | restores
type Rounds = List<(Upkeep, List<Relative>)> where it.size <= 6

pub fn saved_draw() -> List<u8> {
  scenarios.read_file_bytes("f/2027/draw.sealed") else panic("2027 has been drawn")
}

test "a mend always leaves one whole set of notes, and other files alone" (rounds: Rounds)
    with scenarios {
  with_family("X Y", () => {
    _ = succeed("draw f 2027")
    var members: List<Text> = ["X", "Y"], backup = saved_draw()
    others = ["f/2027/notes/to do.txt", "f/2027/notes/sent.txt/list.txt"]
    for file in others { write_file(file, "Post them on Friday.") }

    for (upkeep, changed) in rounds {
      if upkeep is :backs_up { backup = saved_draw() }
      if upkeep is :restores {
        write_file("f/2027/draw.sealed", backup)
        edition = edition_in(succeed("status f"))
        if edition_in(note_of("X")) > edition {
          expect run_command("mend f 2027") == older_than_notes(edition)
          for giver in members { remove_file(note_file(giver)) }
        }
      }

      for who in changed {
        if not members.has(who.letter()) {
          members.push(who.letter())
        } else {
          members.retain(member => member != who.letter())
        }
      }

      write_people(households(members.join(" ")))
      _ = succeed("mend f 2027")
      everyone = members.sorted().join("")
      for letter in "ABCDEFXY".chars {
        expect has_note("{letter}") == everyone.contains("{letter}")
      }

      expect recipients_of(everyone).char_list().sorted() == everyone.char_list()
      expect others.all(file => read_file(file) == "Post them on Friday.")
    }
  })
}

test "a mend that's run in place of the new season's draw leaves last year alone" with scenarios {
  with_family("A B", () => {
    _ = succeed("draw f 2027")
    sealed = saved_draw()
    write_people(households("A B C"))
    expect run_command("mend f").exit_code == 2
    expect run_command("mend f 2028") == refusal("2028 hasn't been drawn; use draw to draw it")
    expect saved_draw() == sealed and recipients_of("AB") == "BA" and not has_note("C")
  })
}

// What the files of this year hold.
pub fn files_of(year: Int) -> List<List<u8>?> {
  ["draw.sealed", "notes/A.txt", "notes/B.txt", "notes/C.txt", "notes/D.txt"].map(name => {
    scenarios.read_file_bytes("f/{year}/{name}")
  })
}

test "a mend changes the year that it's given if that's the latest, and otherwise nothing"
    with scenarios {
  with_family("A B C", () => {
    drawn = [2025, 2027][..each(0..=2)]
    for year in drawn { _ = succeed("draw f {year}") }
    write_people(households(each("A B C", "A B D")))
    years = [2024, 2025, 2026, 2027, 2028]
    (named, before) = (each(years), years.map(year => files_of(year)))

    ran = run_command("mend f {named}")
    is_latest = drawn.last() == named
    if is_latest {
      expect ran.exit_code == 0 and ran.stdout.contains("Gift draw {named}, edition")
    } else {
      expect (ran.exit_code, ran.stdout) == (2, "") and ran.stderr.contains("{named}")
      expect ran.stderr.contains("use draw") == drawn.all(year => year < named)
    }

    for at, year in years {
      if not (is_latest and year == named) { expect files_of(year) == before[at] }
    }
  })
}

test "a mend of the wrong year says so, even if the latest draw can't be read" with scenarios {
  with_family("A B", () => {
    _ = succeed("draw f 2027")
    write_file("f/2027/draw.sealed", "junk")
    expect run_command("mend f 2026")
      == refusal("2026 can't be mended, since the latest year drawn is 2027")
  })
}

test "a currency with a line break in it is refused" with scenarios {
  with_family("A B", () => {
    ran = run_command("draw f 2027 --currency 'EU\nR'")
    expect (ran.exit_code, ran.stdout) == (2, "") and ran.stderr.contains("currency")
    expect files_of(2027).all(file => file is none)
  })
}

// This has every control character but 0, which no argument can hold, and every kind of line break.
const odd_codes: List<Int> = List.filled_by(0xa0, at => 1 + at)
  + List.filled_by(0x70, at => 0x2000 + at)
  + [0x61c, 0x20ac, 0xfeff]

test "a currency is refused just if it has a line break, a tab or what a sheet can't have"
    with scenarios {
  with_family("A B", () => {
    for at, code in odd_codes {
      currency = "E{Char.of(u32(code)) else panic("it's no surrogate")}R"
      is_allowed = {
        _ = sheets.read_people(people_csv([Row("A", currency)]))
        code is not 0x9..=0xd | 0x85 | 0x2028 | 0x2029
      } catch _ {
        false
      }

      write_file("{at}/people.csv", people_csv(households("A B")))
      ran = run_command(shlex.join(["draw", "{at}", "2027", "--currency", currency]))
      expect ran.exit_code == if is_allowed { 0 } else { 2 }
      expect ran.stderr.contains("currency") == not is_allowed
      expect (scenarios.read_file_bytes("{at}/2027/draw.sealed") is not none) == is_allowed
      expect (read_file("{at}/2027/notes/A.txt") is not none) == is_allowed
    }
  })
}

// Two households of two, with each person's cell of keep_apart.
pub fn okafors_and_bergs(
  ada: Text = "",
  chidi: Text = "",
  bo: Text = "",
  elin: Text = "",
) -> List<Row> {
  [
    Row("Ada", "Okafor", keep_apart: ada),
    Row("Chidi", "Okafor", keep_apart: chidi),
    Row("Bo", "Berg", keep_apart: bo),
    Row("Elin", "Berg", keep_apart: elin),
  ]
}

pub fn toggle<T: Key + Copy>(edit set: Set<T>, take item: T) {
  if set.has(item) { _ = set.swap_remove(item) } else { set.add(item) }
}

// Each sheet has another separator in every line of a cell.
pub fn write_punctuated_sheets(separator: Str = ";") {
  people = "name;household;country;ships_abroad;address\n"
    + "Ada;Okafor;Nigeria;yes;\"Flat 2, Palm Court\nIkoyi, Lagos\"\n"
    + "Bo;Berg;Sweden;yes;\"Storgatan 1, lgh 1102\n222 21 Lund, Sweden\"\n"
  write_file("f/people.csv", people.replace(";", separator))
  write_file("f/wishes.csv", "year,name,wish\n2027,Bo,\"Socks; red\nA hat; warm\nTea; green\"\n")
}

pub const punctuated_summary: Text = """
  Gift draw 2027, edition 1: 2 people, 2 households, 2 countries.
    Berg: Bo
    Okafor: Ada
  No wishes yet:
    Ada
  Nobody has bought a present yet.
  Send everyone their own note from 2027/notes, unopened.

  """

pub const cover_letter: Text = "Family gift draw: my letter to everyone\n"
  + "Yours is attached. This note is for you alone, so don't show it.\n"

test "a cover letter and a copy of a note stay among the notes" with scenarios {
  with_empty_disk(() => {
    write_punctuated_sheets()
    _ = succeed("draw f 2027")
    shopping = "{note_of("Ada")}Ordered a scarf, order 4417\n"
    write_file("f/2027/notes/Cover letter.txt", cover_letter)
    write_file("f/2027/notes/Shopping.txt", shopping)
    (command, answer) = each(
      ("mend f 2027", "There is nothing to mend."),
      ("draw f 2027", "2027 is already drawn, and stays as it is."),
    )
    expect succeed(command) == "{answer}\n{punctuated_summary}"
    expect read_file("f/2027/notes/Cover letter.txt") == cover_letter
    expect read_file("f/2027/notes/Shopping.txt") == shopping
  })
}

test "a copy of a note stays, whatever it's called and whatever becomes of its giver"
    with scenarios {
  with_family("A B C", () => {
    _ = succeed("draw f 2026")
    write_people(households("A B D"))
    _ = succeed("draw f 2027")
    names = ["Shopping.txt", "d.txt", "D .txt", "D.txt.txt", "D.TXT", "D", "E.txt", ".txt", "..txt"]
    var copies = Map.of(names, name => ("f/2027/notes/{name}", note_of("D")))
    copies["f/2027/notes/C.txt"] = note_of("C", 2026)
    copies["f/2027/notes/old/D.txt"] = note_of("D")
    for file, text in copies { write_file(file, text) }

    (name, former) = each(("D", ""), ("F", ""), ("F", "D"))
    write_people([Row("A", "A"), Row("B", "B"), Row(name, "D", former_names: former)])
    for command in ["mend f 2027", "draw f 2027"] {
      _ = succeed(command)
      for file, text in copies { expect read_file(file) == text }
      expect has_note("D") == (name == "D")
    }
  })
}

test "a current giver's file is overwritten, whatever it holds" with scenarios {
  with_family("A B", () => {
    _ = succeed("draw f 2027")
    note = note_of("A")
    write_file("f/2027/notes/A.txt", each("{note}Ordered a scarf", cover_letter, note_of("B")))
    _ = succeed(each("mend f 2027", "draw f 2027"))
    expect note_of("A") == note
  })
}

pub fn older_than_notes(edition: Int) -> CommandResult {
  refusal(
    "2027/draw.sealed is older than the notes; put back a newer copy, or delete 2027/notes and tell "
      + "everyone to discard any note after edition {edition}"
  )
}

pub fn edition_in(text: Str) -> Int {
  rest = text.cut_text("edition ").1 else panic("it gives an edition")
  rest[..rest.skip(0, ascii_set("0123456789"))].to_int() else panic("that's a number")
}
