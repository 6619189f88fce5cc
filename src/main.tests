// These tests run the real main on a simulated machine, whose family folder is f.
import csv
import server/scenarios {
  CommandResult, check_all_or_nothing, check_concurrent, read_file, remove_file, run_command,
  write_file,
}
import shlex
import ./brute_force
import ./samples
import ./sheets

// A row of people.csv.
pub data Row {
  name: Text,
  household: Text,
  country: Text,
  ships_abroad: Text,
  spend_max: Text?,
  former_names: Text?,
  address: Text?,
  keep_apart: Text?,
}

pub fn Row.new(
  name: Text,
  household: Text,
  country: Text = "Peru",
  ships_abroad: Text = "no",
  spend_max: Text? = none,
  former_names: Text? = none,
  address: Text? = none,
  keep_apart: Text? = none,
) -> Row {
  Row { name, household, country, ships_abroad, spend_max, former_names, address, keep_apart }
}

// Each letter is a person, and each word is a household.
pub fn households(words: Str) -> List<Row> {
  samples.households(words).map(person => Row(person.name, person.household))
}

// A column is left out unless some row has a cell for it, if only a blank one.
fn people_csv(rows: [Row]) -> Text {
  all_columns: List<(Text, List<Text?>)> = [
    ("name", rows.map(row => some(row.name))),
    ("household", rows.map(row => some(row.household))),
    ("country", rows.map(row => some(row.country))),
    ("ships_abroad", rows.map(row => some(row.ships_abroad))),
    ("spend_max", rows.map(row => row.spend_max)),
    ("former_names", rows.map(row => row.former_names)),
    ("address", rows.map(row => row.address)),
    ("keep_apart", rows.map(row => row.keep_apart)),
  ]
  columns = all_columns.filter(((_, cells)) => cells.any(cell => cell is not none))
  var sheet = csv.Writer.for_programs(',', :lf)
  sheet.write_row(columns.map(((heading, _)) => heading))
  for at in 0..rows.size {
    sheet.write_row(columns.map(((_, cells)) => cells[at] else ""))
  }

  sheet.take_text()
}

pub fn write_people(rows: [Row]) { write_file("f/people.csv", people_csv(rows)) }

pub fn write_history(rows: Str) { write_file("f/history.csv", "year,giver,recipient\n{rows}") }

pub fn write_wishes(rows: Str) { write_file("f/wishes.csv", "year,name,wish,price\n{rows}") }

// Runs `scene` on a machine whose people.csv lists `households(words)`.
pub fn with_family(words: Str, scene: fn()) {
  people = people_csv(households(words))
  scenarios.run(main, autostart: false, files: [("f/people.csv", people.bytes)], scene)
}

// The same, for a scene that writes its own files.
pub fn with_empty_disk(scene: fn()) { scenarios.run(main, autostart: false, scene) }

pub fn succeed(arguments: Str) -> Text {
  ran = run_command(arguments)
  expect (ran.exit_code, ran.stderr) == (0, "")
  ran.stdout
}

pub fn refusal(message: Str) -> CommandResult {
  CommandResult { exit_code: 2, stderr: "giftdraw: {message}\n" }
}

pub fn note_file(giver: Str, year: Int = 2027) -> Text { "f/{year}/notes/{giver}.txt" }

pub fn has_note(giver: Str, year: Int = 2027) -> Bool {
  read_file(note_file(giver, year)) is not none
}

pub fn note_of(giver: Str, year: Int = 2027) -> Text {
  read_file(note_file(giver, year)) else panic("{giver} has no note")
}

pub data Recipient { name: Text, household: Text }

// Whom this giver finds in their note.
pub fn recipient_of(giver: Str, year: Int = 2027) -> Recipient {
  note = note_of(giver, year)
  rest = note.cut_text("You are giving a present to ").1 else panic("the note names nobody")
  (name, household) = rest.cut_text(").\n").0.cut_text(" (")
  Recipient { name, household: household else panic("the note names no household") }
}

// The same for several givers, in a family whose names are letters.
pub fn recipients_of(givers: Str, year: Int = 2027) -> Text {
  givers.char_list().map(giver => recipient_of("{giver}", year).name).join("")
}

test "a draw writes a note for each giver, and prints a summary" with scenarios {
  with_family("AB CD", () => {
    summary =
      "Gift draw 2027, edition 1: 4 people, 2 households, 1 country.\n  AB: A, B\n  CD: C, D\n"
        + "Nobody has bought a present yet.\n"
    expect succeed("draw f 2027")
      == "{summary}Send everyone their own note from 2027/notes, unopened.\n"
    expect recipients_of("ABCD") is "CDAB" | "CDBA" | "DCAB" | "DCBA"
    expect succeed("status f") == summary
  })
}

test "a year is never drawn twice" with scenarios {
  with_family("A B C D E F G H", () => {
    _ = succeed("draw f 2027")
    first = recipients_of("ABCDEFGH")
    expect succeed("draw f 2027").starts_with("2027 is already drawn, and stays as it is.\n")

    refused = refusal("2027 is already drawn; use mend, or delete the folder 2027 to start over")
    expect run_command("draw f 2026") == refused
    expect run_command("draw f 2027 --currency EUR") == refused
    write_people(households("A B"))
    expect run_command("draw f 2027") == refused
    expect recipients_of("ABCDEFGH") == first
  })
}

test "an impossible draw exits with 1, and saves nothing" with scenarios {
  with_family("ABC D", () => {
    ran = run_command("draw f 2027")
    expect ran.exit_code == 1
    expect ran.stderr.contains("3 givers have only 1 possible recipient among them:\n  A, B, C\n")
    expect run_command("status f") == refusal("nothing has been drawn in this folder yet")
  })
}

test "bad input and a damaged draw exit with 2" with scenarios {
  with_family("A B", () => {
    expect run_command("draw f 20270").exit_code == 2
    expect run_command("draw g 2027") == refusal("g/: no such file or folder")
    write_file("f/2027/draw.sealed", "junk")
    expect run_command("draw f 2027")
      == refusal("2027/draw.sealed is damaged; put back a copy of it")
    write_people(households("A B") + [Row("C", "")])
    expect run_command("draw f 2027") == refusal("people.csv, line 4: household is blank")
  })
}

test "history.csv and this program's own draws are avoided, oldest giving way first"
    with scenarios {
  with_family("A B C", () => {
    write_history("2026,a,b\n2026,Zed,A\n")
    first = succeed("draw f 2027")
    expect first.starts_with(
      "In earlier years but not in people.csv (check the spelling):\n  Zed\n"
    )
    expect first.contains("The first draw repeated nothing from 2026.\nNobody")
    expect recipients_of("ABC") == "CAB"

    expect succeed("draw f 2028")
      .contains("repeated nothing from 2027.\nThe first draw had to relax 2026.\n")
    expect recipients_of("ABC", 2028) == "BCA"

    write_history("2030,A,B\n")
    expect run_command("draw f 2029")
      == refusal("history.csv, line 2: 2030 isn't before 2029, the year of this draw")
  })
}

test "purchases are recorded by name, all or none, and can be undone" with scenarios {
  with_family("A B C", () => {
    _ = succeed("draw f 2027")
    expect succeed("bought f c A") == "Presents bought, 2 of 3:\n  A, C\n"
    expect run_command("bought f B Zed") == refusal("nobody called Zed is in the 2027 draw")
    _ = succeed("bought f --undo A")
    _ = succeed("draw f 2027")
    expect succeed("status f").ends_with("Presents bought, 1 of 3:\n  C\n")
  })
}

// Draws A to B, B to C, C to D and D to A, since last year rules out the rest.
pub fn draw_circle() {
  pairs = ["A,C", "A,D", "B,A", "B,D", "C,A", "C,B", "D,B", "D,C"]
  write_history(pairs.map(pair => "2026,{pair}\n").join(""))
  _ = succeed("draw f 2027")
  expect recipients_of("ABCD") == "BCDA"
}

test "a newcomer changes one assignment, which only its giver is told" with scenarios {
  with_family("A B C D", () => {
    draw_circle()
    _ = succeed("bought f A B D")
    write_people(households("E D C B A"))
    expect succeed("mend f 2027").starts_with("Joined:\n  E\nMended. Every note is new")
    expect recipients_of("ABCDE") == "BCEAD"
    expect note_of("C").contains("edition 2\nThis note is for C only.\n\nYOUR RECIPIENT IS NEW")
    expect note_of("A").contains("Your recipient is the same as in edition 1.")

    write_people(households("A B C D E"))
    expect succeed("mend f 2027")
      .starts_with("There is nothing to mend.\nGift draw 2027, edition 2:")
    expect recipients_of("ABCDE") == "BCEAD"
  })
}

test "a withdrawal moves only the giver who lost their recipient, even a buyer" with scenarios {
  with_family("A B C D", () => {
    draw_circle()
    _ = succeed("bought f A C D")
    write_people(households("A C D"))
    output = succeed("mend f 2027")
    expect output.contains("Withdrew:\n  B\n") and output.contains("3 of 3:\n  A, C, D\n")
    expect recipients_of("ACD") == "CDA"
    expect not has_note("B")
  })
}

test "a mend that would move a buyer is refused, until one of them is willing" with scenarios {
  with_family("A B C D", () => {
    draw_circle()
    _ = succeed("bought f A B C D")
    write_people(households("A B C D E"))
    ran = run_command("mend f 2027")
    expect ran.exit_code == 1 and ran.stderr.ends_with("Edition 1 still stands.\n")
    expect ran.stderr.contains("This giver has no possible recipient:\n  E\n")
    expect recipients_of("ABCD") == "BCDA" and not has_note("E")

    _ = succeed("bought f --undo B")
    _ = succeed("mend f 2027")
    expect recipients_of("ABCDE") == "BEDAC"
  })
}

pub type Relative = a | b | c | d | e | f
type Event = buys(Relative) | undoes(Relative) | joins_or_withdraws(Relative)
type Season = List<Event> where it.size <= 12

pub fn Relative.letter(self) -> Text { @name.upper_ascii() }

test "over a season, a buyer stays a buyer and their note keeps its recipient" (season: Season)
    with scenarios {
  with_family("A B C D E", () => {
    var members: List<Text> = ["A", "B", "C", "D", "E"]
    _ = succeed("draw f 2027")
    _ = succeed("bought f A")
    var presents = Map<Text, Text>()
    presents["A"] = recipients_of("A")
    for event in season {
      match event {
        :buys(who) => if members.has(who.letter()) {
          _ = succeed("bought f {who.name}")
          presents[who.letter()] = recipients_of(who.letter())
        }
        :undoes(who) => if members.has(who.letter()) {
          _ = succeed("bought f --undo {who.name}")
          _ = presents.swap_remove(who.letter())
        }
        :joins_or_withdraws(who) => {
          var next = members.filter(member => member != who.letter())
          if next == members { next.push(who.letter()) }
          write_people(households(next.join(" ")))
          kept = presents.count((giver, recipient) => next.has(giver) and next.has(recipient))

          // They all live apart, so the only obstacle is one free giver who's left with themselves.
          is_blocked = kept == next.size - 1 and next.any(member => {
            not presents.any((giver, recipient) => {
              next.has(giver) and next.has(recipient) and (giver == member or recipient == member)
            })
          })

          expect run_command("mend f 2027").exit_code == if is_blocked { 1 } else { 0 }
          if not is_blocked { members = next }
          presents.retain((giver, _) => members.has(giver))
          for giver in presents.keys() {
            if not members.has(presents[giver]) { presents[giver] = recipients_of(giver) }
          }
        }
      }

      for giver, recipient in presents { expect recipients_of(giver) == recipient }
      buyers = presents.keys().sorted().join(", ")
      expect succeed("status f").ends_with(if buyers == "" { "yet.\n" } else { ":\n  {buyers}\n" })
    }
  })
}

pub fn draw_and_replace_b() {
  _ = succeed("draw f 2027")
  write_people(households("A C"))
}

// What the organizer does with draw.sealed, and then who joins or withdraws.
type Upkeep = nothing | backs_up | restores
type Rounds = List<(Upkeep, List<Relative>)> where it.size <= 6

pub fn saved_draw() -> List<u8> {
  scenarios.read_file_bytes("f/2027/draw.sealed") else panic("2027 has been drawn")
}

test "a mend always leaves one whole set of notes, and other files alone" (rounds: Rounds)
    with scenarios {
  with_family("X Y", () => {
    _ = succeed("draw f 2027")
    var members: List<Text> = ["X", "Y"], backup = saved_draw()
    others = ["f/2027/notes/to do.txt", "f/2027/notes/sent.txt/list.txt"]
    for file in others { write_file(file, "Post them on Friday.") }

    for (upkeep, changed) in rounds {
      if upkeep is :backs_up { backup = saved_draw() }
      if upkeep is :restores {
        write_file("f/2027/draw.sealed", backup)
        edition = edition_in(succeed("status f"))
        if edition_in(note_of("X")) > edition {
          expect run_command("mend f 2027") == older_than_notes(edition)
          for giver in members { remove_file(note_file(giver)) }
        }
      }

      for who in changed {
        if not members.has(who.letter()) {
          members.push(who.letter())
        } else {
          members.retain(member => member != who.letter())
        }
      }

      write_people(households(members.join(" ")))
      _ = succeed("mend f 2027")
      everyone = members.sorted().join("")
      for letter in "ABCDEFXY".chars {
        expect has_note("{letter}") == everyone.contains("{letter}")
      }

      expect recipients_of(everyone).char_list().sorted() == everyone.char_list()
      expect others.all(file => read_file(file) == "Post them on Friday.")
    }
  })
}

test "a mend that's run in place of the new season's draw leaves last year alone" with scenarios {
  with_family("A B", () => {
    _ = succeed("draw f 2027")
    sealed = saved_draw()
    write_people(households("A B C"))
    expect run_command("mend f").exit_code == 2
    expect run_command("mend f 2028") == refusal("2028 hasn't been drawn; use draw to draw it")
    expect saved_draw() == sealed and recipients_of("AB") == "BA" and not has_note("C")
  })
}

// What the files of this year hold.
pub fn files_of(year: Int) -> List<List<u8>?> {
  ["draw.sealed", "notes/A.txt", "notes/B.txt", "notes/C.txt", "notes/D.txt"].map(name => {
    scenarios.read_file_bytes("f/{year}/{name}")
  })
}

test "a mend changes the year that it's given if that's the latest, and otherwise nothing"
    with scenarios {
  with_family("A B C", () => {
    drawn = [2025, 2027][..each(0..=2)]
    for year in drawn { _ = succeed("draw f {year}") }
    write_people(households(each("A B C", "A B D")))
    years = [2024, 2025, 2026, 2027, 2028]
    (named, before) = (each(years), years.map(year => files_of(year)))

    ran = run_command("mend f {named}")
    is_latest = drawn.last() == named
    if is_latest {
      expect ran.exit_code == 0 and ran.stdout.contains("Gift draw {named}, edition")
    } else {
      expect (ran.exit_code, ran.stdout) == (2, "") and ran.stderr.contains("{named}")
      expect ran.stderr.contains("use draw") == drawn.all(year => year < named)
    }

    for at, year in years {
      if not (is_latest and year == named) { expect files_of(year) == before[at] }
    }
  })
}

test "a mend of the wrong year says so, even if the latest draw can't be read" with scenarios {
  with_family("A B", () => {
    _ = succeed("draw f 2027")
    write_file("f/2027/draw.sealed", "junk")
    expect run_command("mend f 2026")
      == refusal("2026 can't be mended, since the latest year drawn is 2027")
  })
}

test "a currency with a line break in it is refused" with scenarios {
  with_family("A B", () => {
    ran = run_command("draw f 2027 --currency 'EU\nR'")
    expect (ran.exit_code, ran.stdout) == (2, "") and ran.stderr.contains("currency")
    expect files_of(2027).all(file => file is none)
  })
}

// This has every control character but 0, which no argument can hold, and every kind of line break.
const odd_codes: List<Int> = List.filled_by(0xa0, at => 1 + at)
  + List.filled_by(0x70, at => 0x2000 + at)
  + [0x61c, 0x20ac, 0xfeff]

test "a currency is refused just if it has a line break, a tab or what a sheet can't have"
    with scenarios {
  with_family("A B", () => {
    for at, code in odd_codes {
      currency = "E{Char.of(u32(code)) else panic("it's no surrogate")}R"
      is_allowed = {
        _ = sheets.read_people(people_csv([Row("A", currency)]))
        code is not 0x9..=0xd | 0x85 | 0x2028 | 0x2029
      } catch _ {
        false
      }

      write_file("{at}/people.csv", people_csv(households("A B")))
      ran = run_command(shlex.join(["draw", "{at}", "2027", "--currency", currency]))
      expect ran.exit_code == if is_allowed { 0 } else { 2 }
      expect ran.stderr.contains("currency") == not is_allowed
      expect (scenarios.read_file_bytes("{at}/2027/draw.sealed") is not none) == is_allowed
      expect (read_file("{at}/2027/notes/A.txt") is not none) == is_allowed
    }
  })
}

test "every draw and mend lists this year's wishers who match nobody" with scenarios {
  with_family("A B", () => {
    write_history("2026,A,Old\n")
    write_wishes("2027,Zed,A hat,\n2026,Yan,A cap,\n2027,a,Tea,5\n")
    earlier = "In earlier years but not in people.csv (check the spelling):\n  Old\n"
    listed = "In wishes.csv but not in people.csv (check the spelling):\n  Zed\n"
    expect succeed("draw f 2027").starts_with("{earlier}{listed}Gift draw")
    expect succeed("draw f 2027").starts_with("{listed}2027 is already drawn")
    expect succeed("mend f 2027").starts_with("{listed}There is nothing to mend.")
    write_people([Row("Al", "A", former_names: "A"), Row("B", "B")])
    expect succeed("mend f 2027").starts_with("{earlier}{listed}Renamed:")
    expect succeed("status f").starts_with("Gift draw")
  })
}

test "a mistake in wishes.csv stops a draw or a mend, and nothing else" with scenarios {
  with_family("A B", () => {
    _ = succeed("draw f 2027")
    before = files_of(2027)
    write_wishes("2020,Zed,A scarf,9.50\n")
    expect run_command(each("draw f 2027", "mend f 2027", "draw f 2028"))
      == refusal("wishes.csv, line 2: price has to be a whole number, or blank")
    expect files_of(2027) == before and files_of(2028).all(file => file is none)
    for command in ["status f", "bought f A"] { _ = succeed(command) }
  })
}

test "a blank address is the household's only if those that are given agree" with scenarios {
  with_empty_disk(() => {
    write_people([
      Row("Ada", "Okafor", address: "Calle Sol 1"),
      Row("Chidi", "Okafor", address: "Calle Luna 2"),
      Row("Obi", "Okafor"),
      Row("Bo", "Berg", address: "Calle Mar 3"),
      Row("Elin", "Berg", address: "Calle  Mar 3"),
      Row("Nils", "Berg"),
    ])
    expect succeed("draw f 2027") == """
      Gift draw 2027, edition 1: 6 people, 2 households, 1 country.
        Berg: Bo, Elin, Nils
        Okafor: Ada, Chidi, Obi
      No address yet:
        Obi
      Nobody has bought a present yet.
      Send everyone their own note from 2027/notes, unopened.

      """
  })
}

test "details reads only the latest saved draw, and changes nothing" with scenarios {
  with_family("A B", () => {
    expect run_command("details f A") == refusal("nothing has been drawn in this folder yet")
    write_wishes("2026,A,A kite,\n2027,A,Tea,5\n")
    for year in [2026, 2027] { _ = succeed("draw f {year}") }
    before = files_of(2027)
    write_people([Row("Al", "A", former_names: "A"), Row("C", "C")])
    write_wishes("junk")
    expect succeed("details f ' a'") == "A, 2027, edition 1\nTheir wishes:\n  Tea (about 5)\n"
    expect succeed("details f B") == "B, 2027, edition 1\n"
    name = each("Al", "C")
    expect run_command("details f {name}") == refusal("nobody called {name} is in the 2027 draw")
    expect files_of(2027) == before
  })
}

test "a season with addresses and wishes, in which someone is renamed and moves" with scenarios {
  with_empty_disk(() => {
    others: List<Row> = [
      Row(
        "Ada",
        "Okafor",
        "Nigeria",
        "yes",
        spend_max: "20",
        address: "4  Marina Road\n\n  Lagos ",
      ),
      Row("Chidi", "Okafor", "Nigeria", "yes"),
      Row("Bo", "Berg", "Sweden", "yes", address: "Storgatan 1, Lund"),
    ]
    wished = "2026,Ada,A kite,\n2027,elin,Wool socks,20\n2027,Chidi,Tea,5\n2027,Elin,A tent,90\n"
      + "2027,Elin,A novel,\n2027,Zed,A hat,\n2026,Yan,A cap,\n"
    write_people(others + [Row("Elin", "Berg", "Norway", "yes")])
    write_history("2026,Ada,Bo\n2026,Bo,Ada\n")
    write_wishes(wished)
    expect succeed("draw f 2027 --currency EUR") == """
      In wishes.csv but not in people.csv (check the spelling):
        Zed
      Gift draw 2027, edition 1: 4 people, 2 households, 3 countries.
        Berg: Bo, Elin
        Okafor: Ada, Chidi
      The first draw repeated nothing from 2026.
      No address yet:
        Elin
      No wishes yet:
        Ada, Bo
      Nobody has bought a present yet.
      Send everyone their own note from 2027/notes, unopened.

      """
    affordable = "Their wishes:\n  Wool socks (about 20 EUR)\n  A novel\n\n"
    expect note_of("Ada").contains("to Elin (Berg).\n")
    expect note_of("Ada").contains("Spend up to 20 EUR.\n{affordable}")
    expect succeed("details f chidi") == """
      Chidi, 2027, edition 1
      Their address:
        4 Marina Road
        Lagos
      Their wishes:
        Tea (about 5 EUR)

      """
    expect succeed("bought f Ada") == "Presents bought, 1 of 4:\n  Ada\n"

    bergen = "c/o Dahl\nBryggen 2, Bergen"
    write_people(
      others + [Row("Elina", "Berg", "Norway", "yes", former_names: "Elin", address: bergen)]
    )
    misspelled = "In wishes.csv but not in people.csv (check the spelling):\n"
    summary = """
      Gift draw 2027, edition 2: 4 people, 2 households, 3 countries.
        Berg: Bo, Elina
        Okafor: Ada, Chidi
      The first draw repeated nothing from 2026.
      No wishes yet:
        Ada, Bo
      Presents bought, 1 of 4:
        Ada
      Send everyone their own note from 2027/notes, unopened.

      """
    expect succeed("mend f 2027")
      == "{misspelled}  Zed\nRenamed:\n  Elin is now Elina\n"
        + "Mended. Every note is new, so that you can't tell whose recipient changed.\n{summary}"
    address = "Their address:\n  c/o Dahl\n  Bryggen 2, Bergen\n"
    expect note_of("Ada").contains("EUR.\nTHE ADDRESS CHANGED IN EDITION 2.\n{address}{affordable}")
    for name in ["Bo", "Chidi", "Elina"] {
      expect not note_of(name).lower_ascii().contains("changed in")
    }

    write_wishes("{wished}2028,Bo,A sled,40\n2027,Boo,A scarf,10\n")
    expect succeed("mend f 2027") == "{misspelled}  Boo, Zed\nThere is nothing to mend.\n{summary}"
    expect succeed("details f Elina")
      == "Elina, 2027, edition 2\n{address}"
        + "Their wishes:\n  Wool socks (about 20 EUR)\n  A tent (about 90 EUR)\n  A novel\n"

    write_wishes("2027,Bo,A scarf,9.50\n")
    expect run_command("mend f 2027")
      == refusal("wishes.csv, line 2: price has to be a whole number, or blank")
  })
}

// A and B share a household, and so do C and D. Only A has a budget, and only F comes and goes.
type Street = unknown | high | low
type Update = moves(Street) | wishes_for(is_costly: Bool) | drops_a_wish | is_renamed
type Updates = List<(Relative, Update)> where it.size <= 4
type Occasion = nothing | a_and_c_buy | f_joins_or_withdraws
type Mends = List<(Updates, Occasion)> where it.size <= 6

// What the organizer has typed for someone.
type Member {
  home: Text,
  names: List<Text>,  // The latest comes first.
  street: Street = :unknown,
  wishes: List<Bool> = [],  // Whether each is costly.
}

// What an edition should say of someone. `recipient` is a position among the members.
type Told { name: Text, street: Street, wishes: List<Bool>, recipient: Int }

fn Member.apply(edit self, update: Update) {
  match update {
    :moves(street) => @street = street
    :wishes_for(is_costly) => @wishes.insert(0, is_costly)
    :drops_a_wish => _ = @wishes.pop()
    :is_renamed => @names.insert(0, "{99 - @names.size}{@names[@names.size - 1]}")
  }
}

fn enter_members(members: [Member]) {
  var rows = List<Row>(), wished = ""
  for at, member in members {
    address = "{member.street.name} street\n{member.home}"
    rows.push(
      Row(
        member.names[0],
        member.home,
        spend_max: if at == 0 { "20" } else { "" },
        former_names: member.names[1..].join("/"),
        address: if member.street == :unknown { "" } else { address },
      )
    )
    for row, is_costly in member.wishes {
      name = member.names[row % member.names.size]
      wished += "2027,{name},Gift {at},{if is_costly { 21 } else { 20 }}\n"
    }
  }

  write_people(rows)
  write_wishes(wished)
}

fn told_of(members: [Member]) -> List<Told> {
  members.map(member => {
    housemates = members.filter(other => other.home == member.home and other.street != :unknown)
    recipient = recipient_of(member.names[0])
    Told {
      name: member.names[0],
      street: if housemates.size == 1 { housemates[0].street } else { member.street },
      wishes: member.wishes,
      recipient: members.find_where(other => other.names[0] == recipient.name)
        else panic("the recipient takes part"),
    }
  })
}

// Looks back through every edition in which the giver has had their recipient.
fn model_details(editions: [List<Told>], giver: Int, members: [Member]) -> Text {
  at = editions[editions.size - 1][giver].recipient
  var moved = "", wished = ""
  for edition in reverse 2..=editions.size {
    if editions[edition - 2].get(giver)?.recipient != at { break }
    (was, now) = (editions[edition - 2][at], editions[edition - 1][at])
    if moved == "" and was.street != now.street {
      moved = "THE ADDRESS CHANGED IN EDITION {edition}.\n"
    }

    if wished == "" and was.wishes != now.wishes {
      wished = "Their wishes changed in edition {edition}.\n"
    }
  }

  told = editions[editions.size - 1][at]
  address = "Their address:\n  {told.street.name} street\n  {members[at].home}\n"
  lines = told.wishes
    .filter(is_costly => not (is_costly and (giver == 0 or at == 0)))
    .map(is_costly => "  Gift {at} (about {if is_costly { 21 } else { 20 }})\n")
  moved
    + (if told.street == :unknown { "" } else { address })
    + wished
    + (if lines.is_empty() { "" } else { "Their wishes:\n{lines.join("")}" })
}

test "all season, each note has just its own recipient's details and changes, which move nobody" (
  mends: Mends,
) with scenarios {
  with_empty_disk(() => {
    homes = ["AB", "AB", "CD", "CD", "E", "F"]
    var everyone = Relative.all.map(who => Member { home: homes[Int(who)], names: [who.letter()] })
    var size = 5
    everyone[0].street = :high
    everyone[2].wishes = [true, false]
    enter_members(everyone[..size])
    _ = succeed("draw f 2027")
    var editions: List<List<Told>> = [told_of(everyone[..size])]
    for (updates, occasion) in mends {
      was = copy editions[editions.size - 1]
      if occasion is :a_and_c_buy { _ = succeed("bought f {was[0].name} {was[2].name}") }
      if occasion is :f_joins_or_withdraws { size = 11 - size }
      for (who, update) in updates { everyone[Int(who)].apply(update) }
      members = everyone[..size]
      enter_members(members)
      summary = succeed("status f")
      redrawn = run_command("draw f 2027")

      output = succeed("mend f 2027")
      now = told_of(members)
      expect output.starts_with("There is nothing to mend.") == (now == was)
      expect redrawn.exit_code == if now == was { 0 } else { 2 }
      if now != was { editions.push(now) }
      if now.size == was.size {
        expect now.map(told => told.recipient) == was.map(told => told.recipient)
      }

      expect output.contains("Presents bought, 2 of") == summary.contains("Presents bought, 2 of")
      for giver, told in now {
        note = note_of(told.name)
        rest = note.cut_text("\nSpend ").1?.cut('\n').1 else panic("it has a spending line")
        expect rest.cut_text("\nWhen you").0 == model_details(editions, giver, members)
        expect note.size == note_of(now[0].name).size
      }
    }
  })
}

// Two households of two, with each person's cell of keep_apart.
pub fn okafors_and_bergs(
  ada: Text = "",
  chidi: Text = "",
  bo: Text = "",
  elin: Text = "",
) -> List<Row> {
  [
    Row("Ada", "Okafor", keep_apart: ada),
    Row("Chidi", "Okafor", keep_apart: chidi),
    Row("Bo", "Berg", keep_apart: bo),
    Row("Elin", "Berg", keep_apart: elin),
  ]
}

fn two_households(edition: Int, history_line: Str) -> Text {
  "Gift draw 2027, edition {edition}: 4 people, 2 households, 1 country.\n"
    + "  Berg: Bo, Elin\n  Okafor: Ada, Chidi\nThe first draw {history_line} 2026.\n"
    + "Nobody has bought a present yet.\nSend everyone their own note from 2027/notes, unopened.\n"
}

const apart_advice: Text =
  "Look at their households, their spending ranges, who can ship abroad and who is kept apart.\n"

test "a season in which a quarrel is rewritten, changed and then leaves no draw" with scenarios {
  with_empty_disk(() => {
    write_people(okafors_and_bergs(ada: "elin / Zed"))
    write_history("2026,Ada,Bo\n")
    not_taking_part = "In keep_apart but not taking part (check the spelling):\n"
    first = two_households(1, "had to relax")
    expect succeed("draw f 2027") == "{not_taking_part}  Zed\n{first}"
    expect recipient_of("Ada").name == "Bo"

    write_people(okafors_and_bergs(chidi: "Zed / Yan", elin: "Ada / / ADA"))
    write_file("f/wishes.csv", "year,name,wish\n2027,Xan,A hat\n")
    wisher = "In wishes.csv but not in people.csv (check the spelling):\n  Xan\n"
    lists = "{wisher}{not_taking_part}  Yan, Zed\n"
    expect succeed("mend f 2027") == "{lists}There is nothing to mend.\n{first}"
    expect succeed("draw f 2027") == "{lists}2027 is already drawn, and stays as it is.\n{first}"

    write_people(okafors_and_bergs(bo: "Ada"))
    expect run_command("draw f 2027")
      == refusal("2027 is already drawn; use mend, or delete the folder 2027 to start over")
    expect succeed("mend f 2027")
      == "{wisher}Mended. Every note is new, so that you can't tell whose recipient changed.\n"
        + two_households(2, "had to relax")
    expect note_of("Ada")
      .contains("IS NEW. This replaces any earlier note.\nYou are giving a present to Elin (")

    write_people(okafors_and_bergs(ada: "Elin", bo: "Ada"))
    ran = run_command("mend f 2027")
    expect (ran.exit_code, ran.stdout) == (1, "")
    expect ran.stderr.ends_with("{apart_advice}Edition 2 still stands.\n")
  })
}

test "a name that matches nobody is listed before a mend's changes, and alters no advice"
    with scenarios {
  with_empty_disk(() => {
    write_people(okafors_and_bergs(ada: "Elin"))
    _ = succeed("draw f 2027")
    ada = Row("Ada", "Okafor", keep_apart: "Elin")
    write_people([ada])
    expect run_command("mend f 2027").stderr.contains("ranges and who can ship abroad.\n")
    write_people([ada, Row("Bo", "Berg")])
    expect succeed("mend f 2027")
      .starts_with("In keep_apart but not taking part (check the spelling):\n  Elin\nWithdrew:")
  })
}

test "two are kept apart whichever row says it, even if they share a household" with scenarios {
  with_empty_disk(() => {
    write_people(okafors_and_bergs(ada: "Chidi", bo: "Ada"))
    write_history("2026,Ada,Bo\n")
    expect succeed("draw f 2027") == two_households(1, "repeated nothing from")
    expect recipient_of("Ada").name == "Elin" and recipient_of("Bo").name == "Chidi"
  })
}

test "keeping apart is never relaxed, and follows a former name" with scenarios {
  with_empty_disk(() => {
    write_people([
      Row("Ada", "Okafor", keep_apart: "Bo"),
      Row("Bosse", "Berg", former_names: "Bo"),
      Row("Nils", "Lund"),
    ])
    expect run_command("draw f 2027") == CommandResult {
      exit_code: 1,
      stderr: "No draw is possible.\nThese 2 givers have only 1 possible recipient among them:\n"
        + "  Ada, Bosse\nThey can only give to:\n  Nils\n{apart_advice}",
    }
  })
}

test "a row that keeps its own person apart is refused" with scenarios {
  with_empty_disk(() => {
    write_people(okafors_and_bergs(chidi: "Bo / chidi"))
    expect run_command("draw f 2027") == refusal(
      "people.csv, line 3: chidi is this row's own person; keep_apart can only name others"
    )
  })
}

// What happens before a mend. Everyone lives alone, and their household is their first name.
type Turn =
  | names(Relative, Relative)  // The first one's row names the second, or stops doing so.
  | buys(Relative)
  | undoes(Relative)
  | joins_or_withdraws(Relative)
  | is_renamed(Relative)

type Turns = List<Turn> where it.size <= 12

type Clan {
  members: Set<Relative> = Set.of([:a, :b, :c, :d, :e]),
  renamed: Set<Relative> = Set(),
  named: Set<(Relative, Relative)> = Set.of([(:a, :b), (:c, :a), (:d, :f)]),
}

pub fn toggle<T: Key + Copy>(edit set: Set<T>, take item: T) {
  if set.has(item) { _ = set.swap_remove(item) } else { set.add(item) }
}

fn Clan.name(self, who: Relative) -> Text {
  if @renamed.has(who) { "{9 - Int(who)}{who.letter()}" } else { who.letter() }
}

fn Clan.rows(self) -> List<Row> {
  @members.map(who => {
    cell = @named.keys().filter(pair => pair.0 == who).map(pair => pair.1.name).join(" / ")
    Row(@name(who), who.letter(), former_names: who.letter(), keep_apart: cell)
  })
}

// Every pair of those taking part who are kept apart, both ways round.
fn Clan.apart(self) -> Set<(Relative, Relative)> {
  pairs = @named.keys().filter(pair => @members.has(pair.0) and @members.has(pair.1))
  Set.of(pairs + pairs.map(pair => (pair.1, pair.0)))
}

fn Clan.pairs_in_notes(self) -> Map<Relative, Relative> {
  Map.of(@members.keys(), who => {
    household = recipient_of(@name(who)).household
    (who, Relative.from_name(household.lower_ascii()) else panic("that's a relative's household"))
  })
}

// Every way to hand out the names that leaves the buyers alone, and pairs no others who are apart.
fn Clan.ways(self, presents: Map<Relative, Relative>) -> List<Map<Relative, Relative>> {
  (everyone, apart) = (@members.keys(), @apart())
  brute_force.permutations(everyone.size)
    .map(
      order => Map.of_pairs(List.filled_by(order.size, at => (everyone[at], everyone[order[at]])))
    )
    .filter(way => way.all((giver, recipient) => {
      if presents.get(giver) is some(kept) and @members.has(kept) { return recipient == kept }
      giver != recipient and not apart.has((giver, recipient))
    }))
}

test "all season, a mend parts those who are kept apart, but for buyers, and moves the fewest" (
  turns: Turns,
) with scenarios {
  with_empty_disk(() => {
    var clan = Clan {}, saved = Clan {}, buyers = Set<Relative>(), is_undone = false
    write_people(clan.rows())
    _ = succeed("draw f 2027")
    expect clan.ways(Map()).has(clan.pairs_in_notes())
    for turn in turns {
      was = saved.pairs_in_notes()
      match turn {
        :names(who, other) => if who != other { toggle(edit clan.named, (who, other)) }
        :joins_or_withdraws(who) => toggle(edit clan.members, who)
        :is_renamed(who) => clan.renamed.add(who)
        :buys(who) => if saved.members.has(who) {
          _ = succeed("bought f {saved.name(who)}")
          buyers.add(who)
        }
        :undoes(who) => if buyers.has(who) {
          _ = succeed("bought f --undo {saved.name(who)}")
          _ = buyers.swap_remove(who)
          is_undone = true
        }
      }

      if clan.members.is_empty() { return }
      write_people(clan.rows())
      ways = clan.ways(Map.of(buyers.keys(), who => (who, was[who])))
      ran = run_command("mend f 2027")
      expect ran.exit_code == if ways.is_empty() { 1 } else { 0 }
      if ways.is_empty() {
        expect ran.stderr.contains("kept apart")
          == (ran.stderr.contains("Look at") and not clan.apart().is_empty())
        expect saved.pairs_in_notes() == was
        continue
      }

      now = clan.pairs_in_notes()
      moves = ways.map(way => way.count((giver, recipient) => was.get(giver) != recipient))
      expect ways.find(now) is some(at)
        and (moves[at] == moves.min() or clan.members.count(who => not was.has(who)) > 1)
      is_same = clan.members == saved.members
        and clan.members.all(who => clan.name(who) == saved.name(who))
        and clan.apart() == saved.apart()
      expect ran.stdout.contains("nothing to mend") == (is_same and not is_undone)
      buyers.retain(who => clan.members.has(who))
      (saved, is_undone) = (clan, false)
    }
  })
}

// Each buyer keeps their recipient, so both mends have the same pairings.
test "the notes, the summary and details are the same whether or not anyone is kept apart"
    with scenarios {
  with_empty_disk(() => {
    write_people(okafors_and_bergs())
    _ = succeed("draw f 2027")
    everyone = ["Ada", "Chidi", "Bo", "Elin"]
    _ = succeed("bought f {everyone.join(" ")}")
    write_wishes("2027,Bo,Tea,5\n")
    backup = saved_draw()
    quarreling = okafors_and_bergs(ada: "Bo / Elin / Zed", chidi: "Ada", elin: "Chidi")
    shown = [okafors_and_bergs(), quarreling].map(rows => {
      write_file("f/2027/draw.sealed", backup)
      for name in everyone { remove_file(note_file(name)) }
      write_people(rows)
      _ = succeed("mend f 2027")
      everyone.map(name => note_of(name) + succeed("details f {name}")) + [succeed("status f")]
    })

    expect shown[0] == shown[1]
  })
}

// Each sheet has another separator in every line of a cell.
pub fn write_punctuated_sheets(separator: Str = ";") {
  people = "name;household;country;ships_abroad;address\n"
    + "Ada;Okafor;Nigeria;yes;\"Flat 2, Palm Court\nIkoyi, Lagos\"\n"
    + "Bo;Berg;Sweden;yes;\"Storgatan 1, lgh 1102\n222 21 Lund, Sweden\"\n"
  write_file("f/people.csv", people.replace(";", separator))
  write_file("f/wishes.csv", "year,name,wish\n2027,Bo,\"Socks; red\nA hat; warm\nTea; green\"\n")
}

const punctuated_summary: Text = """
  Gift draw 2027, edition 1: 2 people, 2 households, 2 countries.
    Berg: Bo
    Okafor: Ada
  No wishes yet:
    Ada
  Nobody has bought a present yet.
  Send everyone their own note from 2027/notes, unopened.

  """

test "the punctuation in an address or a wish isn't taken for the sheet's separator"
    with scenarios {
  with_empty_disk(() => {
    write_punctuated_sheets(each(";", "\t"))
    expect succeed("draw f 2027") == punctuated_summary
    expect succeed("details f Bo") == """
      Bo, 2027, edition 1
      Their address:
        Storgatan 1, lgh 1102
        222 21 Lund, Sweden
      Their wishes:
        Socks; red A hat; warm Tea; green

      """
  })
}

pub const cover_letter: Text = "Family gift draw: my letter to everyone\n"
  + "Yours is attached. This note is for you alone, so don't show it.\n"

test "a cover letter and a copy of a note stay among the notes" with scenarios {
  with_empty_disk(() => {
    write_punctuated_sheets()
    _ = succeed("draw f 2027")
    shopping = "{note_of("Ada")}Ordered a scarf, order 4417\n"
    write_file("f/2027/notes/Cover letter.txt", cover_letter)
    write_file("f/2027/notes/Shopping.txt", shopping)
    (command, answer) = each(
      ("mend f 2027", "There is nothing to mend."),
      ("draw f 2027", "2027 is already drawn, and stays as it is."),
    )
    expect succeed(command) == "{answer}\n{punctuated_summary}"
    expect read_file("f/2027/notes/Cover letter.txt") == cover_letter
    expect read_file("f/2027/notes/Shopping.txt") == shopping
  })
}

test "a copy of a note stays, whatever it's called and whatever becomes of its giver"
    with scenarios {
  with_family("A B C", () => {
    _ = succeed("draw f 2026")
    write_people(households("A B D"))
    _ = succeed("draw f 2027")
    names = ["Shopping.txt", "d.txt", "D .txt", "D.txt.txt", "D.TXT", "D", "E.txt", ".txt", "..txt"]
    var copies = Map.of(names, name => ("f/2027/notes/{name}", note_of("D")))
    copies["f/2027/notes/C.txt"] = note_of("C", 2026)
    copies["f/2027/notes/old/D.txt"] = note_of("D")
    for file, text in copies { write_file(file, text) }

    (name, former) = each(("D", ""), ("F", ""), ("F", "D"))
    write_people([Row("A", "A"), Row("B", "B"), Row(name, "D", former_names: former)])
    for command in ["mend f 2027", "draw f 2027"] {
      _ = succeed(command)
      for file, text in copies { expect read_file(file) == text }
      expect has_note("D") == (name == "D")
    }
  })
}

test "a current giver's file is overwritten, whatever it holds" with scenarios {
  with_family("A B", () => {
    _ = succeed("draw f 2027")
    note = note_of("A")
    write_file("f/2027/notes/A.txt", each("{note}Ordered a scarf", cover_letter, note_of("B")))
    _ = succeed(each("mend f 2027", "draw f 2027"))
    expect note_of("A") == note
  })
}

pub fn older_than_notes(edition: Int) -> CommandResult {
  refusal(
    "2027/draw.sealed is older than the notes; put back a newer copy, or delete 2027/notes and tell "
      + "everyone to discard any note after edition {edition}"
  )
}

pub fn edition_in(text: Str) -> Int {
  rest = text.cut_text("edition ").1 else panic("it gives an edition")
  rest[..rest.skip(0, ascii_set("0123456789"))].to_int() else panic("that's a number")
}

test "names in keep_apart with a comma between them are refused, with advice" with scenarios {
  with_empty_disk(() => {
    write_people([
      Row("Ada", "Okafor", keep_apart: "Bo, Elin"),
      Row("Bo", "Berg"),
      Row("Elin", "Eze"),
      Row("Nils", "Lund"),
      Row("Obi", "Obi"),
    ])
    expect run_command("draw f 2027") == refusal(
      "people.csv, line 2: nobody is called \"Bo, Elin\"; use / between the names in keep_apart"
    )
    expect files_of(2027).all(file => file is none)
  })
}
