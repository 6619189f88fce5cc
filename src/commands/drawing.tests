// A year is drawn once, around its history, or else is refused with nothing saved.
import shlex
import server/scenarios { read_file, run_command, write_file }
import /src/main {
  Row, files_of, households, people_csv, recipients_of, refusal, succeed, with_family,
  write_history, write_people,
}
import /src/sheets

test "a draw writes a note for each giver, and prints a summary" with scenarios {
  with_family("AB CD", () => {
    summary =
      "Gift draw 2027, edition 1: 4 people, 2 households, 1 country.\n  AB: A, B\n  CD: C, D\n"
        + "Nobody has bought a present yet.\n"
    expect succeed("draw f 2027")
      == "{summary}Send everyone their own note from 2027/notes, unopened.\n"
    expect recipients_of("ABCD") is "CDAB" | "CDBA" | "DCAB" | "DCBA"
    expect succeed("status f") == summary
  })
}

test "a year is never drawn twice" with scenarios {
  with_family("A B C D E F G H", () => {
    _ = succeed("draw f 2027")
    first = recipients_of("ABCDEFGH")
    expect succeed("draw f 2027").starts_with("2027 is already drawn, and stays as it is.\n")

    refused = refusal("2027 is already drawn; use mend, or delete the folder 2027 to start over")
    expect run_command("draw f 2026") == refused
    expect run_command("draw f 2027 --currency EUR") == refused
    write_people(households("A B"))
    expect run_command("draw f 2027") == refused
    expect recipients_of("ABCDEFGH") == first
  })
}

test "an impossible draw exits with 1, and saves nothing" with scenarios {
  with_family("ABC D", () => {
    ran = run_command("draw f 2027")
    expect ran.exit_code == 1
    expect ran.stderr.contains("3 givers have only 1 possible recipient among them:\n  A, B, C\n")
    expect run_command("status f") == refusal("nothing has been drawn in this folder yet")
  })
}

test "bad input and a damaged draw exit with 2" with scenarios {
  with_family("A B", () => {
    expect run_command("draw f 20270").exit_code == 2
    expect run_command("draw g 2027") == refusal("g/: no such file or folder")
    write_file("f/2027/draw.sealed", "junk")
    expect run_command("draw f 2027")
      == refusal("2027/draw.sealed is damaged; put back a copy of it")
    write_people(households("A B") + [Row("C", "")])
    expect run_command("draw f 2027") == refusal("people.csv, line 4: household is blank")
  })
}

test "history.csv and this program's own draws are avoided, oldest giving way first"
    with scenarios {
  with_family("A B C", () => {
    write_history("2026,a,b\n2026,Zed,A\n")
    first = succeed("draw f 2027")
    expect first.starts_with(
      "In earlier years but not in people.csv (check the spelling):\n  Zed\n"
    )
    expect first.contains("The first draw repeated nothing from 2026.\nNobody")
    expect recipients_of("ABC") == "CAB"

    expect succeed("draw f 2028")
      .contains("repeated nothing from 2027.\nThe first draw had to relax 2026.\n")
    expect recipients_of("ABC", 2028) == "BCA"

    write_history("2030,A,B\n")
    expect run_command("draw f 2029")
      == refusal("history.csv, line 2: 2030 isn't before 2029, the year of this draw")
  })
}

test "a currency with a line break in it is refused" with scenarios {
  with_family("A B", () => {
    ran = run_command("draw f 2027 --currency 'EU\nR'")
    expect (ran.exit_code, ran.stdout) == (2, "") and ran.stderr.contains("currency")
    expect files_of(2027).all(file => file is none)
  })
}

// This has every control character but 0, which no argument can hold, and every kind of line break.
const odd_codes: List<Int> = List.filled_by(0xa0, at => 1 + at)
  + List.filled_by(0x70, at => 0x2000 + at)
  + [0x61c, 0x20ac, 0xfeff]

test "a currency is refused just if it has a line break, a tab or what a sheet can't have"
    with scenarios {
  with_family("A B", () => {
    for at, code in odd_codes {
      currency = "E{Char.of(u32(code)) else panic("it's no surrogate")}R"
      is_allowed = {
        _ = sheets.read_people(people_csv([Row("A", currency)]))
        code is not 0x9..=0xd | 0x85 | 0x2028 | 0x2029
      } catch _ {
        false
      }

      write_file("{at}/people.csv", people_csv(households("A B")))
      ran = run_command(shlex.join(["draw", "{at}", "2027", "--currency", currency]))
      expect ran.exit_code == if is_allowed { 0 } else { 2 }
      expect ran.stderr.contains("currency") == not is_allowed
      expect (scenarios.read_file_bytes("{at}/2027/draw.sealed") is not none) == is_allowed
      expect (read_file("{at}/2027/notes/A.txt") is not none) == is_allowed
    }
  })
}
