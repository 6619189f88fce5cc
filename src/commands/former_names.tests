// Someone who is renamed keeps their pairings, their purchase and their history.
import server/scenarios { run_command, write_file }
import /src/main {
  Relative, Row, draw_circle, files_of, has_note, note_of, recipient_of, recipients_of, refusal,
  succeed, with_empty_disk, with_family, write_history, write_people,
}

test "a corrected name keeps its pairings, its purchase and its history" with scenarios {
  with_empty_disk(() => {
    write_file(
      "f/people.csv",
      "name,household,country,ships_abroad,,\nAda,Okafor,Peru,no,,\nBo,Berg,Peru,no,,\n"
        + "Jon,Lund,Peru,no,,\n,,,,,\n",
    )
    write_file("f/history.csv", "year,giver,recipient,\n2026,Ada,Bo,\n")
    expect succeed("draw f 2027") == """
      Gift draw 2027, edition 1: 3 people, 3 households, 1 country.
        Berg: Bo
        Lund: Jon
        Okafor: Ada
      The first draw repeated nothing from 2026.
      Nobody has bought a present yet.
      Send everyone their own note from 2027/notes, unopened.

      """
    expect succeed("bought f Ada Jon") == "Presents bought, 2 of 3:\n  Ada, Jon\n"

    write_people([
      Row("Ada", "Okafor"),
      Row("Bo", "Berg"),
      Row("John", "Lund", former_names: "jon"),
    ])
    expect run_command("mend f 2028") == refusal("2028 hasn't been drawn; use draw to draw it")
    expect succeed("mend f 2027") == """
      Renamed:
        Jon is now John
      Mended. Every note is new, so that you can't tell whose recipient changed.
      Gift draw 2027, edition 2: 3 people, 3 households, 1 country.
        Berg: Bo
        Lund: John
        Okafor: Ada
      The first draw repeated nothing from 2026.
      Presents bought, 2 of 3:
        Ada, John
      Send everyone their own note from 2027/notes, unopened.

      """
    expect not has_note("Jon")
    for (giver, recipient) in [("Ada", "John"), ("Bo", "Ada"), ("John", "Bo")] {
      expect note_of(giver)
        .contains("same as in edition 1.\nYou are giving a present to {recipient} (")
    }

    expect run_command("bought f Jon") == refusal("nobody called Jon is in the 2027 draw")
    expect succeed("bought f John") == "Presents bought, 2 of 3:\n  Ada, John\n"

    write_people([
      Row("Adaeze", "Okafor", former_names: "Ada"),
      Row("Bo", "Berg"),
      Row("John", "Lund", former_names: "jon"),
    ])
    expect succeed("draw f 2028") == """
      Gift draw 2028, edition 1: 3 people, 3 households, 1 country.
        Berg: Bo
        Lund: John
        Okafor: Adaeze
      The first draw repeated nothing from 2027.
      The first draw had to relax 2026.
      Nobody has bought a present yet.
      Send everyone their own note from 2028/notes, unopened.

      """
  })
}

test "history.csv can use any of someone's former names" with scenarios {
  with_empty_disk(() => {
    write_people([
      Row("Ada", "Okafor"),
      Row("Bo", "Berg"),
      Row("John", "Lund", former_names: "Jon / Jonny/"),
    ])
    write_history("2026,Ada,Jon\n2025,JONNY,Ada\n2025,Zed,Bo\n")
    expect succeed("draw f 2027") == """
      In earlier years but not in people.csv (check the spelling):
        Zed
      Gift draw 2027, edition 1: 3 people, 3 households, 1 country.
        Berg: Bo
        Lund: John
        Okafor: Ada
      The first draw repeated nothing from 2026.
      The first draw had to relax 2025.
      Nobody has bought a present yet.
      Send everyone their own note from 2027/notes, unopened.

      """
  })
}

test "filling in former names leaves nothing to mend, and nothing to draw" with scenarios {
  with_family("A B", () => {
    _ = succeed("draw f 2027")
    before = files_of(2027)
    write_people([Row("A", "A", former_names: "Al/a"), Row("B", "B", former_names: "Bo")])
    expect succeed("mend f 2027").starts_with("There is nothing to mend.\n")
    expect succeed("draw f 2027").starts_with("2027 is already drawn, and stays as it is.\n")
    expect files_of(2027) == before
  })
}

test "a row that matches two people is refused with its line, and changes nothing" with scenarios {
  with_family("A B C", () => {
    _ = succeed("draw f 2027")
    before = files_of(2027)
    write_people([
      Row("A", "A"),
      each(
        Row("B", "B", former_names: "c"),
        Row("C", "B", former_names: "b"),
        Row("D", "B", former_names: "C/B"),
      ),
    ])
    expect run_command("mend f 2027") == refusal(
      "people.csv, line 3: this row matches both B and C, who are two people in the 2027 draw"
    )

    write_people([Row("A", "A", former_names: "b"), Row("B", "B"), Row("C", "C")])
    expect run_command(each("mend f 2027", "draw f 2028"))
      == refusal("people.csv, line 2: b is on line 3 too; a name can only mean one person")
    expect files_of(2027) == before and files_of(2028).all(file => file is none)
  })
}

test "a mend avoids the pairings that someone had under a former name" with scenarios {
  with_family("A B C D", () => {
    draw_circle()
    write_history("2026,A,C\n")
    write_people([
      Row("Z", "A", former_names: "a"),
      Row("Y", "C", former_names: "c"),
      Row("D", "D"),
    ])
    expect succeed("mend f 2027").starts_with("Renamed:\n  C is now Y\n  A is now Z\nWithdrew:")
    expect recipients_of("ZDY") == "DYZ"
  })
}

test "a mend lists those who were renamed just before those who joined" with scenarios {
  with_family("A B C D", () => {
    draw_circle()
    write_people([Row("Z", "A", former_names: "a"), Row("C", "C"), Row("D", "D"), Row("E", "E")])
    expect succeed("mend f 2027").starts_with(
      "In earlier years but not in people.csv (check the spelling):\n  B\n"
        + "Renamed:\n  A is now Z\nJoined:\n  E\nWithdrew:\n  B\nMended."
    )
    expect recipients_of("ZECD") == "ECDZ"
  })
}

// What the organizer does after renaming some people. Only F comes and goes.
type Sequel = mends | buys_and_mends | f_joins_or_withdraws | draws_next_year
type Renamings = List<(List<Relative>, Sequel)> where it.size <= 6

// Who gives to whom, by their households, which never change. `names` has each one's names so far.
fn pairs_by_household(names: Map<Text, List<Text>>, homes: [Text], year: Int) -> Map<Text, Text> {
  Map.of(homes, home => {
    recipient = recipient_of(names[home][0], year)
    expect homes.has(recipient.household) and recipient.name == names[recipient.household][0]
    (home, recipient.household)
  })
}

test "however people are renamed, no pairing changes, and no purchase or history is lost" (
  rounds: Renamings,
) with scenarios {
  with_family("A B C D E", () => {
    var homes: List<Text> = ["A", "B", "C", "D", "E"], buyers = List<Text>(), year = 2027
    var names = Map.of(Relative.all, who => (who.letter(), copy [who.letter()][..]))
    _ = succeed("draw f 2027")
    for round, (renamed, sequel) in rounds {
      was = pairs_by_household(names, homes, year)
      old_names = Map.of(homes, home => (home, names[home][0]))
      if sequel is :buys_and_mends and buyers.size < 3 {
        buyers.push(homes[buyers.size])
        _ = succeed("bought f {names[homes[buyers.size - 1]][0]}")
      }

      if sequel is :f_joins_or_withdraws {
        if homes.has("F") { homes.truncate(5) } else { homes.push("F") }
      }

      // The new names change the order of the people, too.
      for at, who in renamed { names[who.letter()].insert(0, "{9 - round}-{at}") }
      write_people(homes.map(home => {
        Row(names[home][0], home, former_names: names[home][1..].join("/").lower_ascii())
      }))

      if sequel is :draws_next_year {
        (year, buyers) = (year + 1, [])
        output = succeed("draw f {year}")
        expect output.starts_with("Gift draw") or not homes.has("F")  // Only F can be unmatched.
        for giver, recipient in pairs_by_household(names, homes, year) {
          expect recipient != was[giver]
        }

        continue
      }

      output = succeed("mend f {year}")
      changed = homes
        .filter(home => old_names.get(home) is some(name) and name != names[home][0])
        .sorted_by(home => names[home][0])
      lines = changed.map(home => "  {old_names[home]} is now {names[home][0]}\n").join("")
      heading = if changed.is_empty() { "" } else { "Renamed:\n{lines}" }
      now = pairs_by_household(names, homes, year)
      if sequel is :f_joins_or_withdraws {
        expect output.contains(heading + if homes.has("F") { "Joined:" } else { "Withdrew:" })
        for buyer in buyers { expect now[buyer] == was[buyer] or not homes.has(was[buyer]) }
      } else {
        expect output.contains(if heading == "" { "nothing to mend" } else { "{heading}Mended." })
        expect now == was
      }

      expect output.contains("Renamed") == not changed.is_empty()
      for home in changed { expect not has_note(old_names[home], year) }

      bought = buyers.map(home => names[home][0]).sorted().join(", ")
      expect succeed("status f").ends_with(if bought == "" { "yet.\n" } else { ":\n  {bought}\n" })
    }
  })
}
