// A note has its own recipient's address and wishes, and says when they changed.
import server/scenarios { run_command }
import /src/main {
  Relative, Row, punctuated_summary, files_of, note_of, recipient_of, refusal, succeed,
  with_empty_disk, with_family, write_history, write_people, write_punctuated_sheets, write_wishes,
}

test "a blank address is the household's only if those that are given agree" with scenarios {
  with_empty_disk(() => {
    write_people([
      Row("Ada", "Okafor", address: "Calle Sol 1"),
      Row("Chidi", "Okafor", address: "Calle Luna 2"),
      Row("Obi", "Okafor"),
      Row("Bo", "Berg", address: "Calle Mar 3"),
      Row("Elin", "Berg", address: "Calle  Mar 3"),
      Row("Nils", "Berg"),
    ])
    expect succeed("draw f 2027") == """
      Gift draw 2027, edition 1: 6 people, 2 households, 1 country.
        Berg: Bo, Elin, Nils
        Okafor: Ada, Chidi, Obi
      No address yet:
        Obi
      Nobody has bought a present yet.
      Send everyone their own note from 2027/notes, unopened.

      """
  })
}

test "every draw and mend lists this year's wishers who match nobody" with scenarios {
  with_family("A B", () => {
    write_history("2026,A,Old\n")
    write_wishes("2027,Zed,A hat,\n2026,Yan,A cap,\n2027,a,Tea,5\n")
    earlier = "In earlier years but not in people.csv (check the spelling):\n  Old\n"
    listed = "In wishes.csv but not in people.csv (check the spelling):\n  Zed\n"
    expect succeed("draw f 2027").starts_with("{earlier}{listed}Gift draw")
    expect succeed("draw f 2027").starts_with("{listed}2027 is already drawn")
    expect succeed("mend f 2027").starts_with("{listed}There is nothing to mend.")
    write_people([Row("Al", "A", former_names: "A"), Row("B", "B")])
    expect succeed("mend f 2027").starts_with("{earlier}{listed}Renamed:")
    expect succeed("status f").starts_with("Gift draw")
  })
}

test "a mistake in wishes.csv stops a draw or a mend, and nothing else" with scenarios {
  with_family("A B", () => {
    _ = succeed("draw f 2027")
    before = files_of(2027)
    write_wishes("2020,Zed,A scarf,9.50\n")
    expect run_command(each("draw f 2027", "mend f 2027", "draw f 2028"))
      == refusal("wishes.csv, line 2: price has to be a whole number, or blank")
    expect files_of(2027) == before and files_of(2028).all(file => file is none)
    for command in ["status f", "bought f A"] { _ = succeed(command) }
  })
}

test "details reads only the latest saved draw, and changes nothing" with scenarios {
  with_family("A B", () => {
    expect run_command("details f A") == refusal("nothing has been drawn in this folder yet")
    write_wishes("2026,A,A kite,\n2027,A,Tea,5\n")
    for year in [2026, 2027] { _ = succeed("draw f {year}") }
    before = files_of(2027)
    write_people([Row("Al", "A", former_names: "A"), Row("C", "C")])
    write_wishes("junk")
    expect succeed("details f ' a'") == "A, 2027, edition 1\nTheir wishes:\n  Tea (about 5)\n"
    expect succeed("details f B") == "B, 2027, edition 1\n"
    name = each("Al", "C")
    expect run_command("details f {name}") == refusal("nobody called {name} is in the 2027 draw")
    expect files_of(2027) == before
  })
}

test "the punctuation in an address or a wish isn't taken for the sheet's separator"
    with scenarios {
  with_empty_disk(() => {
    write_punctuated_sheets(each(";", "\t"))
    expect succeed("draw f 2027") == punctuated_summary
    expect succeed("details f Bo") == """
      Bo, 2027, edition 1
      Their address:
        Storgatan 1, lgh 1102
        222 21 Lund, Sweden
      Their wishes:
        Socks; red A hat; warm Tea; green

      """
  })
}

test "a season with addresses and wishes, in which someone is renamed and moves" with scenarios {
  with_empty_disk(() => {
    others: List<Row> = [
      Row(
        "Ada",
        "Okafor",
        "Nigeria",
        "yes",
        spend_max: "20",
        address: "4  Marina Road\n\n  Lagos ",
      ),
      Row("Chidi", "Okafor", "Nigeria", "yes"),
      Row("Bo", "Berg", "Sweden", "yes", address: "Storgatan 1, Lund"),
    ]
    wished = "2026,Ada,A kite,\n2027,elin,Wool socks,20\n2027,Chidi,Tea,5\n2027,Elin,A tent,90\n"
      + "2027,Elin,A novel,\n2027,Zed,A hat,\n2026,Yan,A cap,\n"
    write_people(others + [Row("Elin", "Berg", "Norway", "yes")])
    write_history("2026,Ada,Bo\n2026,Bo,Ada\n")
    write_wishes(wished)
    expect succeed("draw f 2027 --currency EUR") == """
      In wishes.csv but not in people.csv (check the spelling):
        Zed
      Gift draw 2027, edition 1: 4 people, 2 households, 3 countries.
        Berg: Bo, Elin
        Okafor: Ada, Chidi
      The first draw repeated nothing from 2026.
      No address yet:
        Elin
      No wishes yet:
        Ada, Bo
      Nobody has bought a present yet.
      Send everyone their own note from 2027/notes, unopened.

      """
    affordable = "Their wishes:\n  Wool socks (about 20 EUR)\n  A novel\n\n"
    expect note_of("Ada").contains("to Elin (Berg).\n")
    expect note_of("Ada").contains("Spend up to 20 EUR.\n{affordable}")
    expect succeed("details f chidi") == """
      Chidi, 2027, edition 1
      Their address:
        4 Marina Road
        Lagos
      Their wishes:
        Tea (about 5 EUR)

      """
    expect succeed("bought f Ada") == "Presents bought, 1 of 4:\n  Ada\n"

    bergen = "c/o Dahl\nBryggen 2, Bergen"
    write_people(
      others + [Row("Elina", "Berg", "Norway", "yes", former_names: "Elin", address: bergen)]
    )
    misspelled = "In wishes.csv but not in people.csv (check the spelling):\n"
    summary = """
      Gift draw 2027, edition 2: 4 people, 2 households, 3 countries.
        Berg: Bo, Elina
        Okafor: Ada, Chidi
      The first draw repeated nothing from 2026.
      No wishes yet:
        Ada, Bo
      Presents bought, 1 of 4:
        Ada
      Send everyone their own note from 2027/notes, unopened.

      """
    expect succeed("mend f 2027")
      == "{misspelled}  Zed\nRenamed:\n  Elin is now Elina\n"
        + "Mended. Every note is new, so that you can't tell whose recipient changed.\n{summary}"
    address = "Their address:\n  c/o Dahl\n  Bryggen 2, Bergen\n"
    expect note_of("Ada").contains("EUR.\nTHE ADDRESS CHANGED IN EDITION 2.\n{address}{affordable}")
    for name in ["Bo", "Chidi", "Elina"] {
      expect not note_of(name).lower_ascii().contains("changed in")
    }

    write_wishes("{wished}2028,Bo,A sled,40\n2027,Boo,A scarf,10\n")
    expect succeed("mend f 2027") == "{misspelled}  Boo, Zed\nThere is nothing to mend.\n{summary}"
    expect succeed("details f Elina")
      == "Elina, 2027, edition 2\n{address}"
        + "Their wishes:\n  Wool socks (about 20 EUR)\n  A tent (about 90 EUR)\n  A novel\n"

    write_wishes("2027,Bo,A scarf,9.50\n")
    expect run_command("mend f 2027")
      == refusal("wishes.csv, line 2: price has to be a whole number, or blank")
  })
}

// A and B share a household, and so do C and D. Only A has a budget, and only F comes and goes.
type Street = unknown | high | low
type Update = moves(Street) | wishes_for(is_costly: Bool) | drops_a_wish | is_renamed
type Updates = List<(Relative, Update)> where it.size <= 4
type Occasion = nothing | a_and_c_buy | f_joins_or_withdraws
type Mends = List<(Updates, Occasion)> where it.size <= 6

// What the organizer has typed for someone.
type Member {
  home: Text,
  names: List<Text>,  // The latest comes first.
  street: Street = :unknown,
  wishes: List<Bool> = [],  // Whether each is costly.
}

// What an edition should say of someone. `recipient` is a position among the members.
type Told { name: Text, street: Street, wishes: List<Bool>, recipient: Int }

fn Member.apply(edit self, update: Update) {
  match update {
    :moves(street) => @street = street
    :wishes_for(is_costly) => @wishes.insert(0, is_costly)
    :drops_a_wish => _ = @wishes.pop()
    :is_renamed => @names.insert(0, "{99 - @names.size}{@names[@names.size - 1]}")
  }
}

fn enter_members(members: [Member]) {
  var rows = List<Row>(), wished = ""
  for at, member in members {
    address = "{member.street.name} street\n{member.home}"
    rows.push(
      Row(
        member.names[0],
        member.home,
        spend_max: if at == 0 { "20" } else { "" },
        former_names: member.names[1..].join("/"),
        address: if member.street == :unknown { "" } else { address },
      )
    )
    for row, is_costly in member.wishes {
      name = member.names[row % member.names.size]
      wished += "2027,{name},Gift {at},{if is_costly { 21 } else { 20 }}\n"
    }
  }

  write_people(rows)
  write_wishes(wished)
}

fn told_of(members: [Member]) -> List<Told> {
  members.map(member => {
    housemates = members.filter(other => other.home == member.home and other.street != :unknown)
    recipient = recipient_of(member.names[0])
    Told {
      name: member.names[0],
      street: if housemates.size == 1 { housemates[0].street } else { member.street },
      wishes: member.wishes,
      recipient: members.find_where(other => other.names[0] == recipient.name)
        else panic("the recipient takes part"),
    }
  })
}

// Looks back through every edition in which the giver has had their recipient.
fn model_details(editions: [List<Told>], giver: Int, members: [Member]) -> Text {
  at = editions[editions.size - 1][giver].recipient
  var moved = "", wished = ""
  for edition in reverse 2..=editions.size {
    if editions[edition - 2].get(giver)?.recipient != at { break }
    (was, now) = (editions[edition - 2][at], editions[edition - 1][at])
    if moved == "" and was.street != now.street {
      moved = "THE ADDRESS CHANGED IN EDITION {edition}.\n"
    }

    if wished == "" and was.wishes != now.wishes {
      wished = "Their wishes changed in edition {edition}.\n"
    }
  }

  told = editions[editions.size - 1][at]
  address = "Their address:\n  {told.street.name} street\n  {members[at].home}\n"
  lines = told.wishes
    .filter(is_costly => not (is_costly and (giver == 0 or at == 0)))
    .map(is_costly => "  Gift {at} (about {if is_costly { 21 } else { 20 }})\n")
  moved
    + (if told.street == :unknown { "" } else { address })
    + wished
    + (if lines.is_empty() { "" } else { "Their wishes:\n{lines.join("")}" })
}

test "all season, each note has just its own recipient's details and changes, which move nobody" (
  mends: Mends,
) with scenarios {
  with_empty_disk(() => {
    homes = ["AB", "AB", "CD", "CD", "E", "F"]
    var everyone = Relative.all.map(who => Member { home: homes[Int(who)], names: [who.letter()] })
    var size = 5
    everyone[0].street = :high
    everyone[2].wishes = [true, false]
    enter_members(everyone[..size])
    _ = succeed("draw f 2027")
    var editions: List<List<Told>> = [told_of(everyone[..size])]
    for (updates, occasion) in mends {
      was = copy editions[editions.size - 1]
      if occasion is :a_and_c_buy { _ = succeed("bought f {was[0].name} {was[2].name}") }
      if occasion is :f_joins_or_withdraws { size = 11 - size }
      for (who, update) in updates { everyone[Int(who)].apply(update) }
      members = everyone[..size]
      enter_members(members)
      summary = succeed("status f")
      redrawn = run_command("draw f 2027")

      output = succeed("mend f 2027")
      now = told_of(members)
      expect output.starts_with("There is nothing to mend.") == (now == was)
      expect redrawn.exit_code == if now == was { 0 } else { 2 }
      if now != was { editions.push(now) }
      if now.size == was.size {
        expect now.map(told => told.recipient) == was.map(told => told.recipient)
      }

      expect output.contains("Presents bought, 2 of") == summary.contains("Presents bought, 2 of")
      for giver, told in now {
        note = note_of(told.name)
        rest = note.cut_text("\nSpend ").1?.cut('\n').1 else panic("it has a spending line")
        expect rest.cut_text("\nWhen you").0 == model_details(editions, giver, members)
        expect note.size == note_of(now[0].name).size
      }
    }
  })
}
