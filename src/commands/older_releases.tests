// Every year that opened before still opens. Each constant here is a draw.sealed for 2027, as an
// older release saved it. Today's program can't write these, so never replace one.
import bytes
import codec
import random
import server/scenarios { run_command, write_file }
import /src/draws
import /src/main {
  Row, households, note_of, recipient_of, recipients_of, refusal, succeed, with_empty_disk,
  with_family, write_people,
}
import /src/samples

// From the last release without addresses and wishes. A gives to B, B to C and C to A. They each
// live alone, and A has bought a present.
const draw_before_addresses: Text =
  "8919050e23c45b8b6ddda39baa90d563e356e80100e0e0a305df3040b090c389e6e5f64141445065"
    + "727582d17561da00e00041414142445065727582d17561da00e00041424143445065727582d17561"
    + "da00e0004143430100004019eb07a302b805ab1c010102010001"

// From the last release without keep_apart. A gives to B, B to D, D to C and C to A. They each live
// alone, and A's address is Lima.
const draw_before_keep_apart: Text =
  "8919050e23c45b8b6ddda39baa90d563e356e80100e0e0a4073905df3040b08ab890c389e6e5f661"
    + "444c696d61414144506572756082d17561da00e000414160414244506572756082d17561da00e000"
    + "414260414344506572756082d17561da00e000414360414444506572756082d17561da00e0004144"
    + "44000000004019eb07a404b805ab1cbd45afdf0101e0e00301e0e00001e0e00201e0e0"

// From the last release that took Yılmaz and YILMAZ for two households. Ada of the first and Bo of
// the second give to each other.
const draw_of_split_household: Text =
  "8919050e23c45b8b6ddda39baa90d563e356e80100e0e0a2083905df3040b08ab890c3d1c489e6e5"
    + "f6604341646144506572756082d17561da00e060004759c4b16c6d617a6042426f44506572756082"
    + "d17561da00e060004659494c4d415a4200004019eb07a204b805ab1cbd45afdf0101e0e00001e0e0"

// From the last release that took D'Arcy and D’Arcy for two people. Bo of Berg gives to D'Arcy of
// Yılmaz, who gives to D’Arcy of YILMAZ.
const draw_of_namesakes: Text =
  "8919050e23c45b8b6ddda39baa90d563e356e80100e0e0a3083905df3040b08ab890c3d1c489e6e5"
    + "f66042426f44506572756082d17561da00e060004442657267604644274172637944506572756082"
    + "d17561da00e060004759c4b16c6d617a604844e280994172637944506572756082d17561da00e060"
    + "004659494c4d415a430000004019eb07a304b805ab1cbd45afdf0101e0e00201e0e00001e0e0"

// From the last release that matched names by the strict key alone. It lists Ivan, İpek, Ola and
// O’Neil in that order, which the loose key would change.
const draw_in_strict_order: Text =
  "8919050e23c45b8b6ddda39baa90d563e356e80100e0e0a4083905df3040b08ab890c3d1c489e6e5"
    + "f660444976616e44506572756082d17561da00e06000464976616e6f766045c4b070656b44506572"
    + "756082d17561da00e0600045c4b06e616e60434f6c6144506572756082d17561da00e0600045c4b0"
    + "6e616e60484fe280994e65696c44506572756082d17561da00e06000464976616e6f764400000000"
    + "4019eb07a404b805ab1cbd45afdf0201e0e00001e0e00301e0e00101e0e0"

fn put_back(hex: Str) {
  write_file("f/2027/draw.sealed", codec.from_hex(hex) else panic("that's hex"))
}

test "a year that was drawn before there were addresses opens, and gets them by a mend"
    with scenarios {
  with_family("A B C", () => {
    put_back(draw_before_addresses)
    expect succeed("mend f 2027").starts_with("There is nothing to mend.\n")
    expect recipients_of("ABC") == "BCA" and not note_of("A").contains("Their")

    write_people([Row("A", "A"), Row("B", "B", address: "Lima"), Row("C", "C", address: "Lima")])
    expect run_command("draw f 2027")
      == refusal("2027 is already drawn; use mend, or delete the folder 2027 to start over")
    expect succeed("mend f 2027").contains("Presents bought, 1 of 3:\n  A\n")
    expect recipients_of("ABC") == "BCA"
    expect note_of("A").contains("\nTHE ADDRESS CHANGED IN EDITION 2.\nTheir address:\n  Lima\n\n")
  })
}

test "a year that was drawn before there was keep_apart opens, with nobody kept apart"
    with scenarios {
  with_empty_disk(() => {
    put_back(draw_before_keep_apart)
    var rows = households("A B C D")
    (rows[0].address, rows[1].keep_apart) = ("Lima", "")
    write_people(rows)
    expect succeed("mend f 2027").starts_with("There is nothing to mend.\n")
    expect recipients_of("ABCD") == "BDAC"

    rows[1].keep_apart = "A"
    write_people(rows)
    _ = succeed("mend f 2027")
    expect recipients_of("ABCD") == "CDAB"
  })
}

test "a year with a split household opens, and a mend parts its members, even a buyer"
    with scenarios {
  with_empty_disk(() => {
    put_back(draw_of_split_household)
    expect succeed("status f").contains("2 households, 1 country.\n  YILMAZ: Bo\n  Yılmaz: Ada\n")
    _ = succeed("bought f Ada")
    write_people([Row("Ada", "Yılmaz"), Row("Bo", "YILMAZ"), Row("C", "CD"), Row("D", "CD")])
    expect succeed("mend f 2027").contains("  Yılmaz: Ada, Bo\n")
    expect ["C", "D"].map(giver => recipient_of(giver).name).sorted() == ["Ada", "Bo"]
    expect succeed("draw f 2028").contains("repeated nothing from 2027.")
  })
}

test "in a year that has two spellings as two people, each still goes by their own" with scenarios {
  with_empty_disk(() => {
    put_back(draw_of_namesakes)
    expect succeed("status f").contains("  YILMAZ: D’Arcy\n  Yılmaz: D'Arcy\n")
    name = each("D'Arcy", "D’Arcy")
    expect succeed("details f \"{name.lower_ascii()}\"") == "{name}, 2027, edition 1\n"
    expect succeed("bought f \"{name}\" B\u{200b}o") == "Presents bought, 2 of 3:\n  Bo, {name}\n"
    expect run_command("{each("bought", "details")} f D‘Arcy")
      == refusal("nobody called D‘Arcy is in the 2027 draw")
  })
}

test "undoing one namesake's purchase leaves the other's" with scenarios {
  with_empty_disk(() => {
    put_back(draw_of_namesakes)
    (undoer, other) = each(("D'Arcy", "D’Arcy"), ("D’Arcy", "D'Arcy"))
    _ = succeed("bought f \"{undoer}\" \"{other}\"")
    expect succeed("bought f --undo \"{undoer}\"") == "Presents bought, 1 of 3:\n  {other}\n"
  })
}

test "a row that matches both namesakes can't be mended, but gets the history of both"
    with scenarios {
  with_empty_disk(() => {
    put_back(draw_of_namesakes)
    write_people([Row("Bo", "Berg"), Row("Al", "A"), Row(each("D'Arcy", "D‘Arcy"), "D")])
    expect run_command("mend f 2027") == refusal(
      "people.csv, line 4: this row matches both D'Arcy and D’Arcy, who are two people in the 2027 draw"
    )

    // Bo gave to one of them, and the other gave to Bo, so either circle has a repeat.
    expect succeed("draw f 2028").contains("had to relax 2027.")
  })
}

test "a mend in which no row matches the namesakes has both withdraw" with scenarios {
  with_empty_disk(() => {
    put_back(draw_of_namesakes)
    write_people([Row("Bo", "Berg"), Row("Al", "A")])
    expect succeed("mend f 2027").starts_with("Joined:\n  Al\nWithdrew:\n  D'Arcy, D’Arcy\n")
  })
}

test "a year that was drawn with names that the loose key would reorder has nothing to mend"
    with scenarios {
  with_empty_disk(() => {
    put_back(draw_in_strict_order)
    write_people([
      Row("İpek", "İnan"),
      Row("Ivan", "Ivanov"),
      Row("O’Neil", "Ivanov"),
      Row("Ola", "İnan"),
    ])
    output = succeed("mend f 2027")
    expect output.starts_with("There is nothing to mend.\n")
    expect output.contains("\n  Ivanov: Ivan, O’Neil\n  İnan: İpek, Ola\n")
  })
}

test "a year that was drawn with a line break in its currency still opens" with scenarios {
  with_family("A B", () => {
    var rng = random.new(1)
    drawn = draws.draw(2027, "EU\nR", samples.households("A B"), [], edit rng)
    write_file("f/2027/draw.sealed", bytes.encode(drawn))
    write_people(households("A B C"))
    for command in ["status f", "mend f 2027", "bought f A", "draw f 2028"] { _ = succeed(command) }
  })
}
