// Spellings that look the same mean the same person, household or country, wherever they're typed.
import random
import shlex
import server/scenarios { run_command }
import /src/main {
  Row, has_note, note_of, recipient_of, succeed, with_empty_disk, write_history, write_people,
  write_wishes,
}

test "a household counts as one, however it's typed" with scenarios {
  with_empty_disk(() => {
    write_people([Row("A", "The Bergs"), Row("B", " the\u{a0}BERGS")])
    expect run_command("draw f 2027").stderr.contains("2 givers have no possible recipient")
  })
}

test "an invisible character or a curly apostrophe doesn't split a household" with scenarios {
  with_empty_disk(() => {
    retyped = each("O'Brien\u{200b}", "O\u{2019}Brien")
    write_people([Row("A", "O'Brien"), Row("B", retyped)])
    expect run_command("draw f 2027").stderr.contains("2 givers have no possible recipient")
  })
}

test "a Turkish name in capitals is the same household, or the same country" with scenarios {
  with_empty_disk(() => {
    (home, capitals) = each(("Yılmaz", "YILMAZ"), ("Çelik", "ÇELİK"))
    write_people([Row("Ada", home), Row("Bo", capitals)])
    ran = run_command("draw f 2027")
    expect ran.exit_code == 1 and ran.stderr.contains("2 givers have no possible recipient")

    write_people([
      Row("Ada", "Yılmaz", "Türkiye"),
      Row("Bo", "YILMAZ", "TÜRKİYE"),
      Row("Cem", "Demir", "Türkiye"),
      Row("Elin", "DEMİR", "TÜRKIYE"),
    ])
    expect succeed("draw f 2027") == """
      Gift draw 2027, edition 1: 4 people, 2 households, 1 country.
        Demir: Cem, Elin
        Yılmaz: Ada, Bo
      Nobody has bought a present yet.
      Send everyone their own note from 2027/notes, unopened.

      """
  })
}

test "a name that only looks the same is kept apart, and has its history, wishes and purchase"
    with scenarios {
  with_empty_disk(() => {
    write_people([
      Row("Ada", "Okafor", keep_apart: "D'Arcy"),
      Row("Chidi", "Okafor"),
      Row("D’Arcy", "Berg"),
      Row("İpek", "Berg"),
    ])
    write_history("2026,Ada,ipek\n")
    write_wishes("2027,Chi\u{200b}di,A hat,\n")
    expect succeed("draw f 2027") == """
      Gift draw 2027, edition 1: 4 people, 2 households, 1 country.
        Berg: D’Arcy, İpek
        Okafor: Ada, Chidi
      The first draw had to relax 2026.
      No wishes yet:
        Ada, D’Arcy, İpek
      Nobody has bought a present yet.
      Send everyone their own note from 2027/notes, unopened.

      """
    expect recipient_of("Ada").name == "İpek"
    expect succeed("bought f ipek \"D'Arcy\"") == "Presents bought, 2 of 4:\n  D’Arcy, İpek\n"
  })
}

// The same name, with another case, i, dash or apostrophe here and there, and unseen characters.
fn retyped(name: Str, edit rng: random.Rng) -> Text {
  var text = ""
  for character in name.chars {
    ways = match character {
      'i' => "iIıİ"
      '\'' => "'‘’ʼ´`"
      '-' => "-‐‑–—"
      else => "{character}{character.upper_ascii()}"
    }

    text.push_char(ways.char_list()[rng.below(ways.char_count())])
    if rng.chance(0.2) {
      text += ["\u{200b}", "\u{ad}", "\u{2060}", "\u{feff}"][rng.below(4)]
    }
  }

  text
}

// Since Ada is kept apart from `name`, there's only one possible draw.
fn quarrel_with(name: Text, former_names: Text, keep_apart: Text) -> List<Row> {
  [
    Row("Ada", "A", keep_apart: keep_apart),
    Row("Al", "A"),
    Row("Bo", "B"),
    Row(name, "B", former_names: former_names),
  ]
}

test "a name means the same person wherever it's typed, and however" (seed: Int) with scenarios {
  with_empty_disk(() => {
    var rng = random.new(seed)
    [first, second, typed, wisher, earlier, asked, former] =
      List.filled_by(7, _ => retyped("li-d'iaz", edit rng))[..] else panic("there are seven")
    write_people(quarrel_with(first, "", typed))
    write_history("2026,Al,{earlier}\n")
    write_wishes("2027,{wisher},Tea,\n")
    drawn = succeed("draw f 2027")
    expect drawn.starts_with("Gift draw") and drawn.contains("had to relax 2026.")
    expect recipient_of("Al").name == first
    expect succeed(shlex.join(["details", "f", asked]))
      == "{first}, 2027, edition 1\nTheir wishes:\n  Tea\n"
    expect succeed(shlex.join(["bought", "f", asked])).ends_with("1 of 4:\n  {first}\n")

    // Nobody is said to have joined, withdrawn or been renamed.
    write_people(quarrel_with(second, "", typed))
    mended = succeed("mend f 2027")
    expect mended.starts_with(if second == first { "There is nothing" } else { "Mended." })
    expect mended.contains("1 of 4:\n  {second}\n")
    expect not note_of("Al").contains("IS NEW") and not note_of(second).contains("IS NEW")
    expect has_note(first) == (second == first)

    write_people(quarrel_with("Zed", former, typed))
    expect succeed("mend f 2027").starts_with("Renamed:\n  {second} is now Zed\nMended.")
    write_people(quarrel_with(retyped("zed", edit rng), former, typed))
    expect succeed("draw f 2028").starts_with("Gift draw")

    write_people([Row(first, "A"), Row(second, "B")])
    expect run_command("draw f 2029").stderr.contains("line 3: {second} is on line 2 too; give")
    write_people([Row(first, "A"), Row("Bo", "B", former_names: former)])
    expect run_command("draw f 2029").stderr.contains("line 3: {former} is on line 2 too; a name")
    write_people(quarrel_with("Zed", "", ""))
    write_wishes("2029,{wisher},Tea,\n2029,{typed},Tea,\n")
    listed = succeed("draw f 2029").cut_text("In wishes.csv").1?.lines()[1]
    expect listed == "  {wisher}" or listed == "  {typed}"
  })
}
