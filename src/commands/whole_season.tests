// One season from start to finish, with all that the organizer is shown.
import server/scenarios { run_command, write_file }
import /src/main { Row, has_note, people_csv, recipient_of, succeed, with_empty_disk }

const history_lines: Text =
  "The first draw repeated nothing from 2021-2023.\nThe first draw had to relax 2019.\n"

const mended: Text = "Mended. Every note is new, so that you can't tell whose recipient changed.\n"
const send: Text = "Send everyone their own note from 2027/notes, unopened.\n"

// This family's spreadsheet puts | between the cells.
fn write_with_bars(rows: [Row]) {
  write_file("f/people.csv", people_csv(rows).replace(",", "|"))
}

fn recipients(givers: [Str]) -> List<Text> { givers.map(giver => recipient_of(giver).name) }

test "a season in which everyone buys, someone joins and then a buyer withdraws" with scenarios {
  with_empty_disk(() => {
    (ada, bo, cy, di) =
      (Row("Ada", "Okafor"), Row("Bo", "Berg"), Row("Cy", "Lund"), Row("Di", "Eze"))
    write_with_bars([ada, bo, cy])
    write_file(
      "f/history.csv",
      "year\tgiver\trecipient\n2019\tAda\tCy\n2021\tAda\tBo\n2022\tBo\tCy\n2023\tCy\tAda\n",
    )
    expect succeed("draw f 2027")
      == "Gift draw 2027, edition 1: 3 people, 3 households, 1 country.\n"
        + "  Berg: Bo\n  Lund: Cy\n  Okafor: Ada\n"
        + "{history_lines}Nobody has bought a present yet.\n{send}"
    expect recipients(["Ada", "Cy", "Bo"]) == ["Cy", "Bo", "Ada"]
    expect succeed("bought f cy Ada Bo CY") == "Presents bought, 3 of 3:\n  Ada, Bo, Cy\n"

    write_with_bars([ada, bo, cy, di])
    blocked = run_command("mend f 2027")
    expect (blocked.exit_code, blocked.stdout) == (1, "") and blocked.stderr.contains("buyers")
    expect succeed("bought f --undo Bo") == "Presents bought, 2 of 3:\n  Ada, Cy\n"
    expect succeed("mend f 2027")
      == "Joined:\n  Di\n{mended}Gift draw 2027, edition 2: 4 people, 4 households, 1 country.\n"
        + "  Berg: Bo\n  Eze: Di\n  Lund: Cy\n  Okafor: Ada\n"
        + "{history_lines}Presents bought, 2 of 4:\n  Ada, Cy\n{send}"
    expect recipients(["Ada", "Cy", "Bo", "Di"]) == ["Cy", "Bo", "Di", "Ada"]

    write_with_bars([bo, cy, di])
    summary = "Gift draw 2027, edition 3: 3 people, 3 households, 1 country.\n"
      + "  Berg: Bo\n  Eze: Di\n  Lund: Cy\n{history_lines}Presents bought, 1 of 3:\n  Cy\n"
    expect succeed("mend f 2027")
      == "In earlier years but not in people.csv (check the spelling):\n  Ada\n"
        + "Withdrew:\n  Ada\n{mended}{summary}{send}"
    expect recipients(["Cy", "Bo", "Di"]) == ["Bo", "Di", "Cy"] and not has_note("Ada")
    expect succeed("draw f 2027") == "2027 is already drawn, and stays as it is.\n{summary}{send}"
    expect succeed("status f") == summary
  })
}
