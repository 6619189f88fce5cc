// A command that crashes, meets a failing disk or runs beside another leaves the folder whole.
import server/scenarios { check_all_or_nothing, check_concurrent, run_command }
import /src/main {
  Row, draw_and_replace_b, has_note, note_of, okafors_and_bergs, recipients_of, succeed,
  with_empty_disk, with_family, write_people, write_wishes,
}

// Two people have only one possible draw, so runs can be compared.
test "whatever fails, a draw is made whole or not at all" with scenarios {
  with_family("A B", () => check_all_or_nothing("draw f 2027", reads: ["status f"]))
}

test "whatever fails, purchases are recorded whole or not at all" with scenarios {
  with_family("A B", () => {
    _ = succeed("draw f 2027")
    check_all_or_nothing("bought f A B", reads: ["status f"])
  })
}

test "whatever fails, a mend is made whole or not at all" with scenarios {
  with_family("A B", () => {
    draw_and_replace_b()
    check_all_or_nothing("mend f 2027", reads: ["status f"])
  })
}

test "whatever fails, a renaming is made whole or not at all" with scenarios {
  with_family("A B", () => {
    _ = succeed("draw f 2027")
    _ = succeed("bought f B")
    write_people([Row("A", "A"), Row("C", "B", former_names: "B")])
    check_all_or_nothing("mend f 2027", reads: ["status f"])
  })
}

test "whatever fails, a change of address is made whole or not at all" with scenarios {
  with_family("A B", () => {
    _ = succeed("draw f 2027")
    write_people([Row("A", "A"), Row("B", "B", address: "Lima")])
    check_all_or_nothing("mend f 2027", reads: ["status f", "details f B"])
  })
}

test "whatever fails, a quarrel is mended whole or not at all" with scenarios {
  with_empty_disk(() => {
    write_people(okafors_and_bergs(ada: "Elin"))
    _ = succeed("draw f 2027")
    write_people(okafors_and_bergs(ada: "Bo"))
    check_all_or_nothing("mend f 2027", reads: ["status f"])
  })
}

test "a mend that's cut short never leaves notes from two editions" with scenarios {
  for operations in 0..40 {
    with_family("A B", () => {
      draw_and_replace_b()
      scenarios.set_disk_fault(:error_after(operations), optional: true)
      _ = run_command("mend f 2027")
      scenarios.set_disk_fault(:ok)
      edition = if succeed("status f").contains("edition 1") { "edition 1" } else { "edition 2" }
      for giver in ["A", "B", "C"] {
        if has_note(giver) {
          expect note_of(giver).starts_with("Family gift draw 2027, {edition}")
        }
      }
    })
  }
}

test "a full disk says to run the command again, which finishes the work" with scenarios {
  with_family("A B", () => {
    scenarios.set_disk_fault(:full)
    ran = run_command("draw f 2027")
    expect ran.exit_code == 2
      and ran.stderr.ends_with("; run this again before you send any notes\n")
    scenarios.set_disk_fault(:ok)
    _ = succeed("draw f 2027")
    expect recipients_of("AB") == "BA"
  })
}

test "two draws at once act as if one ran after the other" with scenarios {
  with_family("A B", () => check_concurrent("draw f 2027", "draw f 2027 --currency EUR"))
}

test "two purchases that are recorded at once both count" with scenarios {
  with_family("A B C", () => {
    _ = succeed("draw f 2027")
    check_concurrent("bought f A", "bought f B", reads: ["status f"])
  })
}

test "a mend and a purchase at once act as if one ran after the other" with scenarios {
  with_family("A B", () => {
    draw_and_replace_b()
    check_concurrent("mend f 2027", "bought f A", reads: ["status f"])
  })
}

test "a mend and details at once act as if one ran after the other" with scenarios {
  with_family("A B", () => {
    _ = succeed("draw f 2027")
    write_wishes("2027,B,Tea,5\n")
    check_concurrent("mend f 2027", "details f B")
  })
}
