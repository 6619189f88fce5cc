// A mend follows those who join or withdraw, moves few givers, and changes only the latest year.
import server/scenarios { run_command, write_file }
import /src/main {
  draw_circle, files_of, has_note, households, note_of, recipients_of, refusal, saved_draw, succeed,
  with_family, write_people,
}

test "a newcomer changes one assignment, which only its giver is told" with scenarios {
  with_family("A B C D", () => {
    draw_circle()
    _ = succeed("bought f A B D")
    write_people(households("E D C B A"))
    expect succeed("mend f 2027").starts_with("Joined:\n  E\nMended. Every note is new")
    expect recipients_of("ABCDE") == "BCEAD"
    expect note_of("C").contains("edition 2\nThis note is for C only.\n\nYOUR RECIPIENT IS NEW")
    expect note_of("A").contains("Your recipient is the same as in edition 1.")

    write_people(households("A B C D E"))
    expect succeed("mend f 2027")
      .starts_with("There is nothing to mend.\nGift draw 2027, edition 2:")
    expect recipients_of("ABCDE") == "BCEAD"
  })
}

test "a withdrawal moves only the giver who lost their recipient, even a buyer" with scenarios {
  with_family("A B C D", () => {
    draw_circle()
    _ = succeed("bought f A C D")
    write_people(households("A C D"))
    output = succeed("mend f 2027")
    expect output.contains("Withdrew:\n  B\n") and output.contains("3 of 3:\n  A, C, D\n")
    expect recipients_of("ACD") == "CDA"
    expect not has_note("B")
  })
}

test "a mend that's run in place of the new season's draw leaves last year alone" with scenarios {
  with_family("A B", () => {
    _ = succeed("draw f 2027")
    sealed = saved_draw()
    write_people(households("A B C"))
    expect run_command("mend f").exit_code == 2
    expect run_command("mend f 2028") == refusal("2028 hasn't been drawn; use draw to draw it")
    expect saved_draw() == sealed and recipients_of("AB") == "BA" and not has_note("C")
  })
}

test "a mend changes the year that it's given if that's the latest, and otherwise nothing"
    with scenarios {
  with_family("A B C", () => {
    drawn = [2025, 2027][..each(0..=2)]
    for year in drawn { _ = succeed("draw f {year}") }
    write_people(households(each("A B C", "A B D")))
    years = [2024, 2025, 2026, 2027, 2028]
    (named, before) = (each(years), years.map(year => files_of(year)))

    ran = run_command("mend f {named}")
    is_latest = drawn.last() == named
    if is_latest {
      expect ran.exit_code == 0 and ran.stdout.contains("Gift draw {named}, edition")
    } else {
      expect (ran.exit_code, ran.stdout) == (2, "") and ran.stderr.contains("{named}")
      expect ran.stderr.contains("use draw") == drawn.all(year => year < named)
    }

    for at, year in years {
      if not (is_latest and year == named) { expect files_of(year) == before[at] }
    }
  })
}

test "a mend of the wrong year says so, even if the latest draw can't be read" with scenarios {
  with_family("A B", () => {
    _ = succeed("draw f 2027")
    write_file("f/2027/draw.sealed", "junk")
    expect run_command("mend f 2026")
      == refusal("2026 can't be mended, since the latest year drawn is 2027")
  })
}
