// What happens when a year's files are lost, or an older copy of draw.sealed is put back.
import server/scenarios { remove_file, run_command, write_file }
import /src/main {
  Relative, cover_letter, draw_and_replace_b, edition_in, files_of, has_note, households, note_file,
  note_of, older_than_notes, recipient_of, recipients_of, refusal, saved_draw, succeed, toggle,
  with_empty_disk, with_family, write_people, write_punctuated_sheets, write_wishes,
}

test "a year whose draw.sealed is lost isn't drawn again, and a mend doesn't change the year before"
    with scenarios {
  with_family("A B C", () => {
    _ = succeed("draw f 2026")
    _ = succeed("draw f 2027")
    sent = (recipients_of("ABC", 2026), recipients_of("ABC"))
    remove_file("f/2027/draw.sealed")
    write_people(households("A B"))
    expect run_command(each("draw f 2027", "mend f 2027"))
      == refusal("2027/draw.sealed is missing; put back a copy of it, or delete the folder 2027")
    expect (recipients_of("ABC", 2026), recipients_of("ABC")) == sent
  })
}

// Three people have two possible draws, so each year's is the opposite of the last.
test "whichever file is lost or emptied, a command is refused or acts as if it weren't"
    with scenarios {
  with_family("A B C", () => {
    _ = succeed("draw f 2026")
    _ = succeed("draw f 2027")
    _ = succeed("bought f A")
    (sent, summary) = (recipients_of("ABC"), succeed("status f"))
    file = "f/{each(2026, 2027)}/{each("draw.sealed", "notes/A.txt")}"
    saved = scenarios.read_file_bytes(file) else panic("the draw wrote it")
    if each(true, false) { remove_file(file) } else { write_file(file, "") }

    command = each("draw f 2027", "draw f 2028", "mend f 2027", "bought f A", "status f")
    ran = run_command(command)
    if ran.exit_code != 0 {
      expect ran.exit_code == 2 and ran.stderr.contains(file.trim_prefix("f/"))
    } else if command == "draw f 2028" {
      expect ran.stdout.contains("nothing from 2027.\nThe first draw had to relax 2026.\n")
      return
    } else if command == "bought f A" {
      expect succeed("status f") == summary
    } else {
      expect ran.stdout.contains(summary)
    }

    write_file(file, saved)
    expect recipients_of("ABC") == sent and succeed("status f") == summary
  })
}

test "a draw that's older than its notes is refused, and no file changes" with scenarios {
  with_empty_disk(() => {
    write_punctuated_sheets()
    _ = succeed("draw f 2027")
    backup = saved_draw()
    write_file("f/2027/notes/Cover letter.txt", cover_letter)
    write_file("f/2027/notes/Shopping.txt", "{note_of("Ada")}Ordered a scarf, order 4417\n")
    write_wishes("2027,Ada,A novel,\n")
    _ = succeed("mend f 2027")

    write_file("f/2027/draw.sealed", backup)
    names = ["Ada", "Bo", "Cover letter", "Shopping"]
    before = names.map(name => note_of(name))
    expect run_command(each("mend f 2027", "draw f 2027")) == older_than_notes(1)
    expect saved_draw() == backup and names.map(name => note_of(name)) == before
  })
}

test "after an older copy of the draw is put back, any later note stops a mend until it's deleted"
    with scenarios {
  with_family("A B", () => {
    _ = succeed("draw f 2027")
    backup = saved_draw()
    write_people(households("A B C"))
    _ = succeed("mend f 2027")

    write_file("f/2027/draw.sealed", backup)
    write_people(households("A B"))
    write_file("f/2027/notes/Copy.txt", note_of("A"))
    for giver in ["A", "B", "C"] {
      expect run_command("mend f 2027") == older_than_notes(1)
      remove_file(note_file(giver))
    }

    _ = succeed(each("mend f 2027", "draw f 2027"))
    expect recipients_of("AB") == "BA" and not has_note("C")
  })
}

test "an older draw is refused whatever people.csv says, and only by its own year's draw and mend"
    with scenarios {
  with_family("A B", () => {
    draw_and_replace_b()
    _ = succeed("mend f 2027")
    second = saved_draw()
    write_people(households("A B C"))
    _ = succeed("mend f 2027")
    (third, sent) = (saved_draw(), recipients_of("ABC"))

    write_file("f/2027/draw.sealed", second)
    write_people(households(each("A C", "A B C", "AB")))
    before = files_of(2027)
    for command in ["mend f 2027", "draw f 2027", "draw f 2027 --currency EUR"] {
      expect run_command(command) == older_than_notes(2) and files_of(2027) == before
    }

    for command in ["status f", "details f A", "bought f A"] { _ = succeed(command) }
    write_people(households("A B C"))
    if each(true, false) {
      _ = succeed("draw f 2028")
    } else {
      write_file("f/2027/draw.sealed", third)
      expect succeed("mend f 2027").starts_with("There is nothing") and recipients_of("ABC") == sent
    }
  })
}

// The first two are followed by a mend. The copy that's put back is any that was ever saved.
type Step = joins_or_withdraws(Relative) | puts_back(u8) | draws
type Steps = List<Step> where it.size <= 16

// Each note is sent as soon as it's written.
test "whichever copy of the draw is put back, a giver who is moved is warned" (steps: Steps)
    with scenarios {
  with_family("WX YZ", () => {
    _ = succeed("draw f 2027")
    var joined = Set<Relative>(), copies: List<List<u8>> = [saved_draw()]
    var sent = Map.of("WXYZ".char_list(), giver => (giver, note_of("{giver}")))
    for step in steps {
      match step {
        :joins_or_withdraws(who) => toggle(edit joined, who)
        :puts_back(at) => write_file("f/2027/draw.sealed", copies[Int(at) % copies.size])
        :draws => {}
      }

      write_people(households("WX YZ {joined.map(who => who.letter()).join(" ")}"))
      ran = run_command(if step is :draws { "draw f 2027" } else { "mend f 2027" })
      if ran.exit_code == 0 { copies.push_unique(saved_draw()) }
      for giver, edit last in sent {
        note = note_of("{giver}")
        if note == last { continue }
        expect edition_in(note) > edition_in(last)
        is_moved = not last.contains("present to {recipient_of("{giver}").name} (")
        if is_moved { expect note.contains("YOUR RECIPIENT IS NEW. This replaces") }
        last = note
      }
    }
  })
}
