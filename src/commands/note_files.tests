// The notes folder has one edition's notes, and the organizer's own files there are left alone.
import server/scenarios { read_file, remove_file, run_command, write_file }
import /src/main {
  Relative, Row, cover_letter, punctuated_summary, edition_in, has_note, households, note_file,
  note_of, older_than_notes, recipients_of, saved_draw, succeed, with_empty_disk, with_family,
  write_people, write_punctuated_sheets,
}

test "a cover letter and a copy of a note stay among the notes" with scenarios {
  with_empty_disk(() => {
    write_punctuated_sheets()
    _ = succeed("draw f 2027")
    shopping = "{note_of("Ada")}Ordered a scarf, order 4417\n"
    write_file("f/2027/notes/Cover letter.txt", cover_letter)
    write_file("f/2027/notes/Shopping.txt", shopping)
    (command, answer) = each(
      ("mend f 2027", "There is nothing to mend."),
      ("draw f 2027", "2027 is already drawn, and stays as it is."),
    )
    expect succeed(command) == "{answer}\n{punctuated_summary}"
    expect read_file("f/2027/notes/Cover letter.txt") == cover_letter
    expect read_file("f/2027/notes/Shopping.txt") == shopping
  })
}

test "a copy of a note stays, whatever it's called and whatever becomes of its giver"
    with scenarios {
  with_family("A B C", () => {
    _ = succeed("draw f 2026")
    write_people(households("A B D"))
    _ = succeed("draw f 2027")
    names = ["Shopping.txt", "d.txt", "D .txt", "D.txt.txt", "D.TXT", "D", "E.txt", ".txt", "..txt"]
    var copies = Map.of(names, name => ("f/2027/notes/{name}", note_of("D")))
    copies["f/2027/notes/C.txt"] = note_of("C", 2026)
    copies["f/2027/notes/old/D.txt"] = note_of("D")
    for file, text in copies { write_file(file, text) }

    (name, former) = each(("D", ""), ("F", ""), ("F", "D"))
    write_people([Row("A", "A"), Row("B", "B"), Row(name, "D", former_names: former)])
    for command in ["mend f 2027", "draw f 2027"] {
      _ = succeed(command)
      for file, text in copies { expect read_file(file) == text }
      expect has_note("D") == (name == "D")
    }
  })
}

test "a current giver's file is overwritten, whatever it holds" with scenarios {
  with_family("A B", () => {
    _ = succeed("draw f 2027")
    note = note_of("A")
    write_file("f/2027/notes/A.txt", each("{note}Ordered a scarf", cover_letter, note_of("B")))
    _ = succeed(each("mend f 2027", "draw f 2027"))
    expect note_of("A") == note
  })
}

// What the organizer does with draw.sealed, and then who joins or withdraws.
type Upkeep = nothing | backs_up | restores
type Rounds = List<(Upkeep, List<Relative>)> where it.size <= 6

test "a mend always leaves one whole set of notes, and other files alone" (rounds: Rounds)
    with scenarios {
  with_family("X Y", () => {
    _ = succeed("draw f 2027")
    var members: List<Text> = ["X", "Y"], backup = saved_draw()
    others = ["f/2027/notes/to do.txt", "f/2027/notes/sent.txt/list.txt"]
    for file in others { write_file(file, "Post them on Friday.") }

    for (upkeep, changed) in rounds {
      if upkeep is :backs_up { backup = saved_draw() }
      if upkeep is :restores {
        write_file("f/2027/draw.sealed", backup)
        edition = edition_in(succeed("status f"))
        if edition_in(note_of("X")) > edition {
          expect run_command("mend f 2027") == older_than_notes(edition)
          for giver in members { remove_file(note_file(giver)) }
        }
      }

      for who in changed {
        if not members.has(who.letter()) {
          members.push(who.letter())
        } else {
          members.retain(member => member != who.letter())
        }
      }

      write_people(households(members.join(" ")))
      _ = succeed("mend f 2027")
      everyone = members.sorted().join("")
      for letter in "ABCDEFXY".chars {
        expect has_note("{letter}") == everyone.contains("{letter}")
      }

      expect recipients_of(everyone).char_list().sorted() == everyone.char_list()
      expect others.all(file => read_file(file) == "Post them on Friday.")
    }
  })
}
