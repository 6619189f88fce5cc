// Purchases are recorded by name, and a buyer keeps their recipient.
import server/scenarios { run_command }
import /src/main {
  Relative, draw_circle, has_note, households, recipients_of, refusal, succeed, with_family,
  write_people,
}

test "purchases are recorded by name, all or none, and can be undone" with scenarios {
  with_family("A B C", () => {
    _ = succeed("draw f 2027")
    expect succeed("bought f c A") == "Presents bought, 2 of 3:\n  A, C\n"
    expect run_command("bought f B Zed") == refusal("nobody called Zed is in the 2027 draw")
    _ = succeed("bought f --undo A")
    _ = succeed("draw f 2027")
    expect succeed("status f").ends_with("Presents bought, 1 of 3:\n  C\n")
  })
}

test "a mend that would move a buyer is refused, until one of them is willing" with scenarios {
  with_family("A B C D", () => {
    draw_circle()
    _ = succeed("bought f A B C D")
    write_people(households("A B C D E"))
    ran = run_command("mend f 2027")
    expect ran.exit_code == 1 and ran.stderr.ends_with("Edition 1 still stands.\n")
    expect ran.stderr.contains("This giver has no possible recipient:\n  E\n")
    expect recipients_of("ABCD") == "BCDA" and not has_note("E")

    _ = succeed("bought f --undo B")
    _ = succeed("mend f 2027")
    expect recipients_of("ABCDE") == "BEDAC"
  })
}

type Event = buys(Relative) | undoes(Relative) | joins_or_withdraws(Relative)
type Season = List<Event> where it.size <= 12

test "over a season, a buyer stays a buyer and their note keeps its recipient" (season: Season)
    with scenarios {
  with_family("A B C D E", () => {
    var members: List<Text> = ["A", "B", "C", "D", "E"]
    _ = succeed("draw f 2027")
    _ = succeed("bought f A")
    var presents = Map<Text, Text>()
    presents["A"] = recipients_of("A")
    for event in season {
      match event {
        :buys(who) => if members.has(who.letter()) {
          _ = succeed("bought f {who.name}")
          presents[who.letter()] = recipients_of(who.letter())
        }
        :undoes(who) => if members.has(who.letter()) {
          _ = succeed("bought f --undo {who.name}")
          _ = presents.swap_remove(who.letter())
        }
        :joins_or_withdraws(who) => {
          var next = members.filter(member => member != who.letter())
          if next == members { next.push(who.letter()) }
          write_people(households(next.join(" ")))
          kept = presents.count((giver, recipient) => next.has(giver) and next.has(recipient))

          // They all live apart, so the only obstacle is one free giver who's left with themselves.
          is_blocked = kept == next.size - 1 and next.any(member => {
            not presents.any((giver, recipient) => {
              next.has(giver) and next.has(recipient) and (giver == member or recipient == member)
            })
          })

          expect run_command("mend f 2027").exit_code == if is_blocked { 1 } else { 0 }
          if not is_blocked { members = next }
          presents.retain((giver, _) => members.has(giver))
          for giver in presents.keys() {
            if not members.has(presents[giver]) { presents[giver] = recipients_of(giver) }
          }
        }
      }

      for giver, recipient in presents { expect recipients_of(giver) == recipient }
      buyers = presents.keys().sorted().join(", ")
      expect succeed("status f").ends_with(if buyers == "" { "yet.\n" } else { ":\n  {buyers}\n" })
    }
  })
}
