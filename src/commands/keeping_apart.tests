// Two people who are kept apart aren't drawn for each other, and nothing shows who they are.
import server/scenarios { CommandResult, remove_file, run_command, write_file }
import /src/brute_force
import /src/main {
  Relative, Row, files_of, note_file, note_of, okafors_and_bergs, recipient_of, refusal, saved_draw,
  succeed, toggle, with_empty_disk, write_history, write_people, write_wishes,
}

fn two_households(edition: Int, history_line: Str) -> Text {
  "Gift draw 2027, edition {edition}: 4 people, 2 households, 1 country.\n"
    + "  Berg: Bo, Elin\n  Okafor: Ada, Chidi\nThe first draw {history_line} 2026.\n"
    + "Nobody has bought a present yet.\nSend everyone their own note from 2027/notes, unopened.\n"
}

const apart_advice: Text =
  "Look at their households, their spending ranges, who can ship abroad and who is kept apart.\n"

test "two are kept apart whichever row says it, even if they share a household" with scenarios {
  with_empty_disk(() => {
    write_people(okafors_and_bergs(ada: "Chidi", bo: "Ada"))
    write_history("2026,Ada,Bo\n")
    expect succeed("draw f 2027") == two_households(1, "repeated nothing from")
    expect recipient_of("Ada").name == "Elin" and recipient_of("Bo").name == "Chidi"
  })
}

test "keeping apart is never relaxed, and follows a former name" with scenarios {
  with_empty_disk(() => {
    write_people([
      Row("Ada", "Okafor", keep_apart: "Bo"),
      Row("Bosse", "Berg", former_names: "Bo"),
      Row("Nils", "Lund"),
    ])
    expect run_command("draw f 2027") == CommandResult {
      exit_code: 1,
      stderr: "No draw is possible.\nThese 2 givers have only 1 possible recipient among them:\n"
        + "  Ada, Bosse\nThey can only give to:\n  Nils\n{apart_advice}",
    }
  })
}

test "a row that keeps its own person apart is refused" with scenarios {
  with_empty_disk(() => {
    write_people(okafors_and_bergs(chidi: "Bo / chidi"))
    expect run_command("draw f 2027") == refusal(
      "people.csv, line 3: chidi is this row's own person; keep_apart can only name others"
    )
  })
}

test "names in keep_apart with a comma between them are refused, with advice" with scenarios {
  with_empty_disk(() => {
    write_people([
      Row("Ada", "Okafor", keep_apart: "Bo, Elin"),
      Row("Bo", "Berg"),
      Row("Elin", "Eze"),
      Row("Nils", "Lund"),
      Row("Obi", "Obi"),
    ])
    expect run_command("draw f 2027") == refusal(
      "people.csv, line 2: nobody is called \"Bo, Elin\"; use / between the names in keep_apart"
    )
    expect files_of(2027).all(file => file is none)
  })
}

test "a name that matches nobody is listed before a mend's changes, and alters no advice"
    with scenarios {
  with_empty_disk(() => {
    write_people(okafors_and_bergs(ada: "Elin"))
    _ = succeed("draw f 2027")
    ada = Row("Ada", "Okafor", keep_apart: "Elin")
    write_people([ada])
    expect run_command("mend f 2027").stderr.contains("ranges and who can ship abroad.\n")
    write_people([ada, Row("Bo", "Berg")])
    expect succeed("mend f 2027")
      .starts_with("In keep_apart but not taking part (check the spelling):\n  Elin\nWithdrew:")
  })
}

// Each buyer keeps their recipient, so both mends have the same pairings.
test "the notes, the summary and details are the same whether or not anyone is kept apart"
    with scenarios {
  with_empty_disk(() => {
    write_people(okafors_and_bergs())
    _ = succeed("draw f 2027")
    everyone = ["Ada", "Chidi", "Bo", "Elin"]
    _ = succeed("bought f {everyone.join(" ")}")
    write_wishes("2027,Bo,Tea,5\n")
    backup = saved_draw()
    quarreling = okafors_and_bergs(ada: "Bo / Elin / Zed", chidi: "Ada", elin: "Chidi")
    shown = [okafors_and_bergs(), quarreling].map(rows => {
      write_file("f/2027/draw.sealed", backup)
      for name in everyone { remove_file(note_file(name)) }
      write_people(rows)
      _ = succeed("mend f 2027")
      everyone.map(name => note_of(name) + succeed("details f {name}")) + [succeed("status f")]
    })

    expect shown[0] == shown[1]
  })
}

test "a season in which a quarrel is rewritten, changed and then leaves no draw" with scenarios {
  with_empty_disk(() => {
    write_people(okafors_and_bergs(ada: "elin / Zed"))
    write_history("2026,Ada,Bo\n")
    not_taking_part = "In keep_apart but not taking part (check the spelling):\n"
    first = two_households(1, "had to relax")
    expect succeed("draw f 2027") == "{not_taking_part}  Zed\n{first}"
    expect recipient_of("Ada").name == "Bo"

    write_people(okafors_and_bergs(chidi: "Zed / Yan", elin: "Ada / / ADA"))
    write_file("f/wishes.csv", "year,name,wish\n2027,Xan,A hat\n")
    wisher = "In wishes.csv but not in people.csv (check the spelling):\n  Xan\n"
    lists = "{wisher}{not_taking_part}  Yan, Zed\n"
    expect succeed("mend f 2027") == "{lists}There is nothing to mend.\n{first}"
    expect succeed("draw f 2027") == "{lists}2027 is already drawn, and stays as it is.\n{first}"

    write_people(okafors_and_bergs(bo: "Ada"))
    expect run_command("draw f 2027")
      == refusal("2027 is already drawn; use mend, or delete the folder 2027 to start over")
    expect succeed("mend f 2027")
      == "{wisher}Mended. Every note is new, so that you can't tell whose recipient changed.\n"
        + two_households(2, "had to relax")
    expect note_of("Ada")
      .contains("IS NEW. This replaces any earlier note.\nYou are giving a present to Elin (")

    write_people(okafors_and_bergs(ada: "Elin", bo: "Ada"))
    ran = run_command("mend f 2027")
    expect (ran.exit_code, ran.stdout) == (1, "")
    expect ran.stderr.ends_with("{apart_advice}Edition 2 still stands.\n")
  })
}

// What happens before a mend. Everyone lives alone, and their household is their first name.
type Turn =
  | names(Relative, Relative)  // The first one's row names the second, or stops doing so.
  | buys(Relative)
  | undoes(Relative)
  | joins_or_withdraws(Relative)
  | is_renamed(Relative)

type Turns = List<Turn> where it.size <= 12

type Clan {
  members: Set<Relative> = Set.of([:a, :b, :c, :d, :e]),
  renamed: Set<Relative> = Set(),
  named: Set<(Relative, Relative)> = Set.of([(:a, :b), (:c, :a), (:d, :f)]),
}

fn Clan.name(self, who: Relative) -> Text {
  if @renamed.has(who) { "{9 - Int(who)}{who.letter()}" } else { who.letter() }
}

fn Clan.rows(self) -> List<Row> {
  @members.map(who => {
    cell = @named.keys().filter(pair => pair.0 == who).map(pair => pair.1.name).join(" / ")
    Row(@name(who), who.letter(), former_names: who.letter(), keep_apart: cell)
  })
}

// Every pair of those taking part who are kept apart, both ways round.
fn Clan.apart(self) -> Set<(Relative, Relative)> {
  pairs = @named.keys().filter(pair => @members.has(pair.0) and @members.has(pair.1))
  Set.of(pairs + pairs.map(pair => (pair.1, pair.0)))
}

fn Clan.pairs_in_notes(self) -> Map<Relative, Relative> {
  Map.of(@members.keys(), who => {
    household = recipient_of(@name(who)).household
    (who, Relative.from_name(household.lower_ascii()) else panic("that's a relative's household"))
  })
}

// Every way to hand out the names that leaves the buyers alone, and pairs no others who are apart.
fn Clan.ways(self, presents: Map<Relative, Relative>) -> List<Map<Relative, Relative>> {
  (everyone, apart) = (@members.keys(), @apart())
  brute_force.permutations(everyone.size)
    .map(
      order => Map.of_pairs(List.filled_by(order.size, at => (everyone[at], everyone[order[at]])))
    )
    .filter(way => way.all((giver, recipient) => {
      if presents.get(giver) is some(kept) and @members.has(kept) { return recipient == kept }
      giver != recipient and not apart.has((giver, recipient))
    }))
}

test "all season, a mend parts those who are kept apart, but for buyers, and moves the fewest" (
  turns: Turns,
) with scenarios {
  with_empty_disk(() => {
    var clan = Clan {}, saved = Clan {}, buyers = Set<Relative>(), is_undone = false
    write_people(clan.rows())
    _ = succeed("draw f 2027")
    expect clan.ways(Map()).has(clan.pairs_in_notes())
    for turn in turns {
      was = saved.pairs_in_notes()
      match turn {
        :names(who, other) => if who != other { toggle(edit clan.named, (who, other)) }
        :joins_or_withdraws(who) => toggle(edit clan.members, who)
        :is_renamed(who) => clan.renamed.add(who)
        :buys(who) => if saved.members.has(who) {
          _ = succeed("bought f {saved.name(who)}")
          buyers.add(who)
        }
        :undoes(who) => if buyers.has(who) {
          _ = succeed("bought f --undo {saved.name(who)}")
          _ = buyers.swap_remove(who)
          is_undone = true
        }
      }

      if clan.members.is_empty() { return }
      write_people(clan.rows())
      ways = clan.ways(Map.of(buyers.keys(), who => (who, was[who])))
      ran = run_command("mend f 2027")
      expect ran.exit_code == if ways.is_empty() { 1 } else { 0 }
      if ways.is_empty() {
        expect ran.stderr.contains("kept apart")
          == (ran.stderr.contains("Look at") and not clan.apart().is_empty())
        expect saved.pairs_in_notes() == was
        continue
      }

      now = clan.pairs_in_notes()
      moves = ways.map(way => way.count((giver, recipient) => was.get(giver) != recipient))
      expect ways.find(now) is some(at)
        and (moves[at] == moves.min() or clan.members.count(who => not was.has(who)) > 1)
      is_same = clan.members == saved.members
        and clan.members.all(who => clan.name(who) == saved.name(who))
        and clan.apart() == saved.apart()
      expect ran.stdout.contains("nothing to mend") == (is_same and not is_undone)
      buyers.retain(who => clan.members.has(who))
      (saved, is_undone) = (clan, false)
    }
  })
}
