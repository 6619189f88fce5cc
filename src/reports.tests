import random
import ./history { Gift }
import ./samples { households }

fn report_for(people: [Person]) -> Text {
  var rng = random.new(1)
  summary(draws.draw(2027, none, people, [], edit rng) catch e { return no_draw(e, people) })
}

test "the summary lists the households, and is the same however the draw falls" (seed: Int) {
  var rng = random.new(seed)
  expect summary(draws.draw(2027, none, households("E CD AB"), [], edit rng)) == """
    Gift draw 2027, edition 1: 5 people, 3 households, 1 country.
      AB: A, B
      CD: C, D
      E: E
    Nobody has bought a present yet.

    """
}

test "a report names the givers and their few recipients" {
  expect report_for(households("ABC D E")) == """
    No draw is possible.
    These 3 givers have only 2 possible recipients among them:
      A, B, C
    They can only give to:
      D, E
    Look at their households, their spending ranges and who can ship abroad.

    """
  expect report_for(households("A")).contains("This giver has no possible recipient:\n  A\nLook")
  expect report_for(households("AB")).contains("These 2 givers have no possible recipient among")
}

test "if anyone is kept apart, the advice says so, and nothing else in the report changes" {
  var people = households("ABC D E")
  plain = report_for(people)
  people[3].kept_apart = ["E"]
  expect report_for(people)
    == plain.cut_text("Look at").0
      + "Look at their households, their spending ranges, who can ship abroad and who is kept apart.\n"
  expect no_draw(:by_purchases(["A"], 0), people).ends_with("use bought --undo.\n")
}

test "a report points out someone whom nobody can reach" {
  var people = households("A B C D")
  people[3] = Person { ..people[3], country: "Sweden", ships_abroad: true }
  expect report_for(people).contains("  A, B, C, D\nNone of them can give to:\n  D\n")
}

test "a report on a family of forty lists every giver who is short, over several lines" {
  people = List.filled_by(40, at => Person {
    name: "Cousin {at}",
    household: if at < 21 { "Berg" } else { "house {at}" },
    country: "Peru",
  })

  report = report_for(people)
  listed = people[..21].map(person => person.name).join(", ")
  expect report.replace("\n  ", " ")
    .contains("These 21 givers have only 19 possible recipients among them: {listed}\n")
  expect report.lines().all(line => line.size <= 100)
}

test "a report about purchases doesn't name the recipients who are left" {
  expect no_draw(:by_purchases(["A", "B"], 1), households("AB C D")) == """
    No draw is possible that leaves the buyers alone.
    These 2 givers have only 1 possible recipient among them:
      A, B
    Loosen their limits, or find a buyer who is willing to change and use bought --undo.

    """
}

// What the organizer sees when A buys a present, and then B withdraws and G and H join.
fn season(seed: Int) -> List<Text> {
  var rng = random.new(seed)
  past = ["A", "C", "D"].map(recipient => Gift { year: 2026, giver: "G", recipient })
  var first = draws.draw(2027, none, households("AB C D"), past, edit rng)
  first = first.with_purchases(["A"], true)
  second = first.mended(households("A C D GH"), past, edit rng)
  [drawn(first, past, Unmatched {}), mended(first, first, second, past, Unmatched {})]
}

test "a mend is reported in the same words however it falls" (seed: Int) {
  expect season(seed) == season(0)
}

test "the names of those who have left don't show how last year's draw fell" (seed: Int) {
  var rng = random.new(seed)
  past = draws.draw(2026, none, households("A B C D E F G"), [], edit rng).gifts()
  report = drawn(draws.draw(2027, none, households("A C E G"), past, edit rng), past, Unmatched {})
  expect report.starts_with(
    "In earlier years but not in people.csv (check the spelling):\n  B, D, F\nGift"
  )
}

expect year_list([2019, 2021, 2022, 2023, 2026]) == "2019, 2021-2023, 2026"

test "the summary lists who has no address or wishes, only if others have" {
  var people = households("A B C")
  (addresses, wishers) = (each(0..=3), each(0..=3))
  for at in 0..addresses { people[at].address = ["Lima"] }
  for at in 0..wishers { people[2 - at].wishes = [family.Wish { text: "Tea" }] }
  expect report_for(people).ends_with(
    "  C: C\n"
      + ["", "No address yet:\n  B, C\n", "No address yet:\n  C\n", ""][addresses]
      + ["", "No wishes yet:\n  A, B\n", "No wishes yet:\n  A\n", ""][wishers]
      + "Nobody has bought a present yet.\n"
  )
}
