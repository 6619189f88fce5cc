import random
import ./family { Person, Wish }
import ./samples

test "a note says who, where and how much" {
  ada = Person {
    name: "Ada",
    household: "Okafor",
    country: "Nigeria",
    ships_abroad: true,
    spending: Spending { least: 10, most: 30 },
  }

  bo = Person {
    ..ada,
    name: "Bo",
    household: "Berg",
    country: "Sweden",
    spending: Spending { least: 20 },
  }

  var rng = random.new(1)
  expect all(draws.draw(2027, "EUR", [ada, bo], [], edit rng))[0].trim_end() == """
    Family gift draw 2027, edition 1
    This note is for Ada only.

    You are giving a present to Bo (Berg).
    It has to be shipped abroad, to Sweden.
    Spend 20 to 30 EUR.

    When you have bought it, tell the organizer, but don't say who it's for.
    After that your recipient changes only if they withdraw or join your household.
    """
}

test "each note has its own giver's recipient, and all are the same size" (seed: Int) {
  var people = samples.households("AB CD E F"), rng = random.new(seed)
  people[0].name = "Åsa".repeat(60)
  draw = draws.draw(2027, none, people, [], edit rng)
  texts = all(draw)
  for giver, text in texts {
    expect text.size == texts[0].size
    expect text.contains("for {people[giver].name} only")
    expect text.contains("present to {people[draw.assignment_of(giver).recipient].name} (")
    expect not text.contains("abroad")
  }
}

test "a note's file has 640 bytes for its wording, then room for the labels, and a last line break" {
  var rng = random.new(1)
  texts = all(draws.draw(2027, "EUR", samples.households("A B"), [], edit rng))
  expect texts[0].size == 640 + "A B B Peru EUR".replace(" ", "").size + 1
}

test "the notes' size doesn't show whether two people with long names were paired" {
  var people = samples.households("A B C D"), sizes = Set<Int>()
  (people[0].name, people[1].name) = ("अ".repeat(50), "ब".repeat(50))
  for seed in 0..20 {
    var rng = random.new(seed)
    sizes.add(all(draws.draw(2027, none, people, [], edit rng))[0].size)
  }

  expect sizes.size == 1
}

test "a buyer whose recipient's range has moved away is told their own" {
  var people = samples.households("A B"), rng = random.new(1)
  first = draws.draw(2027, none, people, [], edit rng).with_purchases(["A", "B"], true)
  (people[0].spending, people[1].spending) = (Spending { most: 10 }, Spending { least: 50 })
  texts = all(first.mended(people, [], edit rng))
  expect texts[0].contains("\nSpend up to 10.\n") and texts[1].contains("\nSpend at least 50.\n")
}

expect spending_advice(Spending {}, "EUR") == "Spend what you like."
expect spending_advice(Spending { least: 5 }, "EUR") == "Spend at least 5 EUR."
expect spending_advice(Spending { most: 5 }, none) == "Spend up to 5."
expect spending_advice(Spending { least: 5, most: 5 }, none) == "Spend 5."

test "after two mends in a row, a giver whom the first one moved is still warned" {
  var rng = random.new(1)
  first = draws.draw(2027, none, samples.households("A B"), [], edit rng)
  second = first.mended(samples.households("A C"), [], edit rng)
  third = second.mended(
    samples.households("A C").map(person => Person { ..person, ships_abroad: true }),
    [],
    edit rng,
  )
  expect all(third)[0]
    .contains("in edition 2.\nIf your last note was older, YOUR RECIPIENT IS NEW.\n")
}

test "a note has its recipient's address, and the wishes that its spending allows" {
  var people = samples.households("A B"), rng = random.new(1)
  people[each(0, 1)].spending = Spending { most: 15 }
  people[1].address = ["Storgatan 1", "Lund"]
  people[1].wishes = [
    Wish { text: "Wool socks", price: 15 },
    Wish { text: "A tent", price: 16 },
    Wish { text: "A novel" },
  ]
  texts = all(draws.draw(2027, "EUR", people, [], edit rng))
  expect texts[0].contains("""
    Spend up to 15 EUR.
    Their address:
      Storgatan 1
      Lund
    Their wishes:
      Wool socks (about 15 EUR)
      A novel

    When you
    """)
  expect texts[1].contains("Spend up to 15 EUR.\n\nWhen you")
}

test "long addresses and wishes change no pairing, and leave the notes one size" (seed: Int) {
  plain = samples.households("AB C D E")
  var people = copy plain, rng = random.new(seed), same_luck = random.new(seed)
  people[0].spending = Spending { most: 5 }
  people[2].address = List.filled(30, "Långa gatan".repeat(5))
  people[3].wishes = List.filled(40, Wish { text: "A tent", price: Int.max_value() })
  draw = draws.draw(2027, "kronor".repeat(20), people, [], edit rng)
  bare = draws.draw(2027, none, plain, [], edit same_luck)
  size = all(draws.draw(2027, draw.currency, people, [], edit rng))[0].size
  for giver, text in all(draw) {
    expect text.size == size and draw.assignment_of(giver) == bare.assignment_of(giver)
  }
}

// What A's note says between its spending line and its closing words.
fn details_for_a(draw: Draw) -> Text {
  rest = all(draw)[0].cut_text("Spend up to 9.\n").1 else panic("that's A's range")
  rest.cut_text("\nWhen you").0
}

test "a note gives the latest changes since its giver got the recipient, even to a buyer" {
  var people = samples.households("A B"), rng = random.new(1)
  (people[0].spending, people[1].address) = (Spending { most: 9 }, ["Lund"])
  var draw = draws.draw(2027, none, people, [], edit rng).with_purchases(["A"], each(true, false))
  expect details_for_a(draw) == "Their address:\n  Lund\n"

  people[1].address = ["Bergen"]
  draw = draw.mended(people, [], edit rng)
  moved = "THE ADDRESS CHANGED IN EDITION 2.\nTheir address:\n  Bergen\n"
  expect details_for_a(draw) == moved

  people[1].wishes = [Wish { text: "Tea" }]
  draw = draw.mended(people, [], edit rng)
  expect details_for_a(draw) == "{moved}Their wishes changed in edition 3.\nTheir wishes:\n  Tea\n"

  (people[1].address, people[1].wishes) = ([], [Wish { text: "Tea", price: 10 }])
  draw = draw.mended(people, [], edit rng)
  expect details_for_a(draw)
    == "THE ADDRESS CHANGED IN EDITION 4.\nTheir wishes changed in edition 4.\n"

  people[1] = Person { ..people[1], name: "C", address: ["Lima"] }
  expect details_for_a(draw.mended(people, [], edit rng)) == "Their address:\n  Lima\n"
}

test "a note's heading gives its edition, but only for its own giver and year" {
  var people = samples.households("A B"), rng = random.new(1)
  people[0].name = each("Ada", "Zoë Berg, Jr.", "B only. Or not")
  var draw = draws.draw(2027, none, people, [], edit rng)
  for edition in 1..=12 {
    text = all(draw)[0]
    for saved in [text, text.replace("\n", "\r\n"), "{text}Ordered a scarf"] {
      expect edition_of(saved, people[0].name, 2027) == edition
    }

    expect edition_of(text, "B", 2027) is none and edition_of(text, people[0].name, 2026) is none
    draw = draw.mended(people, [], edit rng)
  }
}
