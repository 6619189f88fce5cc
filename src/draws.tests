import ./brute_force
import ./samples { households }

// The model is written from the rules in NOTES.md, and tries every way to hand out the names.
fn model_allows(giver: Person, recipient: Person) -> Bool {
  if giver.household == recipient.household { return false }
  if giver.country != recipient.country and not giver.ships_abroad { return false }
  any amount in 0..=50 {
    [giver.spending, recipient.spending].all(range => range.least <= amount <= (range.most else 50))
  }
}

fn model_draws(people: [Person]) -> List<List<Int>> {
  brute_force.permutations(people.size).filter(order => {
    every giver, person in people { model_allows(person, people[order[giver]]) }
  })
}

fn Draw.order(self) -> List<Int> { @assignments.map(assignment => Int(assignment.recipient)) }

// How many pairings were last made in each year, newest year first. A smaller list is better.
fn model_repeats(pairs: [(Text, Text)], past: [Gift]) -> List<Int> {
  [2026, 2025, 2024].map(year => pairs.count(pair => {
    past.filter(gift => (gift.giver, gift.recipient) == pair).map(gift => gift.year).max() == year
  }))
}

fn named_pairs(people: [Person], order: [Int]) -> List<(Text, Text)> {
  List.filled_by(people.size, giver => (people[giver].name, people[order[giver]].name))
}

fn random_past(edit rng: random.Rng) -> List<Gift> {
  var past = List<Gift>()
  for _ in 0..rng.below(60) {
    (giver, recipient) = (Char(u8('A' + rng.below(8))), Char(u8('A' + rng.below(8))))
    past.push(Gift { year: 2024 + rng.below(3), giver: "{giver}", recipient: "{recipient}" })
  }

  past
}

test "the best draw is found if there is one, and otherwise the shortage is real" (seed: Int) {
  var rng = random.new(seed)
  people = samples.random_family("ABCDEF"[..1 + rng.below(6)], edit rng)
  past = random_past(edit rng)
  drawn = draw(2027, none, people, past, edit rng) catch no_draw {
    expect model_draws(people).is_empty()
    :by_rules(giver_names, recipient_names) = no_draw else panic("nobody has bought anything")
    givers = people.filter(person => giver_names.has(person.name))
    reached = people.filter(person => givers.any(giver => model_allows(giver, person)))
    expect recipient_names == reached.map(person => person.name)
    expect reached.size < givers.size
    return
  }

  possible = model_draws(people)
  expect possible.has(drawn.order())
  repeats = model_repeats(named_pairs(people, drawn.order()), past)
  expect repeats == possible.map(order => model_repeats(named_pairs(people, order), past)).min()
  expect drawn.newest_repeat == repeats.find_where(count => count > 0).map(age => 2026 - age)
}

test "three repeats from an old year come before one from a newer year" (seed: Int) {
  var rng = random.new(seed)
  past = [(2026, "A", "B"), (2020, "A", "C"), (2020, "C", "B"), (2020, "B", "A")].map(
    ((year, giver, recipient)) => Gift { year, giver, recipient }
  )
  drawn = draw(2027, none, households("A B C"), past, edit rng)
  expect drawn.order() == [2, 0, 1]
  expect drawn.newest_repeat == 2020
}

test "a household of more than half the family is named" {
  var rng = random.new(1)
  expect draw(2027, none, households("ABC D E"), [], edit rng) fails :by_rules(
    ["A", "B", "C"],
    ["D", "E"],
  )
}

test "a draw that breaks the first two rules isn't an exchange" {
  people = households("AB C D")
  for order in [[2, 3, 0, 0], [1, 2, 3, 0], [2, 3, 0, 4], [3, 2, 1, 3]] {
    expect not is_exchange(people, order.map(recipient => Assignment { recipient }))
  }

  expect not is_exchange(people, [])
  expect is_exchange(people, [2, 3, 0, 1].map(recipient => Assignment { recipient }))
}
