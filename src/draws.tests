import ./brute_force
import ./samples { households }

// The model is written from the rules in NOTES.md, and tries every way to hand out the names.
fn model_allows(giver: Person, recipient: Person) -> Bool {
  if giver.household == recipient.household { return false }
  if giver.country != recipient.country and not giver.ships_abroad { return false }
  any amount in 0..=50 {
    [giver.spending, recipient.spending].all(range => range.least <= amount <= (range.most else 50))
  }
}

fn model_draws(people: [Person]) -> List<List<Int>> {
  brute_force.permutations(people.size).filter(order => {
    every giver, person in people { model_allows(person, people[order[giver]]) }
  })
}

fn Draw.order(self) -> List<Int> { @assignments.map(assignment => Int(assignment.recipient)) }

// How many pairings were last made in each year, newest year first. A smaller list is better.
fn model_repeats(pairs: [(Text, Text)], past: [Gift]) -> List<Int> {
  [2026, 2025, 2024].map(year => pairs.count(pair => {
    past.filter(gift => (gift.giver, gift.recipient) == pair).map(gift => gift.year).max() == year
  }))
}

fn named_pairs(people: [Person], order: [Int]) -> List<(Text, Text)> {
  List.filled_by(people.size, giver => (people[giver].name, people[order[giver]].name))
}

fn random_past(edit rng: random.Rng) -> List<Gift> {
  var past = List<Gift>()
  for _ in 0..rng.below(60) {
    (giver, recipient) = (Char(u8('A' + rng.below(8))), Char(u8('A' + rng.below(8))))
    past.push(Gift { year: 2024 + rng.below(3), giver: "{giver}", recipient: "{recipient}" })
  }

  past
}

test "the best draw is found if there is one, and otherwise the shortage is real" (seed: Int) {
  var rng = random.new(seed)
  people = samples.random_family("ABCDEF"[..1 + rng.below(6)], edit rng)
  past = random_past(edit rng)
  drawn = draw(2027, none, people, past, edit rng) catch no_draw {
    expect model_draws(people).is_empty()
    :by_rules(giver_names, recipient_names) = no_draw else panic("nobody has bought anything")
    givers = people.filter(person => giver_names.has(person.name))
    reached = people.filter(person => givers.any(giver => model_allows(giver, person)))
    expect recipient_names == reached.map(person => person.name)
    expect reached.size < givers.size
    return
  }

  possible = model_draws(people)
  expect possible.has(drawn.order())
  repeats = model_repeats(named_pairs(people, drawn.order()), past)
  expect repeats == possible.map(order => model_repeats(named_pairs(people, order), past)).min()
  expect drawn.newest_repeat == repeats.find_where(count => count > 0).map(age => 2026 - age)
}

test "three repeats from an old year come before one from a newer year" (seed: Int) {
  var rng = random.new(seed)
  past = [(2026, "A", "B"), (2020, "A", "C"), (2020, "C", "B"), (2020, "B", "A")].map(
    ((year, giver, recipient)) => Gift { year, giver, recipient }
  )
  drawn = draw(2027, none, households("A B C"), past, edit rng)
  expect drawn.order() == [2, 0, 1]
  expect drawn.newest_repeat == 2020
}

test "a household of more than half the family is named" {
  var rng = random.new(1)
  expect draw(2027, none, households("ABC D E"), [], edit rng) fails :by_rules(
    ["A", "B", "C"],
    ["D", "E"],
  )
}

test "a draw that breaks the first two rules isn't an exchange" {
  people = households("AB C D")
  for order in [[2, 3, 0, 0], [1, 2, 3, 0], [2, 3, 0, 4], [3, 2, 1, 3]] {
    expect not is_exchange(people, order.map(recipient => Assignment { recipient }))
  }

  expect not is_exchange(people, [])
  expect is_exchange(people, [2, 3, 0, 1].map(recipient => Assignment { recipient }))
}

test "a saved draw isn't read if two of its people have come to share a name" {
  var rng = random.new(1), people = households("A B")
  (people[0].name, people[1].name) = ("Ada", "Eve")
  saved = bytes.encode(draw(2027, none, people, [], edit rng))
  expect bytes.try_decode<Draw>(saved.replace("Eve", "Ida")) is not none
  expect bytes.try_decode<Draw>(saved.replace("Eve", "ADA")) is none
}

fn Draw.pairs(self) -> List<(Text, Text)> { named_pairs(@people, @order()) }

fn named(people: [Person], name: Str) -> Person? {
  people.first_where(person => person.name == name)
}

// The pairs of `was` that have a present, and are still both there and in different households.
fn model_kept(was: Draw, buyers: [Text], people: [Person]) -> List<(Text, Text)> {
  was.pairs().filter(pair => {
    giver = named(people, pair.0) else return false
    recipient = named(people, pair.1) else return false
    buyers.has(pair.0) and giver.household != recipient.household
  })
}

fn model_mends(kept: [(Text, Text)], people: [Person]) -> List<List<(Text, Text)>> {
  orders = brute_force.permutations(people.size).filter(order => {
    every giver, person in people {
      recipient = people[order[giver]]
      match kept.first_where(pair => pair.0 == person.name) {
        some(pair) => pair.1 == recipient.name
        none => model_allows(person, recipient)
      }
    }
  })

  orders.map(order => named_pairs(people, order))
}

// New repeats, then newcomers with newcomers, then changes. A smaller list is better.
fn model_cost(was: Draw, pairs: [(Text, Text)], past: [Gift]) -> List<Int> {
  old_pairs = was.pairs()
  changed = pairs.filter(pair => not old_pairs.has(pair))
  among_newcomers = pairs.count(pair => {
    named(was.people, pair.0) is none and named(was.people, pair.1) is none
  })

  model_repeats(changed, past) + [among_newcomers, changed.size]
}

// Some withdraw, some join, and a few change their household, country or limits. There are never
// more than six, since the model tries every order.
fn random_changes(people: [Person], edit rng: random.Rng) -> List<Person> {
  var next = List<Person>()
  for letter in "ABCDEFGH".chars {
    name = "{letter}"
    if named(people, name) is some(person) {
      if rng.chance(0.15) { continue }
      next.push(if rng.chance(0.15) { samples.random_person(name, edit rng) } else { person })
    } else if rng.chance(0.25) {
      next.push(samples.random_person(name, edit rng))
    }
  }

  rng.sample(next, 6)
}

test "each mend is the best that leaves the buyers alone, or there is none" (seed: Int) {
  var rng = random.new(seed), buyers = List<Text>()
  past = random_past(edit rng)
  var was = draw(2027, none, households("AB C D E"), past, edit rng)
  for _ in 0..4 {
    (buyer, has_bought) = (rng.below(was.people.size), rng.chance(0.8))
    was.set_bought(buyer, has_bought)
    buyers.retain(name => name != was.people[buyer].name)
    if has_bought { buyers.push(was.people[buyer].name) }

    people = random_changes(was.people, edit rng)
    if people.is_empty() { continue }
    kept = model_kept(was, buyers, people)
    possible = model_mends(kept, people)
    now = was.mended(people, past, edit rng) catch no_draw {
      expect possible.is_empty()
      check_shortage(no_draw, kept, people)
      continue
    }

    expect possible.has(now.pairs())
    expect model_cost(was, now.pairs(), past)
      == possible.map(pairs => model_cost(was, pairs, past)).min()
    buyers.retain(name => named(people, name) is not none)
    for giver, pair in now.pairs() {
      expect (now.assignments[giver].since == now.edition) == not was.pairs().has(pair)
      expect now.has_bought[giver] == buyers.has(pair.0)
    }

    was = now
  }
}

fn check_shortage(no_draw: search.NoDraw, kept: [(Text, Text)], people: [Person]) {
  (names, count, taken) = match no_draw {
    :by_rules(givers, recipients) => (givers, Int(recipients.size), List<Text>())
    :by_purchases(givers, left) => (givers, Int(left), kept.map(pair => pair.1))
  }

  givers = people.filter(person => names.has(person.name))
  expect count < givers.size
  expect count == people.count(person => {
    not taken.has(person.name) and givers.any(giver => model_allows(giver, person))
  })
}

test "once a purchase is undone, a pairing that only it kept is mended" {
  var rng = random.new(1), people = households("A B C D")
  var first = draw(2027, none, people, [], edit rng)
  for edit person in people { person.ships_abroad = person.name != "A" }
  abroad = first.order()[0]
  people[abroad].country = "Sweden"
  first.set_bought(0, true)

  var second = first.mended(people, [], edit rng)
  expect second.order() == first.order() and not second.needs_mending(people)
  second.set_bought(0, false)
  expect second.needs_mending(people)
  expect second.mended(people, [], edit rng).order()[0] != abroad
}

test "a purchase marks just those who are named, however often and in whatever case" {
  var rng = random.new(1)
  first = draw(2027, none, households("A B C"), [], edit rng).with_purchases(["c", " A", "C"], true)
  expect first.has_bought == [true, false, true]
  expect not first.with_purchases(["B"], false).has_undone_purchase
  expect first.with_purchases(["B", "C"], false).has_bought == [true, false, false]
  expect first.with_purchases(["B", ""], true) fails UnknownName { name: "" }
}
