import ./brute_force
import ./samples { households }

// The model is written from the rules in NOTES.md, and tries every way to hand out the names.
fn model_allows(giver: Person, recipient: Person) -> Bool {
  if giver.household == recipient.household { return false }
  if giver.country != recipient.country and not giver.ships_abroad { return false }
  for (one, other) in [(giver, recipient), (recipient, giver)] {
    if one.kept_apart.any(name => name == other.name) { return false }
  }

  any amount in 0..=50 {
    [giver.spending, recipient.spending].all(range => range.least <= amount <= (range.most else 50))
  }
}

fn model_draws(people: [Person]) -> List<List<Int>> {
  brute_force.permutations(people.size).filter(order => {
    every giver, person in people { model_allows(person, people[order[giver]]) }
  })
}

fn Draw.order(self) -> List<Int> { @assignments.map(assignment => Int(assignment.recipient)) }

// How many pairings were last made in each year, newest year first. A smaller list is better.
fn model_repeats(pairs: [(Text, Text)], past: [Gift]) -> List<Int> {
  [2026, 2025, 2024].map(year => pairs.count(pair => {
    past.filter(gift => (gift.giver, gift.recipient) == pair).map(gift => gift.year).max() == year
  }))
}

fn named_pairs(people: [Person], order: [Int]) -> List<(Text, Text)> {
  List.filled_by(people.size, giver => (people[giver].name, people[order[giver]].name))
}

fn random_past(edit rng: random.Rng) -> List<Gift> {
  var past = List<Gift>()
  for _ in 0..rng.below(60) {
    (giver, recipient) = (Char(u8('A' + rng.below(8))), Char(u8('A' + rng.below(8))))
    past.push(Gift { year: 2024 + rng.below(3), giver: "{giver}", recipient: "{recipient}" })
  }

  past
}

test "the best draw is found if there is one, and otherwise the shortage is real" (seed: Int) {
  var rng = random.new(seed)
  people = samples.random_family("ABCDEF"[..1 + rng.below(6)], edit rng)
  past = random_past(edit rng)
  drawn = draw(2027, none, people, past, edit rng) catch no_draw {
    expect model_draws(people).is_empty()
    :by_rules(giver_names, recipient_names) = no_draw else panic("nobody has bought anything")
    givers = people.filter(person => giver_names.has(person.name))
    reached = people.filter(person => givers.any(giver => model_allows(giver, person)))
    expect recipient_names == reached.map(person => person.name)
    expect reached.size < givers.size
    return
  }

  possible = model_draws(people)
  expect possible.has(drawn.order())
  repeats = model_repeats(named_pairs(people, drawn.order()), past)
  expect repeats == possible.map(order => model_repeats(named_pairs(people, order), past)).min()
  expect drawn.newest_repeat == repeats.find_where(count => count > 0).map(age => 2026 - age)
}

test "three repeats from an old year come before one from a newer year" (seed: Int) {
  var rng = random.new(seed)
  past = [(2026, "A", "B"), (2020, "A", "C"), (2020, "C", "B"), (2020, "B", "A")].map(
    ((year, giver, recipient)) => Gift { year, giver, recipient }
  )
  drawn = draw(2027, none, households("A B C"), past, edit rng)
  expect drawn.order() == [2, 0, 1]
  expect drawn.newest_repeat == 2020
}

test "a household of more than half the family is named" {
  var rng = random.new(1)
  expect draw(2027, none, households("ABC D E"), [], edit rng) fails :by_rules(
    ["A", "B", "C"],
    ["D", "E"],
  )
}

test "a draw that breaks the first two rules isn't an exchange" {
  people = households("AB C D")
  for order in [[2, 3, 0, 0], [1, 2, 3, 0], [2, 3, 0, 4], [3, 2, 1, 3]] {
    expect not is_exchange(people, order.map(recipient => Assignment { recipient }))
  }

  expect not is_exchange(people, [])
  expect is_exchange(people, [2, 3, 0, 1].map(recipient => Assignment { recipient }))
}

test "a saved draw isn't read if two of its people have come to share a name" {
  var rng = random.new(1), people = households("A B")
  (people[0].name, people[1].name) = ("Ada", "Eve")
  saved = bytes.encode(draw(2027, none, people, [], edit rng))
  expect bytes.try_decode<Draw>(saved.replace("Eve", "Ida")) is not none
  expect bytes.try_decode<Draw>(saved.replace("Eve", "ADA")) is none
}

fn Draw.pairs(self) -> List<(Text, Text)> { named_pairs(@people, @order()) }

fn named(people: [Person], name: Str) -> Person? {
  people.first_where(person => person.name == name)
}

// The pairs of `was` that have a present, and are still both there and in different households.
fn model_kept(was: Draw, buyers: [Text], people: [Person]) -> List<(Text, Text)> {
  was.pairs().filter(pair => {
    giver = named(people, pair.0) else return false
    recipient = named(people, pair.1) else return false
    buyers.has(pair.0) and giver.household != recipient.household
  })
}

fn model_mends(kept: [(Text, Text)], people: [Person]) -> List<List<(Text, Text)>> {
  orders = brute_force.permutations(people.size).filter(order => {
    every giver, person in people {
      recipient = people[order[giver]]
      match kept.first_where(pair => pair.0 == person.name) {
        some(pair) => pair.1 == recipient.name
        none => model_allows(person, recipient)
      }
    }
  })

  orders.map(order => named_pairs(people, order))
}

// New repeats, then newcomers with newcomers, then changes. A smaller list is better.
fn model_cost(was: Draw, pairs: [(Text, Text)], past: [Gift]) -> List<Int> {
  old_pairs = was.pairs()
  changed = pairs.filter(pair => not old_pairs.has(pair))
  among_newcomers = pairs.count(pair => {
    named(was.people, pair.0) is none and named(was.people, pair.1) is none
  })

  model_repeats(changed, past) + [among_newcomers, changed.size]
}

// Some withdraw, some join, and a few change their household, country or limits. There are never
// more than six, since the model tries every order.
fn random_changes(people: [Person], edit rng: random.Rng) -> List<Person> {
  var next = List<Person>()
  for letter in "ABCDEFGH".chars {
    name = "{letter}"
    if named(people, name) is some(person) {
      if rng.chance(0.15) { continue }
      next.push(if rng.chance(0.15) { samples.random_person(name, edit rng) } else { person })
    } else if rng.chance(0.25) {
      next.push(samples.random_person(name, edit rng))
    }
  }

  rng.sample(next, 6)
}

test "each mend is the best that leaves the buyers alone, or there is none" (seed: Int) {
  var rng = random.new(seed), buyers = List<Text>()
  past = random_past(edit rng)
  var was = draw(2027, none, households("AB C D E"), past, edit rng)
  for _ in 0..4 {
    (buyer, has_bought) = (rng.below(was.people.size), rng.chance(0.8))
    was = was.with_purchases([was.people[buyer].name], has_bought)
    buyers.retain(name => name != was.people[buyer].name)
    if has_bought { buyers.push(was.people[buyer].name) }

    people = random_changes(was.people, edit rng)
    if people.is_empty() { continue }
    kept = model_kept(was, buyers, people)
    possible = model_mends(kept, people)
    now = was.mended(people, past, edit rng) catch no_draw {
      expect possible.is_empty()
      check_shortage(no_draw, kept, people)
      continue
    }

    expect possible.has(now.pairs())
    expect model_cost(was, now.pairs(), past)
      == possible.map(pairs => model_cost(was, pairs, past)).min()
    buyers.retain(name => named(people, name) is not none)
    for giver, pair in now.pairs() {
      expect (now.assignments[giver].since == now.edition) == not was.pairs().has(pair)
      expect now.has_bought[giver] == buyers.has(pair.0)
    }

    was = now
  }
}

// The model never hears of the new names, since a renamed person is treated like anyone else.
test "a mend in which some are renamed is the best that it could be if they weren't" (seed: Int) {
  var rng = random.new(seed)
  past = random_past(edit rng)
  buyers = rng.sample(["A", "B", "C", "D", "E"], rng.below(4)).map(name => "{name}")
  was = draw(2027, none, households("AB C D E"), past, edit rng).with_purchases(buyers, true)
  people = random_changes(was.people, edit rng)
  if people.is_empty() { return }

  var today = copy people, renamed = List<(Text, Text)>()
  for edit person in today {
    if rng.chance(0.5) { continue }
    renamed.push((person.name, "New {person.name}"))
    person.name = "New {person.name}"
  }

  var roster = samples.roster(today, renamed)
  for at, person in people {
    roster.people[at].kept_apart = person.kept_apart.map(name => roster.index.name_today(name))
  }

  possible = model_mends(model_kept(was, buyers, people), people)
  now = was.renamed(roster).mended(roster.people, history.renamed(past, roster), edit rng) catch _ {
    expect possible.is_empty()
    return
  }

  pairs = named_pairs(people, now.order())
  expect possible.has(pairs)
  expect model_cost(was, pairs, past) == possible.map(other => model_cost(was, other, past)).min()
  expect now.has_bought == people.map(person => buyers.has(person.name))
}

fn check_shortage(no_draw: search.NoDraw, kept: [(Text, Text)], people: [Person]) {
  (names, count, taken) = match no_draw {
    :by_rules(givers, recipients) => (givers, Int(recipients.size), List<Text>())
    :by_purchases(givers, left) => (givers, Int(left), kept.map(pair => pair.1))
  }

  givers = people.filter(person => names.has(person.name))
  expect count < givers.size
  expect count == people.count(person => {
    not taken.has(person.name) and givers.any(giver => model_allows(giver, person))
  })
}

// A fresh draw for the same people knows no secret, so its report can't give one away.
test "a mend is refused as a fresh draw would be, if that names no buyer" (seed: Int) {
  var rng = random.new(seed)
  for _ in 0..20 {
    buyers = rng.sample(["A", "B", "C", "D", "E"], rng.below(4)).map(name => "{name}")
    was = draw(2027, none, households("AB C D E"), [], edit rng).with_purchases(buyers, true)
    people = samples.random_family("ABCDEF", edit rng)
    _ = draw(2027, none, people, [], edit rng) catch afresh {
      if afresh is :by_rules(givers, _) and not givers.any(giver => buyers.has(giver)) {
        expect was.mended(people, [], edit rng) fails no_draw and no_draw == afresh
      }

      continue
    }
  }
}

// Four to a household, in three countries. One in three can ship abroad.
fn relative(number: Int) -> Person {
  house = number / 4
  Person {
    name: "P{number}",
    household: "H{house}",
    country: "C{house % 3}",
    ships_abroad: number % 3 == 0,
  }
}

// The last year of each pairing. Some givers have had everyone lately, so repeats are forced from
// several years, and have to be traded against each other.
fn crowded_years(count: Int, edit rng: random.Rng) -> Map<(Text, Text), Int> {
  var years = Map<(Text, Text), Int>()
  for giver in 0..count {
    oldest = 2020 + rng.below(5)
    for recipient in 0..count {
      year = oldest + rng.below(2027 - oldest)
      if year > 2020 { years[("P{giver}", "P{recipient}")] = year }
    }
  }

  years
}

// NOTES.md's order as one number. A unit of each kind outweighs 63 of all that matters less.
fn model_weight(
  pair: (Text, Text),
  old_pairs: Map<Text, Text>,
  years: Map<(Text, Text), Int>,
) -> Int {
  if old_pairs.get(pair.0) == pair.1 { return 0 }
  repeat = if years.get(pair) is some(year) { 1 << (6 * (year - 2019)) } else { 0 }
  repeat + if old_pairs.has(pair.0) or old_pairs.has(pair.1) { 1 } else { 65 }
}

// Any other draw is this one with recipients passed around circles of givers, so it's the best just
// if no circle saves anything. This looks for one by Floyd-Warshall, which the search doesn't use.
fn can_be_improved(order: [Int], weight: fn(Int, Int) -> Int?) -> Bool {
  far = 1 << 60
  var extra = List.filled_by(order.size, giver => {
    now = weight(giver, order[giver]) else panic("the draw has a pair that isn't allowed")
    order.map(recipient => weight(giver, recipient).map(other => other - now) else far)
  })

  for via in 0..order.size {
    for from in 0..order.size {
      for to in 0..order.size {
        extra[from][to] = min(extra[from][to], extra[from][via] + extra[via][to])
      }

      if extra[from][from] < 0 { return true }
    }
  }

  false
}

expect can_be_improved([0, 1, 2], (giver, recipient) => [2, 1, 9][(3 + recipient - giver) % 3])
expect not can_be_improved([1, 2, 0], (giver, recipient) => [2, 1, 9][(3 + recipient - giver) % 3])

fn check_is_best(now: Draw, old_pairs: [(Text, Text)], years: Map<(Text, Text), Int>) {
  had = Map.of_pairs(old_pairs)
  expect not can_be_improved(now.order(), (giver, recipient) => {
    (from, to) = (now.people[giver], now.people[recipient])
    if now.has_bought[giver] and named(now.people, had[from.name]) is some(kept) {
      return if kept == to { some(0) } else { none }
    }

    if model_allows(from, to) { some(model_weight((from.name, to.name), had, years)) } else { none }
  })
}

test "in a family of forty with a crowded history, no draw or mend can be improved" {
  var rng = random.new(each(0..12))
  years = crowded_years(46, edit rng)
  past = years.map((pair, year) => Gift { year, giver: pair.0, recipient: pair.1 })
  var was = draw(2027, none, List.filled_by(40, relative), past, edit rng)
  expect was.newest_repeat is some(year) and year >= 2024
  check_is_best(was, [], years)

  // Each time three more buy their presents, two withdraw and two join.
  for newcomer in 40..46 by 2 {
    was = was.with_purchases(rng.sample(was.people, 3).map(person => person.name), true)
    people = rng.sample(was.people, 38)
      + [relative(newcomer), Person { ..relative(newcomer + 1), household: "new" }]
    now = was.mended(people, past, edit rng)
    check_is_best(now, was.pairs(), years)
    was = now
  }
}

test "once a purchase is undone, a pairing that only it kept is mended" {
  var rng = random.new(1), people = households("A B C D")
  var first = draw(2027, none, people, [], edit rng)
  for edit person in people { person.ships_abroad = person.name != "A" }
  abroad = first.order()[0]
  people[abroad].country = "Sweden"
  first = first.with_purchases(["A"], true)

  var second = first.mended(people, [], edit rng)
  expect second.order() == first.order() and not second.needs_mending(people)
  second = second.with_purchases(["A"], false)
  expect second.needs_mending(people)
  expect second.mended(people, [], edit rng).order()[0] != abroad
}

test "a purchase marks just those who are named, however often and in whatever case" {
  var rng = random.new(1)
  first = draw(2027, none, households("A B C"), [], edit rng).with_purchases(["c", " A", "C"], true)
  expect first.has_bought == [true, false, true]
  expect not first.with_purchases(["B"], false).has_undone_purchase
  expect first.with_purchases(["B", "C"], false).has_bought == [true, false, false]
  expect first.with_purchases(["B", ""], true) fails UnmatchedName { name: "" }
}

test "a buyer keeps a recipient from whom they're later kept apart, until the purchase is undone" {
  var rng = random.new(1), people = households("A B C D")
  first = draw(2027, none, people, [], edit rng).with_purchases(["A"], true)
  recipient = first.order()[0]
  (asker, other) = each((0, recipient), (recipient, 0))
  people[asker].kept_apart = [people[other].name]
  expect first.needs_mending(people)

  second = first.mended(people, [], edit rng)
  expect second.order()[0] == recipient and second.order()[recipient] != 0
  expect not second.needs_mending(people)
  third = second.with_purchases(["A"], false).mended(people, [], edit rng)
  expect third.order()[0] != recipient and third.order()[recipient] != 0
}
