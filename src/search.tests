import ./samples { households }

fn search(people: [Person], starts: [Start], past: [Gift] = [], seed: Int = 1) -> List<Int> {
  var rng = random.new(seed)
  recipients(people, starts, past, edit rng)
}

test "a newcomer is fitted in by the one giver who hasn't bought" (seed: Int) {
  expect search(households("A B C D"), [:keeps(1), :has(2), :keeps(0), :newcomer], seed: seed)
    == [1, 3, 0, 2]
}

test "two newcomers draw each other only if they have to" (seed: Int) {
  people = households("A B C D")
  found = search(people, [:has(1), :has(0), :newcomer, :newcomer], seed: seed)
  expect found[2] < 2 and found[3] < 2
  expect search(people, [:keeps(1), :keeps(0), :newcomer, :newcomer], seed: seed) == [1, 0, 3, 2]
}

test "a repeat that already stands isn't undone" {
  past = [Gift { year: 2026, giver: "A", recipient: "B" }]
  expect search(households("A B C"), [:has(1), :has(2), :has(0)], past) == [1, 2, 0]
}

test "purchases are blamed only if the rules alone aren't at fault" {
  expect search(households("A B C"), [:keeps(1), :keeps(0), :newcomer]) fails :by_purchases(
    ["C"],
    0,
  )
  expect search(households("AC B"), [:keeps(2), :newcomer, :keeps(0)]) fails :by_rules(
    ["A", "C"],
    ["B"],
  )
}

test "a buyer keeps a recipient who has moved abroad, and isn't blamed for it" {
  var people = households("A B C")
  people[1].country = "Sweden"
  expect search(people[..2], [:keeps(1), :keeps(0)]) == [1, 0]
  expect search(people, [:keeps(1), :keeps(0), :newcomer]) fails :by_purchases(["C"], 0)
}

test "a giver who can reach nobody is reported in the same words, whomever a buyer has" {
  var people = households("A B C D Z")
  (people[0].spending.most, people[1].spending.least) = (20, 30)
  (people[3].ships_abroad, people[4].country) = (true, "Sweden")
  for kept in 1..=3 {
    starts: List<Start> = [:keeps(kept), :has(0), :lost_recipient, :lost_recipient, :newcomer]
    expect search(people, starts) fails :by_rules(["Z"], [])
  }
}

test "a family of twenty that has two possible draws left gets both" {
  people = households("A B C D E F G H I J K L M N O P Q R S T")
  var past = List<Gift>()
  for giver, person in people {
    for ahead in 3..20 {
      recipient = people[(giver + ahead) % 20].name
      past.push(Gift { year: 2027 - ahead, giver: person.name, recipient })
    }
  }

  starts = people.map(_ => Start.newcomer)
  expect Set.of(List.filled_by(20, seed => search(people, starts, past, seed)[0])) == Set.of([1, 2])
}
