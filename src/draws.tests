import ./brute_force
import ./samples { households }

// The model is written from the rules in NOTES.md, and tries every way to hand out the names.
fn model_allows(giver: Person, recipient: Person) -> Bool {
  if giver.household == recipient.household { return false }
  if giver.country != recipient.country and not giver.ships_abroad { return false }
  any amount in 0..=50 {
    [giver.spending, recipient.spending].all(range => range.least <= amount <= (range.most else 50))
  }
}

fn model_draws(people: [Person]) -> List<List<Int>> {
  brute_force.permutations(people.size).filter(order => {
    every giver, person in people { model_allows(person, people[order[giver]]) }
  })
}

fn Draw.order(self) -> List<Int> { @assignments.map(assignment => Int(assignment.recipient)) }

test "a draw is found if there is one, and otherwise the shortage is real" (seed: Int) {
  var rng = random.new(seed)
  people = samples.random_family("ABCDEF"[..1 + rng.below(6)], edit rng)
  drawn = draw(2027, none, people, edit rng) catch no_draw {
    expect model_draws(people).is_empty()
    givers = people.filter(person => no_draw.givers.has(person.name))
    reached = people.filter(person => givers.any(giver => model_allows(giver, person)))
    expect no_draw.recipients == reached.map(person => person.name)
    expect reached.size < givers.size
    return
  }

  expect model_draws(people).has(drawn.order())
}

test "a household of more than half the family is named" {
  var rng = random.new(1)
  expect draw(2027, none, households("ABC D E"), edit rng) fails NoDraw {
    givers: ["A", "B", "C"],
    recipients: ["D", "E"],
  }
}

test "a draw that breaks the first two rules isn't an exchange" {
  people = households("AB C D")
  for order in [[2, 3, 0, 0], [1, 2, 3, 0], [2, 3, 0, 4], [3, 2, 1, 3]] {
    expect not is_exchange(people, order.map(recipient => Assignment { recipient }))
  }

  expect not is_exchange(people, [])
  expect is_exchange(people, [2, 3, 0, 1].map(recipient => Assignment { recipient }))
}
