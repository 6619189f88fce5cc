// Why leaving everyone alone is one of the ways to mend, if each pairing can stand.
part of draws

// The recipient that each giver comes into a mend with, or -1.
spec fn held_in(starts: [Start]) -> List<Int> {
  starts.map(start => if start is :has(held) | :keeps(held) { Int(held) } else { -1 })
}

proof fn standing_is_allowed(draw: Draw, problem: Problem) {
  require family.has_distinct_names(problem.people), draw.can_stand_for(problem.people)
  require problem.starts == draw.starts_for(problem.people)
  claim every giver, recipient in held_in(problem.starts) { problem.starts[giver].holds(recipient) }
  claim problem.allows(held_in(problem.starts))

  (people, held) = (problem.people, held_in(problem.starts))
  prove every giver, recipient in held {
    0 <= recipient < people.size and draw.has_pair(people[giver], people[recipient])
  }

  prove every later in 0..held.size {
    every earlier in 0..later { held[earlier] != held[later] }
  } by {
    are_two_people(people, earlier, later)
    has_one_giver(draw, people[earlier], people[later], people[held[later]])
  }
}

proof fn are_two_people(people: [Person], earlier: Int, later: Int) {
  require family.has_distinct_names(people), 0 <= earlier < later < people.size
  claim not family.is_strictly_same(people[earlier], people[later])
}

proof fn has_one_giver(draw: Draw, a: Person, b: Person, recipient: Person) {
  claim if draw.has_pair(a, recipient) and draw.has_pair(b, recipient) {
    family.is_strictly_same(a, b)
  }

  prove every later in 0..draw.people.size {
    every earlier in 0..later {
      draw.assignments[earlier].recipient != draw.assignments[later].recipient
    }
  } by {
    recipients_differ(draw.people, draw.assignments, earlier, later)
  }
}

proof fn recipients_differ(people: [Person], assignments: [Assignment], earlier: Int, later: Int) {
  require is_exchange(people, assignments), 0 <= earlier < later < assignments.size
  claim assignments[earlier].recipient != assignments[later].recipient

  person = Int(assignments[later].recipient)
  receives_one(people, assignments, person)
}

proof fn receives_one(people: [Person], assignments: [Assignment], person: Int) {
  require is_exchange(people, assignments), 0 <= person < people.size
  claim assignments.count(assignment => assignment.recipient == person) == 1
}
