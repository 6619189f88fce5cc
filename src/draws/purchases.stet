// Who has bought their present.
part of draws

pub data UnmatchedName { name: Text }

// Records that the people with these names have bought their presents, or haven't after all.
pub fn Draw.with_purchases(self, names: [Text], has_bought: Bool) -> Draw {
  // It's refused just if one of the names is nobody's.
  claim succeeds == every name in names {
    any person in @people { person.is_strictly_or_solely_called(name, @people) }
  }

  // It marks those who are named and nobody else, and changes no pairing.
  claim if succeeds {
    result.year == @year
      and result.edition == @edition
      and result.people == @people
      and result.assignments == @assignments
      and every giver, person in @people {
        result.has_bought[giver]
          == if person.is_named_in(names, @people) { has_bought } else { @has_bought[giver] }
      }
  }

  claim if succeeds {
    @is_honored_by(result, if has_bought { [] } else { names })
  }

  is_named = who_is_named(@people, names)
  marks = List.filled_by(@people.size, giver => {
    if is_named[giver] { has_bought } else { @has_bought[giver] }
  })

  is_undone = not has_bought and marks != @has_bought
  proof honors_itself(self)
  Draw { ..self, has_undone_purchase: @has_undone_purchase or is_undone, has_bought: marks }
}

fn who_is_named(people: [Person], names: [Text]) -> List<Bool> {
  proved require family.has_distinct_names(people)
  claim succeeds == every name in names {
    any person in people { person.is_strictly_or_solely_called(name, people) }
  }

  claim if succeeds {
    result.size == people.size
      and every at, person in people { result[at] == person.is_named_in(names, people) }
  }

  meant = family.positions_meant(people, names)
  if meant.find(none) is some(at) { fail UnmatchedName { name: names[at] } }
  List.filled_by(people.size, position => meant.has(position))
}

spec fn Draw.is_buyer(self, person: Person) -> Bool {
  any was, other in @people { @has_bought[was] and family.is_strictly_same(other, person) }
}

// Whether `giver` has bought a present for `recipient`, and they still live in different
// households.
spec fn Draw.has_present(self, giver: Person, recipient: Person) -> Bool {
  giver.household != recipient.household and any was, assignment in @assignments {
    @has_bought[was]
      and family.is_strictly_same(@people[was], giver)
      and family.is_strictly_same(@people[assignment.recipient], recipient)
  }
}

// Whether giving `bought` these names would change this person's entry in this draw.
spec fn Draw.is_named(self, person: Person, names: [Text]) -> Bool {
  opaque
  any entry in @people {
    family.is_strictly_same(entry, person) and entry.is_named_in(names, @people)
  }
}
