// The editions after the first.
part of draws

// Undoing a purchase counts, as it may have been all that kept a pairing that the rules now forbid.
pub fn Draw.needs_mending(self, people: [Person]) -> Bool {
  claim every at, person in people {
    if @people.get(at) is some(saved)
        and (saved.address != person.address or saved.wishes != person.wishes) {
      result
    }
  }

  claim every at, person in people {
    if @people.get(at) is some(saved) and saved.kept_apart != person.kept_apart { result }
  }

  @people != people or @has_undone_purchase
}

// Returns the next edition, for a new list of people. They're matched with the old ones by name.
pub fn Draw.mended(self, people: [Person], past: [Gift], edit rng: random.Rng) -> Draw {
  proved require family.is_unambiguous(people)

  // Whoever has bought a present keeps their recipient.
  claim if succeeds { @is_honored_by(result, []) }

  // Every buyer is still a buyer, and nobody else becomes one.
  claim if succeeds {
    every giver, person in people { result.has_bought[giver] == @is_buyer(person) }
  }

  // Only a buyer can be left with someone whom they couldn't be given today.
  claim if succeeds {
    result.people == people and every giver, assignment in result.assignments {
      family.can_give(people[giver], people[assignment.recipient])
        or (result.has_bought[giver] and assignment.since <= @edition)
    }
  }

  // Two who are kept apart are paired only if one had already bought a present for the other.
  claim if succeeds {
    every giver, assignment in result.assignments {
      if family.are_kept_apart(people[giver], people[assignment.recipient]) {
        @has_present(people[giver], people[assignment.recipient])
      }
    }
  }

  // An assignment dates from this edition just if the giver didn't have it before.
  claim if succeeds {
    result.edition == @edition + 1 and every giver, assignment in result.assignments {
      (assignment.since < result.edition) == @has_pair(people[giver], people[assignment.recipient])
    }
  }

  // Whoever keeps their recipient is told of any change, in this edition and in later ones.
  claim if succeeds {
    every giver, assignment in result.assignments {
      every was, held in @assignments {
        if family.is_strictly_same(@people[was], people[giver])
            and family.is_strictly_same(@people[held.recipient], people[assignment.recipient]) {
          assignment.tells_of_changes(
            held,
            @people[held.recipient],
            people[assignment.recipient],
            result.edition,
          )
        }
      }
    }
  }

  // A new recipient comes with no changes.
  claim if succeeds {
    every assignment in result.assignments {
      if assignment.since == result.edition {
        assignment.address_changed is none and assignment.wishes_changed is none
      }
    }
  }

  // If every pairing can stand, the mend is made and moves nobody, whatever the history.
  claim if @can_stand_for(people) {
    succeeds and every giver, assignment in result.assignments {
      @has_pair(people[giver], people[assignment.recipient])
    }
  }

  // It has the fewest new repeats, then the fewest pairs of newcomers, then the fewest changes.
  claim if succeeds {
    Problem { people, starts: @starts_for(people), past }.is_best(result.chosen())
  }

  claim if fails no_draw { no_draw.is_true(people, @starts_for(people)) }

  old_positions = family.positions_in(@people, people)
  has_bought = old_positions.map(position => position is some(was) and @has_bought[was])

  // This is much easier to prove here than after the search.
  prove every giver, person in people { has_bought[giver] == @is_buyer(person) }

  prove every giver, person in people {
    every was, other in @people {
      if family.is_strictly_same(other, person) { old_positions[giver] == was }
    }
  }

  starts = @starts_for(people)
  edition = @edition + 1
  spec problem = Problem { people, starts, past }
  spec held = held_in(starts)
  proof if @can_stand_for(people) { standing_is_allowed(self, problem) }
  recipients = search.recipients(people, starts, past, edit rng)
  proof if @can_stand_for(people) { search.best_moves_nobody(problem, held, recipients) }
  prove every giver, recipient in recipients {
    people[giver].household != people[recipient].household
  }

  assignments = List.filled_by(people.size, giver => {
    recipient = recipients[giver]
    if old_positions[giver] is some(was) and starts[giver].holds(recipient) {
      kept = @assignments[was]
      (before, now) = (@people[kept.recipient], people[recipient])
      prove family.is_strictly_same(before, now)
      return Assignment {
        recipient,
        since: kept.since,
        address_changed: if now.address == before.address { kept.address_changed } else { edition },
        wishes_changed: if now.wishes == before.wishes { kept.wishes_changed } else { edition },
      }
    }

    Assignment { recipient, since: edition }
  })

  // These make the next step and the claims quicker to prove.
  prove assignments.map(assignment => Int(assignment.recipient)) == recipients
  prove every assignment in assignments { assignment.recipient < people.size }
  prove every giver, assignment in assignments {
    if old_positions[giver] is some(was) and starts[giver].holds(assignment.recipient) {
      assignment.tells_of_changes(
        @assignments[was],
        @people[@assignments[was].recipient],
        people[assignment.recipient],
        edition,
      )
    }
  }

  check_exchange(people, assignments)
  Draw { ..self, edition, people, has_undone_purchase: false, has_bought, assignments }
}

// What each of `people` comes into a mend of this draw with.
fn Draw.starts_for(self, people: [Person]) -> List<Start> {
  proved require family.has_distinct_names(people)
  claim result.size == people.size
  claim every giver in 0..people.size {
    every recipient in 0..people.size {
      (result[giver] == :keeps(recipient)) == @has_present(people[giver], people[recipient])
    }
  }

  claim every start in result {
    if start is :keeps(kept) { kept < people.size }
  }

  claim every giver in 0..people.size {
    every recipient in 0..people.size {
      result[giver].holds(recipient) == @has_pair(people[giver], people[recipient])
    }
  }

  claim every giver, person in people {
    (result[giver] == :newcomer)
      == every other in @people { not family.is_strictly_same(other, person) }
  }

  old_positions = family.positions_in(@people, people)
  new_positions = family.positions_in(people, @people)
  List.filled_by(people.size, giver => {
    was = old_positions[giver] else return :newcomer
    recipient = new_positions[@assignments[was].recipient] else return :lost_recipient
    if people[recipient].household == people[giver].household { return :lost_recipient }
    if @has_bought[was] { :keeps(recipient) } else { :has(recipient) }
  })
}

// Whether `giver` has `recipient`, and they still live in different households.
spec fn Draw.has_pair(self, giver: Person, recipient: Person) -> Bool {
  giver.household != recipient.household and any was, assignment in @assignments {
    family.is_strictly_same(@people[was], giver)
      and family.is_strictly_same(@people[assignment.recipient], recipient)
  }
}

// Whether this has the latest changes to a recipient who was `before`, and is `now` in `edition`.
spec fn Assignment.tells_of_changes(
  self,
  held: Assignment,
  before: Person,
  now: Person,
  edition: Int,
) -> Bool {
  (if before.address != now.address {
    @address_changed == edition
  } else {
    @address_changed == held.address_changed
  })
    and if before.wishes != now.wishes {
      @wishes_changed == edition
    } else {
      @wishes_changed == held.wishes_changed
    }
}

// Whether each of `people` has a recipient from this draw whom they may keep, as they do when
// nothing has changed but names.
spec fn Draw.can_stand_for(self, people: [Person]) -> Bool {
  opaque
  every giver in people {
    any recipient in people {
      @has_present(giver, recipient)
        or (@has_pair(giver, recipient) and family.can_give(giver, recipient))
    }
  }
}

// So they can when nothing has changed but addresses and wishes. Each draw and mend leaves only
// pairs that are allowed or bought, and only an undone purchase can change that.
pub proof fn details_move_nobody(draw: Draw, people: [Person]) {
  require people.size == draw.people.size
  require every at, person in people { family.differ_only_in_details(person, draw.people[at]) }
  require every giver, assignment in draw.assignments {
    draw.has_bought[giver] or family.can_give(draw.people[giver], draw.people[assignment.recipient])
  }

  claim draw.can_stand_for(people)
}
