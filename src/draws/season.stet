// What may be saved in place of a draw, and why a present then lasts all season. None of it runs.
part of draws

// Whether `next` may be saved in place of this draw. Each buyer who still takes part keeps their
// recipient, and stays a buyer unless they're named in `undone`.
pub spec fn Draw.is_honored_by(self, next: Draw, undone: [Text]) -> Bool {
  next.year == @year and every giver, person in next.people {
    (if @is_buyer(person) and not @is_named(person, undone) { next.has_bought[giver] })
      and every recipient, other in next.people {
        if @has_present(person, other) { next.assignments[giver].recipient == recipient }
      }
  }
}

// Whether `next` may be saved in place of this draw, once its people have the roster's names.
pub spec fn Draw.is_honored_under(self, roster: Roster, next: Draw) -> Bool {
  any renamed: Draw {
    @is_renamed_as(renamed, roster) and renamed.is_honored_by(next, [])
  }
}

pub proof fn honors_itself(draw: Draw) { claim draw.is_honored_by(draw, []) }

// Undoing one person's purchase is no excuse for losing another's, however alike their names are.
pub proof fn undoing_spares_others(draw: Draw, next: Draw, undoer: Size, buyer: Size) {
  require undoer < draw.people.size, buyer < draw.people.size, undoer != buyer
  require next.people == draw.people, draw.is_honored_by(next, [draw.people[undoer].name])
  claim if draw.has_bought[buyer] { next.has_bought[buyer] }
}

// Whether people with these two names take part, and live in different households.
spec fn Draw.has_in_different_households(self, giver: Person, recipient: Person) -> Bool {
  any a in @people {
    any b in @people {
      family.is_strictly_same(a, giver)
        and family.is_strictly_same(b, recipient)
        and a.household != b.household
    }
  }
}

// A present that's bought is still for the right person after any number of mends and purchases, so
// long as its purchase isn't undone, and the two take part from different households throughout.
// `undone` has the names that were given to `bought --undo` to make each draw from the one before.
pub proof fn present_lasts(season: [Draw], undone: [List<Text>], giver: Person, recipient: Person) {
  require season.size > 0, undone.size == season.size, season[0].has_present(giver, recipient)
  require every at in 1..season.size {
    season[at - 1].is_honored_by(season[at], undone[at])
      and not season[at - 1].is_named(giver, undone[at])
      and season[at].has_in_different_households(giver, recipient)
  }

  claim season[season.size - 1].has_present(giver, recipient)

  if season.size > 1 {
    last = season.size - 1
    present_lasts(season[..last], undone[..last], giver, recipient)
  }
}
