// Bringing a draw's names up to date.
part of draws

// Two people of a draw whom the roster takes for one.
pub data Merged { first: Text, second: Text }

// The same draw, with each name as the roster has it today. A mend starts from this.
pub fn Draw.renamed(self, roster: Roster) -> Draw {
  claim if succeeds { @is_renamed_as(result, roster) }

  // It's refused just if two people would become one.
  claim succeeds
    == @people.all_distinct(person => spelling.strict_key(roster.index.name_today(person.name)))

  // Whoever has bought a present is still its buyer, and it's for the same person, under any of
  // their names.
  claim if succeeds and roster.index.reuses_no_name(roster.people) {
    every giver, assignment in @assignments {
      every from in roster.people {
        every to in roster.people {
          if @has_bought[giver]
              and roster.index.is_or_was_loosely_called(from, @people[giver].name)
              and roster.index.is_or_was_loosely_called(to, @people[assignment.recipient].name) {
            result.is_buyer(from)
              and (from.household == to.household or result.has_present(from, to))
          }
        }
      }
    }
  }

  people = @people.map(person => Person { ..person, name: roster.index.name_today(person.name) })
  positions = family.positions(people)
  for at, person in people {
    last = positions[spelling.strict_key(person.name)]
    if last != at {
      fail Merged { first: @people[at].name, second: @people[last].name }
    }
  }

  // The loop has made sure of this, but a Draw's claim needs the check to have returned.
  if not family.is_unambiguous(people) { panic("the list of people is ambiguous") }
  Draw { ..self, people }
}

// Whether `next` has today's names, and differs from this draw in nothing else.
pub spec fn Draw.is_renamed_as(self, next: Draw, roster: Roster) -> Bool {
  next.year == @year
    and next.currency == @currency
    and next.edition == @edition
    and next.earlier_years == @earlier_years
    and next.newest_repeat == @newest_repeat
    and next.has_undone_purchase == @has_undone_purchase
    and next.has_bought == @has_bought
    and next.assignments == @assignments
    and next.people.size == @people.size
    and every at, person in @people {
      next.people[at] == Person { ..person, name: roster.index.name_today(person.name) }
    }
}
