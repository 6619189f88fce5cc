// One year's draw. This is the only module that holds who gives to whom.
part draws/purchases, draws/season, proofs/draws

import bytes { Bytes }
import random
import ./family { Person }
import ./history { Gift, Year }
import ./rosters { Roster }
import ./search { Problem, Start }
import ./spelling

// The first draw is edition 1, and each mend makes the next.
pub type Edition = Int where it >= 1

// `recipient` is a position in the draw's list of people, and `since` is when the giver got them.
pub data Assignment {
  recipient: Size,
  since: Edition = 1,
  // The latest editions after that one in which the recipient's address and wishes changed.
  address_changed: Edition? = none,
  wishes_changed: Edition? = none,
}

// The public fields follow from what the organizer has entered, however the draw fell.
pub type Draw {
  pub readonly year: Year,
  pub readonly currency: Text?,
  pub readonly edition: Edition = 1,
  pub readonly people: List<Person>,
  // The years that the first edition knew of, oldest first, and the newest that it had to repeat
  // from. A mend leaves these alone, since a repeat that came with a newcomer would point to them.
  pub readonly earlier_years: List<Year>,
  pub readonly newest_repeat: Year?,
  // Whether a purchase has been undone since this edition was made.
  pub readonly has_undone_purchase: Bool = false,
  // These two have an item for each person, in the same order.
  pub readonly has_bought: List<Bool>,
  assignments: List<Assignment>,
}
  claim family.is_unambiguous(@people)
  claim is_exchange(@people, @assignments)
  claim @has_bought.size == @people.size
  claim @assignments.all(assignment => assignment.since <= @edition)

pub Draw is Bytes { is_saved = true }

// Two people of a draw whom the roster takes for one.
pub data Merged { first: Text, second: Text }

// Everyone gives one gift, outside their household, and everyone receives one.
fn is_exchange(people: [Person], assignments: [Assignment]) -> Bool {
  assignments.size == people.size
    and (every giver, assignment in assignments {
      assignment.recipient < people.size
        and people[assignment.recipient].household != people[giver].household
    })
    and (every person in 0..people.size {
      assignments.count(assignment => assignment.recipient == person) == 1
    })
}

// Nobody gives within their household, by the strict key. That holds by the loose key too, unless
// the list has two spellings that only it takes for one, as an earlier release's draw can.
pub proof fn no_gift_stays_home(draw: Draw) {
  claim every giver, assignment in draw.assignments {
    spelling.strict_key(draw.people[giver].household)
      != spelling.strict_key(draw.people[assignment.recipient].household)
  }

  claim if family.has_one_place_per_loose_key(draw.people) {
    every giver, assignment in draw.assignments {
      spelling.loose_key(draw.people[giver].household)
        != spelling.loose_key(draw.people[assignment.recipient].household)
    }
  }
}

fn check_exchange(people: [Person], assignments: [Assignment]) {
  claim is_exchange(people, assignments)

  if not is_exchange(people, assignments) { panic("the search broke a rule") }
}

// Each giver's recipient.
spec fn Draw.chosen(self) -> List<Int> { @assignments.map(assignment => Int(assignment.recipient)) }

spec fn first_problem(people: [Person], past: [Gift]) -> Problem {
  Problem { people, starts: people.map(_ => Start.newcomer), past }
}

// Whether two draws differ in nothing but their assignments.
pub spec fn Draw.looks_like(self, other: Draw) -> Bool {
  @year == other.year
    and @currency == other.currency
    and @edition == other.edition
    and @people == other.people
    and @earlier_years == other.earlier_years
    and @newest_repeat == other.newest_repeat
    and @has_undone_purchase == other.has_undone_purchase
    and @has_bought == other.has_bought
}

pub spec fn Draw.is_first_edition(
  self,
  year: Year,
  currency: Text?,
  people: [Person],
  past: [Gift],
) -> Bool {
  @year == year
    and @currency == currency
    and @edition == 1
    and @people == people
    and @earlier_years == history.years(past)
    and history.is_newest_repeat(@newest_repeat, past, people, @chosen())
    and first_problem(people, past).is_best(@chosen())
    and not @has_undone_purchase
    and not @has_bought.has(true)
}

// That includes `newest_repeat`, though it's worked out from the pairings.
pub proof fn first_editions_look_alike(a: Draw, b: Draw, past: [Gift]) {
  require a.is_first_edition(a.year, a.currency, a.people, past)
  require b.is_first_edition(a.year, a.currency, a.people, past)
  claim a.looks_like(b)

  search.best_draws_relax_alike(
    first_problem(a.people, past),
    a.chosen(),
    b.chosen(),
    a.newest_repeat,
    b.newest_repeat,
  )
}

pub fn draw(
  year: Year,
  take currency: Text?,
  people: [Person],
  past: [Gift],
  edit rng: random.Rng,
) -> Draw {
  proved require family.is_unambiguous(people)
  claim if succeeds {
    result.people == people and every giver, assignment in result.assignments {
      family.can_give(people[giver], people[assignment.recipient])
    }
  }

  // Nobody is drawn for someone from whom they're kept apart.
  claim if succeeds {
    every giver, assignment in result.assignments {
      not people[giver].kept_apart.has(people[assignment.recipient].name)
        and not people[assignment.recipient].kept_apart.has(people[giver].name)
    }
  }

  // No other draw has fewer repeats from some year, unless it has more from a later one.
  claim if succeeds { first_problem(people, past).is_best(result.chosen()) }

  // All that the organizer can see of it follows from what they entered.
  claim if succeeds { result.is_first_edition(year, old currency, people, past) }

  // If there's no draw, the givers who are named have too few possible recipients among them.
  claim if fails problem {
    problem.is_true(people, List.filled(people.size, Start.newcomer))
  }

  starts = List.filled(people.size, Start.newcomer)
  recipients = search.recipients(people, starts, past, edit rng)
  assignments = recipients.map(recipient => Assignment { recipient })
  prove starts == first_problem(people, past).starts
  prove assignments.map(assignment => Int(assignment.recipient)) == recipients
  check_exchange(people, assignments)
  Draw {
    year,
    currency,
    people,
    earlier_years: history.years(past),
    newest_repeat: history.newest_repeat(past, people, recipients),
    has_bought: List.filled(people.size, false),
    assignments,
  }
}

// Undoing a purchase counts, as it may have been all that kept a pairing that the rules now forbid.
pub fn Draw.needs_mending(self, people: [Person]) -> Bool {
  claim every at, person in people {
    if @people.get(at) is some(saved)
        and (saved.address != person.address or saved.wishes != person.wishes) {
      result
    }
  }

  claim every at, person in people {
    if @people.get(at) is some(saved) and saved.kept_apart != person.kept_apart { result }
  }

  @people != people or @has_undone_purchase
}

// Whether `giver` has `recipient`, and they still live in different households.
spec fn Draw.has_pair(self, giver: Person, recipient: Person) -> Bool {
  giver.household != recipient.household and any was, assignment in @assignments {
    family.is_strictly_same(@people[was], giver)
      and family.is_strictly_same(@people[assignment.recipient], recipient)
  }
}

// Whether `next` has today's names, and differs from this draw in nothing else.
pub spec fn Draw.is_renamed_as(self, next: Draw, roster: Roster) -> Bool {
  next.year == @year
    and next.currency == @currency
    and next.edition == @edition
    and next.earlier_years == @earlier_years
    and next.newest_repeat == @newest_repeat
    and next.has_undone_purchase == @has_undone_purchase
    and next.has_bought == @has_bought
    and next.assignments == @assignments
    and next.people.size == @people.size
    and every at, person in @people {
      next.people[at] == Person { ..person, name: roster.index.name_today(person.name) }
    }
}

// The same draw, with each name as the roster has it today. A mend starts from this.
pub fn Draw.renamed(self, roster: Roster) -> Draw {
  claim if succeeds { @is_renamed_as(result, roster) }

  // It's refused just if two people would become one.
  claim succeeds
    == @people.all_distinct(person => spelling.strict_key(roster.index.name_today(person.name)))

  // Whoever has bought a present is still its buyer, and it's for the same person, under any of
  // their names.
  claim if succeeds and roster.index.reuses_no_name(roster.people) {
    every giver, assignment in @assignments {
      every from in roster.people {
        every to in roster.people {
          if @has_bought[giver]
              and roster.index.is_or_was_loosely_called(from, @people[giver].name)
              and roster.index.is_or_was_loosely_called(to, @people[assignment.recipient].name) {
            result.is_buyer(from)
              and (from.household == to.household or result.has_present(from, to))
          }
        }
      }
    }
  }

  people = @people.map(person => Person { ..person, name: roster.index.name_today(person.name) })
  positions = family.positions(people)
  for at, person in people {
    last = positions[spelling.strict_key(person.name)]
    if last != at {
      fail Merged { first: @people[at].name, second: @people[last].name }
    }
  }

  // The loop has made sure of this, but a Draw's claim needs the check to have returned.
  if not family.is_unambiguous(people) { panic("the list of people is ambiguous") }
  Draw { ..self, people }
}

// What each of `people` comes into a mend of this draw with.
fn Draw.starts_for(self, people: [Person]) -> List<Start> {
  proved require family.has_distinct_names(people)
  claim result.size == people.size
  claim every giver in 0..people.size {
    every recipient in 0..people.size {
      (result[giver] == :keeps(recipient)) == @has_present(people[giver], people[recipient])
    }
  }

  claim every start in result {
    if start is :keeps(kept) { kept < people.size }
  }

  claim every giver in 0..people.size {
    every recipient in 0..people.size {
      result[giver].holds(recipient) == @has_pair(people[giver], people[recipient])
    }
  }

  claim every giver, person in people {
    (result[giver] == :newcomer)
      == every other in @people { not family.is_strictly_same(other, person) }
  }

  old_positions = family.positions_in(@people, people)
  new_positions = family.positions_in(people, @people)
  List.filled_by(people.size, giver => {
    was = old_positions[giver] else return :newcomer
    recipient = new_positions[@assignments[was].recipient] else return :lost_recipient
    if people[recipient].household == people[giver].household { return :lost_recipient }
    if @has_bought[was] { :keeps(recipient) } else { :has(recipient) }
  })
}

// Whether each of `people` has a recipient from this draw whom they may keep, as they do when
// nothing has changed but names.
spec fn Draw.can_stand_for(self, people: [Person]) -> Bool {
  opaque
  every giver in people {
    any recipient in people {
      @has_present(giver, recipient)
        or (@has_pair(giver, recipient) and family.can_give(giver, recipient))
    }
  }
}

// So they can when nothing has changed but addresses and wishes. Each draw and mend leaves only
// pairs that are allowed or bought, and only an undone purchase can change that.
pub proof fn details_move_nobody(draw: Draw, people: [Person]) {
  require people.size == draw.people.size
  require every at, person in people { family.differ_only_in_details(person, draw.people[at]) }
  require every giver, assignment in draw.assignments {
    draw.has_bought[giver] or family.can_give(draw.people[giver], draw.people[assignment.recipient])
  }

  claim draw.can_stand_for(people)
}

// Whether this has the latest changes to a recipient who was `before`, and is `now` in `edition`.
spec fn Assignment.tells_of_changes(
  self,
  held: Assignment,
  before: Person,
  now: Person,
  edition: Int,
) -> Bool {
  (if before.address != now.address {
    @address_changed == edition
  } else {
    @address_changed == held.address_changed
  })
    and if before.wishes != now.wishes {
      @wishes_changed == edition
    } else {
      @wishes_changed == held.wishes_changed
    }
}

// Returns the next edition, for a new list of people. They're matched with the old ones by name.
pub fn Draw.mended(self, people: [Person], past: [Gift], edit rng: random.Rng) -> Draw {
  proved require family.is_unambiguous(people)

  // Whoever has bought a present keeps their recipient.
  claim if succeeds {
    every giver in 0..people.size {
      every recipient in 0..people.size {
        if @has_present(people[giver], people[recipient]) {
          result.assignments[giver].recipient == recipient
        }
      }
    }
  }

  // Every buyer is still a buyer, and nobody else becomes one.
  claim if succeeds {
    every giver, person in people { result.has_bought[giver] == @is_buyer(person) }
  }

  claim if succeeds { @is_honored_by(result, []) }

  // Only a buyer can be left with someone whom they couldn't be given today.
  claim if succeeds {
    result.people == people and every giver, assignment in result.assignments {
      family.can_give(people[giver], people[assignment.recipient])
        or (result.has_bought[giver] and assignment.since <= @edition)
    }
  }

  // Two who are kept apart are paired only if one had already bought a present for the other.
  claim if succeeds {
    every giver, assignment in result.assignments {
      if family.are_kept_apart(people[giver], people[assignment.recipient]) {
        @has_present(people[giver], people[assignment.recipient])
      }
    }
  }

  // An assignment dates from this edition just if the giver didn't have it before.
  claim if succeeds {
    result.edition == @edition + 1 and every giver, assignment in result.assignments {
      (assignment.since < result.edition) == @has_pair(people[giver], people[assignment.recipient])
    }
  }

  // Whoever keeps their recipient is told of any change, in this edition and in later ones.
  claim if succeeds {
    every giver, assignment in result.assignments {
      every was, held in @assignments {
        if family.is_strictly_same(@people[was], people[giver])
            and family.is_strictly_same(@people[held.recipient], people[assignment.recipient]) {
          assignment.tells_of_changes(
            held,
            @people[held.recipient],
            people[assignment.recipient],
            result.edition,
          )
        }
      }
    }
  }

  // A new recipient comes with no changes.
  claim if succeeds {
    every assignment in result.assignments {
      if assignment.since == result.edition {
        assignment.address_changed is none and assignment.wishes_changed is none
      }
    }
  }

  // If every pairing can stand, the mend is made and moves nobody, whatever the history.
  claim if @can_stand_for(people) {
    succeeds and every giver, assignment in result.assignments {
      @has_pair(people[giver], people[assignment.recipient])
    }
  }

  // It has the fewest new repeats, then the fewest pairs of newcomers, then the fewest changes.
  claim if succeeds {
    Problem { people, starts: @starts_for(people), past }.is_best(result.chosen())
  }

  claim if fails no_draw { no_draw.is_true(people, @starts_for(people)) }

  old_positions = family.positions_in(@people, people)
  has_bought = old_positions.map(position => position is some(was) and @has_bought[was])

  // This is much easier to prove here than after the search.
  prove every giver, person in people { has_bought[giver] == @is_buyer(person) }

  prove every giver, person in people {
    every was, other in @people {
      if family.is_strictly_same(other, person) { old_positions[giver] == was }
    }
  }

  starts = @starts_for(people)
  edition = @edition + 1
  spec problem = Problem { people, starts, past }
  spec held = held_in(starts)
  proof if @can_stand_for(people) { standing_is_allowed(self, problem) }
  recipients = search.recipients(people, starts, past, edit rng)
  proof if @can_stand_for(people) { search.best_moves_nobody(problem, held, recipients) }
  prove every giver, recipient in recipients {
    people[giver].household != people[recipient].household
  }

  assignments = List.filled_by(people.size, giver => {
    recipient = recipients[giver]
    if old_positions[giver] is some(was) and starts[giver].holds(recipient) {
      kept = @assignments[was]
      (before, now) = (@people[kept.recipient], people[recipient])
      prove family.is_strictly_same(before, now)
      return Assignment {
        recipient,
        since: kept.since,
        address_changed: if now.address == before.address { kept.address_changed } else { edition },
        wishes_changed: if now.wishes == before.wishes { kept.wishes_changed } else { edition },
      }
    }

    Assignment { recipient, since: edition }
  })

  // These make the next step and the claims quicker to prove.
  prove assignments.map(assignment => Int(assignment.recipient)) == recipients
  prove every assignment in assignments { assignment.recipient < people.size }
  prove every giver, assignment in assignments {
    if old_positions[giver] is some(was) and starts[giver].holds(assignment.recipient) {
      assignment.tells_of_changes(
        @assignments[was],
        @people[@assignments[was].recipient],
        people[assignment.recipient],
        edition,
      )
    }
  }

  check_exchange(people, assignments)
  Draw { ..self, edition, people, has_undone_purchase: false, has_bought, assignments }
}

// This gives away a secret, so it's only for the giver's own note.
pub fn Draw.assignment_of(self, giver: Size) -> Assignment {
  require giver < @people.size

  @assignments[giver]
}

// This gives away every secret, so it's only for the history of a later year's draw.
pub fn Draw.gifts(self) -> List<Gift> {
  List.filled_by(@people.size, giver => Gift {
    year: @year,
    giver: @people[giver].name,
    recipient: @people[@assignments[giver].recipient].name,
  })
}
