// One year's draw. This is the only module that holds who gives to whom.
part draws/drawing, draws/renaming, draws/mending, draws/purchases, draws/season, proofs/draws

import bytes { Bytes }
import random
import ./family { Person }
import ./history { Gift, Year }
import ./rosters { Roster }
import ./search { Problem, Start }
import ./spelling

// The first draw is edition 1, and each mend makes the next.
pub type Edition = Int where it >= 1

// `recipient` is a position in the draw's list of people, and `since` is when the giver got them.
pub data Assignment {
  recipient: Size,
  since: Edition = 1,
  // The latest editions after that one in which the recipient's address and wishes changed.
  address_changed: Edition? = none,
  wishes_changed: Edition? = none,
}

// The public fields follow from what the organizer has entered, however the draw fell.
pub type Draw {
  pub readonly year: Year,
  pub readonly currency: Text?,
  pub readonly edition: Edition = 1,
  pub readonly people: List<Person>,
  // The years that the first edition knew of, oldest first, and the newest that it had to repeat
  // from. A mend leaves these alone, since a repeat that came with a newcomer would point to them.
  pub readonly earlier_years: List<Year>,
  pub readonly newest_repeat: Year?,
  // Whether a purchase has been undone since this edition was made.
  pub readonly has_undone_purchase: Bool = false,
  // These two have an item for each person, in the same order.
  pub readonly has_bought: List<Bool>,
  assignments: List<Assignment>,
}
  claim family.is_unambiguous(@people)
  claim is_exchange(@people, @assignments)
  claim @has_bought.size == @people.size
  claim @assignments.all(assignment => assignment.since <= @edition)

pub Draw is Bytes { is_saved = true }

// Everyone gives one gift, outside their household, and everyone receives one.
fn is_exchange(people: [Person], assignments: [Assignment]) -> Bool {
  assignments.size == people.size
    and (every giver, assignment in assignments {
      assignment.recipient < people.size
        and people[assignment.recipient].household != people[giver].household
    })
    and (every person in 0..people.size {
      assignments.count(assignment => assignment.recipient == person) == 1
    })
}

// Nobody gives within their household, by the strict key. That holds by the loose key too, unless
// the list has two spellings that only it takes for one, as an earlier release's draw can.
pub proof fn no_gift_stays_home(draw: Draw) {
  claim every giver, assignment in draw.assignments {
    spelling.strict_key(draw.people[giver].household)
      != spelling.strict_key(draw.people[assignment.recipient].household)
  }

  claim if family.has_one_place_per_loose_key(draw.people) {
    every giver, assignment in draw.assignments {
      spelling.loose_key(draw.people[giver].household)
        != spelling.loose_key(draw.people[assignment.recipient].household)
    }
  }
}

fn check_exchange(people: [Person], assignments: [Assignment]) {
  claim is_exchange(people, assignments)

  if not is_exchange(people, assignments) { panic("the search broke a rule") }
}

// Each giver's recipient.
spec fn Draw.chosen(self) -> List<Int> { @assignments.map(assignment => Int(assignment.recipient)) }

// Whether two draws differ in nothing but their assignments.
pub spec fn Draw.looks_like(self, other: Draw) -> Bool {
  @year == other.year
    and @currency == other.currency
    and @edition == other.edition
    and @people == other.people
    and @earlier_years == other.earlier_years
    and @newest_repeat == other.newest_repeat
    and @has_undone_purchase == other.has_undone_purchase
    and @has_bought == other.has_bought
}

// This gives away a secret, so it's only for the giver's own note.
pub fn Draw.assignment_of(self, giver: Size) -> Assignment {
  require giver < @people.size

  @assignments[giver]
}

// This gives away every secret, so it's only for the history of a later year's draw.
pub fn Draw.gifts(self) -> List<Gift> {
  List.filled_by(@people.size, giver => Gift {
    year: @year,
    giver: @people[giver].name,
    recipient: @people[@assignments[giver].recipient].name,
  })
}
