// One year's draw. This is the only module that holds who gives to whom.
import bytes { Bytes }
import random
import ./family { Person }
import ./history { Gift, Year }
import ./search { Start }

// `recipient` is a position in the draw's list of people.
pub data Assignment { recipient: Size }

pub type Draw {
  pub readonly year: Year,
  pub readonly currency: Text?,
  pub readonly people: List<Person>,
  pub readonly earlier_years: List<Year>,  // The years whose pairings were known, oldest first.
  pub readonly newest_repeat: Year?,       // No pairing from a later year than this is repeated.
  pub readonly has_bought: List<Bool>,     // One for each person, in the same order.
  assignments: List<Assignment>,           // One for each person, in the same order.
}
  claim is_exchange(@people, @assignments)
  claim @has_bought.size == @people.size

pub Draw is Bytes { is_saved = true }

// Everyone gives one gift, outside their household, and everyone receives one.
fn is_exchange(people: [Person], assignments: [Assignment]) -> Bool {
  assignments.size == people.size
    and (every giver, assignment in assignments {
      assignment.recipient < people.size
        and people[assignment.recipient].household != people[giver].household
    })
    and (every person in 0..people.size {
      assignments.count(assignment => assignment.recipient == person) == 1
    })
}

fn check_exchange(people: [Person], assignments: [Assignment]) {
  claim is_exchange(people, assignments)

  if not is_exchange(people, assignments) { panic("the search broke a rule") }
}

pub fn draw(
  year: Year,
  take currency: Text?,
  people: [Person],
  past: [Gift],
  edit rng: random.Rng,
) -> Draw {
  starts = List.filled(people.size, Start.newcomer)
  recipients = search.recipients(people, starts, past, edit rng)
  assignments = recipients.map(recipient => Assignment { recipient })
  check_exchange(people, assignments)
  Draw {
    year,
    currency,
    people,
    earlier_years: history.years(past),
    newest_repeat: history.newest_repeat(past, people, recipients),
    has_bought: List.filled(people.size, false),
    assignments,
  }
}

pub fn Draw.set_bought(edit self, giver: Size, has_bought: Bool) {
  require giver < @people.size
  claim @people == old @people and @assignments == old @assignments

  @has_bought[giver] = has_bought
}

// This gives away a secret, so it's only for the giver's own note.
pub fn Draw.assignment_of(self, giver: Size) -> Assignment {
  require giver < @people.size

  @assignments[giver]
}

// This gives away every secret, so it's only for the history of a later year's draw.
pub fn Draw.gifts(self) -> List<Gift> {
  List.filled_by(@people.size, giver => Gift {
    year: @year,
    giver: @people[giver].name,
    recipient: @people[@assignments[giver].recipient].name,
  })
}
