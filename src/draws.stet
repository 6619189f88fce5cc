// One year's draw. This is the only module that holds who gives to whom.
import bytes { Bytes }
import random
import ./family { Person }
import ./matching

pub type Year = Int where 1 <= it <= 9999

// `recipient` is a position in the draw's list of people.
pub data Assignment { recipient: Size }

pub type Draw {
  pub readonly year: Year,
  pub readonly currency: Text?,
  pub readonly people: List<Person>,
  assignments: List<Assignment>,  // One for each person, in the same order.
}
  claim is_exchange(@people, @assignments)

pub Draw is Bytes { is_saved = true }

// The names of some givers, and of the fewer people that any of them could give to.
pub data NoDraw { givers: List<Text>, recipients: List<Text> }

// Everyone gives one gift, outside their household, and everyone receives one.
fn is_exchange(people: [Person], assignments: [Assignment]) -> Bool {
  assignments.size == people.size
    and (every giver, assignment in assignments {
      assignment.recipient < people.size
        and people[assignment.recipient].household != people[giver].household
    })
    and (every person in 0..people.size {
      assignments.count(assignment => assignment.recipient == person) == 1
    })
}

pub fn draw(year: Year, take currency: Text?, people: [Person], edit rng: random.Rng) -> Draw {
  options = matching.options_where(people.size, (giver, recipient) => {
    family.can_give(people[giver], people[recipient])
  })

  if matching.find_shortage(options) is some(shortage) {
    fail NoDraw {
      givers: shortage.givers.map(giver => people[giver].name),
      recipients: shortage.recipients.map(recipient => people[recipient].name),
    }
  }

  assignments = matching.pick(options, edit rng).map(recipient => Assignment { recipient })
  if not is_exchange(people, assignments) { panic("the search broke a rule") }
  Draw { year, currency, people, assignments }
}

// This gives away a secret, so it's only for the giver's own note.
pub fn Draw.assignment_of(self, giver: Size) -> Assignment {
  require giver < @people.size

  @assignments[giver]
}
