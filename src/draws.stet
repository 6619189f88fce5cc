// One year's draw. This is the only module that holds who gives to whom.
import bytes { Bytes }
import random
import ./family { Person }
import ./history { Gift, Year }
import ./matching

// `recipient` is a position in the draw's list of people.
pub data Assignment { recipient: Size }

pub type Draw {
  pub readonly year: Year,
  pub readonly currency: Text?,
  pub readonly people: List<Person>,
  pub readonly earlier_years: List<Year>,  // The years whose pairings were known, oldest first.
  pub readonly newest_repeat: Year?,       // No pairing from a later year than this is repeated.
  pub readonly has_bought: List<Bool>,     // One for each person, in the same order.
  assignments: List<Assignment>,           // One for each person, in the same order.
}
  claim is_exchange(@people, @assignments)
  claim @has_bought.size == @people.size

pub Draw is Bytes { is_saved = true }

// The names of some givers, and of the fewer people that any of them could give to.
pub data NoDraw { givers: List<Text>, recipients: List<Text> }

// Everyone gives one gift, outside their household, and everyone receives one.
fn is_exchange(people: [Person], assignments: [Assignment]) -> Bool {
  assignments.size == people.size
    and (every giver, assignment in assignments {
      assignment.recipient < people.size
        and people[assignment.recipient].household != people[giver].household
    })
    and (every person in 0..people.size {
      assignments.count(assignment => assignment.recipient == person) == 1
    })
}

// It repeats as few pairings as it can from the newest year in `past`, then as few from the year
// before, and so on. Among the draws that do that equally well, it picks one at random.
pub fn draw(
  year: Year,
  take currency: Text?,
  people: [Person],
  past: [Gift],
  edit rng: random.Rng,
) -> Draw {
  var options = matching.options_where(people.size, (giver, recipient) => {
    family.can_give(people[giver], people[recipient])
  })

  if matching.find_shortage(options) is some(shortage) {
    fail NoDraw {
      givers: shortage.givers.map(giver => people[giver].name),
      recipients: shortage.recipients.map(recipient => people[recipient].name),
    }
  }

  last_paired = history.last_paired(past, people)
  earlier_years = history.years(past)
  for _, earlier in reverse earlier_years {
    matching.avoid(
      edit options,
      (giver, recipient) => last_paired.get((giver, recipient)) == earlier,
    )
  }

  recipients = matching.pick(options, edit rng)
  newest_repeat = last_paired
    .filter_map((pair, earlier) => {
      if recipients[pair.0] == pair.1 { some(earlier) } else { none }
    })
    .max()
  assignments = recipients.map(recipient => Assignment { recipient })
  if not is_exchange(people, assignments) { panic("the search broke a rule") }
  has_bought = List.filled(people.size, false)
  Draw { year, currency, people, earlier_years, newest_repeat, has_bought, assignments }
}

pub fn Draw.set_bought(edit self, giver: Size, has_bought: Bool) {
  require giver < @people.size
  claim @people == old @people and @assignments == old @assignments

  @has_bought[giver] = has_bought
}

// This gives away a secret, so it's only for the giver's own note.
pub fn Draw.assignment_of(self, giver: Size) -> Assignment {
  require giver < @people.size

  @assignments[giver]
}

// This gives away every secret, so it's only for the history of a later year's draw.
pub fn Draw.gifts(self) -> List<Gift> {
  List.filled_by(@people.size, giver => Gift {
    year: @year,
    giver: @people[giver].name,
    recipient: @people[@assignments[giver].recipient].name,
  })
}
