// The note that tells each giver whom they've drawn.
import ./draws { Draw }
import ./family { Person, Spending }

// A note's own words and its numbers fit in this.
const wording_bytes = 512

// Returns a note for each person, in order. They're padded with spaces to one size, or a listing of
// their folder would show whose recipient has a long name.
pub fn all(draw: Draw) -> List<Text> {
  // That size doesn't depend on how the draw fell.
  claim every text in result { text.size == room_for(draw.people, draw.currency) + 1 }

  size = room_for(draw.people, draw.currency)
  List.filled_by(draw.people.size, giver => {
    text = note(draw, giver)
    "{text}{" ".repeat(size - text.size)}\n"
  })
}

// Enough bytes for a note from any of `people` to any other.
fn room_for(people: [Person], currency: Text?) -> Int {
  claim every giver in people {
    every recipient in people {
      result >= wording_bytes + label_bytes(giver, recipient, currency)
    }
  }

  name = people.map(person => person.name.size).max() else 0
  place = people.map(person => person.household.size + person.country.size).max() else 0
  wording_bytes + 2 * name + place + (currency?.size else 0)
}

spec fn label_bytes(giver: Person, recipient: Person, currency: Text?) -> Int {
  giver.name.size
    + recipient.name.size
    + recipient.household.size
    + recipient.country.size
    + (currency?.size else 0)
}

fn note(draw: Draw, position: Size) -> Text {
  require position < draw.people.size
  claim result.size
    <= wording_bytes + label_bytes(
      draw.people[position],
      draw.people[draw.assignment_of(position).recipient],
      draw.currency,
    )

  giver = draw.people[position]
  assignment = draw.assignment_of(position)
  recipient = draw.people[assignment.recipient]

  // A buyer keeps their recipient even if their ranges no longer overlap.
  spending = giver.spending.shared_with(recipient.spending) else giver.spending

  var text = "Family gift draw {draw.year}, edition {draw.edition}\n"
  text += "This note is for {giver.name} only.\n\n"
  if assignment.since < draw.edition {
    text += "Your recipient is the same as in edition {assignment.since}.\n"
  } else if draw.edition > 1 {
    text += "YOUR RECIPIENT IS NEW. This replaces any earlier note.\n"
  }

  text += "You are giving a present to {recipient.name} ({recipient.household}).\n"
  if recipient.country != giver.country {
    text += "It has to be shipped abroad, to {recipient.country}.\n"
  }

  text += "{spending_advice(spending, draw.currency)}\n\n"
  text += "When you have bought it, tell the organizer, but don't say who it's for.\n"
  text + "After that your recipient changes only if they withdraw or join your household.\n"
}

fn spending_advice(spending: Spending, currency: Text?) -> Text {
  claim result.size <= 64 + (currency?.size else 0)

  unit = if currency is some(name) { " {name}" } else { "" }
  match (spending.least, spending.most) {
    (0, none) => "Spend what you like."
    (least, none) => "Spend at least {least}{unit}."
    (least, some(most)) if least == most => "Spend {most}{unit}."
    (0, some(most)) => "Spend up to {most}{unit}."
    (least, some(most)) => "Spend {least} to {most}{unit}."
  }
}
