// The note that tells each giver whom they've drawn.
import ./draws { Draw }
import ./family { Spending }

// Rounding hides the size of the longest note too.
const size_step = 512

// Returns a note for each person, in order. They're padded with spaces to one size, or a listing of
// their folder would show whose recipient has a long name.
pub fn all(draw: Draw) -> List<Text> {
  texts = List.filled_by(draw.people.size, giver => note(draw, giver))
  size = (texts.map(text => text.size).max() else 0).round_up(size_step)
  texts.map(text => "{text}{" ".repeat(size - text.size)}\n")
}

fn note(draw: Draw, position: Size) -> Text {
  giver = draw.people[position]
  assignment = draw.assignment_of(position)
  recipient = draw.people[assignment.recipient]

  // A buyer keeps their recipient even if their ranges no longer overlap.
  spending = giver.spending.shared_with(recipient.spending) else giver.spending

  var text = "Family gift draw {draw.year}, edition {draw.edition}\n"
  text += "This note is for {giver.name} only.\n\n"
  if assignment.since < draw.edition {
    text += "Your recipient is the same as in edition {assignment.since}.\n"
  } else if draw.edition > 1 {
    text += "YOUR RECIPIENT IS NEW. This replaces any earlier note.\n"
  }

  text += "You are giving a present to {recipient.name} ({recipient.household}).\n"
  if recipient.country != giver.country {
    text += "It has to be shipped abroad, to {recipient.country}.\n"
  }

  text += "{spending_advice(spending, draw.currency)}\n\n"
  text += "When you have bought it, tell the organizer, but don't say who it's for.\n"
  text + "After that your recipient changes only if they withdraw or join your household.\n"
}

fn spending_advice(spending: Spending, currency: Text?) -> Text {
  unit = if currency is some(name) { " {name}" } else { "" }
  match (spending.least, spending.most) {
    (0, none) => "Spend what you like."
    (least, none) => "Spend at least {least}{unit}."
    (least, some(most)) if least == most => "Spend {most}{unit}."
    (0, some(most)) => "Spend up to {most}{unit}."
    (least, some(most)) => "Spend {least} to {most}{unit}."
  }
}
