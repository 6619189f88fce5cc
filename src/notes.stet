// The note that tells each giver whom they've drawn.
import ./details
import ./draws { Draw }
import ./family { Person, Spending }

// A note's own words and its numbers fit in this.
const wording_bytes = 640

const title = "Family gift draw"

// Whether a file holds a note, from any draw.
pub fn is_a_note(text: [u8]) -> Bool {
  text.starts_with(title) and text.contains("This note is for ")
}

// Whether `text` is addressed to this giver, names their own recipient and has the pair's amounts.
pub spec fn is_note_for(draw: Draw, position: Int, text: [u8]) -> Bool {
  if not 0 <= position < draw.people.size { return false }
  giver = draw.people[position]
  recipient = draw.people[draw.assignment_of(position).recipient]
  text.contains("This note is for {giver.name} only.\n")
    and text.contains("You are giving a present to {recipient.name} ({recipient.household}).\n")
    and text.contains(asking_for(spending_for(giver, recipient), draw.currency))
}

spec fn warns_if_moved(draw: Draw, position: Int, text: [u8]) -> Bool {
  0 <= position < draw.people.size
    and (draw.assignment_of(position).since == 1 or text.contains("YOUR RECIPIENT IS NEW"))
}

// The sentence that allows these amounts and no others.
spec fn asking_for(asked: Spending, currency: Text?) -> [u8] {
  unit: [u8] = if currency is some(name) { " {name}" } else { "" }
  most = asked.most else {
    if asked.least == 0 { return "Spend what you like." }
    return "Spend at least {asked.least}" + unit + "."
  }

  if asked.least == most { return "Spend {most}" + unit + "." }
  if asked.least == 0 { return "Spend up to {most}" + unit + "." }
  "Spend {asked.least} to {most}" + unit + "."
}

// Returns a note for each person, in order. They're padded with spaces to one size, or a listing of
// their folder would show whose recipient has a long name, or many wishes.
pub fn all(draw: Draw) -> List<Text> {
  claim result.size == draw.people.size
  claim every giver, text in result { is_note_for(draw, giver, text) }

  // A giver who has ever been moved is warned, since they may have missed an edition.
  claim every giver, text in result { warns_if_moved(draw, giver, text) }

  // That size doesn't depend on how the draw fell.
  claim every text in result { text.size == room_for(draw.people, draw.currency) + 1 }

  size = room_for(draw.people, draw.currency)
  List.filled_by(draw.people.size, giver => {
    text = note(draw, giver)
    "{text}{" ".repeat(size - text.size)}\n"
  })
}

// Enough bytes for a note from any of `people` to any other.
fn room_for(people: [Person], currency: Text?) -> Int {
  claim every giver in people {
    every recipient in people {
      result >= wording_bytes + label_bytes(giver, recipient, currency)
    }
  }

  name = people.map(person => person.name.size).max() else 0
  place = people.map(person => person.household.size + person.country.size).max() else 0
  detail = people.map(person => details.in_full(person, currency).size).max() else 0
  wording_bytes + 2 * name + place + detail + (currency?.size else 0)
}

spec fn label_bytes(giver: Person, recipient: Person, currency: Text?) -> Int {
  giver.name.size
    + recipient.name.size
    + recipient.household.size
    + recipient.country.size
    + details.in_full(recipient, currency).size
    + (currency?.size else 0)
}

fn note(draw: Draw, position: Size) -> Text {
  require position < draw.people.size
  claim is_note_for(draw, position, result)
  claim warns_if_moved(draw, position, result)
  claim result.size
    <= wording_bytes + label_bytes(
      draw.people[position],
      draw.people[draw.assignment_of(position).recipient],
      draw.currency,
    )

  giver = draw.people[position]
  assignment = draw.assignment_of(position)
  recipient = draw.people[assignment.recipient]

  var text = "{title} {draw.year}, edition {draw.edition}\n"
  text += "This note is for {giver.name} only.\n\n"
  if assignment.since < draw.edition {
    text += "Your recipient is the same as in edition {assignment.since}.\n"
    if assignment.since > 1 {
      text += "If your last note was older, YOUR RECIPIENT IS NEW.\n"
    }
  } else if draw.edition > 1 {
    text += "YOUR RECIPIENT IS NEW. This replaces any earlier note.\n"
  }

  text += "You are giving a present to {recipient.name} ({recipient.household}).\n"
  if recipient.country != giver.country {
    text += "It has to be shipped abroad, to {recipient.country}.\n"
  }

  spending = spending_for(giver, recipient)
  advice = spending_advice(spending, draw.currency)
  text += "{advice}\n"
  prove text.contains(advice)
  if assignment.address_changed is some(edition) {
    text += "THE ADDRESS CHANGED IN EDITION {edition}.\n"
  }

  text += details.address(recipient)
  if assignment.wishes_changed is some(edition) {
    text += "Their wishes changed in edition {edition}.\n"
  }

  text += details.wishes(recipient, spending.most, draw.currency)
  text += "\nWhen you have bought it, tell the organizer, but don't say who it's for.\n"
  text + "After that your recipient changes only if they withdraw or join your household.\n"
}

// A note says nothing of anyone else's assignment.
pub proof fn note_ignores_other_pairings(a: Draw, b: Draw, giver: Size) {
  require a.year == b.year, a.edition == b.edition, a.currency == b.currency, a.people == b.people
  require giver < a.people.size, a.assignment_of(giver) == b.assignment_of(giver)

  claim all(a)[giver] == all(b)[giver]
}

fn spending_for(giver: Person, recipient: Person) -> Spending {
  // Nobody is asked to spend outside their own range.
  claim every amount: Int {
    if result.has(amount) { giver.spending.has(amount) }
  }

  // If the rules allow the pair, the amounts are those that suit both.
  claim if family.can_give(giver, recipient) {
    every amount: Int {
      result.has(amount) == (giver.spending.has(amount) and recipient.spending.has(amount))
    }
  }

  // A buyer keeps their recipient even if their ranges no longer overlap.
  giver.spending.shared_with(recipient.spending) else giver.spending
}

fn spending_advice(spending: Spending, currency: Text?) -> Text {
  claim result == asking_for(spending, currency)
  claim result.size <= 64 + (currency?.size else 0)

  unit = if currency is some(name) { " {name}" } else { "" }
  match (spending.least, spending.most) {
    (0, none) => "Spend what you like."
    (least, none) => "Spend at least {least}{unit}."
    (least, some(most)) if least == most => "Spend {most}{unit}."
    (0, some(most)) => "Spend up to {most}{unit}."
    (least, some(most)) => "Spend {least} to {most}{unit}."
  }
}
