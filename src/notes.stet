// The note that tells each giver whom they've drawn.
import ./details
import ./draws { Assignment, Draw, Edition }
import ./family { Person, Spending }
import ./history { Year }

// Room for all of a note but its names, places, address, wishes and currency. The claims below
// prove that each part fits, even if every edition and amount has 19 digits, which is the most for
// an Int. The notes are padded to a size that follows from this, so changing it changes every
// note's file.
const wording_bytes = other_words_bytes + change_lines_bytes + spending_line_bytes

const change_lines_bytes = 112  // The lines on a changed address and changed wishes take up to 105.
const spending_line_bytes = 64  // "Spend 10 to 30 EUR." takes up to 50, without its currency.
const other_words_bytes = 464   // The rest of what `note` writes takes up to about 410.

const title = "Family gift draw"

// The edition that `text` is from, if it's headed as this giver's note for this year.
pub fn edition_of(text: [u8], giver: Str, year: Year) -> Edition? {
  claim if result is not none { is_headed_for(giver, year, text) }

  (number, rest) = (try text.strip_prefix("{title} {year}, edition ")).cut('\n')
  if (try rest).cut('\n').0.trim_end() != "This note is for {giver} only." { return none }
  Edition.of(try number.trim_end().parse_digits(10))
}

// Whether `text` has the heading of this giver's note, from any edition of this year's draw.
pub spec fn is_headed_for(giver: [u8], year: Year, text: [u8]) -> Bool {
  text.starts_with("Family gift draw {year}, edition ")
    and text.contains("This note is for " + giver + " only.")
}

// Whether `text` is addressed to this giver, names their own recipient and has the pair's amounts.
pub spec fn is_note_for(draw: Draw, position: Int, text: [u8]) -> Bool {
  if not 0 <= position < draw.people.size { return false }
  giver = draw.people[position]
  recipient = draw.people[draw.assignment_of(position).recipient]
  text.contains("This note is for {giver.name} only.\n")
    and text.contains("You are giving a present to {recipient.name} ({recipient.household}).\n")
    and text.contains(asking_for(spending_for(giver, recipient), draw.currency))
}

spec fn warns_if_moved(draw: Draw, position: Int, text: [u8]) -> Bool {
  0 <= position < draw.people.size
    and (draw.assignment_of(position).since == 1 or text.contains("YOUR RECIPIENT IS NEW"))
}

// Whether all that `text` has between its spending line and its closing words is the address and
// the affordable wishes of this giver's own recipient, and when they changed.
spec fn has_details_for(draw: Draw, position: Int, text: [u8]) -> Bool {
  if not 0 <= position < draw.people.size { return false }
  assignment = draw.assignment_of(position)
  recipient = draw.people[assignment.recipient]
  asked = spending_for(draw.people[position], recipient)
  text.contains(
    asking_for(asked, draw.currency)
      + "\n"
      + telling_of(recipient, assignment, asked, draw.currency)
      + "\nWhen you have bought it"
  )
}

spec fn telling_of(
  recipient: Person,
  assignment: Assignment,
  asked: Spending,
  currency: Text?,
) -> [u8] {
  moved: [u8] = if assignment.address_changed is some(edition) {
    "THE ADDRESS CHANGED IN EDITION {edition}.\n"
  } else {
    ""
  }

  wished: [u8] = if assignment.wishes_changed is some(edition) {
    "Their wishes changed in edition {edition}.\n"
  } else {
    ""
  }

  moved
    + details.showing_address(recipient.address)
    + wished
    + details.showing_wishes(recipient.wishes, asked.most, currency)
}

// The sentence that allows these amounts and no others.
spec fn asking_for(asked: Spending, currency: Text?) -> [u8] {
  unit: [u8] = if currency is some(name) { " {name}" } else { "" }
  most = asked.most else {
    if asked.least == 0 { return "Spend what you like." }
    return "Spend at least {asked.least}" + unit + "."
  }

  if asked.least == most { return "Spend {most}" + unit + "." }
  if asked.least == 0 { return "Spend up to {most}" + unit + "." }
  "Spend {asked.least} to {most}" + unit + "."
}

// Returns a note for each person, in order. They're padded with spaces to one size, or a listing of
// their folder would show whose recipient has a long name, or many wishes.
pub fn all(draw: Draw) -> List<Text> {
  claim result.size == draw.people.size
  claim every giver, text in result { is_note_for(draw, giver, text) }
  claim every giver, text in result { has_details_for(draw, giver, text) }

  // A giver who has ever been moved is warned, since they may have missed an edition.
  claim every giver, text in result { warns_if_moved(draw, giver, text) }

  // Nothing is added to a note but its padding.
  claim every giver, text in result {
    text
      == note(draw, giver).bytes + " ".repeat(text.size - note(draw, giver).size - 1).bytes + "\n"
  }

  // That size doesn't depend on how the draw fell.
  claim every text in result { text.size == room_for(draw.people, draw.currency) + 1 }

  size = room_for(draw.people, draw.currency)
  List.filled_by(draw.people.size, giver => {
    text = note(draw, giver)
    "{text}{" ".repeat(size - text.size)}\n"
  })
}

// Enough bytes for a note from any of `people` to any other.
fn room_for(people: [Person], currency: Text?) -> Int {
  claim every giver in people {
    every recipient in people {
      result >= wording_bytes + label_bytes(giver, recipient, currency)
    }
  }

  name = people.map(person => person.name.size).max() else 0
  place = people.map(person => person.household.size + person.country.size).max() else 0
  detail = people.map(person => details.in_full(person, currency).size).max() else 0
  wording_bytes + 2 * name + place + detail + (currency?.size else 0)
}

spec fn label_bytes(giver: Person, recipient: Person, currency: Text?) -> Int {
  giver.name.size
    + recipient.name.size
    + recipient.household.size
    + recipient.country.size
    + details.showing_address(recipient.address).size
    + details.showing_wishes(recipient.wishes, none, currency).size
    + (currency?.size else 0)
}

fn note(draw: Draw, position: Size) -> Text {
  require position < draw.people.size
  claim is_note_for(draw, position, result)
  claim has_details_for(draw, position, result)
  claim warns_if_moved(draw, position, result)
  claim result.size
    <= wording_bytes + label_bytes(
      draw.people[position],
      draw.people[draw.assignment_of(position).recipient],
      draw.currency,
    )

  giver = draw.people[position]
  assignment = draw.assignment_of(position)
  recipient = draw.people[assignment.recipient]

  var text = "{title} {draw.year}, edition {draw.edition}\n"
  text += "This note is for {giver.name} only.\n\n"
  if assignment.since < draw.edition {
    text += "Your recipient is the same as in edition {assignment.since}.\n"
    if assignment.since > 1 {
      text += "If your last note was older, YOUR RECIPIENT IS NEW.\n"
    }
  } else if draw.edition > 1 {
    text += "YOUR RECIPIENT IS NEW. This replaces any earlier note.\n"
  }

  text += "You are giving a present to {recipient.name} ({recipient.household}).\n"
  if recipient.country != giver.country {
    text += "It has to be shipped abroad, to {recipient.country}.\n"
  }

  spending = spending_for(giver, recipient)
  advice = spending_advice(spending, draw.currency)
  text += advice
  prove text.contains(advice)
  text += "\n{about(recipient, assignment, spending, draw.currency)}"
  text += "\nWhen you have bought it, tell the organizer, but don't say who it's for.\n"
  text + "After that your recipient changes only if they withdraw or join your household.\n"
}

fn about(recipient: Person, assignment: Assignment, spending: Spending, currency: Text?) -> Text {
  claim result == telling_of(recipient, assignment, spending, currency)
  claim result.size
    <= change_lines_bytes
      + details.showing_address(recipient.address).size
      + details.showing_wishes(recipient.wishes, none, currency).size

  var text = ""
  if assignment.address_changed is some(edition) {
    text += "THE ADDRESS CHANGED IN EDITION {edition}.\n"
  }

  text += details.address(recipient)
  if assignment.wishes_changed is some(edition) {
    text += "Their wishes changed in edition {edition}.\n"
  }

  text + details.wishes(recipient, spending.most, currency)
}

// A note says nothing of anyone else's assignment.
pub proof fn note_ignores_other_pairings(a: Draw, b: Draw, giver: Size) {
  require a.year == b.year, a.edition == b.edition, a.currency == b.currency, a.people == b.people
  require giver < a.people.size, a.assignment_of(giver) == b.assignment_of(giver)

  claim all(a)[giver] == all(b)[giver]
}

// Nor does it say anything of anyone's address or wishes but its recipient's, apart from its
// padding.
pub proof fn note_ignores_other_details(a: Draw, b: Draw, giver: Size) {
  require a.year == b.year, a.edition == b.edition, a.currency == b.currency
  require giver < a.people.size,
    giver < b.people.size,
    a.assignment_of(giver) == b.assignment_of(giver)
  require family.differ_only_in_details(a.people[giver], b.people[giver])
  require a.people[a.assignment_of(giver).recipient] == b.people[b.assignment_of(giver).recipient]

  claim note(a, giver) == note(b, giver)
}

// Nor of who is kept apart.
pub proof fn note_ignores_quarrels(a: Draw, b: Draw, giver: Size) {
  require a.year == b.year, a.edition == b.edition, a.currency == b.currency
  require family.differ_only_in_quarrels(a.people, b.people)
  require giver < a.people.size, a.assignment_of(giver) == b.assignment_of(giver)

  claim note(a, giver) == note(b, giver)
}

fn spending_for(giver: Person, recipient: Person) -> Spending {
  // Nobody is asked to spend outside their own range.
  claim every amount: Int {
    if result.has(amount) { giver.spending.has(amount) }
  }

  // If the ranges overlap, as they do if the rules allow the pair, the amounts suit both.
  claim if giver.spending.shared_with(recipient.spending) is not none {
    every amount: Int {
      result.has(amount) == (giver.spending.has(amount) and recipient.spending.has(amount))
    }
  }

  // A buyer keeps their recipient even if their ranges no longer overlap.
  giver.spending.shared_with(recipient.spending) else giver.spending
}

fn spending_advice(spending: Spending, currency: Text?) -> Text {
  claim result == asking_for(spending, currency)
  claim result.size <= spending_line_bytes + (currency?.size else 0)

  unit = if currency is some(name) { " {name}" } else { "" }
  match (spending.least, spending.most) {
    (0, none) => "Spend what you like."
    (least, none) => "Spend at least {least}{unit}."
    (least, some(most)) if least == most => "Spend {most}{unit}."
    (0, some(most)) => "Spend up to {most}{unit}."
    (least, some(most)) => "Spend {least} to {most}{unit}."
  }
}
