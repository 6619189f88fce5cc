// A person's address and wishes, in the form that a note gives them.
import ./family { Amount, Person, Wish }

pub fn address(person: Person) -> Text { section("Their address:", person.address) }

// Leaves out those that cost more than `most`, if there is a most.
pub fn wishes(person: Person, most: Amount?, currency: Text?) -> Text {
  shown = person.wishes.filter(
    wish => not (wish.price is some(price) and most is some(limit) and price > limit)
  )
  section("Their wishes:", shown.map(wish => wish_line(wish, currency)))
}

pub fn in_full(person: Person, currency: Text?) -> Text {
  address(person) + wishes(person, none, currency)
}

fn wish_line(wish: Wish, currency: Text?) -> Text {
  price = wish.price else return wish.text
  unit = if currency is some(name) { " {name}" } else { "" }
  "{wish.text} (about {price}{unit})"
}

fn section(heading: Str, lines: [Text]) -> Text {
  if lines.is_empty() { return "" }
  var text = "{heading}\n"
  for line in lines { text += "  {line}\n" }
  text
}
