// A person's address and wishes, in the form that a note gives them.
import ./family { Amount, Person, Wish }

pub spec fn showing_address(lines: [Text]) -> [u8] {
  if lines.size == 0 { return "" }
  "Their address:\n" + lines.flat_map(line => "  " + line.bytes + "\n")
}

pub spec fn showing_wishes(list: [Wish], most: Amount?, currency: Text?) -> [u8] {
  lines = showing_each(list, most, currency)
  if lines.size == 0 { "" } else { "Their wishes:\n" + lines }
}

spec fn showing_each(list: [Wish], most: Amount?, currency: Text?) -> [u8] {
  wish = list.last() else return ""
  earlier = showing_each(list[..list.size - 1], most, currency)
  price = wish.price else return earlier + "  " + wish.text.bytes + "\n"
  if most is some(limit) and price > limit { return earlier }
  unit: [u8] = if currency is some(name) { " " + name.bytes } else { "" }
  earlier + "  " + wish.text.bytes + " (about {price}" + unit + ")\n"
}

pub fn address(person: Person) -> Text {
  claim result == showing_address(person.address)

  if person.address.is_empty() { return "" }
  var text = "Their address:\n"
  for line in person.address { text += "  {line}\n" }
  text
}

// Leaves out those that cost more than `most`, if there is a most.
pub fn wishes(person: Person, most: Amount?, currency: Text?) -> Text {
  claim result == showing_wishes(person.wishes, most, currency)
  claim result.size <= showing_wishes(person.wishes, none, currency).size by {
    a_limit_only_shortens(person.wishes, most, currency)
  }

  unit = if currency is some(name) { " {name}" } else { "" }
  var lines = ""
  for at, wish in person.wishes {
    invariant lines == showing_each(person.wishes[..at], most, currency)

    match wish.price {
      none => lines += "  {wish.text}\n"
      some(price) => if price <= (most else price) {
        lines += "  {wish.text} (about {price}{unit})\n"
      }
    }
  }

  if lines.is_empty() { "" } else { "Their wishes:\n{lines}" }
}

pub fn in_full(person: Person, currency: Text?) -> Text {
  claim result == showing_address(person.address) + showing_wishes(person.wishes, none, currency)

  address(person) + wishes(person, none, currency)
}

proof fn a_limit_only_shortens(list: [Wish], most: Amount?, currency: Text?) {
  claim showing_each(list, most, currency).size <= showing_each(list, none, currency).size

  if list.size > 0 { a_limit_only_shortens(list[..list.size - 1], most, currency) }
}
