// Where each person's present is to be sent.
import ./family { Person }

// Each blank address becomes the household's in that country, if all that are given there agree.
pub fn shared(people: [Person]) -> List<Person> {
  // A home's address is none if two of them differ.
  var homes = Map<(Text, Text), List<Text>?>()
  for person in people {
    if person.address.is_empty() { continue }
    edit agreed = homes.get_or_insert((person.household, person.country), person.address)
    if agreed != person.address { agreed = none }
  }

  people.map(person => {
    if homes.get((person.household, person.country)) is some(some(address)) {
      Person { ..person, address }
    } else {
      person
    }
  })
}
