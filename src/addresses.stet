// Where each person's present is to be sent.
import ./family { Person }

spec fn gives_address_for(other: Person, person: Person) -> Bool {
  other.address.size > 0 and other.household == person.household and other.country == person.country
}

spec fn is_household_address(address: [Text], person: Person, people: [Person]) -> Bool {
  (any other in people { gives_address_for(other, person) }) and every other in people {
    if gives_address_for(other, person) { other.address == address }
  }
}

// Each blank address becomes the household's in that country, if all that are given there agree.
pub fn shared(people: [Person]) -> List<Person> {
  // Only blank addresses change, and nobody is given one but their household's.
  claim result.size == people.size
  claim every at, person in people {
    result[at] == person
      or (person.address.size == 0
        and result[at] == Person { ..person, address: result[at].address }
        and is_household_address(result[at].address, person, people))
  }

  // Whoever can have their household's does.
  claim every at, person in people {
    every other in people {
      if is_household_address(other.address, person, people) { result[at].address == other.address }
    }
  }

  given = people.filter(person => not person.address.is_empty())
  people.map(person => {
    if not person.address.is_empty() { return person }
    home =
      given.filter(other => other.household == person.household and other.country == person.country)
    first = home.first() else return person
    if home.any(other => other.address != first.address) { return person }
    Person { ..person, address: first.address }
  })
}
