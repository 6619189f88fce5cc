// Families for the tests.
import random
import ./family { Person, Roster, Spending }
import ./spelling

// Each letter is a person, and each word is a household. They all live in Peru.
pub fn households(words: Str) -> List<Person> {
  var people = List<Person>()
  for word in words.words() {
    for letter in word.chars {
      people.push(Person { name: "{letter}", household: word, country: "Peru" })
    }
  }

  people
}

// Each of `renamed` is a former name, and what it has become.
pub fn roster(people: [Person], renamed: [(Text, Text)]) -> Roster {
  names = people.map(person => (person.name, person.name)) + renamed
  Roster {
    people,
    names_today: Map.of(names, ((name, today)) => (spelling.loose_key(name), today)),
  }
}

// Someone whose household, country, limits and quarrels often clash with other people's.
pub fn random_person(name: Str, edit rng: random.Rng) -> Person {
  least = rng.below(4) * 10
  Person {
    name,
    household: "house {rng.below(8)}",
    country: if rng.chance(0.75) { "Peru" } else { "Sweden" },
    ships_abroad: rng.chance(0.6),
    spending: if rng.chance(0.3) { Spending { least, most: least + 10 } } else { Spending {} },
    kept_apart: if rng.chance(0.25) { ["{Char(u8('A' + rng.below(8)))}"] } else { [] },
  }
}

pub fn random_family(names: Str, edit rng: random.Rng) -> List<Person> {
  var people = List<Person>()
  for letter in names.chars { people.push(random_person("{letter}", edit rng)) }
  people
}
