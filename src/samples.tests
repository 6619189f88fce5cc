// Families for the tests.
import random
import ./family { Person, Spending }
import ./rosters { Listing, NameIndex, Roster }
import ./spelling

// Each letter is a person, and each word is a household. They all live in Peru.
pub fn households(words: Str) -> List<Person> {
  var people = List<Person>()
  for word in words.words() {
    for letter in word.chars {
      people.push(Person { name: "{letter}", household: word, country: "Peru" })
    }
  }

  people
}

// Each of `renamed` is a former name, and what it has become. No test of these looks at a line.
pub fn index(people: [Person], renamed: [(Text, Text)]) -> NameIndex {
  names = people.map(person => (person.name, person.name)) + renamed
  NameIndex {
    listings: Map.of(
      names,
      ((name, today)) => (spelling.loose_key(name), Listing { line: 0, name: today }),
    ),
  }
}

pub fn roster(people: [Person], renamed: [(Text, Text)]) -> Roster {
  Roster { people, index: index(people, renamed) }
}

// Someone whose household, country, limits and quarrels often clash with other people's.
pub fn random_person(name: Str, edit rng: random.Rng) -> Person {
  least = rng.below(4) * 10
  Person {
    name,
    household: "house {rng.below(8)}",
    country: if rng.chance(0.75) { "Peru" } else { "Sweden" },
    ships_abroad: rng.chance(0.6),
    spending: if rng.chance(0.3) { Spending { least, most: least + 10 } } else { Spending {} },
    kept_apart: if rng.chance(0.25) { ["{Char(u8('A' + rng.below(8)))}"] } else { [] },
  }
}

pub fn random_family(names: Str, edit rng: random.Rng) -> List<Person> {
  var people = List<Person>()
  for letter in names.chars { people.push(random_person("{letter}", edit rng)) }
  people
}
