// The people who take part, and the rules about who can give to whom.
import ./spelling { loose_key, strict_key }

// In whole units of the family's one currency.
pub type Amount = Int where it >= 0

// What someone is happy to spend, and to have spent on them. `most` is none if there's no limit.
pub data Spending { least: Amount = 0, most: Amount? = none } where least <= (most else least)

// Something that a person would like, and about what it costs.
pub data Wish { text: Text, price: Amount? = none }

// Within one list of people, each household and each country has one spelling.
pub data Person {
  name: Text,
  household: Text,
  country: Text,
  ships_abroad: Bool = false,
  spending: Spending = Spending {},
  address: List<Text> = [],  // Its lines, of which there are none if it isn't known.
  wishes: List<Wish> = [],   // Those for the year of the draw.
  // Those whom they're kept apart from, by the names that they have in the same list.
  kept_apart: List<Text> = [],
}

pub spec fn differ_only_in_details(a: Person, b: Person) -> Bool {
  a == Person { ..b, address: a.address, wishes: a.wishes }
}

pub spec fn differ_only_in_quarrels(a: [Person], b: [Person]) -> Bool {
  a.size == b.size
    and every at, person in a { person == Person { ..b[at], kept_apart: person.kept_apart } }
}

// Whether these are one person, in two lists that both have today's spelling of their name.
pub spec fn is_strictly_same(a: Person, b: Person) -> Bool {
  strict_key(a.name) == strict_key(b.name)
}

pub spec fn Person.is_strictly_called(self, name: Text) -> Bool {
  strict_key(@name) == strict_key(name)
}

pub spec fn Person.is_loosely_called(self, name: Text) -> Bool {
  loose_key(@name) == loose_key(name)
}

// Whether `name`, on the command line, means this one of a draw's `people`. A loose match is enough
// only if nobody else has one, since earlier releases could take D'Arcy and D’Arcy for two people.
pub spec fn Person.is_strictly_or_solely_called(self, name: Text, people: [Person]) -> Bool {
  @is_strictly_called(name)
    or (@is_loosely_called(name) and every other in people {
      if other.is_loosely_called(name) { is_strictly_same(self, other) }
    })
}

// Whether `bought`, with or without --undo, names this one of a draw's `people`.
pub spec fn Person.is_named_in(self, names: [Text], people: [Person]) -> Bool {
  any name in names { @is_strictly_or_solely_called(name, people) }
}

// By the strict key, since that's all that a draw from an earlier release is sure to have.
pub spec fn has_distinct_names(people: [Person]) -> Bool {
  people.all_distinct(person => strict_key(person.name))
}

// Households or countries with the same strict key are spelled the same, so the rules can compare
// them with `==`. Every draw has this.
pub spec fn has_one_place_per_strict_key(people: [Person]) -> Bool {
  every a in people {
    every b in people {
      (a.household == b.household) == (strict_key(a.household) == strict_key(b.household))
        and (a.country == b.country) == (strict_key(a.country) == strict_key(b.country))
    }
  }
}

// The same, by the loose key. people.csv is read so, but an earlier release's draw may not be.
pub spec fn has_one_place_per_loose_key(people: [Person]) -> Bool {
  every a in people {
    every b in people {
      (a.household == b.household) == (loose_key(a.household) == loose_key(b.household))
        and (a.country == b.country) == (loose_key(a.country) == loose_key(b.country))
    }
  }
}

// This runs whenever a saved draw is read, so it doesn't compare every two people.
pub fn is_unambiguous(people: [Person]) -> Bool {
  claim result == (has_distinct_names(people) and has_one_place_per_strict_key(people))

  by_name = positions(people)
  (every at, person in people { by_name.get(strict_key(person.name)) == at })
    and is_spelled_alike(people.map(person => person.household))
    and is_spelled_alike(people.map(person => person.country))
}

fn is_spelled_alike(labels: [Text]) -> Bool {
  claim result == every a in labels {
    every b in labels { (a == b) == (strict_key(a) == strict_key(b)) }
  }

  var spellings = Map<Text, Text>()
  for label in labels { spellings[strict_key(label)] = label }
  prove every key, label in spellings { labels.has(label) and strict_key(label) == key }
  prove every label in labels { spellings.has(strict_key(label)) }
  labels.all(label => spellings.get(strict_key(label)) == label)
}

// Each person's position in the list, by the strict key of their name.
pub fn positions(people: [Person]) -> Map<Text, Size> {
  claim every name, position in result {
    position < people.size and strict_key(people[position].name) == name
  }

  claim every person in people { result.has(strict_key(person.name)) }

  var by_key = Map<Text, Size>()
  for position, person in people { by_key[strict_key(person.name)] = position }
  by_key
}

// For each of `wanted`, where the person of that name is in `people`.
pub fn positions_in(people: [Person], wanted: [Person]) -> List<Size?> {
  claim result.size == wanted.size
  claim every at, person in wanted {
    if result[at] is some(position) {
      position < people.size and is_strictly_same(people[position], person)
    } else {
      every other in people { not is_strictly_same(other, person) }
    }
  }

  by_key = positions(people)
  wanted.map(person => by_key.get(strict_key(person.name)))
}

// For each name that was typed, where the person whom it means is in a draw's `people`.
pub fn positions_meant(people: [Person], names: [Text]) -> List<Size?> {
  proved require has_distinct_names(people)
  claim result.size == names.size
  claim every at, name in names {
    (if result[at] is some(position) { position < people.size })
      and every position, person in people {
        (result[at] == position) == person.is_strictly_or_solely_called(name, people)
      }
  }

  by_key = positions(people)
  loose_keys = people.map(person => loose_key(person.name))
  names.map(name => by_key.get(strict_key(name)) else only_position(loose_keys, loose_key(name)))
}

fn only_position(keys: [Text], wanted: Text) -> Size? {
  first = try keys.find(wanted)
  if keys.find_last(wanted) == first { first } else { none }
}

// Those of `names` that aren't among `people`, sorted, and in one spelling each.
pub fn unmatched(take names: List<Text>, people: [Person]) -> List<Text> {
  known = positions(people)
  names.retain(name => not known.has(strict_key(name)))
  names.sort_by(name => (strict_key(name), name))
  var seen = Set<Text>()
  names.filter(name => seen.add(loose_key(name)))
}

pub spec fn Spending.has(self, amount: Int) -> Bool {
  amount >= @least and amount <= (@most else amount)
}

// Returns the amounts that suit both, or none if no amount does.
pub fn Spending.shared_with(self, other: Spending) -> Spending? {
  claim every amount: Int {
    (@has(amount) and other.has(amount)) == (result is some(both) and both.has(amount))
  }

  least = max(@least, other.least)
  most = match (@most, other.most) {
    (some(mine), some(theirs)) => some(min(mine, theirs))
    else => @most else other.most
  }

  if most is some(limit) and limit < least { return none }
  Spending { least, most }
}

// It's enough for either to name the other.
pub fn are_kept_apart(a: Person, b: Person) -> Bool {
  a.kept_apart.has(b.name) or b.kept_apart.has(a.name)
}

// The rules that are never relaxed. Nobody can draw themselves, as they're in their own household.
pub fn can_give(giver: Person, recipient: Person) -> Bool {
  claim if giver.household == recipient.household { not result }
  claim if are_kept_apart(giver, recipient) or are_kept_apart(recipient, giver) { not result }
  claim every amount: Int {
    if giver.spending.has(amount)
        and recipient.spending.has(amount)
        and giver.household != recipient.household
        and not are_kept_apart(giver, recipient)
        and (giver.country == recipient.country or giver.ships_abroad) {
      result
    }
  }

  claim if giver.country != recipient.country and not giver.ships_abroad { not result }
  claim if result {
    any amount: Int {
      giver.spending.has(amount) and recipient.spending.has(amount)
    }
  }

  spec least = max(giver.spending.least, recipient.spending.least)
  prove if giver.spending.shared_with(recipient.spending) is not none {
    giver.spending.has(least) and recipient.spending.has(least)
  }

  giver.household != recipient.household
    and (giver.ships_abroad or giver.country == recipient.country)
    and giver.spending.shared_with(recipient.spending) is not none
    and not are_kept_apart(giver, recipient)
}
