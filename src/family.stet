// The people who take part, and the rules about who can give to whom.
import unicode

// In whole units of the family's one currency.
pub type Amount = Int where it >= 0

// What someone is happy to spend, and to have spent on them. `most` is none if there's no limit.
pub data Spending { least: Amount = 0, most: Amount? = none } where least <= (most else least)

// Something that a person would like, and about what it costs.
pub data Wish { text: Text, price: Amount? = none }

// Within one list of people, each household and each country has one spelling.
pub data Person {
  name: Text,
  household: Text,
  country: Text,
  ships_abroad: Bool = false,
  spending: Spending = Spending {},
  address: List<Text> = [],  // Its lines, of which there are none if it isn't known.
  wishes: List<Wish> = [],   // Those for the year of the draw.
  // The names of those whom they're kept apart from, as typed until `apart.matched` has run.
  kept_apart: List<Text> = [],
}

// The names that match nobody, on this year's wishes and in the column keep_apart.
pub data Unknown { wishers: List<Text> = [], kept_apart: List<Text> = [] }

// What people.csv and wishes.csv say. Both maps are by a name's loose key.
pub data Roster {
  people: List<Person>,
  names_today: Map<Text, Text> = Map(),  // What each name or former name is in `people`.
  lines: Map<Text, Int> = Map(),         // The row that each name or former name is on.
  unknown: Unknown = Unknown {},
}

// Whether `name` is this person's name, or one of their former names.
pub spec fn Roster.knows_as(self, person: Person, name: Text) -> Bool {
  person.answers_to(name)
    or (@names_today.get(loose_key(name)) is some(today) and person.is_called(today))
}

// Whether each person's name means them, and so isn't anyone else's name or former name.
pub spec fn Roster.reuses_no_name(self) -> Bool {
  every person in @people {
    key(person.name) returns _ and @names_today.get(loose_key(person.name)) == person.name
  }
}

// Each name from a sheet or an earlier draw goes through this, and can then be compared by `key`.
// One that's nobody's stays as it is.
pub fn Roster.name_today(self, name: Text) -> Text {
  claim if @reuses_no_name() {
    every person in @people { person.is_called(result) == @knows_as(person, name) }
  }

  @names_today.get(loose_key(name)) else name
}

// This tells the people and places of one list apart, and puts them in order. A saved draw is
// checked and sorted by it, so a change could make an earlier year unreadable, or seem to need
// mending.
pub fn key(name: Str) -> Text { unicode.name_key(tidy(name)) }

// Two typed spellings mean the same person or place if they have the same loose key. It also
// ignores what's hard or impossible to see, and the dot of an i, since Turkish pairs I with ı and İ
// with i.
pub inline fn loose_key(label: Str) -> Text { loosened(key(label)) }

const dot_above: Char = '\u{307}'

fn loosened(strict_key: Text) -> Text {
  var plain = "", is_on_i = false
  for character in unicode.nfd(strict_key).chars {
    if unicode.is_default_ignorable(character) { continue }

    // By now, İ is an i with a dot among its accents.
    if is_on_i and character == dot_above { continue }
    if unicode.category(character) is not :nonspacing_mark { is_on_i = character is 'i' | 'ı' }
    plain.push_char(match character {
      'ı' => 'i'
      '\u{2018}' | '\u{2019}' | '\u{2bc}' | '\u{b4}' | '`' => '\''
      _ if unicode.category(character) is :dash_punctuation => '-'
      else => character
    })
  }

  key(plain)
}

pub spec fn is_same(a: Person, b: Person) -> Bool { key(a.name) == key(b.name) }

pub spec fn differ_only_in_details(a: Person, b: Person) -> Bool {
  a == Person { ..b, address: a.address, wishes: a.wishes }
}

pub spec fn differ_only_in_quarrels(a: [Person], b: [Person]) -> Bool {
  a.size == b.size
    and every at, person in a { person == Person { ..b[at], kept_apart: person.kept_apart } }
}

pub spec fn Person.is_called(self, name: Text) -> Bool { key(@name) == key(name) }

pub spec fn Person.answers_to(self, name: Text) -> Bool { loose_key(@name) == loose_key(name) }

pub spec fn Person.is_among(self, names: [Text]) -> Bool {
  any name in names { @answers_to(name) }
}

// Earlier releases let two people of a draw answer to one name. Each then needs their own spelling.
pub spec fn Person.is_meant_by(self, name: Text, people: [Person]) -> Bool {
  @is_called(name)
    or (@answers_to(name) and every other in people {
      if other.answers_to(name) { is_same(self, other) }
    })
}

pub spec fn has_distinct_names(people: [Person]) -> Bool {
  people.all_distinct(person => key(person.name))
}

// Labels that mean the same are spelled the same, so the rules can compare them with `==`.
pub spec fn has_one_spelling(people: [Person]) -> Bool {
  every a in people {
    every b in people {
      (a.household == b.household) == (key(a.household) == key(b.household))
        and (a.country == b.country) == (key(a.country) == key(b.country))
    }
  }
}

// The same, by the looser key.
pub spec fn has_no_lookalike_places(people: [Person]) -> Bool {
  every a in people {
    every b in people {
      (a.household == b.household) == (loose_key(a.household) == loose_key(b.household))
        and (a.country == b.country) == (loose_key(a.country) == loose_key(b.country))
    }
  }
}

// This runs whenever a saved draw is read, so it doesn't compare every two people.
pub fn is_unambiguous(people: [Person]) -> Bool {
  claim result == (has_distinct_names(people) and has_one_spelling(people))

  by_name = positions(people)
  (every at, person in people { by_name.get(key(person.name)) == at })
    and is_spelled_alike(people.map(person => person.household))
    and is_spelled_alike(people.map(person => person.country))
}

fn is_spelled_alike(labels: [Text]) -> Bool {
  claim result == every a in labels {
    every b in labels { (a == b) == (key(a) == key(b)) }
  }

  var spellings = Map<Text, Text>()
  for label in labels { spellings[key(label)] = label }
  prove every name, spelling in spellings { labels.has(spelling) and key(spelling) == name }
  prove every label in labels { spellings.has(key(label)) }
  labels.all(label => spellings.get(key(label)) == label)
}

// Each person's position in the list, by the key of their name.
pub fn positions(people: [Person]) -> Map<Text, Size> {
  claim every name, position in result {
    position < people.size and key(people[position].name) == name
  }

  claim every person in people { result.has(key(person.name)) }

  var by_key = Map<Text, Size>()
  for position, person in people { by_key[key(person.name)] = position }
  by_key
}

// For each of `wanted`, where the person of that name is in `people`.
pub fn positions_in(people: [Person], wanted: [Person]) -> List<Size?> {
  claim result.size == wanted.size
  claim every at, person in wanted {
    if result[at] is some(position) {
      position < people.size and is_same(people[position], person)
    } else {
      every other in people { not is_same(other, person) }
    }
  }

  by_key = positions(people)
  wanted.map(person => by_key.get(key(person.name)))
}

// For each name that was typed, where the person whom it means is in a draw's `people`.
pub fn positions_meant(people: [Person], names: [Text]) -> List<Size?> {
  proved require has_distinct_names(people)
  claim result.size == names.size
  claim every at, name in names {
    (if result[at] is some(position) { position < people.size })
      and every position, person in people {
        (result[at] == position) == person.is_meant_by(name, people)
      }
  }

  by_key = positions(people)
  loose_keys = people.map(person => loose_key(person.name))
  names.map(name => by_key.get(key(name)) else only_position(loose_keys, loose_key(name)))
}

fn only_position(keys: [Text], wanted: Text) -> Size? {
  first = try keys.find(wanted)
  if keys.find_last(wanted) == first { first } else { none }
}

// Those of `names` that aren't among `people`, sorted, and in one spelling each.
pub fn unknown(take names: List<Text>, people: [Person]) -> List<Text> {
  known = positions(people)
  names.retain(name => not known.has(key(name)))
  names.sort_by(name => (key(name), name))
  var seen = Set<Text>()
  names.filter(name => seen.add(loose_key(name)))
}

// Removes the spaces around a text, and leaves one between its words.
// That includes the no-break spaces in pasted text, which would split a household unseen.
pub fn tidy(text: Str) -> Text {
  var spaced = ""
  for character in text.chars {
    spaced.push_char(if character.is_space() { ' ' } else { character })
  }

  spaced.words().list().join(" ")
}

pub spec fn Spending.has(self, amount: Int) -> Bool {
  amount >= @least and amount <= (@most else amount)
}

// Returns the amounts that suit both, or none if no amount does.
pub fn Spending.shared_with(self, other: Spending) -> Spending? {
  claim every amount: Int {
    (@has(amount) and other.has(amount)) == (result is some(both) and both.has(amount))
  }

  least = max(@least, other.least)
  most = match (@most, other.most) {
    (some(mine), some(theirs)) => some(min(mine, theirs))
    else => @most else other.most
  }

  if most is some(limit) and limit < least { return none }
  Spending { least, most }
}

// It's enough for either to name the other.
pub fn are_kept_apart(a: Person, b: Person) -> Bool {
  a.kept_apart.has(b.name) or b.kept_apart.has(a.name)
}

// The rules that are never relaxed. Nobody can draw themselves, as they're in their own household.
pub fn can_give(giver: Person, recipient: Person) -> Bool {
  claim if giver.household == recipient.household { not result }
  claim if are_kept_apart(giver, recipient) or are_kept_apart(recipient, giver) { not result }
  claim every amount: Int {
    if giver.spending.has(amount)
        and recipient.spending.has(amount)
        and giver.household != recipient.household
        and not are_kept_apart(giver, recipient)
        and (giver.country == recipient.country or giver.ships_abroad) {
      result
    }
  }

  claim if giver.country != recipient.country and not giver.ships_abroad { not result }
  claim if result {
    any amount: Int {
      giver.spending.has(amount) and recipient.spending.has(amount)
    }
  }

  spec least = max(giver.spending.least, recipient.spending.least)
  prove if giver.spending.shared_with(recipient.spending) is not none {
    giver.spending.has(least) and recipient.spending.has(least)
  }

  giver.household != recipient.household
    and (giver.ships_abroad or giver.country == recipient.country)
    and giver.spending.shared_with(recipient.spending) is not none
    and not are_kept_apart(giver, recipient)
}
