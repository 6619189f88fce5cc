// Everyone who takes part this year, and whom each name that the organizer types means.
import ./family { Person }
import ./spelling { loose_key, strict_key }

// All that people.csv and wishes.csv say, put together by `PeopleSheet.roster`.
pub data Roster { people: List<Person>, index: NameIndex, unmatched: Unmatched = Unmatched {} }

// The names that match nobody, on this year's wishes and in the column keep_apart.
pub data Unmatched { wishers: List<Text> = [], kept_apart: List<Text> = [] }

// The people once their wishes or their quarrels have been added, and the names that match nobody.
pub data Matched { people: List<Person>, unmatched: List<Text> }

// The row of people.csv that each name or former name is on, by that name's loose key.
pub data NameIndex { listings: Map<Text, Listing> = Map() }

// A row's line, and the name that its person has today.
pub data Listing { line: Int, name: Text }

pub fn NameIndex.line_of(self, name: Str) -> Int? { @listings.get(loose_key(name))?.line }

// Each name from a sheet or an earlier draw goes through this, and can then be compared strictly.
// One that's nobody's stays as it is.
pub fn NameIndex.name_today(self, name: Text) -> Text {
  claim every person: Person {
    if @lists(person) {
      person.is_strictly_called(result) == @is_or_was_loosely_called(person, name)
    }
  }

  @listings.get(loose_key(name))?.name else name
}

// Whether `name` is this person's name, or one of their former names.
pub spec fn NameIndex.is_or_was_loosely_called(self, person: Person, name: Text) -> Bool {
  person.is_loosely_called(name)
    or (@listings.get(loose_key(name)) is some(listing) and person.is_strictly_called(listing.name))
}

// Whether each person's name means them, and so isn't anyone else's name or former name.
pub spec fn NameIndex.reuses_no_name(self, people: [Person]) -> Bool {
  every person in people { @lists(person) }
}

pub spec fn NameIndex.lists(self, person: Person) -> Bool {
  strict_key(person.name) returns _ and @listings.get(loose_key(person.name))?.name == person.name
}
