// What each person would like.
import ./family { Person, Wish }
import ./history { Year }
import ./rosters { Matched, NameIndex }
import ./spelling

// A row of wishes.csv.
pub data Entry { year: Year, name: Text, wish: Wish }

// This person's wishes for `year`, in the sheet's order, under any of their names.
spec fn wishes_of(person: Person, entries: [Entry], year: Year, index: NameIndex) -> [Wish] {
  entry = entries.last() else return []
  earlier = wishes_of(person, entries[..entries.size - 1], year, index)
  if entry.year == year and index.is_or_was_loosely_called(person, entry.name) {
    earlier + [entry.wish]
  } else {
    earlier
  }
}

// Gives each person their wishes for `year`, and lists the names on those that are nobody's.
pub fn matched(people: [Person], entries: [Entry], year: Year, index: NameIndex) -> Matched {
  proved require index.reuses_no_name(people)

  // They get just their own, and nothing else about them changes.
  claim result.people.size == people.size
  claim every at, person in people {
    result.people[at] == Person { ..person, wishes: result.people[at].wishes }
      and result.people[at].wishes == wishes_of(person, entries, year, index)
  }

  var by_owner = Map<Text, List<Wish>>(), names = List<Text>()
  for at, entry in entries {
    invariant every person in people {
      (by_owner.get(spelling.strict_key(person.name)) else [])
        == wishes_of(person, entries[..at], year, index)
    }

    if entry.year != year { continue }
    name = index.name_today(entry.name)
    by_owner.get_or_insert(spelling.strict_key(name), []).push(entry.wish)
    names.push(name)
  }

  wishing = people.map(person => {
    Person { ..person, wishes: by_owner.get(spelling.strict_key(person.name)) else [] }
  })

  Matched { people: wishing, unmatched: family.unmatched(names, people) }
}
