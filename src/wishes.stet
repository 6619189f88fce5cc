// What each person would like.
import ./family { Person, Wish }
import ./history { Year }
import ./rosters { Roster, Unmatched }
import ./spelling

// A row of wishes.csv.
pub data Entry { year: Year, name: Text, wish: Wish }

// This person's wishes for `year`, in the sheet's order, under any of their names.
spec fn wishes_of(person: Person, roster: Roster, entries: [Entry], year: Year) -> [Wish] {
  entry = entries.last() else return []
  earlier = wishes_of(person, roster, entries[..entries.size - 1], year)
  if entry.year == year and roster.index.is_or_was_loosely_called(person, entry.name) {
    earlier + [entry.wish]
  } else {
    earlier
  }
}

// Gives each person their wishes for `year`, and lists the names on those that are nobody's.
pub fn added_to(roster: Roster, entries: [Entry], year: Year) -> Roster {
  proved require roster.index.reuses_no_name(roster.people)

  // They get just their own, and nothing else about them changes.
  claim result.people.size == roster.people.size and result.index == roster.index
  claim every at, person in roster.people {
    result.people[at] == Person { ..person, wishes: result.people[at].wishes }
      and result.people[at].wishes == wishes_of(person, roster, entries, year)
  }

  var by_owner = Map<Text, List<Wish>>(), names = List<Text>()
  for at, entry in entries {
    invariant every person in roster.people {
      (by_owner.get(spelling.strict_key(person.name)) else [])
        == wishes_of(person, roster, entries[..at], year)
    }

    if entry.year != year { continue }
    name = roster.index.name_today(entry.name)
    by_owner.get_or_insert(spelling.strict_key(name), []).push(entry.wish)
    names.push(name)
  }

  people = roster.people.map(person => {
    Person { ..person, wishes: by_owner.get(spelling.strict_key(person.name)) else [] }
  })

  unmatched = Unmatched { ..roster.unmatched, wishers: family.unmatched(names, people) }
  Roster { ..roster, people, unmatched }
}
