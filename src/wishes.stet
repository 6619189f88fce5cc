// What each person would like.
import ./family { Person, Roster, Wish }
import ./history { Year }

// A row of wishes.csv.
pub data Entry { year: Year, name: Text, wish: Wish }

// Gives each person their wishes for `year`, in the sheet's order, under any of their names.
pub fn added_to(roster: Roster, entries: [Entry], year: Year) -> Roster {
  current = entries.filter(entry => entry.year == year)
  by_person = current.group_by(entry => family.key(roster.name_today(entry.name)))
  people = roster.people.map(person => {
    own = by_person.get(family.key(person.name)) else []
    Person { ..person, wishes: own.map(entry => entry.wish) }
  })

  names = current.map(entry => roster.name_today(entry.name))
  Roster { ..roster, people, unknown_wishers: family.unknown(names, people) }
}
