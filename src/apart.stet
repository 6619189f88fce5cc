// Who mustn't be drawn for each other, such as former spouses.
import ./family { Person, Roster, Unknown }

// Puts each pair that a row asks for on both people's lists, under today's names. The lists are
// sorted and have no repeats, so the same pairs come out the same however they were written.
// A name that's nobody's is only listed, since that person may be sitting this year out.
pub fn matched(roster: Roster) -> Roster {
  positions = family.positions(roster.people)
  var others = List.filled(roster.people.size, Set<Text>())
  for at, person in roster.people {
    for name in person.kept_apart {
      other = positions.get(family.key(roster.name_today(name))) else continue
      others[at].add(roster.people[other].name)
      others[other].add(person.name)
    }
  }

  people = List.filled_by(roster.people.size, at => {
    Person { ..roster.people[at], kept_apart: others[at].keys().sorted() }
  })

  names = roster.people.flat_map(person => person.kept_apart.map(name => roster.name_today(name)))
  unknown = Unknown { ..roster.unknown, kept_apart: family.unknown(names, people) }
  Roster { ..roster, people, unknown }
}
