// Who mustn't be drawn for each other, such as former spouses.
import ./family { Person, Roster }

// Puts each pair that a row asks for on both people's lists, under today's names. The lists are
// sorted and have no repeats, so the same pairs come out the same however they were written.
pub fn matched(roster: Roster) -> Roster {
  positions = family.positions(roster.people)
  var others = List.filled(roster.people.size, Set<Text>())
  for at, person in roster.people {
    for name in person.kept_apart {
      other = positions.get(family.key(roster.name_today(name))) else continue
      others[at].add(roster.people[other].name)
      others[other].add(person.name)
    }
  }

  people = List.filled_by(roster.people.size, at => {
    Person { ..roster.people[at], kept_apart: others[at].keys().sorted() }
  })

  Roster { ..roster, people }
}
