// Who mustn't be drawn for each other, such as former spouses.
import ./family { Person }
import ./rosters { Roster, Unmatched }
import ./spelling

// Whether this row's cell names `other`, by any of their names.
pub spec fn names(roster: Roster, row: Person, other: Person) -> Bool {
  any name in row.kept_apart { roster.index.is_or_was_loosely_called(other, name) }
}

// Whether `people` are the roster's, and two are kept apart just if either's row names the other.
pub spec fn is_as_asked(roster: Roster, people: [Person]) -> Bool {
  people.size == roster.people.size and every first, a in roster.people {
    every second, b in roster.people {
      family.are_kept_apart(people[first], people[second])
        == (names(roster, a, b) or names(roster, b, a))
    }
  }
}

// Puts each pair that a row asks for on both people's lists, under today's names. The lists are
// sorted and have no repeats, so the same pairs come out the same however they were written.
// A name that's nobody's is only listed, since that person may be sitting this year out.
pub fn matched(roster: Roster) -> Roster {
  proved require family.has_distinct_names(roster.people),
    roster.index.reuses_no_name(roster.people)
  claim is_as_asked(roster, result.people)

  // Nothing else about anyone changes.
  claim result.index == roster.index
  claim every at, person in roster.people {
    result.people[at] == Person { ..person, kept_apart: result.people[at].kept_apart }
  }

  positions = family.positions(roster.people)
  others = both_ways(roster.people.map(row => named_by(row, roster, positions)))
  people = List.filled_by(roster.people.size, at => {
    Person { ..roster.people[at], kept_apart: names_at(others[at], roster.people) }
  })

  typed =
    roster.people.flat_map(person => person.kept_apart.map(name => roster.index.name_today(name)))
  unmatched = Unmatched { ..roster.unmatched, kept_apart: family.unmatched(typed, people) }
  Roster { ..roster, people, unmatched }
}

// Where those whom this row names are in the roster.
fn named_by(row: Person, roster: Roster, positions: Map<Text, Size>) -> List<Int> {
  proved require family.has_distinct_names(roster.people),
    roster.index.reuses_no_name(roster.people)
  proved require every name: Text {
    every at, person in roster.people {
      (positions.get(name) == at) == (spelling.strict_key(person.name) == name)
    }
  }

  claim every at, other in roster.people { result.has(at) == names(roster, row, other) }

  row.kept_apart.filter_map(
    name => positions.get(spelling.strict_key(roster.index.name_today(name))).map(at => Int(at))
  )
}

fn both_ways(named: [List<Int>]) -> List<Set<Int>> {
  claim result.size == named.size
  claim every a in 0..named.size {
    every b in 0..named.size { result[a].has(b) == (named[a].has(b) or named[b].has(a)) }
  }

  var others = named.map(positions => Set.of(positions))
  for at, positions in named {
    for done, other in positions {
      invariant every a in 0..named.size {
        every b in 0..named.size {
          others[a].has(b)
            == (named[a].has(b)
              or (b < at and named[b].has(a))
              or (b == at and positions[..done].has(a)))
        }
      }

      others[other].add(at)
    }
  }

  others
}

fn names_at(positions: Set<Int>, people: [Person]) -> List<Text> {
  proved require family.has_distinct_names(people)
  claim every at, person in people { result.has(person.name) == positions.has(at) }

  positions.keys().sorted().map(at => people[at].name)
}
