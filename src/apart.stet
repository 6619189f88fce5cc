// Who mustn't be drawn for each other, such as former spouses.
import ./family { Person }
import ./rosters { Matched, NameIndex }
import ./spelling

// The names in each row's cell of keep_apart, as they were typed, by the name of that row's person.
pub type Cells = Map<Text, List<Text>>

// Whether this row's cell names `other`, by any of their names.
pub spec fn names(row: Person, other: Person, cells: Cells, index: NameIndex) -> Bool {
  cells.get(row.name) is some(cell)
    and any name in cell { index.is_or_was_loosely_called(other, name) }
}

// Whether two of `people` are kept apart just if either's row names the other.
pub spec fn is_as_asked(people: [Person], cells: Cells, index: NameIndex) -> Bool {
  every a in people {
    every b in people {
      family.are_kept_apart(a, b) == (names(a, b, cells, index) or names(b, a, cells, index))
    }
  }
}

// Puts each pair that a row asks for on both people's lists, under today's names. The lists are
// sorted and have no repeats, so the same pairs come out the same however they were written.
// A name that's nobody's is only listed, since that person may be sitting this year out.
pub fn matched(people: [Person], cells: Cells, index: NameIndex) -> Matched {
  proved require family.has_distinct_names(people), index.reuses_no_name(people)
  claim is_as_asked(result.people, cells, index)

  // Nothing else about anyone changes.
  claim result.people.size == people.size
  claim every at, person in people {
    result.people[at] == Person { ..person, kept_apart: result.people[at].kept_apart }
  }

  positions = family.positions(people)
  others = both_ways(people.map(row => named_by(row, people, cells, index, positions)))
  parted = List.filled_by(people.size, at => {
    Person { ..people[at], kept_apart: names_at(others[at], people) }
  })

  prove every first, a in people {
    every second, b in people {
      parted[first].kept_apart.has(b.name)
          == (names(a, b, cells, index) or names(b, a, cells, index))
        and names(parted[first], parted[second], cells, index) == names(a, b, cells, index)
    }
  }

  var typed = List<Text>()
  for _, cell in cells { typed += cell.map(name => index.name_today(name)) }
  Matched { people: parted, unmatched: family.unmatched(typed, people) }
}

// Where those whom this row names are in `people`.
fn named_by(
  row: Person,
  people: [Person],
  cells: Cells,
  index: NameIndex,
  positions: Map<Text, Size>,
) -> List<Int> {
  proved require family.has_distinct_names(people), index.reuses_no_name(people)
  proved require every name: Text {
    every at, person in people {
      (positions.get(name) == at) == (spelling.strict_key(person.name) == name)
    }
  }

  claim every at, other in people { result.has(at) == names(row, other, cells, index) }

  cell = cells.get(row.name) else return []
  cell.filter_map(
    name => positions.get(spelling.strict_key(index.name_today(name))).map(at => Int(at))
  )
}

fn both_ways(named: [List<Int>]) -> List<Set<Int>> {
  claim result.size == named.size
  claim every a in 0..named.size {
    every b in 0..named.size { result[a].has(b) == (named[a].has(b) or named[b].has(a)) }
  }

  var others = named.map(positions => Set.of(positions))
  for at, positions in named {
    for done, other in positions {
      invariant every a in 0..named.size {
        every b in 0..named.size {
          others[a].has(b)
            == (named[a].has(b)
              or (b < at and named[b].has(a))
              or (b == at and positions[..done].has(a)))
        }
      }

      others[other].add(at)
    }
  }

  others
}

fn names_at(positions: Set<Int>, people: [Person]) -> List<Text> {
  proved require family.has_distinct_names(people)
  claim every at, person in people { result.has(person.name) == positions.has(at) }

  positions.keys().sorted().map(at => people[at].name)
}
