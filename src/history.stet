// Who gave to whom in earlier years.
import ./family { Person }
import ./rosters { Roster }
import ./spelling

// A year has four digits, so that 26 can't be taken for one that's older than 2025.
pub type Year = Int where 1000 <= it <= 9999
pub data Gift { year: Year, giver: Text, recipient: Text }

spec fn Gift.is_between(self, giver: Person, recipient: Person) -> Bool {
  giver.is_strictly_called(@giver) and recipient.is_strictly_called(@recipient)
}

// The same gifts, with each name as the roster has it today.
pub fn renamed(gifts: [Gift], roster: Roster) -> List<Gift> {
  proved require roster.index.reuses_no_name(roster.people)

  // Each gift counts in its own year for just the two whom it names, under any of their names.
  claim result.size == gifts.size
  claim every at, gift in gifts {
    result[at].year == gift.year and every from in roster.people {
      every to in roster.people {
        result[at].is_between(from, to)
          == (roster.index.is_or_was_loosely_called(from, gift.giver)
            and roster.index.is_or_was_loosely_called(to, gift.recipient))
      }
    }
  }

  gifts.map(gift => Gift {
    ..gift,
    giver: roster.index.name_today(gift.giver),
    recipient: roster.index.name_today(gift.recipient),
  })
}

// Whether the people at these two positions were paired in `year`, and haven't been since.
pub spec fn was_last_paired(
  gifts: [Gift],
  people: [Person],
  giver: Int,
  recipient: Int,
  year: Int,
) -> Bool {
  people.get(giver) is some(from)
    and people.get(recipient) is some(to)
    and (any gift in gifts { gift.is_between(from, to) and gift.year == year })
    and every gift in gifts {
      if gift.is_between(from, to) { gift.year <= year }
    }
}

// For a giver and a recipient, by their positions in `people`, the last year that they were paired.
pub fn last_paired(gifts: [Gift], people: [Person]) -> Map<(Int, Int), Year> {
  proved require family.has_distinct_names(people)
  claim every pair, year in result { was_last_paired(gifts, people, pair.0, pair.1, year) }
  claim every giver in 0..people.size {
    every recipient in 0..people.size {
      every year: Year {
        (result.get((giver, recipient)) == year)
          == was_last_paired(gifts, people, giver, recipient, year)
      }
    }
  }

  positions = family.positions(people)
  var last = Map<(Int, Int), Year>()
  for at, gift in gifts {
    invariant every pair, year in last {
      0 <= pair.0 < people.size and 0 <= pair.1 < people.size and any seen in gifts {
        seen.is_between(people[pair.0], people[pair.1]) and seen.year == year
      }
    }

    invariant every seen in gifts[..at] {
      every from in 0..people.size {
        every to in 0..people.size {
          if seen.is_between(people[from], people[to]) {
            last.get((from, to)) is some(year) and year >= seen.year
          }
        }
      }
    }

    giver = positions.get(spelling.strict_key(gift.giver)) else continue
    recipient = positions.get(spelling.strict_key(gift.recipient)) else continue
    edit year = last.get_or_insert((giver, recipient), gift.year)
    year = max(year, gift.year)
  }

  last
}

// Whether `chosen` repeats a pairing from `newest`, if that's a year, and none from a later one.
pub spec fn is_newest_repeat(
  newest: Year?,
  gifts: [Gift],
  people: [Person],
  chosen: [Int],
) -> Bool {
  (if newest is some(year) {
    any giver, recipient in chosen { was_last_paired(gifts, people, giver, recipient, year) }
  })
    and every giver, recipient in chosen {
      every year: Year {
        if was_last_paired(gifts, people, giver, recipient, year) {
          newest is some(limit) and year <= limit
        }
      }
    }
}

// The latest year in which any giver had the recipient that they have in `recipients`.
pub fn newest_repeat(gifts: [Gift], people: [Person], recipients: [Int]) -> Year? {
  proved require family.has_distinct_names(people)
  require recipients.size == people.size
  claim is_newest_repeat(result, gifts, people, recipients)

  repeats = last_paired(gifts, people).filter_map((pair, year) => {
    if recipients[pair.0] == pair.1 { some(year) } else { none }
  })

  repeats.max()
}

// Oldest first.
pub fn years(gifts: [Gift]) -> List<Year> {
  claim every gift in gifts { result.has(gift.year) }
  claim every later in 0..result.size {
    every earlier in 0..later { result[earlier] < result[later] }
  }

  Set.of(gifts.map(gift => gift.year)).keys().sorted()
}

// The names from earlier years that aren't among `people`. They're sorted, which hides the pairs.
pub fn unmatched(gifts: [Gift], people: [Person]) -> List<Text> {
  family.unmatched(gifts.map(gift => gift.giver) + gifts.map(gift => gift.recipient), people)
}

test "history is matched to people by name, and a pair counts for its latest year" {
  people = ["Ada", "Bo"].map(name => Person { name, household: name, country: "Peru" })
  gifts = [
    Gift { year: 2025, giver: "ADA", recipient: "bo" },
    Gift { year: 2021, giver: "Ada", recipient: "Bo" },
    Gift { year: 2021, giver: "Zed", recipient: "Cy" },
    Gift { year: 2023, giver: "Bo", recipient: "Zed" },
  ]
  expect last_paired(gifts, people) == Map.of_pairs([((0, 1), 2025)])
  expect years(gifts) == [2021, 2023, 2025]
  expect unmatched(gifts, people) == ["Cy", "Zed"]
}
