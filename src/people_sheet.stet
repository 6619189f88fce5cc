// people.csv as it was read, and the steps that make a roster of it.
import ./addresses
import ./apart
import ./family { Person }
import ./history { Year }
import ./rosters { NameIndex, Roster, Unmatched }
import ./wishes

pub data PeopleSheet {
  // Each has only the address in their own cell. None has wishes, or is kept apart from anyone.
  people: List<Person>,
  index: NameIndex,
  keep_apart: apart.Cells,
}

// Gives everyone their address, their wishes for `year` and whom they're kept apart from. Each
// step fills in one field, and reads none that another fills in.
pub fn PeopleSheet.roster(self, entries: [wishes.Entry], year: Year) -> Roster {
  proved require family.has_distinct_names(@people), @index.reuses_no_name(@people)
  claim family.is_unambiguous(result.people) and result.index.reuses_no_name(result.people)
  claim result.index == @index and @is_followed_by(result.people)

  housed = addresses.shared(@people)
  wishing = wishes.matched(housed, entries, year, @index)
  parted = apart.matched(wishing.people, @keep_apart, @index)

  // `read_people` is proved to pass this, but a Draw's claim needs the check to have returned.
  if not family.is_unambiguous(parted.people) { panic("the list of people is ambiguous") }
  Roster {
    people: take parted.people,
    index: @index,
    unmatched: Unmatched { wishers: wishing.unmatched, kept_apart: parted.unmatched },
  }
}

// Whether `people` are the sheet's, in the same homes, and those who are kept apart are just those
// whom it asks to be.
pub spec fn PeopleSheet.is_followed_by(self, people: [Person]) -> Bool {
  people.size == @people.size
    and (every at, listed in @people {
      people[at].name == listed.name and people[at].household == listed.household
    })
    and apart.is_as_asked(people, @keep_apart, @index)
}
