import ./samples

// Each letter in a cell is a name. A was once called X.
fn matching(cells: [Str]) -> Roster {
  var people = samples.households("AB C D")
  for at, cell in cells {
    people[at].kept_apart = cell.char_list().map(letter => "{letter}")
  }

  matched(samples.roster(people, [("X", "A")]))
}

test "the same pairs come out the same, whichever row has them and under whatever name" {
  cells = each(["BD", "", "", ""], ["", "A", "", "x"], ["dZbD", "Xa", "Y", "A"])
  expect matching(cells).people.map(person => person.kept_apart.join("")) == ["BD", "A", "", "A"]
}

test "a name that matches nobody keeps nobody apart, and is listed once" {
  roster = matching(["z", "", "Zy", ""])
  expect roster.people == samples.households("AB C D") and roster.unmatched.kept_apart == ["y", "Z"]
  expect matching(["b", "", "x", ""]).unmatched == Unmatched {}
}
