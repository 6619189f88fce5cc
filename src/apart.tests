import ./samples

// Each letter in a cell is a name. A was once called X.
fn matching(typed: [Str]) -> Matched {
  people = samples.households("AB C D")
  var cells = Map<Text, List<Text>>()
  for at, cell in typed {
    cells[people[at].name] = cell.char_list().map(letter => "{letter}")
  }

  matched(people, cells, samples.index(people, [("X", "A")]))
}

test "the same pairs come out the same, whichever row has them and under whatever name" {
  cells = each(["BD", "", "", ""], ["", "A", "", "x"], ["dZbD", "Xa", "Y", "A"])
  expect matching(cells).people.map(person => person.kept_apart.join("")) == ["BD", "A", "", "A"]
}

test "a name that matches nobody keeps nobody apart, and is listed once" {
  found = matching(["z", "", "Zy", ""])
  expect found.people == samples.households("AB C D") and found.unmatched == ["y", "Z"]
  expect matching(["b", "", "x", ""]).unmatched.is_empty()
}
