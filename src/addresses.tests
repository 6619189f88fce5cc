// Each is a household, a country and an address, whose letters are its lines.
fn shared_among(rows: [(Str, Str, Str)]) -> List<Text> {
  people = rows.map(((household, country, lines)) => {
    Person { name: "", household, country, address: lines.char_list().map(line => "{line}") }
  })

  shared(people).map(person => person.address.join(""))
}

test "a blank address is the household's, if all that are given in that country are identical" {
  expect shared_among([("A", "Peru", ""), ("A", "Peru", "xy"), ("A", "Peru", "xy")])
    == ["xy", "xy", "xy"]
  expect shared_among([("A", "Peru", "x"), ("A", "Chile", "y"), ("A", "Chile", "")])
    == ["x", "y", "y"]
}

test "it stays blank if they differ at all, or are for another household or country" {
  other = each("X", "xy", "y")
  expect shared_among([
    ("A", "Peru", "x"),
    ("A", "Peru", other),
    ("A", "Peru", "x"),
    ("A", "Peru", ""),
  ]) == ["x", other, "x", ""]
  expect shared_among([("A", "Peru", "x"), ("A", "Chile", ""), ("B", "Peru", "")]) == ["x", "", ""]
  expect shared_among([]).is_empty()
}
