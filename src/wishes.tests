import ./samples

test "a year's wishes go to their owners in the sheet's order, and other names are listed" {
  people = samples.households("A B C")
  index = samples.index(people, [("Al", "A")])
  entries = [
    (2027, "a", "socks"),
    (2027, "zed", "a hat"),
    (2026, "B", "a kite"),
    (2027, "AL", "a novel"),
    (2027, "C", "tea"),
    (2028, "Yan", "a cap"),
    (2027, "Zed", "a sled"),
    (2027, "A", "socks"),
    (2027, "boo", "a scarf"),
  ].map(((year, name, text)) => Entry { year, name, wish: Wish { text } })

  wishing = matched(people, entries, 2027, index)
  expect wishing.people.map(person => person.wishes.map(wish => wish.text).join(", "))
    == ["socks, a novel, socks", "", "tea"]
  expect wishing.unmatched == ["boo", "Zed"]
  expect matched(people, entries, 2025, index) == Matched { people, unmatched: [] }
}
