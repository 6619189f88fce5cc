import ./samples

test "a year's wishes go to their owners in the sheet's order, and other names are listed" {
  roster = samples.roster(samples.households("A B C"), [("Al", "A")])
  entries = [
    (2027, "a", "socks"),
    (2027, "zed", "a hat"),
    (2026, "B", "a kite"),
    (2027, "AL", "a novel"),
    (2027, "C", "tea"),
    (2028, "Yan", "a cap"),
    (2027, "Zed", "a sled"),
    (2027, "A", "socks"),
    (2027, "boo", "a scarf"),
  ].map(((year, name, text)) => Entry { year, name, wish: Wish { text } })

  wishing = added_to(roster, entries, 2027)
  expect wishing.people.map(person => person.wishes.map(wish => wish.text).join(", "))
    == ["socks, a novel, socks", "", "tea"]
  expect wishing.unmatched.wishers == ["boo", "Zed"]
  expect added_to(roster, entries, 2025) == roster
}
