fn wishing(take wanted: List<Wish>) -> Person {
  Person { name: "Bo", household: "Berg", country: "Sweden", wishes: wanted }
}

test "a wish is left out just if its price is above the most, and shows any currency" {
  bo = wishing([
    Wish { text: "Tent", price: 21 },
    Wish { text: "Socks", price: 20 },
    Wish { text: "Tea" },
  ])
  expect wishes(bo, 20, "EUR") == "Their wishes:\n  Socks (about 20 EUR)\n  Tea\n"
  expect wishes(bo, 0, "EUR") == "Their wishes:\n  Tea\n"
  expect wishes(bo, none, none) == "Their wishes:\n  Tent (about 21)\n  Socks (about 20)\n  Tea\n"
}

test "a heading with nothing under it is left out" {
  expect in_full(wishing([]), "EUR") == ""
  expect wishes(wishing([Wish { text: "Tent", price: 21 }]), 20, "EUR") == ""
}
