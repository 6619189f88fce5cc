fn ada() -> Person {
  Person { name: "Ada", household: "Okafor", country: "Nigeria" }
}

fn bo() -> Person { Person { name: "Bo", household: "Berg", country: "Nigeria" } }

test "nobody gives within their household" {
  expect can_give(ada(), bo())
  expect not can_give(ada(), ada())
  expect not can_give(ada(), Person { ..bo(), household: "Okafor" })
}

test "it's the giver who has to be able to ship abroad" {
  abroad = Person { ..bo(), country: "Sweden", ships_abroad: true }
  expect can_give(abroad, ada())
  expect not can_give(ada(), abroad)
}

test "two who are kept apart can't give to each other, whichever of them says so" {
  estranged = Person { ..ada(), kept_apart: ["Al", "Bo"] }
  expect not can_give(estranged, bo()) and not can_give(bo(), estranged)
  expect can_give(estranged, Person { ..bo(), name: "Elin" })
}

test "spending ranges have to overlap, if only at one amount" {
  modest = Person { ..ada(), spending: Spending { least: 10, most: 20 } }
  expect can_give(modest, Person { ..bo(), spending: Spending { least: 20 } })
  expect not can_give(modest, Person { ..bo(), spending: Spending { least: 21 } })
  expect modest.spending.shared_with(Spending { least: 15, most: 40 })
    == Spending { least: 15, most: 20 }
}

test "a list is ambiguous if it repeats a name, or spells a place in two ways" {
  expect is_unambiguous([]) and is_unambiguous([ada(), bo(), Person { ..bo(), name: "Elin" }])
  expect not is_unambiguous([ada(), bo(), Person { ..bo(), name: "ADA" }])
  expect not is_unambiguous([ada(), Person { ..bo(), household: "okafor" }])
  expect not is_unambiguous([ada(), Person { ..bo(), country: "Nigeria " }])
}
