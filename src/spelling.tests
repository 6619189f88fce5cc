test "case, spacing and the way an accent is typed don't make a new name" {
  expect strict_key("  ZOË   Berg ") == strict_key("Zoe\u{308} Berg")
  expect strict_key("The\u{a0}Bergs") == strict_key("The Bergs")
  expect strict_key("Zoë") != strict_key("Zoe")
}
