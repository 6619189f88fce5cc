// For tests that compare an answer with every possible one.

// Every order of the numbers below `count`.
pub fn permutations(count: Int) -> List<List<Int>> {
  if count == 0 { return [List<Int>()] }
  var all = List<List<Int>>()
  for shorter in permutations(count - 1) {
    for at in 0..count {
      var longer = copy shorter
      longer.insert(at, count - 1)
      all.push(longer)
    }
  }

  all
}
