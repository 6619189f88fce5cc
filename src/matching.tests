import ./brute_force

// Each bit of `grid` allows one pair.
fn options_of(count: Size, grid: Int) -> List<List<Int>> {
  options_where(count, (giver, recipient) => has_bit(grid, giver * count + recipient))
}

fn has_bit(grid: Int, at: Int) -> Bool { ((grid >> at) & 1) == 1 }

fn all_matchings(options: [List<Int>]) -> List<List<Int>> {
  brute_force.permutations(options.size)
    .filter(order => every giver in 0..options.size { options[giver].has(order[giver]) })
}

fn check_options(options: [List<Int>], seed: Int) {
  matchings = all_matchings(options)
  if find_shortage(options) is some(shortage) {
    expect matchings.is_empty()
    expect shortage.recipients.size < shortage.givers.size
    expect Set.of(shortage.givers.flat_map(giver => options[giver])) == Set.of(shortage.recipients)
  } else {
    var rng = random.new(seed)
    expect matchings.has(pick(options, edit rng))
  }
}

test "up to three givers get a matching, or a shortage if there's none" {
  for count in 0..=3 {
    for grid in 0..(1 << (count * count)) { check_options(options_of(count, grid), grid) }
  }
}

test "and so do six" (seed: Int) {
  var rng = random.new(seed)
  check_options(options_of(6, rng.below(1 << 36)), seed)
}

test "avoiding some pairs leaves all of the best matchings, and no others" (seed: Int) {
  var rng = random.new(seed)
  var options = options_of(5, rng.below(1 << 25) | rng.below(1 << 25))
  var expected = all_matchings(options)
  if expected.is_empty() { return }

  for _ in 0..3 {
    unwanted = rng.below(1 << 25) | rng.below(1 << 25)
    fewest = expected.map(order => count_in(unwanted, order)).min()
    expected.retain(order => count_in(unwanted, order) == fewest)
    avoid(
      edit options,
      pairs_where(5, (giver, recipient) => has_bit(unwanted, giver * 5 + recipient)),
    )
    expect all_matchings(options) == expected
  }
}

fn count_in(grid: Int, order: [Int]) -> Int {
  var count = 0
  for giver, recipient in order {
    if has_bit(grid, giver * order.size + recipient) { count += 1 }
  }

  count
}

test "a shortage names all who compete for too few recipients, and nobody else" {
  expect find_shortage([[0], [0], [0], [0, 1, 2, 3, 4], []])
    == Shortage { givers: [0, 1, 2, 4], recipients: [0] }
}

test "every matching is about as likely as any other" {
  options: List<List<Int>> = [[0, 1], [0, 1, 2, 3], [1, 2, 3], [1, 2, 3]]
  matchings = all_matchings(options)
  var rng = random.new(1), counts = Map<List<Int>, Int>()
  for _ in 0..200 * matchings.size { counts.increment(pick(options, edit rng)) }

  expect counts.size == matchings.size
  expect counts.all((_, count) => 150 <= count <= 250)
}
