import ./brute_force

// Each bit of `grid` allows one pair.
fn options_of(count: Size, grid: Int) -> List<List<Int>> {
  options_where(count, (giver, recipient) => has_bit(grid, giver * count + recipient))
}

fn has_bit(grid: Int, at: Int) -> Bool { ((grid >> at) & 1) == 1 }

fn all_matchings(options: [List<Int>]) -> List<List<Int>> {
  brute_force.permutations(options.size)
    .filter(order => every giver in 0..options.size { options[giver].has(order[giver]) })
}

fn check_options(options: [List<Int>], seed: Int) {
  matchings = all_matchings(options)
  if find_shortage(options) is some(shortage) {
    expect matchings.is_empty()
    expect shortage.recipients.size < shortage.givers.size
    expect Set.of(shortage.givers.flat_map(giver => options[giver])) == Set.of(shortage.recipients)
  } else {
    var rng = random.new(seed)
    expect matchings.has(pick(options, edit rng))
  }
}

test "up to three givers get a matching, or a shortage if there's none" {
  for count in 0..=3 {
    for grid in 0..(1 << (count * count)) { check_options(options_of(count, grid), grid) }
  }
}

test "and so do six" (seed: Int) {
  var rng = random.new(seed)
  check_options(options_of(6, rng.below(1 << 36)), seed)
}

test "avoiding some pairs leaves all of the best matchings, and no others" (seed: Int) {
  var rng = random.new(seed)
  var options = options_of(5, rng.below(1 << 25) | rng.below(1 << 25))
  var expected = all_matchings(options)
  if expected.is_empty() { return }

  for _ in 0..3 {
    unwanted = rng.below(1 << 25) | rng.below(1 << 25)
    fewest = expected.map(order => count_in(unwanted, order)).min()
    expected.retain(order => count_in(unwanted, order) == fewest)
    avoid(
      edit options,
      pairs_where(5, (giver, recipient) => has_bit(unwanted, giver * 5 + recipient)),
    )
    expect all_matchings(options) == expected
  }
}

fn count_in(grid: Int, order: [Int]) -> Int {
  var count = 0
  for giver, recipient in order {
    if has_bit(grid, giver * order.size + recipient) { count += 1 }
  }

  count
}

test "a shortage names all who compete for too few recipients, and nobody else" {
  expect find_shortage([[0], [0], [0], [0, 1, 2, 3, 4], []])
    == Shortage { givers: [0, 1, 2, 4], recipients: [0] }
}

test "every matching is about as likely as any other" {
  options: List<List<Int>> = [[0, 1], [0, 1, 2, 3], [1, 2, 3], [1, 2, 3]]
  matchings = all_matchings(options)
  var rng = random.new(1), counts = Map<List<Int>, Int>()
  for _ in 0..200 * matchings.size { counts.increment(pick(options, edit rng)) }

  expect counts.size == matchings.size
  expect counts.all((_, count) => 150 <= count <= 250)
}

// Two options each and a few more, as a long history leaves. The matchings then differ only by long
// circles of givers.
fn sparse_options(count: Int, edit rng: random.Rng) -> List<List<Int>> {
  var options = List.filled(count, List<Int>()), order = List.filled_by(count, at => at)
  for _ in 0..2 {
    rng.shuffle(edit order)
    for giver, recipient in order { options[giver].push_unique(recipient) }
  }

  for _ in 0..rng.below(5) { options[rng.below(count)].push_unique(rng.below(count)) }
  options
}

// As `all_matchings`, for more givers with fewer options.
fn sparse_matchings(options: [List<Int>]) -> List<List<Int>> {
  var begun: List<List<Int>> = [[]]
  for open in options {
    begun =
      begun.flat_map(start => open.filter(next => not start.has(next)).map(next => start + [next]))
  }

  begun
}

test "with few options, a giver gets each about as often as the possible matchings give it" {
  var rng = random.new(each(0..12))
  options = sparse_options(24, edit rng)
  possible = sparse_matchings(options)
  picks = List.filled_by(200, _ => pick(options, edit rng))
  for giver, open in options {
    for recipient in open {
      percent = percent_pairing(picks, giver, recipient)
      expect (percent - percent_pairing(possible, giver, recipient)).abs() <= 20
    }
  }
}

fn percent_pairing(matchings: [List<Int>], giver: Int, recipient: Int) -> Int {
  100 * matchings.count(matching => matching[giver] == recipient) / matchings.size
}
