// Pairs each of n givers with their own one of n recipients. Both are numbered from 0.
//
// `options[giver]` lists the recipients that a giver may have. A matching lists the recipient that
// each giver does have.
part proofs/matching

import graph
import random

// The givers can only give to these recipients, and outnumber them.
pub data Shortage { givers: List<Int>, recipients: List<Int> }

// Some pairs of a giver and a recipient. It has a row for each giver.
pub type Pairs { rows: List<List<Bool>> }

// In a family of forty, each step of `pick` moves a few givers, so this moves each hundreds of
// times.
const steps_per_giver = 100

// The most that a pair can cost in `cheapest`. It's high enough that random costs seldom tie.
const max_cost = 1000

pub spec fn is_matching(options: [List<Int>], matching: [Int]) -> Bool {
  matching.size == options.size
    and matching.all_distinct(recipient => recipient)
    and every giver, recipient in matching { options[giver].has(recipient) }
}

// Whether every option is one of the n recipients.
pub spec fn is_square(options: [List<Int>]) -> Bool {
  every recipients in options {
    every recipient in recipients { 0 <= recipient < options.size }
  }
}

pub spec fn Pairs.has(self, giver: Int, recipient: Int) -> Bool {
  @rows.get(giver) is some(row) and row.get(recipient) == true
}

pub spec fn count_pairs(matching: [Int], pairs: Pairs) -> Int {
  range_list(0, matching.size).count(giver => pairs.has(giver, item(matching, giver)))
}

// Whether the matchings of `narrow` are among those of `wide`, none of which has fewer unwanted
// pairs, and include all that tie with them.
pub spec fn keeps_fewest(wide: [List<Int>], narrow: [List<Int>], unwanted: Pairs) -> Bool {
  every kept: List<Int> {
    if is_matching(narrow, kept) {
      is_matching(wide, kept) and every other: List<Int> {
        extra = count_pairs(other, unwanted) - count_pairs(kept, unwanted)
        if is_matching(wide, other) { extra > 0 or (extra == 0 and is_matching(narrow, other)) }
      }
    }
  }
}

// Whether these are different givers, who outnumber all of their options put together.
pub fn Shortage.is_real(self, options: [List<Int>]) -> Bool {
  @recipients.size < @givers.size
    and (every at, giver in @givers { 0 <= giver < options.size and not @givers[..at].has(giver) })
    and (@givers.all(giver => options[giver].all(wanted => @recipients.has(wanted))))
}

pub proof fn shortage_rules_out(options: [List<Int>], shortage: Shortage, matching: [Int]) {
  require shortage.is_real(options)
  claim not is_matching(options, matching)

  if is_matching(options, matching) {
    given = shortage.givers.map(giver => matching.get(giver) else -1)
    pigeonhole(given, recipient => recipient, shortage.recipients)
  }
}

pub fn options_where(count: Size, is_allowed: pure fn(Int, Int) -> Bool) -> List<List<Int>> {
  claim result.size == count
  claim every giver in 0..count {
    every recipient: Int {
      result[giver].has(recipient) == (0 <= recipient < count and is_allowed(giver, recipient))
    }
  }

  List.filled_by(count, giver => {
    List.filled_by(count, recipient => recipient).filter(recipient => is_allowed(giver, recipient))
  })
}

pub fn pairs_where(count: Size, is_included: pure fn(Int, Int) -> Bool) -> Pairs {
  claim every giver in 0..count {
    every recipient in 0..count {
      result.has(giver, recipient) == is_included(giver, recipient)
    }
  }

  rows = List.filled_by(
    count,
    giver => List.filled_by(count, recipient => is_included(giver, recipient)),
  )
  Pairs { rows }
}

pub fn Pairs.of(count: Size, pairs: [(Int, Int)]) -> Pairs {
  claim every giver in 0..count {
    every recipient in 0..count {
      result.has(giver, recipient) == pairs.has((giver, recipient))
    }
  }

  var rows = List.filled(count, List.filled(count, false))
  for (giver, recipient) in pairs { rows[giver][recipient] = true }

  Pairs { rows }
}

// Returns none if there's a matching. Otherwise it names every giver that some best attempt would
// leave out, so the answer depends only on the options, and shows all of the trouble at once.
pub fn find_shortage(options: [List<Int>]) -> Shortage? {
  claim if result is some(shortage) { shortage.is_real(options) }

  attempt = cheapest(options, (_, _) => 0)
  left_out = List
    .filled_by(options.size, giver => giver)
    .filter(giver => not options[giver].has(attempt[giver]))
  if left_out.is_empty() { return none }

  // Someone who's left out could take another giver's recipient, and leave that giver out instead.
  giver_of = inverse(attempt)
  givers = graph.reachable(left_out, giver => options[giver].map(wanted => giver_of[wanted]))
  var recipients = Set<Int>()
  for giver in givers { recipients.extend(options[giver]) }

  found = Shortage { givers: givers.keys().sorted(), recipients: recipients.keys().sorted() }
  if not found.is_real(options) { panic("the shortage isn't real") }
  found
}

// Removes options, so that the matchings that are left are just those with the fewest unwanted
// pairs. There has to be a matching. A later call chooses only among what an earlier one left, so
// call this first for what matters most.
pub fn avoid(edit options: List<List<Int>>, unwanted: Pairs) {
  proved require is_square(options)
  claim options.size == old options.size and is_square(options)
  claim keeps_fewest(old options, options, unwanted)

  best = cheapest(options, (giver, recipient) => unwanted.cost(giver, recipient))
  check_matching(options, best)

  // Any other matching is `best` with recipients passed around some circles of givers. A circle
  // costs nothing exactly if each of its moves is on a shortest path.
  distances = shortest_distances(options, best, unwanted)
  spec wide = options
  for giver in 0..options.size {
    invariant every done in 0..giver {
      every recipient: Int {
        options[done].has(recipient)
          == (wide[done].has(recipient) and detour(best, distances, unwanted, done, recipient) == 0)
      }
    }

    start = distances[best[giver]] - unwanted.cost(giver, best[giver])
    options[giver].retain(
      recipient => start + unwanted.cost(giver, recipient) == distances[recipient]
    )
  }

  prove every other: List<Int> {
    if is_matching(wide, other) {
      count_pairs(other, unwanted) >= count_pairs(best, unwanted)
        and is_matching(options, other)
          == (count_pairs(other, unwanted) == count_pairs(best, unwanted))
    }
  } by {
    detours_decide(best, other, distances, unwanted)
  }
}

// For each recipient, the least that a chain of moves to them can cost, where a move takes a giver
// from their recipient in `best` to one of their options. It's Bellman-Ford, which ends only if no
// circle of moves saves anything. So nothing that's proved rests on `best` being the cheapest.
fn shortest_distances(options: [List<Int>], best: [Int], unwanted: Pairs) -> List<Int> {
  claim result.size == options.size
  claim every giver, recipients in options {
    every recipient in recipients { detour(best, result, unwanted, giver, recipient) >= 0 }
  }

  var distances = List.filled(options.size, 0)
  loop {
    var is_settled = true
    for giver, recipients in options {
      invariant if is_settled {
        every done in 0..giver {
          every recipient in options[done] {
            detour(best, distances, unwanted, done, recipient) >= 0
          }
        }
      }

      now = unwanted.cost(giver, best[giver])
      for recipient in recipients {
        distance = distances[best[giver]] + unwanted.cost(giver, recipient) - now
        if distance < distances[recipient] {
          distances[recipient] = distance
          is_settled = false
        }
      }
    }

    if is_settled { return distances }
  }
}

fn check_matching(options: [List<Int>], matching: [Int]) {
  claim is_matching(options, matching)

  giver_of = inverse(matching)
  is_valid = matching.size == options.size and every giver, recipient in matching {
    options[giver].has(recipient) and giver_of[recipient] == giver
  }

  if not is_valid { panic("the search didn't find a matching") }
}

fn Pairs.cost(self, giver: Int, recipient: Int) -> Int {
  if @rows[giver][recipient] { 1 } else { 0 }
}

// Returns a random matching. There has to be one.
//
// It keeps passing recipients around random circles of givers. Each such step is as likely as the
// one that undoes it, so every matching tends to the same chance. But the steps hardly ever find a
// long circle, so it starts from the matching that's cheapest at random costs, which can be any.
pub fn pick(options: [List<Int>], edit rng: random.Rng) -> List<Int> {
  claim is_matching(options, result)

  var matching = cheapest(options, (_, _) => rng.below(max_cost + 1))
  var giver_of = inverse(matching)
  for _ in 0..steps_per_giver * options.size {
    for (giver, recipient) in random_circle(options, giver_of, edit rng) {
      matching[giver] = recipient
      giver_of[recipient] = giver
    }
  }

  check_matching(options, matching)
  matching
}

// Each giver asks for a random recipient, whose present giver asks next, until the turn comes back
// to someone. Returns the givers on that circle, each with the recipient that they asked for.
fn random_circle(options: [List<Int>], giver_of: [Int], edit rng: random.Rng) -> List<(Int, Int)> {
  var asked = List<(Int, Int)>(), giver = rng.below(options.size)
  loop {
    if asked.find_where(request => request.0 == giver) is some(start) {
      return asked.split_off(start)
    }

    recipient = rng.choice(options[giver]) else panic("in a matching, every giver has an option")
    asked.push((giver, recipient))
    giver = giver_of[recipient]
  }
}

// Gives everyone their own recipient, with as few pairs from outside the options as possible, and
// then at the least cost. A pair costs from 0 to `max_cost`.
fn cheapest(options: [List<Int>], cost: fn(Int, Int) -> Int) -> List<Int> {
  count = options.size
  var costs = List.filled(count * count, u32(count * max_cost + 1))
  for giver, recipients in options {
    for recipient in recipients {
      costs[giver * count + recipient] = u32(cost(giver, recipient))
    }
  }

  graph.min_cost_assignment(count, count, costs)
    .map(column => Int(column else panic("in a square, every row gets a column")))
}

fn inverse(matching: [Int]) -> List<Int> {
  var giver_of = List.filled(matching.size, 0)
  for giver, recipient in matching { giver_of[recipient] = giver }
  giver_of
}
