// Pairs each of n givers with their own one of n recipients. Both are numbered from 0.
//
// `options[giver]` lists the recipients that a giver may have. A matching lists the recipient that
// each giver does have.
import graph
import random

// The givers can only give to these recipients, and outnumber them.
pub data Shortage { givers: List<Int>, recipients: List<Int> }

// In a family of forty, each step of `pick` moves a few givers, so this moves each hundreds of
// times.
const steps_per_giver = 100

pub spec fn is_matching(options: [List<Int>], matching: [Int]) -> Bool {
  matching.size == options.size
    and matching.all_distinct(recipient => recipient)
    and every giver, recipient in matching { options[giver].has(recipient) }
}

// Whether these are different givers, who outnumber all of their options put together.
pub fn Shortage.is_real(self, options: [List<Int>]) -> Bool {
  @recipients.size < @givers.size
    and (every at, giver in @givers { 0 <= giver < options.size and not @givers[..at].has(giver) })
    and (@givers.all(giver => options[giver].all(wanted => @recipients.has(wanted))))
}

pub proof fn shortage_rules_out(options: [List<Int>], shortage: Shortage, matching: [Int]) {
  require shortage.is_real(options)
  claim not is_matching(options, matching)

  if is_matching(options, matching) {
    given = shortage.givers.map(giver => matching.get(giver) else -1)
    pigeonhole(given, recipient => recipient, shortage.recipients)
  }
}

pub fn options_where(count: Size, is_allowed: pure fn(Int, Int) -> Bool) -> List<List<Int>> {
  claim result.size == count
  claim every giver in 0..count {
    every recipient: Int {
      result[giver].has(recipient) == (0 <= recipient < count and is_allowed(giver, recipient))
    }
  }

  List.filled_by(count, giver => {
    List.filled_by(count, recipient => recipient).filter(recipient => is_allowed(giver, recipient))
  })
}

// Returns none if there's a matching. Otherwise it names every giver that some best attempt would
// leave out, so the answer depends only on the options, and shows all of the trouble at once.
pub fn find_shortage(options: [List<Int>]) -> Shortage? {
  claim if result is some(shortage) { shortage.is_real(options) }

  attempt = cheapest(options, (_, _) => false)
  left_out = List
    .filled_by(options.size, giver => giver)
    .filter(giver => not options[giver].has(attempt[giver]))
  if left_out.is_empty() { return none }

  // Someone who's left out could take another giver's recipient, and leave that giver out instead.
  giver_of = inverse(attempt)
  givers = graph.reachable(left_out, giver => options[giver].map(wanted => giver_of[wanted]))
  var recipients = Set<Int>()
  for giver in givers { recipients.extend(options[giver]) }

  found = Shortage { givers: givers.keys().sorted(), recipients: recipients.keys().sorted() }
  if not found.is_real(options) { panic("the shortage isn't real") }
  found
}

// Removes options, so that the matchings that are left are just those with the fewest unwanted
// pairs. There has to be a matching. A later call chooses only among what an earlier one left, so
// call this first for what matters most.
pub fn avoid(edit options: List<List<Int>>, is_unwanted: fn(Int, Int) -> Bool) {
  best = cheapest(options, is_unwanted)
  extra_costs = List.filled_by(options.size, giver => {
    now = cost(is_unwanted(giver, best[giver]))
    options[giver].map(recipient => cost(is_unwanted(giver, recipient)) - now)
  })

  // Any other matching is `best` with recipients passed around some circles of givers. These are
  // shortest distances along such moves, by Bellman-Ford, which ends because no circle saves
  // anything. A circle costs nothing exactly if each of its moves is on a shortest path.
  var distances = List.filled(options.size, 0), is_settled = false
  while not is_settled {
    is_settled = true
    for giver, recipients in options {
      for at, recipient in recipients {
        distance = distances[best[giver]] + extra_costs[giver][at]
        if distance < distances[recipient] {
          distances[recipient] = distance
          is_settled = false
        }
      }
    }
  }

  for giver in 0..options.size {
    var kept = List<Int>()
    for at, recipient in options[giver] {
      distance = distances[best[giver]] + extra_costs[giver][at]
      if distance == distances[recipient] { kept.push(recipient) }
    }

    options[giver] = kept
  }
}

fn cost(is_unwanted: Bool) -> Int {
  if is_unwanted { 1 } else { 0 }
}

// Returns a random matching. There has to be one.
//
// It starts from any matching and keeps passing recipients around random circles of givers. Each
// such step is as likely as the one that undoes it, so every matching tends to the same chance.
pub fn pick(options: [List<Int>], edit rng: random.Rng) -> List<Int> {
  var matching = cheapest(options, (_, _) => false)
  var giver_of = inverse(matching)
  for _ in 0..steps_per_giver * options.size {
    for (giver, recipient) in random_circle(options, giver_of, edit rng) {
      matching[giver] = recipient
      giver_of[recipient] = giver
    }
  }

  matching
}

// Each giver asks for a random recipient, whose present giver asks next, until the turn comes back
// to someone. Returns the givers on that circle, each with the recipient that they asked for.
fn random_circle(options: [List<Int>], giver_of: [Int], edit rng: random.Rng) -> List<(Int, Int)> {
  var asked = List<(Int, Int)>(), giver = rng.below(options.size)
  loop {
    if asked.find_where(request => request.0 == giver) is some(start) {
      return asked.split_off(start)
    }

    recipient = rng.choice(options[giver]) else panic("in a matching, every giver has an option")
    asked.push((giver, recipient))
    giver = giver_of[recipient]
  }
}

// Gives everyone their own recipient, with as few pairs from outside the options as possible, and
// then as few unwanted ones.
fn cheapest(options: [List<Int>], is_unwanted: fn(Int, Int) -> Bool) -> List<Int> {
  count = options.size
  var costs = List.filled(count * count, u32(count + 1))
  for giver, recipients in options {
    for recipient in recipients {
      costs[giver * count + recipient] = u32(cost(is_unwanted(giver, recipient)))
    }
  }

  graph.min_cost_assignment(count, count, costs)
    .map(column => Int(column else panic("in a square, every row gets a column")))
}

fn inverse(matching: [Int]) -> List<Int> {
  var giver_of = List.filled(matching.size, 0)
  for giver, recipient in matching { giver_of[recipient] = giver }
  giver_of
}
