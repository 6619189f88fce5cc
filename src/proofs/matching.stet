// Why `avoid` leaves just the cheapest matchings. Every matching uses each recipient once, so their
// distances cancel out, and its detours add up to what it costs more than `best`.
part of matching

spec fn item(numbers: [Int], at: Int) -> Int { numbers.get(at) else 0 }

// How much more than the recipient's distance it costs to get there by this giver's move.
spec fn detour(best: [Int], distances: [Int], unwanted: Pairs, giver: Int, recipient: Int) -> Int {
  (if unwanted.has(giver, recipient) { 1 } else { 0 })
    - (if unwanted.has(giver, item(best, giver)) { 1 } else { 0 })
    + item(distances, item(best, giver))
    - item(distances, recipient)
}

spec fn uses_each_once(matching: [Int]) -> Bool {
  matching.all_distinct(recipient => recipient)
    and every recipient in matching { 0 <= recipient < matching.size }
}

proof fn distances_cancel(matching: [Int], distances: [Int]) {
  require uses_each_once(matching)
  claim range_list(0, matching.size).sum(giver => item(distances, item(matching, giver)))
    == range_list(0, matching.size).sum(recipient => item(distances, recipient))

  everyone = range_list(0, matching.size)
  pigeonhole_in_range(matching, recipient => recipient, 0, matching.size)
  prove every number in matching + everyone {
    matching.count_of(number) == everyone.count_of(number)
  } by {
    prove everyone[number] == number
  }

  prove is_permutation(matching, everyone)
  permutation_sum(matching, everyone, recipient => item(distances, recipient))
}

// What the detours of the first `count` givers add up to.
spec fn total_detour(
  best: [Int],
  other: [Int],
  distances: [Int],
  unwanted: Pairs,
  count: Int,
) -> Int {
  givers = range_list(0, count)
  givers.count(giver => unwanted.has(giver, item(other, giver)))
    - givers.count(giver => unwanted.has(giver, item(best, giver)))
    + givers.sum(giver => item(distances, item(best, giver)))
    - givers.sum(giver => item(distances, item(other, giver)))
}

proof fn detours_add_up(best: [Int], other: [Int], distances: [Int], unwanted: Pairs, count: Int) {
  require count >= 0
  require every giver in 0..count {
    detour(best, distances, unwanted, giver, item(other, giver)) >= 0
  }

  claim total_detour(best, other, distances, unwanted, count) >= 0
  claim (total_detour(best, other, distances, unwanted, count) == 0) == every giver in 0..count {
    detour(best, distances, unwanted, giver, item(other, giver)) == 0
  }

  if count > 0 {
    last = count - 1
    detours_add_up(best, other, distances, unwanted, last)
    prove total_detour(best, other, distances, unwanted, count)
      == total_detour(best, other, distances, unwanted, last)
        + detour(best, distances, unwanted, last, item(other, last))
  }
}

proof fn detours_decide(best: [Int], other: [Int], distances: [Int], unwanted: Pairs) {
  require best.size == other.size, uses_each_once(best), uses_each_once(other)
  require every giver, recipient in other {
    detour(best, distances, unwanted, giver, recipient) >= 0
  }

  claim count_pairs(other, unwanted) >= count_pairs(best, unwanted)
  claim (count_pairs(other, unwanted) == count_pairs(best, unwanted))
    == every giver, recipient in other { detour(best, distances, unwanted, giver, recipient) == 0 }

  distances_cancel(best, distances)
  distances_cancel(other, distances)
  detours_add_up(best, other, distances, unwanted, other.size)
}
