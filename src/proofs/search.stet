// Why narrowing the options for one concern after another leaves only the best draws.
part of search

spec fn are_all_in_order(concerns: [Concern], past: [Gift]) -> Bool {
  concerns.has(:newcomers)
    and concerns.has(:change)
    and (every gift in past { concerns.has(:repeat(gift.year)) })
    and every later in 0..concerns.size {
      every earlier in 0..later { concerns[earlier].rank() > concerns[later].rank() }
    }
}

spec fn ties_so_far(problem: Problem, concerns: [Concern], done: Int, a: [Int], b: [Int]) -> Bool {
  every at, concern in concerns {
    if at < done { problem.count(concern, a) == problem.count(concern, b) }
  }
}

spec fn leads_so_far(problem: Problem, concerns: [Concern], done: Int, a: [Int], b: [Int]) -> Bool {
  every at, concern in concerns {
    if at < done and ties_so_far(problem, concerns, at, a, b) {
      problem.count(concern, a) <= problem.count(concern, b)
    }
  }
}

// Whether, by the first `done` concerns, the matchings that are left are the best, and all of them.
spec fn has_best_so_far(
  problem: Problem,
  options: [List<Int>],
  concerns: [Concern],
  done: Int,
) -> Bool {
  opaque
  every kept: List<Int> {
    every other: List<Int> {
      if matching.is_matching(options, kept) and problem.allows(other) {
        leads_so_far(problem, concerns, done, kept, other)
          and if ties_so_far(problem, concerns, done, kept, other) {
            matching.is_matching(options, other)
          }
      }
    }
  }
}

proof fn starts_with_every_way(problem: Problem, options: [List<Int>], concerns: [Concern]) {
  require options.size == problem.people.size, problem.starts.size == problem.people.size
  require every giver, open in options {
    every recipient: Int {
      open.has(recipient) == is_open(problem.people, problem.starts, giver, recipient)
    }
  }

  claim has_best_so_far(problem, options, concerns, 0)
}

spec fn lists_pairs(unwanted: matching.Pairs, problem: Problem, concern: Concern) -> Bool {
  every giver in 0..problem.people.size {
    every recipient in 0..problem.people.size {
      unwanted.has(giver, recipient) == problem.raises(concern, giver, recipient)
    }
  }
}

proof fn counts_agree(problem: Problem, concern: Concern, unwanted: matching.Pairs, chosen: [Int]) {
  require lists_pairs(unwanted, problem, concern), chosen.size == problem.people.size
  require every recipient in chosen { 0 <= recipient < chosen.size }
  claim matching.count_pairs(chosen, unwanted) == problem.count(concern, chosen)
}

proof fn settles_next(
  problem: Problem,
  wide: [List<Int>],
  narrow: [List<Int>],
  concerns: [Concern],
  done: Int,
  unwanted: matching.Pairs,
) {
  require 0 <= done < concerns.size, wide.size == problem.people.size, matching.is_square(wide)
  require has_best_so_far(problem, wide, concerns, done)
  require lists_pairs(unwanted, problem, concerns[done]),
    matching.keeps_fewest(wide, narrow, unwanted)
  claim has_best_so_far(problem, narrow, concerns, done + 1)

  prove every chosen: List<Int> {
    if matching.is_matching(wide, chosen) {
      matching.count_pairs(chosen, unwanted) == problem.count(concerns[done], chosen)
    }
  } by {
    counts_agree(problem, concerns[done], unwanted, chosen)
  }
}

proof fn ends_with_the_best(
  problem: Problem,
  options: [List<Int>],
  concerns: [Concern],
  picked: List<Int>,
) {
  require are_all_in_order(concerns, problem.past),
    has_best_so_far(problem, options, concerns, concerns.size)
  require matching.is_matching(options, picked), problem.allows(picked), picked.size <= 1 << 48
  claim problem.is_best(picked)

  prove every other: List<Int> {
    every concern: Concern {
      if problem.allows(other) and problem.ties_above(concern, picked, other) {
        problem.count(concern, picked) <= problem.count(concern, other)
      }
    }
  } by {
    prove leads_so_far(problem, concerns, concerns.size, picked, other)
    if concerns.find_where(each => each == concern) is some(at) {
      // The concerns before it in the list are the weightier ones.
      prove ties_so_far(problem, concerns, at, picked, other)
    } else {
      // It's a year with no gifts.
      prove problem.count(concern, picked) == 0
    }
  }
}

// If everyone may keep the recipient that they have, the best way is for them all to do so.
pub proof fn best_moves_nobody(problem: Problem, held: List<Int>, best: List<Int>) {
  require problem.allows(held), problem.is_best(best), problem.starts.size == held.size
  require every giver, recipient in held { problem.starts[giver].holds(recipient) }
  claim best == held

  prove every concern: Concern { problem.count(concern, held) == 0 } by {
    count_range(
      range_list(0, held.size),
      giver => problem.raises(concern, giver, held.get(giver) else 0),
    )
  }

  raises_nothing(problem, held, best, 0)
  prove problem.count(:change, best) == 0
}

// If some way raises no concern, nor does the best. This works down from the newest possible year.
proof fn raises_nothing(problem: Problem, flawless: List<Int>, best: List<Int>, rank: Int) {
  require problem.allows(flawless), problem.is_best(best)
  require every concern: Concern { problem.count(concern, flawless) == 0 }
  claim every concern: Concern {
    if concern.rank() >= rank { problem.count(concern, best) == 0 }
  }

  decreases 10000 - rank

  if rank < 10000 { raises_nothing(problem, flawless, best, rank + 1) }
}

proof fn counts_repeats(problem: Problem, chosen: [Int], newest: Year?, year: Year) {
  require problem.starts.size == chosen.size, problem.starts.all(start => start is :newcomer)
  require history.is_newest_repeat(newest, problem.past, problem.people, chosen)
  claim if newest == year { problem.count(:repeat(year), chosen) > 0 }
  claim if not (newest is some(limit) and limit >= year) {
    problem.count(:repeat(year), chosen) == 0
  }

  everyone = range_list(0, chosen.size)
  count_range(everyone, giver => problem.raises(:repeat(year), giver, chosen.get(giver) else 0))
  prove every giver, recipient in chosen {
    everyone[giver] == giver
      and (chosen.get(giver) else 0) == recipient
      and problem.raises(:repeat(year), giver, recipient)
        == history.was_last_paired(problem.past, problem.people, giver, recipient, year)
  }

  if everyone.find_where(giver => problem.raises(:repeat(year), giver, chosen.get(giver) else 0))
      is some(giver) {
    prove history.was_last_paired(problem.past, problem.people, giver, chosen[giver], year)
  }
}

// If the best draw repeats a pairing from `year`, any other repeats one that's at least as new.
proof fn relaxes_no_further(
  problem: Problem,
  best: List<Int>,
  other: List<Int>,
  year: Year,
  for_other: Year?,
) {
  require problem.starts.size == problem.people.size <= 1 << 48,
    problem.starts.all(start => start is :newcomer)
  require problem.is_best(best), history.is_newest_repeat(year, problem.past, problem.people, best)
  require problem.allows(other),
    history.is_newest_repeat(for_other, problem.past, problem.people, other)
  claim for_other is some(newest) and newest >= year

  if not (for_other is some(newest) and newest >= year) {
    prove every weightier: Concern {
      if weightier.rank() > year {
        problem.count(weightier, best) == problem.count(weightier, other)
      }
    } by {
      if weightier is :repeat(later) {
        counts_repeats(problem, best, year, later)
        counts_repeats(problem, other, for_other, later)
      }
    }

    // They tie on every later year, so the best draw can't have more repeats from this one.
    prove problem.count(:repeat(year), best) <= problem.count(:repeat(year), other)
    counts_repeats(problem, best, year, year)
    counts_repeats(problem, other, for_other, year)
  }
}

// A shortage that's real is so for every pair that's open.
proof fn shortage_covers(found: matching.Shortage, people: [Person], starts: [Start]) {
  require starts.size == people.size
  require found.is_real(options_for(people, starts))
  claim every giver in 0..people.size {
    every recipient in 0..people.size {
      if found.givers.has(giver) and is_open(people, starts, giver, recipient) {
        found.recipients.has(recipient)
      }
    }
  }
}
