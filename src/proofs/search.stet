// Why narrowing the options for one concern after another leaves only the best draws.
part of search

spec fn are_all_in_order(concerns: [Concern], past: [Gift]) -> Bool {
  concerns.has(:newcomers)
    and concerns.has(:change)
    and (every gift in past { concerns.has(:repeat(gift.year)) })
    and every later in 0..concerns.size {
      every earlier in 0..later { concerns[earlier].rank() > concerns[later].rank() }
    }
}

spec fn ties_so_far(problem: Problem, concerns: [Concern], done: Int, a: [Int], b: [Int]) -> Bool {
  every at, concern in concerns {
    if at < done { problem.count(concern, a) == problem.count(concern, b) }
  }
}

spec fn leads_so_far(problem: Problem, concerns: [Concern], done: Int, a: [Int], b: [Int]) -> Bool {
  every at, concern in concerns {
    if at < done and ties_so_far(problem, concerns, at, a, b) {
      problem.count(concern, a) <= problem.count(concern, b)
    }
  }
}

// Whether, by the first `done` concerns, the matchings that are left are the best, and all of them.
spec fn has_best_so_far(
  problem: Problem,
  options: [List<Int>],
  concerns: [Concern],
  done: Int,
) -> Bool {
  opaque
  every kept: List<Int> {
    every other: List<Int> {
      if matching.is_matching(options, kept) and problem.allows(other) {
        leads_so_far(problem, concerns, done, kept, other)
          and if ties_so_far(problem, concerns, done, kept, other) {
            matching.is_matching(options, other)
          }
      }
    }
  }
}

proof fn starts_with_every_way(problem: Problem, options: [List<Int>], concerns: [Concern]) {
  require options.size == problem.people.size, problem.starts.size == problem.people.size
  require every giver, open in options {
    every recipient: Int {
      open.has(recipient) == is_open(problem.people, problem.starts, giver, recipient)
    }
  }

  claim has_best_so_far(problem, options, concerns, 0)

  prove every other: List<Int> {
    if problem.allows(other) { matching.is_matching(options, other) }
  }
}

spec fn lists_pairs(unwanted: matching.Pairs, problem: Problem, concern: Concern) -> Bool {
  every giver in 0..problem.people.size {
    every recipient in 0..problem.people.size {
      unwanted.has(giver, recipient) == problem.raises(concern, giver, recipient)
    }
  }
}

proof fn counts_agree(problem: Problem, concern: Concern, unwanted: matching.Pairs, chosen: [Int]) {
  require lists_pairs(unwanted, problem, concern), chosen.size == problem.people.size
  require every recipient in chosen { 0 <= recipient < chosen.size }
  claim matching.count_pairs(chosen, unwanted) == problem.count(concern, chosen)
}

proof fn settles_next(
  problem: Problem,
  wide: [List<Int>],
  narrow: [List<Int>],
  concerns: [Concern],
  done: Int,
  unwanted: matching.Pairs,
) {
  require 0 <= done < concerns.size, wide.size == problem.people.size, matching.is_square(wide)
  require has_best_so_far(problem, wide, concerns, done)
  require lists_pairs(unwanted, problem, concerns[done]),
    matching.keeps_fewest(wide, narrow, unwanted)
  claim has_best_so_far(problem, narrow, concerns, done + 1)

  prove every chosen: List<Int> {
    if matching.is_matching(wide, chosen) {
      matching.count_pairs(chosen, unwanted) == problem.count(concerns[done], chosen)
    }
  } by {
    counts_agree(problem, concerns[done], unwanted, chosen)
  }
}

proof fn ends_with_the_best(
  problem: Problem,
  options: [List<Int>],
  concerns: [Concern],
  picked: List<Int>,
) {
  require are_all_in_order(concerns, problem.past),
    has_best_so_far(problem, options, concerns, concerns.size)
  require matching.is_matching(options, picked), problem.allows(picked), picked.size <= 1 << 48
  claim problem.is_best(picked)

  prove every other: List<Int> {
    every concern: Concern {
      if problem.allows(other) and problem.ties_above(concern, picked, other) {
        problem.count(concern, picked) <= problem.count(concern, other)
      }
    }
  } by {
    prove leads_so_far(problem, concerns, concerns.size, picked, other)
    if concerns.find_where(each => each == concern) is some(at) {
      prove ties_so_far(problem, concerns, at, picked, other)
    } else {
      // It's a year with no gifts.
      prove problem.count(concern, picked) == 0
    }
  }
}
