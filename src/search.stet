// Chooses everyone's recipient. A first draw is the case in which everyone is a newcomer.
part proofs/search

import random
import ./family { Person }
import ./history { Gift, Year }
import ./matching

// What a giver comes into a search with. A recipient is a position in the list of people.
pub type Start =
  | newcomer
  | lost_recipient
  | has(Size)    // This may change, but shouldn't without need.
  | keeps(Size)  // This may not change.

// A kind of pairing that the search has as few of as it can.
pub type Concern =
  | repeat(Year)  // It was last made in that year, and the giver doesn't have it already.
  | newcomers     // Otherwise two who join together would always draw each other, and know it.
  | change        // The giver doesn't have it already.

// What a search is given.
pub spec data Problem { people: List<Person>, starts: List<Start>, past: List<Gift> }

pub type NoDraw =
  // The names of some givers, and of the fewer people that any of them could give to.
  | by_rules(givers: List<Text>, recipients: List<Text>)
  // Naming the recipients who are left would show which ones the buyers have.
  | by_purchases(givers: List<Text>, recipient_count: Size)

// Whether the givers that it names outnumber all whom any of them could be given, and its list or
// count of those recipients leaves nobody out, even one whom only a purchase allows.
pub spec fn NoDraw.is_true(self, people: [Person], starts: [Start]) -> Bool {
  match self {
    :by_rules(givers, reached) => is_group(givers, people)
      and reached.size < givers.size
      and every giver in people {
        every recipient in people {
          if givers.has(giver.name) and family.can_give(giver, recipient) {
            reached.has(recipient.name)
          }
        }
      }
      and every giver, person in people {
        every recipient, other in people {
          if givers.has(person.name) and is_open(people, starts, giver, recipient) {
            reached.has(other.name)
          }
        }
      }
    :by_purchases(givers, count) => is_group(givers, people)
      and count < givers.size
      and any reached: List<Int> {
        reached.size == count and can_only_reach(givers, reached, people, starts)
      }
  }
}

spec fn is_group(names: [Text], people: [Person]) -> Bool {
  names.all_distinct(name => name) and every name in names {
    any person in people { person.name == name }
  }
}

spec fn can_only_reach(givers: [Text], reached: [Int], people: [Person], starts: [Start]) -> Bool {
  every giver in 0..people.size {
    every recipient in 0..people.size {
      if givers.has(people[giver].name) and is_open(people, starts, giver, recipient) {
        reached.has(recipient)
      }
    }
  }
}

// A buyer can only have the recipient that they keep, and nobody else can have that one.
spec fn is_open(people: [Person], starts: [Start], giver: Int, recipient: Int) -> Bool {
  if not (0 <= giver < people.size and 0 <= recipient < people.size) { return false }
  if starts.get(giver) is some(:keeps(kept)) { return recipient == kept }
  family.can_give(people[giver], people[recipient])
    and every start in starts { not (start is :keeps(kept) and kept == recipient) }
}

pub fn Start.holds(self, recipient: Int) -> Bool {
  self is :has(held) | :keeps(held) and held == recipient
}

// Whether every giver has the recipient that they keep, or else one whom they can give to.
pub fn follows_rules(people: [Person], starts: [Start], chosen: [Int]) -> Bool {
  chosen.size == people.size and starts.size == people.size and every giver, recipient in chosen {
    0 <= recipient < people.size and match starts[giver] {
      :keeps(kept) => recipient == kept
      else => family.can_give(people[giver], people[recipient])
    }
  }
}

// A concern outweighs all those of a lower rank, put together.
spec fn Concern.rank(self) -> Int {
  match self {
    :repeat(year) => year
    :newcomers => 1
    :change => 0
  }
}

spec fn Problem.raises(self, concern: Concern, giver: Int, recipient: Int) -> Bool {
  start = @starts.get(giver) else return false
  is_held = start is :has(held) | :keeps(held) and held == recipient
  match concern {
    :repeat(year) => not is_held and history.was_last_paired(@past, @people, giver, recipient, year)
    :newcomers => start is :newcomer and @starts.get(recipient) is some(:newcomer)
    :change => not is_held
  }
}

spec fn Problem.count(self, concern: Concern, chosen: [Int]) -> Int {
  range_list(0, chosen.size).count(giver => @raises(concern, giver, chosen.get(giver) else 0))
}

// Whether this way to hand out the names keeps the rules that are never relaxed.
pub spec fn Problem.allows(self, chosen: [Int]) -> Bool {
  chosen.size == @people.size
    and chosen.all_distinct(recipient => recipient)
    and every giver, recipient in chosen {
      0 <= recipient < @people.size and match @starts.get(giver) {
        some(:keeps(kept)) => recipient == kept
        else => family.can_give(@people[giver], @people[recipient])
      }
    }
}

// Whether no other way that's allowed does better on the weightiest concern in which they differ.
pub spec fn Problem.is_best(self, chosen: [Int]) -> Bool {
  @allows(chosen) and every other: List<Int> {
    every concern: Concern {
      if @allows(other) and @ties_above(concern, chosen, other) {
        @count(concern, chosen) <= @count(concern, other)
      }
    }
  }
}

spec fn Problem.ties_above(self, concern: Concern, a: [Int], b: [Int]) -> Bool {
  every weightier: Concern {
    if weightier.rank() > concern.rank() { @count(weightier, a) == @count(weightier, b) }
  }
}

// Addresses and wishes have no bearing on which ways are the best.
pub proof fn best_ignores_details(a: Problem, b: Problem, chosen: [Int]) {
  require a.starts == b.starts, a.past == b.past, a.people.size == b.people.size
  require every at, person in a.people { family.differ_only_in_details(person, b.people[at]) }
  claim a.is_best(chosen) == b.is_best(chosen)

  prove every other: List<Int> { a.allows(other) == b.allows(other) }
  prove every concern: Concern {
    every giver: Int {
      every recipient: Int {
        a.raises(concern, giver, recipient) == b.raises(concern, giver, recipient)
      }
    }
  }

  prove every other: List<Int> {
    every concern: Concern { a.count(concern, other) == b.count(concern, other) }
  }
}

// Returns each giver's recipient. Among the ways that the rules allow, it takes those with:
// 1. the fewest new repeats from the newest year in `past`, then from the year before, and so on
// 2. the fewest newcomers who give to newcomers
// 3. the fewest givers whose recipient changes
// and picks one of them at random.
pub fn recipients(
  people: [Person],
  starts: [Start],
  past: [Gift],
  edit rng: random.Rng,
) -> List<Int> {
  require starts.size == people.size
  proved require family.has_distinct_names(people)
  claim if succeeds { follows_rules(people, starts, result) }
  claim if succeeds { Problem { people, starts, past }.is_best(result) }

  // It only gives up if every way to hand out the names breaks a rule.
  claim if fails {
    every chosen: List<Int> {
      not (follows_rules(people, starts, chosen) and chosen.all_distinct(recipient => recipient))
    }
  }

  // And then the givers that it names have too few possible recipients among them.
  claim if fails no_draw { no_draw.is_true(people, starts) }

  var options = options_for(people, starts)
  if matching.find_shortage(options) is some(shortage) {
    prove every chosen: List<Int> {
      not (follows_rules(people, starts, chosen) and chosen.all_distinct(recipient => recipient))
    } by {
      matching.shortage_rules_out(options, shortage, chosen)
    }

    fail explain(shortage, people, starts)
  }

  last_paired = history.last_paired(past, people)
  concerns = concerns_for(past)
  spec problem = Problem { people, starts, past }
  proof starts_with_every_way(problem, options, concerns)
  for done, concern in concerns {
    invariant options.size == people.size and matching.is_square(options)
    invariant has_best_so_far(problem, options, concerns, done)

    unwanted = pairs_raising(concern, starts, last_paired)
    spec wide = options
    matching.avoid(edit options, unwanted)
    proof settles_next(problem, wide, options, concerns, done, unwanted)
  }

  picked = matching.pick(options, edit rng)
  if not follows_rules(people, starts, picked) { panic("the search broke a rule") }
  proof ends_with_the_best(problem, options, concerns, picked)
  picked
}

// How far the history has to be relaxed is the same for all of the best first draws.
pub proof fn best_draws_relax_alike(
  problem: Problem,
  a: List<Int>,
  b: List<Int>,
  for_a: Year?,
  for_b: Year?,
) {
  require problem.starts.size == problem.people.size <= 1 << 48,
    problem.starts.all(start => start is :newcomer)
  require problem.is_best(a), history.is_newest_repeat(for_a, problem.past, problem.people, a)
  require problem.is_best(b), history.is_newest_repeat(for_b, problem.past, problem.people, b)
  claim for_a == for_b

  if for_a is some(year) { relaxes_no_further(problem, a, b, year, for_b) }
  if for_b is some(year) { relaxes_no_further(problem, b, a, year, for_a) }
}

// The weightiest comes first.
fn concerns_for(past: [Gift]) -> List<Concern> {
  claim are_all_in_order(result, past)

  history.years(past).reversed().map(year => Concern.repeat(year)) + [Concern.newcomers, :change]
}

fn pairs_raising(
  concern: Concern,
  starts: [Start],
  last_paired: Map<(Int, Int), Year>,
) -> matching.Pairs {
  claim every giver in 0..starts.size {
    every recipient in 0..starts.size {
      result.has(giver, recipient) == match concern {
        :repeat(year) =>
          last_paired.get((giver, recipient)) == year and not starts[giver].holds(recipient)
        :newcomers => starts[giver] is :newcomer and starts[recipient] is :newcomer
        :change => not starts[giver].holds(recipient)
      }
    }
  }

  match concern {
    :repeat(year) => matching.Pairs.of(starts.size, last_paired.keys().filter(pair => {
      last_paired.get(pair) == year and not starts[pair.0].holds(pair.1)
    }))
    :newcomers => matching.pairs_where(starts.size, (giver, recipient) => {
      starts[giver] is :newcomer and starts[recipient] is :newcomer
    })
    :change =>
      matching.pairs_where(starts.size, (giver, recipient) => not starts[giver].holds(recipient))
  }
}

fn options_for(people: [Person], starts: [Start]) -> List<List<Int>> {
  require starts.size == people.size
  claim result.size == people.size
  claim every giver, options in result {
    every recipient: Int {
      options.has(recipient) == is_open(people, starts, giver, recipient)
    }
  }

  is_taken = List.filled_by(
    people.size,
    person => starts.any(start => start is :keeps(kept) and kept == person),
  )

  matching.options_where(people.size, (giver, recipient) => {
    if starts[giver] is :keeps(kept) { return recipient == kept }
    not is_taken[recipient] and family.can_give(people[giver], people[recipient])
  })
}

// Blames the rules alone if it can, since that report is more use, and rests on no secret.
fn explain(shortage: matching.Shortage, people: [Person], starts: [Start]) -> NoDraw {
  require starts.size == people.size
  proved require family.has_distinct_names(people), shortage.is_real(options_for(people, starts))
  claim result.is_true(people, starts)

  // A buyer may keep a recipient whom the rules would no longer allow, and so relieve a shortage.
  afresh = options_for(people, List.filled(people.size, Start.newcomer))
  if matching.find_shortage(afresh) is some(found) and found.is_real(options_for(people, starts)) {
    proof shortage_covers(found, people, List.filled(people.size, Start.newcomer))
    proof shortage_covers(found, people, starts)
    return :by_rules(names(found.givers, people), names(found.recipients, people))
  }

  prove can_only_reach(names(shortage.givers, people), shortage.recipients, people, starts)
  :by_purchases(names(shortage.givers, people), shortage.recipients.size)
}

fn names(positions: [Int], people: [Person]) -> List<Text> {
  proved require family.has_distinct_names(people)
  claim result.size == positions.size
  claim every at, person in people { result.has(person.name) == positions.has(at) }
  claim if positions.all_distinct(at => at) { is_group(result, people) }

  positions.map(position => people[position].name)
}
