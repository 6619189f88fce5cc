// Chooses everyone's recipient. A first draw is the case in which everyone is a newcomer.
import random
import ./family { Person }
import ./history { Gift }
import ./matching

// What a giver comes into a search with. A recipient is a position in the list of people.
pub type Start =
  | newcomer
  | lost_recipient
  | has(Size)    // This may change, but shouldn't without need.
  | keeps(Size)  // This may not change.

pub type NoDraw =
  // The names of some givers, and of the fewer people that any of them could give to.
  | by_rules(givers: List<Text>, recipients: List<Text>)
  // Naming the recipients who are left would show which ones the buyers have.
  | by_purchases(givers: List<Text>, recipient_count: Size)

pub fn Start.holds(self, recipient: Int) -> Bool {
  self is :has(held) | :keeps(held) and held == recipient
}

// Whether every giver has the recipient that they keep, or else one whom they can give to.
pub fn follows_rules(people: [Person], starts: [Start], chosen: [Int]) -> Bool {
  chosen.size == people.size and starts.size == people.size and every giver, recipient in chosen {
    0 <= recipient < people.size and match starts[giver] {
      :keeps(kept) => recipient == kept
      else => family.can_give(people[giver], people[recipient])
    }
  }
}

// Returns each giver's recipient. Among the ways that the rules allow, it takes those with:
// 1. the fewest new repeats from the newest year in `past`, then from the year before, and so on
// 2. the fewest newcomers who give to newcomers
// 3. the fewest givers whose recipient changes
// and picks one of them at random.
pub fn recipients(
  people: [Person],
  starts: [Start],
  past: [Gift],
  edit rng: random.Rng,
) -> List<Int> {
  require starts.size == people.size
  claim if succeeds { follows_rules(people, starts, result) }

  // It only gives up if every way to hand out the names breaks a rule.
  claim if fails {
    every chosen: List<Int> {
      not (follows_rules(people, starts, chosen) and chosen.all_distinct(recipient => recipient))
    }
  }

  var options = options_for(people, starts)
  if matching.find_shortage(options) is some(shortage) {
    prove every chosen: List<Int> {
      not (follows_rules(people, starts, chosen) and chosen.all_distinct(recipient => recipient))
    } by {
      matching.shortage_rules_out(options, shortage, chosen)
    }

    fail explain(shortage, people, starts)
  }

  last_paired = history.last_paired(past, people)
  for _, year in reverse history.years(past) {
    matching.avoid(edit options, (giver, recipient) => {
      last_paired.get((giver, recipient)) == year and not starts[giver].holds(recipient)
    })
  }

  // Otherwise two who join together would always draw each other, and everyone would know it.
  matching.avoid(edit options, (giver, recipient) => {
    starts[giver] is :newcomer and starts[recipient] is :newcomer
  })

  matching.avoid(edit options, (giver, recipient) => not starts[giver].holds(recipient))
  picked = matching.pick(options, edit rng)
  if not follows_rules(people, starts, picked) { panic("the search broke a rule") }
  picked
}

fn options_for(people: [Person], starts: [Start]) -> List<List<Int>> {
  is_taken = List.filled_by(
    people.size,
    person => starts.any(start => start is :keeps(kept) and kept == person),
  )

  matching.options_where(people.size, (giver, recipient) => {
    if starts[giver] is :keeps(kept) { return recipient == kept }
    not is_taken[recipient] and family.can_give(people[giver], people[recipient])
  })
}

// Blames the rules alone if it can, since that report is more use, and rests on no secret.
fn explain(shortage: matching.Shortage, people: [Person], starts: [Start]) -> NoDraw {
  // A buyer may keep a recipient whom the rules would no longer allow. That's not the obstacle.
  keeps_only_allowed = every giver, start in starts {
    if start is :keeps(kept) { family.can_give(people[giver], people[kept]) } else { true }
  }

  afresh = options_for(people, List.filled(people.size, Start.newcomer))
  if keeps_only_allowed and matching.find_shortage(afresh) is some(found) {
    return :by_rules(names(found.givers, people), names(found.recipients, people))
  }

  :by_purchases(names(shortage.givers, people), shortage.recipients.size)
}

fn names(positions: [Int], people: [Person]) -> List<Text> {
  positions.map(position => people[position].name)
}
