// Proves that the reports give away no pairing. Nothing calls these functions. Each takes one step
// of a season in two worlds, which differ only in how the draw fell, and finds that they still look
// alike to the organizer.
part of reports

// The summary is the same whoever gives to whom.
pub proof fn summary_ignores_pairings(a: Draw, b: Draw) {
  require a.year == b.year, a.edition == b.edition, a.people == b.people
  require a.earlier_years == b.earlier_years, a.newest_repeat == b.newest_repeat
  require a.has_bought == b.has_bought

  claim summary(a) == summary(b)
}

// So is what `details` says, and whether it's refused.
pub proof fn details_ignore_pairings(a: Draw, b: Draw, name: Text) {
  require a.looks_like(b)

  claim details_of(a, name) == details_of(b, name)
}

// Nor does `details` say who is kept apart.
pub proof fn details_ignore_quarrels(a: Draw, b: Draw, name: Text) {
  require a.year == b.year, a.edition == b.edition, a.currency == b.currency
  require family.differ_only_in_quarrels(a.people, b.people)

  claim details_of(a, name) == details_of(b, name)
}

// So is what's said when `draw` or `mend` has nothing to do, and whether a mend has.
pub proof fn running_again_ignores_pairings(
  a: Draw,
  b: Draw,
  people: [Person],
  unmatched: Unmatched,
) {
  require a.looks_like(b)

  claim already_drawn(a, unmatched) == already_drawn(b, unmatched)
  claim nothing_to_mend(a, unmatched) == nothing_to_mend(b, unmatched)
  claim a.needs_mending(people) == b.needs_mending(people)
}

// Whatever the luck, a draw is refused in the same words, or is made and reported in the same
// words.
pub fn draw_ignores_pairings(
  year: Year,
  currency: Text?,
  people: [Person],
  past: [Gift],
  unmatched: Unmatched,
  edit luck: random.Rng,
  edit other_luck: random.Rng,
) -> ProofOnly<Bool> fails nothing {
  proved require family.is_unambiguous(people)
  claim result

  a = draws.draw(year, currency, people, past, edit luck) catch problem {
    _ = draws.draw(year, currency, people, past, edit other_luck) catch other_problem {
      return proof_only(problem == other_problem)
    }

    return proof_only(false)
  }

  b = draws.draw(year, currency, people, past, edit other_luck) catch _ { return proof_only(false) }
  proof draws.first_editions_look_alike(a, b, past)
  is_told_the_same = drawn(a, past, unmatched) == drawn(b, past, unmatched)
  proof_only(is_told_the_same and a.looks_like(b))
}

// The same goes for a purchase.
pub fn purchase_ignores_pairings(
  a: Draw,
  b: Draw,
  names: [Text],
  has_bought: Bool,
) -> ProofOnly<Bool> fails nothing {
  proved require a.looks_like(b)
  claim result

  next_a = a.with_purchases(names, has_bought) catch unmatched {
    _ = b.with_purchases(names, has_bought) catch other_unmatched {
      return proof_only(unmatched == other_unmatched)
    }

    return proof_only(false)
  }

  next_b = b.with_purchases(names, has_bought) catch _ { return proof_only(false) }
  is_told_the_same = buyers(next_a) == buyers(next_b)
  proof_only(is_told_the_same and next_a.looks_like(next_b))
}

// A mend that's made is reported in the same words. This leaves out one that's refused, since that
// does depend on whom the buyers have (NOTES.md).
pub fn mend_ignores_pairings(
  a: Draw,
  b: Draw,
  roster: Roster,
  past: [Gift],
  edit luck: random.Rng,
  edit other_luck: random.Rng,
) -> ProofOnly<Bool> {
  proved require a.looks_like(b), family.is_unambiguous(roster.people)
  claim if succeeds { result }

  (renamed_a, renamed_b) = (a.renamed(roster), b.renamed(roster))
  next_a = renamed_a.mended(roster.people, past, edit luck)
  next_b = renamed_b.mended(roster.people, past, edit other_luck)
  prove next_a.looks_like(next_b)
  is_told_the_same = mended(a, renamed_a, next_a, past, roster.unmatched)
    == mended(b, renamed_b, next_b, past, roster.unmatched)
  proof_only(is_told_the_same and next_a.looks_like(next_b))
}
