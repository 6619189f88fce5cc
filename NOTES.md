# Notes

## Open questions
- **Do spending ranges limit who draws whom?** SPEC.md doesn't say. Here they do: two people can be
  paired only if their ranges overlap, and the note gives the overlap. Blank ranges limit nothing.
- **May two people draw each other?** Here they may. SPEC.md doesn't forbid it, and its report of
  "too few possible recipients" couldn't explain a draw that failed for that reason.
- **What if a present was bought for someone who withdraws, or who moves into the giver's
  household?** Everyone has to give, and never at home, so here that giver gets a new recipient.
  Only their own note says so.

## Rules that must always hold
1. Everyone gives exactly one gift and receives exactly one.
2. Nobody gives within their own household.
3. Nobody is asked to ship abroad if they can't, or to spend outside their range.
4. An earlier pairing is repeated only if there's no other way, and the oldest years give way first.
5. If I've bought my present, a mend leaves me alone, and it changes few of the others.
6. Nothing that the organizer is shown says who gives to whom.
7. If the program says that there's no draw, there is none, and the givers that it names really have
   too few possible recipients among them.
