# Notes

## Open questions
- **How much may a refused mend say?** If purchases are the obstacle, it names the givers, as SPEC.md
  asks, but only counts their recipients. A buyer is named only if they've lost their recipient, so
  after one withdrawal, that shows who was giving to that person. With forty people who had all bought,
  one withdrawal in four was refused in this way. With few buyers, the refusal itself, and whether
  it blames them, can show whom they have. Naming nobody would hide the first, but not the second.
- **Do spending ranges limit who draws whom?** SPEC.md doesn't say. Here they do: two people can be
  paired only if their ranges overlap, and the note gives the overlap. Blank ranges limit nothing.
- **May two people draw each other?** Here they may. SPEC.md doesn't forbid it, and its report of
  "too few possible recipients" couldn't explain a draw that failed for that reason.
- **What if a present was bought for someone who withdraws, or who moves into the giver's
  household?** Everyone has to give, and never at home, so here that giver gets a new recipient.
  Only their own note says so. They still count as a buyer, and so keep the new one, even if the
  first one comes back.
- **In a mend, which matters more: history or few changes?** Here history does, so a mend will move
  more givers who haven't bought to avoid a new repeat. With forty people, one withdrawal moved up to
  3 with no history, and up to 8 with ten years of it.
- **May the summary say which years were relaxed?** Here it does, for the first draw. That follows
  from the organizer's own sheets, but if a year has very few rows, it points to the forced repeat.

## Rules that must always hold
1. Everyone gives exactly one gift and receives exactly one.
2. Nobody gives within their own household.
3. Nobody is given a recipient that they can't ship to, or asked to spend outside their range.
4. An earlier pairing is repeated only if there's no other way, and the oldest years give way first.
5. If I've bought my present, a mend leaves me alone, and it changes few of the others.
6. The organizer's summary never says who gives to whom.
7. If the program says that there's no draw, there is none, and the givers that it names really have
   too few possible recipients among them.
8. A mend changes only the year that I named.
9. Renaming someone changes no pairing, and loses no purchase and no history.

## Other rules
- A draw has the fewest repeats from the newest year, then from the year before, and so on. A repeat
  is the same giver with the same recipient, and counts for the last year that it happened.
- A mend has the fewest new repeats, in that order; then the fewest newcomers giving to newcomers, or
  two who join together would know that they have each other; and then the fewest changes.
- A mend never undoes a pairing because of history, and doesn't say whether it added a repeat.
- A buyer keeps their recipient even if shipping or spending would now rule the pair out. After
  `bought --undo`, the next mend makes a new edition, and changes such a pair.
- Names, households and countries match whatever their case and spacing. Accents count. Households
  and countries also match whatever invisible characters, or kind of dash or apostrophe, they have.
- A draw or a mend lists the names from earlier years that match nobody's name or former name.
- Blank pieces of `former_names` are ignored, and so is one that repeats its own row's name or former
  name. Filling in that column, and nothing else, leaves nothing to mend.
- Just before "Joined:", a mend lists under "Renamed:" each person of the standing draw whom a former
  name matched, in order of the new names. A change of case or spacing isn't listed.
- A former name that's another row's name or former name is refused, with the line. So is a mend in
  which one row matches two people of the standing draw. If it matches two from an earlier year, it
  gets the history of both.
- A refused mend gives the report that a fresh draw would, unless a purchase relieves that shortage.
- A name is its note's file name, so it can't start with a dot, have any of `/\:*?"<>|` in it, or be
  over 251 bytes.
- A sheet is refused if it has an unknown column or a control character, if people.csv repeats a name
  or lists nobody, or if history.csv has a year that isn't before the draw's. Years have four digits.
- A column whose heading and cells are all blank is ignored. Text under a blank heading is refused,
  and so is a row with more or fewer cells than the row of headings, counting the blank ones.
- `--currency` is refused if it has a line break, a tab or any character that a sheet can't have. A
  year that was already drawn with such a currency keeps it.
- A year can't be drawn if a later one has been.
- A mend of any year but the latest is refused, and names the year that it was given. If that's a
  later year, or nothing has been drawn, it says to use `draw`.
- If a year has a notes folder but no draw.sealed, a command that needs that year is refused.
- All of an edition's notes are padded to one size, which doesn't depend on the pairings. Only their
  owner can read the files.
- Before it saves, a draw or a mend removes any other edition's notes from the notes folder, so that
  never has a mix. It leaves other files alone.
