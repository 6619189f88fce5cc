# Notes

## Open questions
- How should a year be mended that an earlier release drew with `D'Arcy` and `D’Arcy` as two people? A
  row with either spelling, as its name or a former one, now matches both, so the mend is refused, as
  for any such row. It goes through if both get new names and no former ones, but then both withdraw
  and join, which loses their purchases and can move their givers.

## Rules that must always hold
1. Everyone gives exactly one gift and receives exactly one.
2. Nobody gives within their own household, however it's capitalized.
3. Nobody is given a recipient that they can't ship to, or asked to spend outside their range.
4. An earlier pairing is repeated only if there's no other way, and the oldest years give way first.
5. If I've bought my present, a mend leaves me alone, and it changes few of the others.
6. Neither the organizer's summary nor `details` ever says who gives to whom.
7. If the program says that there's no draw, there is none, and the givers that it names really have
   too few possible recipients among them.
8. A mend changes only the year that I named.
9. Renaming someone changes no pairing, and loses no purchase and no history.
10. A note has its own recipient's address and wishes, and nobody else's.
11. Changing an address or a wish changes no pairing, and a giver is always told that their
    recipient's address changed.
12. The program never chooses a recipient for someone who is kept apart from them, in either direction.
13. The notes, the summary and `details` say nothing of who is kept apart.
14. The program removes no file but a giver's note.
15. Every year that opened before still opens.

## Other rules
- Two people can be paired only if their spending ranges overlap, and the note gives the overlap.
  Blank ranges limit nothing.
- Two people may draw each other.
- A draw has the fewest repeats from the newest year, then from the year before, and so on. A repeat
  is the same giver with the same recipient, and counts for the last year that it happened.
- A mend has the fewest new repeats, in that order; then the fewest newcomers giving to newcomers, or
  two who join together would know that they have each other; and then the fewest changes.
- So in a mend, history outranks few changes: it moves more givers who haven't bought, if that avoids
  a new repeat.
- A mend never undoes a pairing because of history, and doesn't say whether it added a repeat.
- The summary says which years the first draw relaxed, though if a year has very few rows, that points
  to the forced repeat.
- A buyer whose recipient withdraws, or moves into their household, gets a new one, which only their
  own note says. They still count as a buyer, and so keep the new one, even if the first comes back.
- A buyer keeps their recipient even if shipping, spending or `keep_apart` would now rule the pair out.
  After `bought --undo`, the next mend makes a new edition, and changes such a pair, even if the only
  edit to the sheets is a name, an address or a wish.
- Spellings match by README.md's rule in every sheet, in earlier years, in a mend and on the command
  line. So people.csv can't list two such spellings as two people.
- A year that was drawn with two such spellings as two households shows both until it's mended. If it
  has them as two people, `bought` and `details` need the spelling of the one who is meant, apart from
  its case and spacing.
- A draw or a mend lists the names from earlier years that match nobody's name or former name. Next it
  lists those in that year's rows of wishes.csv, and then those in `keep_apart`. It gives those two
  lists even if it has nothing to do.
- Blank pieces and repeats in `keep_apart` are ignored. A row that has its own name or former name
  there is refused, with the line. So is a piece that has a comma and matches nobody, even if it's the
  name of someone who is sitting this year out.
- A change to which of those taking part are kept apart makes a new edition, even if nobody has to
  move, or the two share a household. Another way to write the same pairs doesn't.
- If any two who take part are kept apart, the advice after "No draw is possible." mentions that, even
  if they aren't the cause. A mend that purchases block keeps its own advice, about `bought --undo`.
- Blank pieces of `former_names` are ignored, and so is one that repeats its own row's name or former
  name. Filling in that column, and nothing else, leaves nothing to mend.
- Just before "Joined:", a mend lists under "Renamed:" each person of the standing draw whom a former
  name matched, in order of the new names. Another way to type the same name isn't listed.
- A former name that's another row's name or former name is refused, with the line. So is a mend in
  which one row matches two people of the standing draw. If it matches two from an earlier year, it
  gets the history of both.
- A refused mend gives the report that a fresh draw would, unless a purchase relieves that shortage.
  Then it names the givers, but only counts their recipients. That can give away a pairing: a buyer is
  named only if they've lost their recipient, and with few buyers, the refusal itself can show whom
  they have.
- Each line of an address is tidied like any cell, and blank lines are dropped. Any kind of line break
  ends a line. In a wish, as in every other cell, a line break counts as a space.
- Addresses are identical only if their tidied lines are, so case and punctuation count.
- A mistake in wishes.csv is refused whichever year its row is for. A wish can't be blank, and one
  that's listed twice is shown twice.
- A note leaves out a heading with nothing under it. A line about a change comes just before where its
  heading would, even for a buyer, and even if what changed was removed or is priced out of the note.
- That line gives the latest change since the giver got this recipient, and stays in later editions.
  Adding, removing or reordering is a change, and so is going back to what it was. So is a change to
  the household's address for someone who shares it. A rename isn't.
- A year that was drawn before there were addresses and wishes has none, so the mend that adds them
  says that they changed.
- "No address yet:" and then "No wishes yet:" come just before the summary's lines on presents bought.
  Each appears only if some people in the saved draw have that and some don't.
- `details`, like `bought`, reads only the saved draw, so it doesn't know former names.
- A name is its note's file name, so it can't start with a dot, have any of `/\:*?"<>|` in it, or be
  over 251 bytes.
- A sheet is refused if it has an unknown column or a control character, if people.csv repeats a name
  or lists nobody, or if history.csv has a year that isn't before the draw's. Years have four digits.
- A sheet's separator is the comma, semicolon, tab or `|` in its row of headings, whatever its other
  cells hold.
- A column whose heading and cells are all blank is ignored. Text under a blank heading is refused,
  and so is a row with more or fewer cells than the row of headings, counting the blank ones.
- `--currency` is refused if it has a line break, a tab or any character that a sheet can't have. A
  year that was already drawn with such a currency keeps it.
- A year can't be drawn if a later one has been.
- A mend of any year but the latest is refused, and names the year that it was given. If that's a
  later year, or nothing has been drawn, it says to use `draw`.
- If a year has a notes folder but no draw.sealed, a command that needs that year is refused.
- Later notes are looked for only in the latest year. For an earlier one, `draw` and `mend` give their
  usual refusals, since deleting its notes wouldn't help.
- All of an edition's notes are padded to one size, which doesn't depend on the pairings. Only their
  owner can read the files.
- Before it saves, a draw or a mend removes any other edition's notes from the notes folder, so that
  never has a mix.
- A file is a giver's note if its first two lines are a note's for that folder's year, and it's named
  exactly after the giver in the second. Text that's added further down doesn't change that.
