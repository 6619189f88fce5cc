# Notes

## Rules that must always hold
1. Everyone gives exactly one gift and receives exactly one.
2. Nobody gives within their own household, however it's capitalized.
3. Nobody is given a recipient that they can't ship to, or asked to spend outside their range.
4. The program never chooses a recipient for someone who is kept apart from them, in either direction.
5. An earlier pairing is repeated only if there's no other way, and the oldest years give way first.
6. If I've bought my present, a mend leaves me alone, and it changes few of the others.
7. Changing a name, an address or a wish changes no pairing, and loses no purchase and no history.
8. A note has its own recipient's address and wishes, and nobody else's. Its giver is always told
   that the address changed.
9. Neither the organizer's summary nor `details` ever says who gives to whom. They and the notes say
   nothing of who is kept apart.
10. If the program says that there's no draw, there is none, and the givers that it names really have
    too few possible recipients among them.
11. A mend changes only the year that I named.
12. The program removes no file but a giver's note.
13. Every year that opened before still opens.

## Other rules
These are the ones that neither SPEC.md nor README.md gives.

### Choosing the pairs
- Two people may draw each other.
- A draw has the fewest repeats from the newest year, then from the year before, and so on. A repeat
  is the same giver with the same recipient, and counts for the last year that it happened.
- A mend has the fewest new repeats, in that order, even if that moves more givers. A pairing that
  stands is no new repeat, so history never undoes one. Next it has the fewest newcomers giving to
  newcomers, or two who join together would know that they have each other. Few changes come last.
- A buyer who has to get a new recipient still counts as a buyer, and so keeps the new one, even if
  the first comes back.
- After `bought --undo`, the next mend makes a new edition, and parts a pair that only the purchase
  kept, even if the only edit to the sheets is a name, an address or a wish.
- A change to which of those taking part are kept apart makes a new edition, even if nobody has to
  move, or the two share a household. Writing the same pairs in another way doesn't, and nor does
  filling in `former_names`.

### Names
- Spellings match by README.md's rule in every sheet, in earlier years, in a mend and on the command
  line. A name or former name that matches one in another row of people.csv is refused, with the line.
- A mend in which one row matches two people of the standing draw is refused, with the line. That
  includes a year that an earlier release drew with `D'Arcy` and `D’Arcy` as two people, which can
  only be mended by having both withdraw. A row that matches two people of an earlier year gets the
  history of both.
- In a year with two such people, `bought` and `details` need the spelling of the one who is meant,
  apart from its case and spacing. A year with two such households shows both until it's mended.
- `bought` and `details` read only the saved draw, so they don't know former names.
- In `former_names` and `keep_apart`, blank pieces and repeats are ignored. A row's own name is
  ignored in the first, and its own name or former name is refused in the second, with the line.
- A piece of `keep_apart` that has a comma and matches nobody is refused, even if it's the name of
  someone who is sitting this year out.
- A name is its note's file name, so it can't start with a dot, have any of `/\:*?"<>|` in it, or be
  over 251 bytes.

### Sheets and options
- A sheet's separator is the comma, semicolon, tab or `|` in its row of headings, whatever its other
  cells hold.
- A sheet is refused if it has an unknown column, a control character, text under a blank heading, or
  a row with more or fewer cells than the row of headings. A column that's wholly blank is ignored,
  though its cells count.
- people.csv has to list someone, and history.csv's years have to be before the draw's. Years have
  four digits.
- A mistake in wishes.csv is refused whichever year its row is for. A wish can't be blank, and one
  that's listed twice is shown twice.
- Any kind of line break ends a line of an address, and counts as a space in every other cell. Each
  line's spacing is tidied, and blank lines are dropped. Addresses are identical only if those lines
  are, so case and punctuation count.
- `--currency` is refused if it has a line break, a tab or any character that a sheet can't have.

### What the organizer is told
- A draw or a mend lists the names from earlier years that match nobody. Next it lists those in that
  year's rows of wishes.csv, and then those in `keep_apart`. It gives those two lists even if it has
  nothing to do.
- Just before "Joined:", a mend lists under "Renamed:" each person of the standing draw whom a former
  name matched, in order of the new names. Another way to type the same name isn't listed.
- The summary says which years the first draw relaxed, though if a year has very few rows, that points
  to the forced repeat. It never says whether a mend added a repeat.
- "No address yet:" and then "No wishes yet:" come just before the summary's lines on presents bought.
  Each appears only if some people in the saved draw have that and some don't.
- If any two who take part are kept apart, the advice after "No draw is possible." mentions that, even
  if they aren't the cause.
- A refused mend gives the report that a fresh draw would, unless a purchase relieves that shortage.
  If purchases are what blocks it, it names the givers, only counts their recipients, and advises
  `bought --undo`. That can give away a pairing: a buyer is named only if they've lost their
  recipient, and with few buyers, the refusal itself can show whom they have.

### Notes and years
- A note leaves out a heading with nothing under it. A line about a change comes just before where its
  heading would, even for a buyer, and even if what changed was removed or is priced out of the note.
- That line gives the latest change since the giver got this recipient. Adding, removing or reordering
  is a change, and so is going back to what it was. So is a change to the household's address for
  someone who shares it, and getting the first address or wishes in a year that was drawn before the
  program had them. A rename isn't.
- All of an edition's notes are padded to one size. Only their owner can read the files.
- A file is a giver's note if its first two lines are a note's for that folder's year, and it's named
  exactly after the giver in the second, whatever is added further down. Before it saves, a draw or a
  mend removes any other edition's notes, so that the folder never has a mix.
- `draw` and `mend` refuse a year that's before the latest one drawn, without looking for later notes.
  `mend` names the year that it was given, and says to use `draw` if that's after the latest, or
  nothing has been drawn.
- If a year has a notes folder but no draw.sealed, a command that needs that year is refused.
