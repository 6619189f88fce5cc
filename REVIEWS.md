# Reviews

## 2027-01-09, at e7f5930
I found one bug, in reading the sheets, and none in the draw or the mend.

Tried on the built program:
- 400 random families of up to seven, over two seasons of quarrels, renamings, moves, joining, leaving
  and purchases. All 6,400 draws, mends and refusals agreed with a search of every possible draw.
- 2,500 generated sheets with commas, semicolons or tabs, and cells of several lines. Also odd
  encodings, line ends, invisible characters, a name of 251 bytes, and files reached through links.
- draw.sealed cut short and changed at each byte, 143 mends killed and run again, and 40 purchases
  among 40 mends, 20 commands at a time.
- 1,000 people with 20 years of history and 300 names in each `keep_apart`, which took 2 s.

### Bug: a correct sheet is refused because of the punctuation in a cell of several lines
Save this as people.csv, as a spreadsheet does where the separator is a semicolon:

    name;household;country;ships_abroad;address
    Ada;Okafor;Nigeria;yes;"Flat 2, Palm Court
    Ikoyi, Lagos"
    Bo;Berg;Sweden;yes;"Storgatan 1, lgh 1102
    222 21 Lund, Sweden"

- **Right answer:** `draw family 2027` draws, with each address in the other's note. The program reads
  sheets with semicolons, and README.md says that an address can have several lines. It does draw if
  `, Sweden` is removed, or if the same cells are saved with commas between them.
- **What it did:** it exited with 2 and `giftdraw: people.csv, line 1: there's no column called name`,
  which is false, and gives no hint of what to change. If `, Sweden` is added after the draw, `mend` is
  refused in the same words. Tabs do the same. With such an address in every row, families of 2 to 17
  were refused, and those of 18 to 40 weren't.

A short wishes.csv stops a family of forty too, even with commas as its separator. This one gets
`wishes.csv, line 1: there's no column called year`, though NOTES.md says that a line break in a wish
counts as a space:

    year,name,wish
    2027,Bo,"Socks; red
    A hat; warm
    Tea; green"

### For the owner to decide
Each of these was seen, and none breaks README.md or NOTES.md.
1. **A buyer stays with someone from whom they're now kept apart** (NOTES.md's open question). The mend
   says "Mended.", with no warning. That's so even if no present was bought for that person: Ada buys
   for Di, Di withdraws, a mend gives Ada Bo, and then Ada and Bo are kept apart. Ada keeps Bo. Should a
   mend print the `bought --undo` advice whenever either of a new pair is a buyer? That wouldn't
   depend on the pairings. README.md's advice also leaves them unmarked, so later mends may move them.
2. **A name in `keep_apart` can look right and match nobody.** `D'Arcy` doesn't match `D’Arcy`, nor does
   `Bo` with a zero-width space match `Bo`, though households match in both ways. The two were then
   paired. The name is listed to check, but looks correct there. `Bo, Elin`, typed with a comma, is
   listed just as two names would be, and keeps neither apart.
3. **A mend that a quarrel and a purchase block together doesn't mention the quarrel.** It says "Loosen
   their limits, or find a buyer who is willing to change", even if nobody has a limit. The ticket says
   that the advice names keeping apart "whenever anyone is kept apart", and NOTES.md excepts this case.
4. **One mend with rows missing from people.csv can't be taken back.** All six had bought, and the last
   two rows were lost. After a mend, putting them back and another mend, those two were no longer
   buyers, and the two who had bought for them kept other recipients. Only a copy of draw.sealed helps.
5. **Some damage to draw.sealed isn't noticed.** Every cut was refused, but one changed bit made
   `status` say that nobody had bought, when Ada had.

### What's called proved
In a scratch copy, I made these five slips together, and `stet prove` still passed. README.md now says
that these jobs are only tested.
- `bought --undo` leaves nothing to mend, so two who are kept apart stay paired.
- Nor does a withdrawal or a newcomer, whose name sorts last.
- A mend records a kept recipient as dating from edition 1, so an earlier move is no longer warned of.
- The former names are dropped once people.csv and wishes.csv have been put together.
- Givers and recipients are swapped when an earlier year's draw is read as history.

## 2027-01-09, a second look, at db4bc34
I looked where the review above didn't, and found two more bugs. One deletes a file of the
organizer's, and one splits a household. The code hasn't changed, so that review's bug is still open.

Tried on the built program, with nothing wrong:
- 172 folders that four earlier versions had drawn (7bd8e76, 6cbd105, dfde1f6 and 9ae1e36). Each opened
  with the same summary and nothing to mend. A quarrel and the next year's draw showed no fault either.
- Fairness: 3,000 draws each for two families in three countries. Their 4 and 25 possible draws all came
  up about equally often.
- 239 withdrawals from families of forty, with up to 19 years drawn before. The mend moved one or two
  givers in 202 of them, and six at most.
- 40 and 1,000 people with 40 years of history, and tight spending ranges, few who ship abroad, or half
  of them in one household. No command took more than about a second.
- 1,500 wishes.csv files whose one-line cells were full of separators and quotes. Also odd arguments,
  the largest amount, and a pipe and a name that isn't UTF-8 in the notes folder.
- A write that fails in draw.sealed or in a note, and then a second run. 150 interrupted mends left no
  temporary file among the notes.

### Bug: a draw or a mend deletes the organizer's own file, if its words resemble a note's
Save this as family/people.csv, and run `draw family 2027`:

    name,household,country,ships_abroad
    Ada,Okafor,Peru,no
    Bo,Berg,Peru,no

Save this beside the notes, as `family/2027/notes/Cover letter.txt`, and run `mend family 2027`:

    Family gift draw: my letter to everyone
    Yours is attached. This note is for you alone, so don't show it.

- **Right answer:** the letter stays. It's no edition's note, and NOTES.md says that a draw or a mend
  "leaves other files alone".
- **What it did:** it deleted the letter for good, said "There is nothing to mend." and exited with 0,
  with no word of the file. So does running `draw family 2027` again, which says that the year "stays as
  it is". With `It is for you alone` in the second line, the letter stays.

An organizer who takes part can lose their own work in the same way. Copy Ada.txt to `Shopping.txt` in
that folder, and add `Ordered a scarf, order 4417` at its end. Either command deletes it, though the
edition hasn't changed.

### Bug: a Turkish surname in capitals is another household, so a gift stays at home
    name,household,country,ships_abroad
    Ada,Yılmaz,Peru,no
    Bo,YILMAZ,Peru,no

- **Right answer:** `draw family 2027` says "No draw is possible." and exits with 1, as it does for
  `Öztürk` and `ÖZTÜRK`. `YILMAZ` is `Yılmaz` in capitals, NOTES.md says that households match "whatever
  their case", and SPEC.md rules out a gift within a household.
- **What it did:** it exited with 0, and Ada and Bo drew each other. The only sign is that the summary
  lists both spellings. `Çelik` and `ÇELİK` do the same.

People's names have it too. `ipek` in `keep_apart` didn't match `İpek`, and the two were paired, though
the name was listed to check. `bought family ipek` says that nobody is called that.

### For the owner to decide
Each of these was seen. The numbers go on from the list above.

6. **After an older draw.sealed is put back, a giver can be moved and told "the same".** Draw for two
   households of two, copy draw.sealed, add Nils and mend. Bo's edition 2 says that he now has Nils. Put
   the copy back, as the program advises for a lost or damaged one, and mend again. Bo's note is again
   edition 2, but names Ada, and says "Your recipient is the same as in edition 1." Someone was moved
   without a warning in 72 of 100 tries, so Nils can get two presents and Ada none. README.md says only
   that later mends are forgotten. Likewise, once a year is started over, its notes are edition 1 again,
   and don't say that they replace the ones that were sent.
7. **A giver isn't told that the amount or the country changed.** Bo lowered `spend_max` from 50 to 10,
   and later moved to Japan, with no address given. Each time, Ada's note had the new facts under "Your
   recipient is the same as in edition 1.", with no line about a change, as an address or a wish gets.
8. **A forgotten `--currency` can't be added without drawing again.** `draw family 2027 --currency EUR`
   says "use mend, or delete the folder 2027 to start over", but `mend` has no such option. Typing
   `draw family 2026` by mistake gets the same advice to delete 2027.
9. **Two stray quotes in a sheet that's typed by hand swallow the rows between them.** With `"` as a ditto
   mark for the address in Chidi's row and in Obi's below it, the draw left Obi out, and gave Chidi the
   address `Obi,Okafor,Peru,no,`. That's valid CSV, and only the summary's list of people shows it.
10. **A folder of the organizer's own called `2019/notes` stops the draw for 2027,** as NOTES.md says. The
    advice is to "delete the folder 2019", though the program wrote nothing in it.
