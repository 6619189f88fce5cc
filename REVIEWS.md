# Reviews

## 2027-01-09, at e7f5930
I found one bug, in reading the sheets, and none in the draw or the mend.

Tried on the built program:
- 400 random families of up to seven, over two seasons of quarrels, renamings, moves, joining, leaving
  and purchases. All 6,400 draws, mends and refusals agreed with a search of every possible draw.
- 2,500 generated sheets with commas, semicolons or tabs, and cells of several lines. Also odd
  encodings, line ends, invisible characters, a name of 251 bytes, and files reached through links.
- draw.sealed cut short and changed at each byte, 143 mends killed and run again, and 40 purchases
  among 40 mends, 20 commands at a time.
- 1,000 people with 20 years of history and 300 names in each `keep_apart`, which took 2 s.

### Bug: a correct sheet is refused because of the punctuation in a cell of several lines
Save this as people.csv, as a spreadsheet does where the separator is a semicolon:

    name;household;country;ships_abroad;address
    Ada;Okafor;Nigeria;yes;"Flat 2, Palm Court
    Ikoyi, Lagos"
    Bo;Berg;Sweden;yes;"Storgatan 1, lgh 1102
    222 21 Lund, Sweden"

- **Right answer:** `draw family 2027` draws, with each address in the other's note. The program reads
  sheets with semicolons, and README.md says that an address can have several lines. It does draw if
  `, Sweden` is removed, or if the same cells are saved with commas between them.
- **What it did:** it exited with 2 and `giftdraw: people.csv, line 1: there's no column called name`,
  which is false, and gives no hint of what to change. If `, Sweden` is added after the draw, `mend` is
  refused in the same words. Tabs do the same. With such an address in every row, families of 2 to 17
  were refused, and those of 18 to 40 weren't.

A short wishes.csv stops a family of forty too, even with commas as its separator. This one gets
`wishes.csv, line 1: there's no column called year`, though NOTES.md says that a line break in a wish
counts as a space:

    year,name,wish
    2027,Bo,"Socks; red
    A hat; warm
    Tea; green"

### For the owner to decide
Each of these was seen, and none breaks README.md or NOTES.md.
1. **A buyer stays with someone from whom they're now kept apart** (NOTES.md's open question). The mend
   says "Mended.", with no warning. That's so even if no present was bought for that person: Ada buys
   for Di, Di withdraws, a mend gives Ada Bo, and then Ada and Bo are kept apart. Ada keeps Bo. Should a
   mend print the `bought --undo` advice whenever either of a new pair is a buyer? That wouldn't
   depend on the pairings. README.md's advice also leaves them unmarked, so later mends may move them.
2. **A name in `keep_apart` can look right and match nobody.** `D'Arcy` doesn't match `D’Arcy`, nor does
   `Bo` with a zero-width space match `Bo`, though households match in both ways. The two were then
   paired. The name is listed to check, but looks correct there. `Bo, Elin`, typed with a comma, is
   listed just as two names would be, and keeps neither apart.
3. **A mend that a quarrel and a purchase block together doesn't mention the quarrel.** It says "Loosen
   their limits, or find a buyer who is willing to change", even if nobody has a limit. The ticket says
   that the advice names keeping apart "whenever anyone is kept apart", and NOTES.md excepts this case.
4. **One mend with rows missing from people.csv can't be taken back.** All six had bought, and the last
   two rows were lost. After a mend, putting them back and another mend, those two were no longer
   buyers, and the two who had bought for them kept other recipients. Only a copy of draw.sealed helps.
5. **Some damage to draw.sealed isn't noticed.** Every cut was refused, but one changed bit made
   `status` say that nobody had bought, when Ada had.

### What's called proved
In a scratch copy, I made these five slips together, and `stet prove` still passed. README.md now says
that these jobs are only tested.
- `bought --undo` leaves nothing to mend, so two who are kept apart stay paired.
- Nor does a withdrawal or a newcomer, whose name sorts last.
- A mend records a kept recipient as dating from edition 1, so an earlier move is no longer warned of.
- The former names are dropped once people.csv and wishes.csv have been put together.
- Givers and recipients are swapped when an earlier year's draw is read as history.
