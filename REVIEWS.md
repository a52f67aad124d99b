# Reviews

## 2027-01-07, at e3a1207
One bug was found, a slow one. All of this was seen in the built program, at 80 by 24 unless it says
otherwise. "The six" are Ann, Bo, Cy, Di, Ed and Flo.

### Bug: at large tables, every key takes up to minutes while a linked set is highlighted
- **Input:** The roster is P000 to P199. pairs.csv has `together,P000,P001` and
  `together,P000,P002`. Round 1 has P000 to P099 at table 1, and the rest at table 2. Start with
  `--tables 2`, and press `r`, and then `?`.
- **Right answer:** The seats, and then the help, within a second or two. Without the links, `r`,
  `q` and `y` take 0.1 s in all. README.md gives two hundred people as a size that works, and
  test/run.py seats them at two tables.
- **What it did:** `r` showed nothing for 38 s, and the help took another 99 s. In a second run,
  `r`, `q` and `y` took 207 s of processor time.
- **How far it goes:** The same two keys took 6 s and 19 s for 200 people at four tables, 1 s and
  3 s for 100 at two, and 0.4 s and 1 s for 200 at ten. It doesn't need `r`: with five earlier rounds
  and ten sets of three, `f`, `q` and `y` took 12 s for 200 at two tables. There's no delay for
  thirty people, or for 200 at tables of five.

### For the owner to decide
These follow README.md or NOTES.md, but could hurt a leader.

1. **`b` can leave someone unplaced when everyone could be seated.** Keep the six apart as Ed-Ann,
   Ann-Cy, Cy-Bo and Bo-Flo. `b` says "Found nothing better. A keep-apart rule left Cy unplaced.",
   and pressing it again doesn't help. Yet Ann, Bo and Di at one table, and the rest at the other,
   breaks no rule. Should `b` move people to make room?
2. **A save doesn't say that earlier rounds have gone.** If rounds.csv is deleted or emptied while
   the program runs, `s` says "Saved round 2.", the file has only round 2, and the repeats drop to 0.
   The same goes for the rows lost from a file that's cut short. A name cut to "Fl" isn't pointed
   out at the save either. Should it ask first?
3. **A host whose table isn't on the board is seated elsewhere, with no notice.** With the six and
   `at,Ann,3`, `b` puts Ann at table 1. So a roster that shrinks from 26 to 25 would silently free the
   host of table 6.
4. **`r` leaves someone unplaced if their linked partner missed last week,** and the notice doesn't
   say why. With Ann and Bo linked, and only Ann in round 1, both stay unplaced. This is the open
   question in NOTES.md.
5. **`s` replaces any file called round-N.txt without asking,** even if it holds the leader's own
   notes on that round.
6. **Saving someone as absent deletes the leader's own cells in their row.** With `1,1,Ann,paid`, the
   keys `[`, `a`, `s`, `u` and `s` bring Ann back, without "paid".
7. **A swap can just move its repeats into a round that's planned ahead.** Four people have rounds 1
   and 2 as Ann+Bo and Cy+Di, and round 3 as Ann+Di and Bo+Cy. Ann's swap in round 2 says "2 → 0",
   and round 3 goes from 0 to 2 without a word.
8. **A middle round that's saved with everyone absent can't be opened again** once she leaves it.
9. **Closing the terminal loses the unsaved seats.**

### Tried, and found right
- `r` and `b` on 500 random workshops of three to seven people, with links, keep-apart rules, hosts
  and earlier absences, against a separate model that tries every seating. The saved seats agreed.
- The example workshop with `r`, `b` and `p`. `r` with pins, undo and linked people who sat apart.
- `b`'s times for 30, 200 and 1,000 people, at few tables and at many, with linked sets. All were
  within README.md's figures.
- Files with a byte-order mark, CR LF, semicolons, tabs, blank or short rows, cells of two lines, no
  last newline, odd names and the largest round and table numbers. Stray quotes and bare CRs are
  refused, with their row.
- Two copies saving one round, and a folder or a rounds.csv reached through a link. A link that
  leads out of the folder is refused.
- Ctrl-C over the help, Ctrl-Z and `fg`, a pipe in place of the terminal, and screens from 1 by 1 to
  300 by 80.

## 2027-01-07, a second look, at 7a6e18d
Two bugs were found, and both need a large workshop. All of this was seen in the built program, at
80 by 24 unless it says otherwise. The code hasn't changed since the review above, whose findings
aren't repeated.

### Bug: once about a hundred people have left, a misspelled name isn't pointed out
- **Input:** The roster is the six. Round 1 has a hundred people at table 1, `Former Member000` to
  `Former Member099`. It's followed by `2,1,Anne` and `2,1,Bo`, where "Anne" is a slip for Ann.
- **Right answer:** "Anne" can be read at the start. NOTES.md says that a name in rounds.csv that
  isn't on the roster is pointed out then. It's the only sign that Ann's meeting won't count.
- **What it did:** The notice covered the whole board, and ended with "Former Member093, Former …".
  "Anne" was never shown. The wheel didn't scroll to it, and Page Down dismissed the notice. `1` `1`
  then seated Ann with Bo, with "0 repeats".
- **How far it goes:** "Anne" is shown after 90 such names, and not after 95. It's shown after 120
  on a screen of 120 by 40. The names that are cut off are the last in the file, so they're the
  newest. A weekly workshop that loses twenty people a year would get there in about five years.

### Bug: `b` takes over a minute for a thousand people at a few tables, with linked sets
- **Input:** The roster is P000 to P999. pairs.csv links thirty sets of three: P001 to P003, P004 to
  P006, and so on up to P090. In rounds 1 to 5, m is 1, 7, 31, 113 and 389, and person i is at table
  `(i * m % 1000) // 250 + 1`. Start with `--tables 4`, and press `b`.
- **Right answer:** A board in about a quarter of a minute, which is README.md's figure for a
  thousand.
- **What it did:** The release build showed nothing for 74 s, and then moved 725 people to take the
  repeats from 153479 to 153464. The highlight was on P000, who has no link.
- **How far it goes:** It took 18 s without the links, and 3 s at 200 tables. With five random
  rounds, and three runs sharing the machine, it took 84 s at four tables and 27 s at ten. At two
  tables it took 66 s with one set, and 37 s with none. For 200 people it was always under 4 s.

### For the owner to decide
These follow README.md or NOTES.md, or neither covers them, but they could hurt a leader.

1. **A swap that saves many repeats can be withheld.** Ann and Bo have met ten times, and each has
   met Di, Ed and Flo once. Seat the six with `111222`, and `n` says "There's no swap to offer for
   anyone." Yet one swap takes the repeats from 10 to 3, and `b` makes it. It's withheld since it
   adds pairs who have met, though SPEC.md asks for the best swap, and `b` ranks repeats first.
2. **A linked set of four is offered no swap with a table of eleven unlinked people.** With P00 to
   P03 linked and two tables of ten, `r` offers "84 → 36". With two tables of eleven, it offers none.
3. **After `r`, `b` doesn't take a host to her table.** With `at,Ann,2`, and Ann at table 1 last
   week, `r`, `b` and `s` save her at table 1, with no notice.
4. **A rule that's added during a sitting is ignored, with no notice.** Start with the six, and then
   add `apart,Ann,Cy` to pairs.csv. `f` and `p` print them at one table. Should a save say that
   pairs.csv or roster.csv has changed?
5. **A newcomer is left off a round that was planned ahead.** Add Gus to the roster after saving a
   round, and he's absent in it. `[` and `p` print its lists without him, and don't ask.
6. **Two presses of Ctrl-C while `b` is working lose the unsaved seats.** With 200 people, both can
   come before the question is drawn. The second answers it, so it's never seen.
7. **`>` can pick up a linked person on the way.** Ann and Bo are linked, and sat at tables 1 and 2.
   Reopening that round and carrying Ann to table 3 with `>` `>` takes Bo there too, and `s` records
   it. No digit reaches a table above 9, so there the leader has no other key.
8. **Looking at last week drops the pins.** After `s`, `[` and `]`, they're gone with no notice, and
   `b` moves those people.
9. **A roster column headed "Experience level" is ignored, with no notice.** Everyone's experience
   is then unknown, so `f` and `b` don't mix them.

### Tried, and found right
- 300 random sittings of 70 keys at 240 by 80, for six to fourteen people with links, keep-apart
  rules, hosts and pins. A separate model read each screen, and checked every repeat count and clash
  mark, that the offer was the best that NOTES.md allows, and that Enter moved those marked `⇄`.
- The thousand saves in those sittings, into a rounds.csv with shuffled rows and columns and the
  leader's own notes. The other rounds, the notes and the printed lists were all right.
- `b` on 25, 49 and 121 people, whose rounds were built to leave a seating with no repeats. It found
  one each time.
- The folder moved, replaced, or deleted and restored during a sitting. A mistake typed into
  rounds.csv meanwhile, a limit on file size, and a folder called round-4.txt. Each save worked or
  said why not.
- Forty runs of keys typed all at once and one at a time, which gave the same screens and files.
  Pasted text, a click, other control keys, and resizing under a question.
- Names in Chinese, or with quotes, semicolons or no-break spaces. Odd ways to give the folder and
  `--tables`.
