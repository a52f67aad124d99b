# Reviews

## 2027-01-07, at e3a1207
One bug was found, a slow one. All of this was seen in the built program, at 80 by 24 unless it says
otherwise. "The six" are Ann, Bo, Cy, Di, Ed and Flo.

### Bug: at large tables, every key takes up to minutes while a linked set is highlighted
- **Input:** The roster is P000 to P199. pairs.csv has `together,P000,P001` and
  `together,P000,P002`. Round 1 has P000 to P099 at table 1, and the rest at table 2. Start with
  `--tables 2`, and press `r`, and then `?`.
- **Right answer:** The seats, and then the help, within a second or two. Without the links, `r`,
  `q` and `y` take 0.1 s in all. README.md gives two hundred people as a size that works, and
  test/run.py seats them at two tables.
- **What it did:** `r` showed nothing for 38 s, and the help took another 99 s. In a second run,
  `r`, `q` and `y` took 207 s of processor time.
- **How far it goes:** The same two keys took 6 s and 19 s for 200 people at four tables, 1 s and
  3 s for 100 at two, and 0.4 s and 1 s for 200 at ten. It doesn't need `r`: with five earlier rounds
  and ten sets of three, `f`, `q` and `y` took 12 s for 200 at two tables. There's no delay for
  thirty people, or for 200 at tables of five.

### For the owner to decide
These follow README.md or NOTES.md, but could hurt a leader.

1. **`b` can leave someone unplaced when everyone could be seated.** Keep the six apart as Ed-Ann,
   Ann-Cy, Cy-Bo and Bo-Flo. `b` says "Found nothing better. A keep-apart rule left Cy unplaced.",
   and pressing it again doesn't help. Yet Ann, Bo and Di at one table, and the rest at the other,
   breaks no rule. Should `b` move people to make room?
2. **A save doesn't say that earlier rounds have gone.** If rounds.csv is deleted or emptied while
   the program runs, `s` says "Saved round 2.", the file has only round 2, and the repeats drop to 0.
   The same goes for the rows lost from a file that's cut short. A name cut to "Fl" isn't pointed
   out at the save either. Should it ask first?
3. **A host whose table isn't on the board is seated elsewhere, with no notice.** With the six and
   `at,Ann,3`, `b` puts Ann at table 1. So a roster that shrinks from 26 to 25 would silently free the
   host of table 6.
4. **`r` leaves someone unplaced if their linked partner missed last week,** and the notice doesn't
   say why. With Ann and Bo linked, and only Ann in round 1, both stay unplaced. This is the open
   question in NOTES.md.
5. **`s` replaces any file called round-N.txt without asking,** even if it holds the leader's own
   notes on that round.
6. **Saving someone as absent deletes the leader's own cells in their row.** With `1,1,Ann,paid`, the
   keys `[`, `a`, `s`, `u` and `s` bring Ann back, without "paid".
7. **A swap can just move its repeats into a round that's planned ahead.** Four people have rounds 1
   and 2 as Ann+Bo and Cy+Di, and round 3 as Ann+Di and Bo+Cy. Ann's swap in round 2 says "2 → 0",
   and round 3 goes from 0 to 2 without a word.
8. **A middle round that's saved with everyone absent can't be opened again** once she leaves it.
9. **Closing the terminal loses the unsaved seats.**

### Tried, and found right
- `r` and `b` on 500 random workshops of three to seven people, with links, keep-apart rules, hosts
  and earlier absences, against a separate model that tries every seating. The saved seats agreed.
- The example workshop with `r`, `b` and `p`. `r` with pins, undo and linked people who sat apart.
- `b`'s times for 30, 200 and 1,000 people, at few tables and at many, with linked sets. All were
  within README.md's figures.
- Files with a byte-order mark, CR LF, semicolons, tabs, blank or short rows, cells of two lines, no
  last newline, odd names and the largest round and table numbers. Stray quotes and bare CRs are
  refused, with their row.
- Two copies saving one round, and a folder or a rounds.csv reached through a link. A link that
  leads out of the folder is refused.
- Ctrl-C over the help, Ctrl-Z and `fg`, a pipe in place of the terminal, and screens from 1 by 1 to
  300 by 80.
