# Notes

## Open questions about the spec
None.

## Rules that must always hold
1. Everyone who is here is at exactly one table, or is shown as unplaced.
2. No move, swap, fill, `b` or `r` parts linked people who share a lane, or spreads a linked set
   over two tables when it was at one or none.
3. A suggested swap always reduces repeat meetings, by as many as it says.
4. A suggested swap never seats anyone with someone they must be kept apart from.
5. Someone who was absent is never recorded as having met anyone.
6. Saving a round never loses or changes another round.
7. After a save that reports no trouble, the round's lists file, if there is one, has the saved
   seats.
8. `b` never leaves a board that ranks below the filled one, and never breaks a keep-apart rule that
   was being kept.
9. Neither `b` nor a swap moves anyone who is pinned.
10. `b` never unseats anyone, or changes who is absent.
11. `r` never moves anyone who already has a seat.
12. `r` never changes who is absent.
13. No save or printout ignores a changed roster.csv or pairs.csv without asking.
14. No save or printout goes ahead without asking if someone on the roster has lost their row in
    another round since rounds.csv was loaded or last saved.
15. To seat someone, `b` never breaks a keep-apart rule that was being kept, parts linked people, or
    moves anyone who is pinned.
16. With at most eight people here, `b` leaves nobody unplaced whom its rules let it seat.

## Other rules
- Links chain: if A stays with B and B with C, then A stays with C, even while B is away.
- Linked people are absent one at a time. How they move goes by the board as it stands, also after
  an undo, and being unplaced isn't sitting apart.
- While a linked set is at two or more tables, each lane's part of it moves on its own, and someone
  of that set who is marked present comes back unplaced. `&`, the underline and "stays with" then
  cover just that part.
- Otherwise a move by hand takes all of the set who are here, even the unplaced, and someone marked
  present joins its table, if it has one. `f` seats its unplaced members at that table, however
  full, or leaves them unplaced and names them if that would break a keep-apart rule.
- Sending someone to the lane that they're in moves nobody.
- The leader may break a keep-apart rule by hand. The board shows it in red, and asks before saving.
- A swap trades only people who have seats. Someone who is linked trades places, with those linked
  to them at their table, for the same number of people from one other table, so no table changes
  size. From a table of more than ten people or linked sets, at most three of those come back.
- A pair that shares a table counts as one repeat for each earlier round in which they shared one. A
  suggested swap also never adds to the number of pairs who have met before.
- Only earlier rounds count. So if several are planned ahead, a swap in one can add repeats to the
  next.
- Linked people never count as a repeat with each other, even in a round where they sat apart.
- Of two swaps that save as many repeats, the one that leaves fewer pairs who have met is offered.
  Experience plays no part in a swap.
- `f` moves nobody who has a seat. It takes the emptiest table, then the fewest repeats, then the
  best mix, and leaves someone unplaced rather than break a keep-apart rule. The best mix is the one
  with the fewest pairs of the same experience, and a tie goes to the first table on the screen.
- `f` first seats those who have their linked set's table to join, and next the hosts. Then it goes
  by the most linked people to seat, then the most keep-apart rules, then by name.
- `f` seats an unplaced host at her table, however full, with the unplaced of her linked set. If her
  set is at just one table, she joins it instead. If her seat would break a keep-apart rule, they
  stay unplaced and are named.
- A host who is absent, or whose table isn't on the board, binds nobody.
- A host is pinned whenever she's at her table, in any round, and `*` there only says so. Anywhere
  else she's like anyone, so a pin that `*` gave her elsewhere is still hers when she leaves again.
- `*` is refused for anyone without a seat. A pin also holds those linked to its person at their
  table, though they get no mark. The offer is the best of the swaps that move nobody who is held.
- A pin goes along with a move by hand, and ends when its person becomes unplaced or absent. Undo
  covers pins. They aren't saved, aren't unsaved changes, and are gone when a round is opened.
- `b` goes by the pins and links of the filled board, and may use its empty tables. It counts the
  people moved and the repeats from that board too, and unseats nobody whom filling has seated.
- Someone whom `b` makes room for counts as moved. If their linked set is at just one table on the
  filled board, they join it, wherever it ends up. Otherwise a host goes only to her own table, with
  the unplaced of her set. `b` names only those who remain unplaced.
- The same files, board and pins always give `b` the same result, and then nobody has a swap on
  offer. One `u` undoes all of it, and a `b` that changes nothing adds no undo step.
- `r` goes by the round that `[` would open, and looks no further back. Someone who had no table in
  it, or whose table isn't on the board, stays unplaced. A full table, a keep-apart rule or a host's
  own table makes no difference.
- `r` seats the unplaced of a linked set only if they all had the same table, and, if the set is now
  at just one table, it's that one. Otherwise they count among those "still unplaced".
- `r` is refused in the first round, or else if nobody is unplaced. It leaves the highlight alone.
  One `u` undoes all of it, and an `r` that seats nobody adds no undo step.
- When the offer or the line above it doesn't fit, the other people in it get their short names, as
  in "has met". If that's still too long, the line above is cut at its end, and the offer in its
  names. From 80 columns, the offer always shows both counts and the table, even with a long notice.
- Every new round starts with everyone here and unplaced.
- A round may be saved with people unplaced, after a question. They get a blank table, and have met
  nobody. Saving a round with everyone absent removes it, and if there's a later round, `[` and `]`
  then skip its number.
- A saved round reopens with its seats as they were. Anyone with no row in it is absent. There's a
  warning only if a linked set is at two or more tables.
- Printing writes a text file with a page for each table. The program doesn't talk to a printer.
- A file has changed if its bytes differ from those at the start, or it has appeared, gone or become
  unreadable.
- A save's questions come in this order: clashes and the unplaced, changed files, lost rows, and
  replacing the round. `y` covers just the files or rows that were asked about, so any that change
  or go while a question is open bring another. `n` writes nothing, and changes nothing.
- If a round has changed in rounds.csv since it was loaded, saving asks before replacing it.
- Saving reads rounds.csv again, so from then on the repeats go by any corrections to earlier
  rounds.
- Quitting or changing rounds asks before losing changes. Closing the terminal or killing the
  program doesn't. Undo goes back as far as the opening of the round.
- Saving someone as absent removes their row from rounds.csv, with anything in the leader's own
  columns. Undo doesn't bring those cells back.
- Names match whatever their case, and have to be unique. A mistake in a file stops the program at
  the start, with its row. That includes pairs that contradict each other or aren't on the roster.
- In an `at` row, these are mistakes too: a table that isn't a whole number from 1, two tables for
  one person or linked set, and one table for people or sets who must be kept apart. Of two `at`
  rows that disagree, the later is reported.
- A file that's a link to one that's gone stops the program at the start too, and is named. If
  rounds.csv becomes one later, saving is refused. Such a round-N.txt counts as no lists file.
- A name in rounds.csv that isn't on the roster is pointed out at the start, is kept in the file,
  and counts for nothing. A round that has only such names keeps its number, and opens as a new one.
- Those names are listed by the highest round that has each, and then by their rows in that round.
  "and N more" counts all that aren't shown whole.
- `--tables` can't be more than the number of people on the roster.
