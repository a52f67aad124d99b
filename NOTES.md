# Notes

## Rules that must always hold
1. Everyone who is here is at exactly one table, or is shown as unplaced.
2. Someone who was absent is never recorded as having met anyone.
3. No move, swap, `f`, `b` or `r` parts linked people who share a lane, or spreads a linked set over
   two tables when it was at one or none.
4. Neither `b` nor a swap moves anyone who is pinned.
5. Neither `b` nor `r` changes who is absent.
6. A suggested swap always reduces repeat meetings, by as many as it says, and never seats anyone
   with someone they must be kept apart from.
7. `b` never unseats anyone, even someone whom its own filling has seated. It never breaks a
   keep-apart rule that was being kept, or leaves a board that ranks below the filled one.
8. With at most eight people here, `b` leaves nobody unplaced whom its rules let it seat.
9. `r` never moves anyone who already has a seat.
10. Saving a round never loses or changes another round.
11. No save or printout goes ahead without asking if roster.csv or pairs.csv has changed, or if
    someone on the roster has lost their row in another round since rounds.csv was loaded or last
    saved.
12. After a save that reports no trouble, the round's lists file, if there is one, has the saved
    seats.

## Other rules

### Linked people
- How a linked set moves goes by the board as it stands, also after an undo. A set is split while
  it's at two or more tables, and being unplaced doesn't split it. Someone who is absent still links
  the others.
- Each lane's part of a split set moves on its own. `&`, the underline and "stays with" then cover
  just that part. Opening a round gives a warning only if a set is split in it.
- A move by hand takes even the unplaced of a set that isn't split, unless it's to the lane that the
  highlighted person is already in. That moves nobody.
- If a set is at just one table, `f`, `b` and `r` seat its unplaced members only there, however full
  it is, and even if one of them is a host of another table. For `b`, this goes by the filled board,
  and they join the set wherever it ends up.

### Hosts and pins
- `f` and `b` seat an unplaced host only at her own table, however full, with the unplaced of her
  linked set. A host who is absent, or whose table isn't on the board, binds nobody.
- A host is pinned whenever she's at her table, in any round, and `*` there only says so. Anywhere
  else she's like anyone, so a pin that `*` gave her elsewhere is still hers when she leaves again.
- `*` is refused for anyone without a seat. A pin also holds those linked to its person at their
  table, though they get no mark.
- A pin goes along with a move by hand, and ends when its person becomes unplaced or absent. Undo
  covers pins. They aren't saved, aren't unsaved changes, and are gone when a round is opened.

### Repeats and swaps
- A pair that shares a table counts as one repeat for each earlier round in which they shared one.
  So if several rounds are planned ahead, a swap in one can add repeats to the next.
- A swap trades only people who have seats. Someone who is linked trades places, with those linked
  to them at their table, for the same number of people from one other table, so no table changes
  size. From a table of more than ten people or linked sets, at most three of those come back.
- Swaps are ranked without regard to experience.
- When the offer or the line above it doesn't fit, the other people in it get their short names, as
  in "has met". If that's still too long, the line above is cut at its end, and the offer in its
  names. From 80 columns, the offer always shows both counts and the table, even with a long notice.

### Seating with `f`, `b` and `r`
- `f` first seats those who have their linked set's table to join, and next the hosts. Then it goes
  by the most linked people to seat, then the most keep-apart rules, then by name.
- Between tables that are as empty and add as few repeats, `f` takes the one that adds the fewest
  pairs of the same experience, and then the first on the screen.
- `f` names those whom a keep-apart rule has left unplaced. `b` names only those who remain so.
- `b` goes by the pins and links of the filled board, and may use its empty tables. It counts the
  people moved and the repeats from that board too, and someone whom it makes room for has moved.
- The same files, board and pins always give `b` the same result.
- `r` goes by the round that `[` would open, and looks no further back. It pays no attention to a
  host's own table, and the highlight doesn't follow it.
- `r` seats the unplaced of a linked set only if they all had the same table. Otherwise they count
  among those "still unplaced".
- `r` is refused in the first round, or else if nobody is unplaced.
- One `u` undoes all of a `b` or an `r`. If either changes nothing, it adds no undo step.

### Opening and leaving a round
- Every new round starts with everyone here and unplaced.
- Quitting or changing rounds asks before losing changes. Closing the terminal or killing the
  program doesn't. Undo goes back as far as the opening of the round.

### Saving
- A save's questions come in this order: broken keep-apart rules and the unplaced, changed files,
  lost rows, and replacing the round. `y` covers just the files or rows that were asked about, so
  any that change or go while a question is open bring another. `n` writes nothing, and changes
  nothing.
- Someone who is saved unplaced gets a blank table, and has met nobody.
- Saving someone as absent removes their row from rounds.csv, with anything in the leader's own
  columns. Undo doesn't bring those cells back.
- Saving a round with everyone absent removes it, and if there's a later round, `[` and `]` then
  skip its number.
- A file has changed if its bytes differ from those at the start, or it has appeared, gone or become
  unreadable.
- If the round has changed in rounds.csv since it was loaded, saving asks before replacing it.

### The files
- Names match whatever their case, and have to be unique. A mistake in a file stops the program at
  the start, with its row. That includes pairs that contradict each other or aren't on the roster.
- In an `at` row, these are mistakes too: a table that isn't a whole number from 1, two tables for
  one person or linked set, and one table for people or sets who must be kept apart. Of two `at`
  rows that disagree, the later is reported.
- A file that's a link to one that's gone stops the program at the start too, and is named. If
  rounds.csv becomes one later, saving is refused. Such a round-N.txt counts as no lists file.
- A name in rounds.csv that isn't on the roster is kept in the file, and counts for nothing. A round
  that has only such names keeps its number, and opens as a new one.
- The notice at the start lists those names by the highest round that has each, and then by their
  rows in that round. "and N more" counts all that aren't shown whole.
