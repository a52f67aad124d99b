# Fresh Groups
A terminal board for dividing people into small groups, round after round. It remembers who has
met, shows each table's repeated pairs and mix of experience, and offers the best swap for whoever
is highlighted.

    stet release -o out/fresh-groups
    cp -r example my-workshop
    out/fresh-groups my-workshop

It starts on the next round, with a table for every five people, or as many as `--tables N` says.
In a usual week:

1. Go down the names with the arrows, and press `a` on anyone who is absent.
2. To choose someone's table, press `1` to `9` on them, and `*` to pin them there. `<` and `>` reach
   any table.
3. Press `b` to seat the rest, and arrange the whole board around the hosts and pins.
4. Press `p` to save the round and write `round-4.txt`, which has a page for each table.

`f` seats the unplaced and moves nobody else. `n` finds someone who has a swap, and Enter makes it.
`s` saves, and rewrites the round's lists only if their file exists. `u` undoes, `[` and `]` go to
other rounds, and `?` explains every key and mark.

A saved round with someone seated, and at most four people unplaced, reopens with only the tables in
use, even with `--tables`. With five or more unplaced, or nobody seated, it's topped up with empty
tables to the number that a new round has.

## The same tables as last time
`r` seats each unplaced person at the table that they had in the round before, even if it's full or
that breaks a keep-apart rule. Anyone who had no table then stays unplaced. So does anyone whose
table isn't on the board, until you add it with `+` and press `r` again.

Linked people stay unplaced if their old tables would part them, as when just one of them came last
time. Seat them with a table's number, or with `f`.

## Arranging the board
`b` does what `f` does, and then moves people among the tables, making room for anyone whom `f`
couldn't seat. It never moves anyone who is pinned, parts linked people in a lane, or breaks a
keep-apart rule that was being kept. It ranks boards by these, each only breaking ties in those
before:

1. Fewest broken keep-apart rules.
2. Fewest people unplaced.
3. Most even tables: fewest pairs who share a table.
4. Fewest repeats.
5. Fewest pairs who have met before.
6. Best mix: fewest pairs of the same experience.
7. Fewest people moved, counting from the filled board.

With at most eight people here, it finds a best board. With more, it gives the best that it can
find, which may not be the best there is, so pressing it again can sometimes do better. It takes
less than a second for thirty people, and less than ten for two hundred. A thousand can take a
quarter of a minute, or longer at a few large tables, and keys wait until it's done. For two hundred
people, every other key takes less than two seconds.

## The workshop's folder
Keep these in a spreadsheet, and save them as UTF-8 CSV. Only the roster is required, and you can
add columns of your own.

| File | Columns | A row is |
|-|-|-|
| roster.csv | `name`, `experience` | A person. Experience is `beginner`, `intermediate` or `advanced`, 1 to 3, or blank. |
| pairs.csv | `keep`, `first`, `second` | Two names to keep `together` or `apart`, or a host: `at,Ann,2` gives Ann table 2 every week. |
| rounds.csv | `round`, `table`, `name` | Someone who came to a round. Saving writes these, and you can type in earlier rounds. |

At the start, a notice lists the names in rounds.csv that aren't on the roster, newest first, since
any of them may be misspelled. It shows only as many as fit on the screen, which is about ninety
names of sixteen letters at 80 by 24. If there are others, it ends with "and N more".

Changes to roster.csv and pairs.csv count only after a restart. Until then, every `s` and `p` names
the files that have changed, and asks before it saves the board as it stands.

rounds.csv is read again at each save. If anyone on the roster has lost their row in another round
since it was loaded or last saved, `s` and `p` ask first. The question names those rounds, or counts
them if there are more than five. Answer `n` and put the rows back, or `y` to accept the loss.

## What's proved
The proofs start from the people, pairs and rounds that were read from the files, and stop at the
seats that are handed over for saving. They don't rule out a crash or a long wait. Three things that
several of these rules rely on are only tested: that each key does its job, who counts as pinned,
and which swaps the program tries.

- Everyone is at exactly one of the board's tables, or unplaced, or absent.
- Every round has all of the links, keep-apart rules and hosts, whatever is done in it. Two people
  are linked if, and only if, a chain of `together` pairs joins them.
- No move, swap, `f`, `b` or `r` parts linked people who are at one table, or unplaced together. Nor
  does it spread a linked set over two tables when it was at one or none. Only reopening a round, or
  undo, can bring back such seats.
- A move takes all of a linked set who are here, and nobody else. While the set is at two or more
  tables, it takes just those in the same lane.
- A saved round reopens with everyone in the lane that they had, and the others absent.
- Marking someone absent or present changes their place, and nobody else's. Someone who comes joins
  their linked set if it's at just one table, and is otherwise unplaced.
- A suggested swap lowers the repeat meetings by just as many as it says, and never adds to the
  pairs who have met before. It seats nobody with someone they must be kept apart from, unseats
  nobody, and moves nobody who is pinned. Enter makes just that swap.
- If any swap that's tried keeps those rules, one is offered. It's the one that leaves the fewest
  repeats, and then the fewest pairs who have met.
- `f` moves only the unplaced, and breaks no keep-apart rule.
- The table that `f` picks for someone is the emptiest that the links, keep-apart rules and hosts
  allow, and then the one that adds the fewest repeats. That they're then seated there, the order in
  which people are seated, and the mix are only tested.
- `b` moves nobody who is pinned, unseats nobody, and doesn't change who is absent. The board that
  it finds has no swap on offer. How good that board is otherwise is only tested.
- Each time `b` runs, it checks that its board is no worse than the one `f` would give, and breaks
  no keep-apart rule that was being kept. If that check failed, the board would stay as it was.
- `r` moves nobody who has a seat, and doesn't change who is absent. Anyone it seats gets the table
  that they had in the round that it copies. That it copies the right round, and seats everyone it
  can, are only tested.
- Every save is given the board's own round and seats: everyone who is here, once, with their own
  table, and nobody who is absent.
- Neither a round nor its lists are written unless the check for a changed roster.csv or pairs.csv
  has passed. That the check notices every change, and what the question says, are only tested.
- Comparing two readings of rounds.csv finds every row that someone on the roster has lost in
  another round. That a save then asks is only tested.
- Two people count as having met only if an earlier round has them both at one table. Linked people
  never count. That no meeting is missed, and that a save takes in corrections to earlier rounds,
  are only tested.

## What's only tested
- That every swap that NOTES.md allows is tried, and that tables keep their sizes. A slow model that
  tries every set of people checks these, and another checks each choice that filling makes.
- That `b` finds a best board for up to eight people, against a model that tries every seating, and
  that those it makes room for go where `f` would require. On larger boards, that it makes room,
  that it gives the same seats each time, and how long it takes.
- How long each key takes for two hundred people. test/keys.py times them on forty shapes of board.
- Reading the files, so that each row becomes its rule or its seat, and counting how often each pair
  has met.
- Writing the seats into rounds.csv without touching other rounds. The tests include a crash, a
  power cut, a full disk and several copies saving at once.
- A save's questions about changed files and lost rows. src/saving.tests makes random changes to the
  folder, even while a question is open.
- That a save brings the round's lists up to date, or says that it couldn't.
- That each key does its job. src/saving.tests plays random sittings of moves, absences, pins,
  swaps, arranging, `r`, undo, saving, reopening and restarting. It compares the board, rounds.csv,
  the printed lists and the next round's repeats with a model's.
- That no key loses unsaved changes without a question.
- Which tables a round opens with, and all that's on the screen.

## The code
| In src/ | What it has |
|-|-|
| board, ties, fill | Who sits where, what bears on that, and how to seat the rest |
| swaps, tally, choosing | The search for the best swap |
| arrange, puzzle, seating, exact, anneal, room | The rules that `b` keeps, and its searches |
| sheet, roster, pairs, history, handout | The files' formats |
| folder, saving | Reading and writing the files |
| app, opening | What the leader can do |
| view, lanes, grid, dialogs | The screen and its keys |
