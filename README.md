# Fresh Groups
Fresh Groups is for a workshop leader who divides the same people into tables every week, and wants
them to sit with someone new. It runs in a terminal. It remembers who has met, shows each table's
repeated pairs and mix of experience, and suggests better seats. When she's happy with them, it
saves the round and writes a list to print for each table.

## A few words
- A **round** is one seating of everyone who came, usually one week's.
- The **board** is the round on the screen. Each box on it is a **lane**. There's a lane for each
  table, one for the unplaced, who are here but have no table yet, and one for the absent.
- Two people who share a table count as one **repeat** for each earlier round in which they shared
  one.
- **Linked** people are those who must stay together, such as a guest and her interpreter. Links
  chain into a **linked set**, which moves as one. Its members never count as a repeat with each
  other.
- A **keep-apart rule** names two people who shouldn't share a table. You can break one by hand, and
  the board then shows a clash in red.
- A **host** is someone who has the same table every week.
- The program leaves someone who is **pinned** at their table while it moves the others. You can pin
  anyone who has a seat, and a host is always pinned at her own table.

## The workshop's folder
A workshop is a folder with up to three files. Keep them in a spreadsheet, and save them as UTF-8
CSV. Only the roster is required, and you can add columns of your own. example/ has a whole one.

**roster.csv** lists the people. Experience is `beginner`, `intermediate` or `advanced`. You can
also write it as 1 to 3, or leave it blank.

```
name,experience
Ada Okafor,intermediate
Ben Carter,advanced
Bea Lindqvist,beginner
```

**pairs.csv** has the links, the keep-apart rules and the hosts. The last row here would make Hana
the host of table 2. The example workshop has no hosts.

```
keep,first,second
together,Carlos Ruiz,Rosa Ruiz
apart,Ben Carter,Sam Taylor
at,Hana Sato,2
```

**rounds.csv** has a row for each person who came to a round. Saving writes these rows, and you can
type in earlier rounds yourself.

```
round,table,name
1,1,Chen Wei
1,1,Elif Demir
1,2,Ben Carter
```

## A usual week
Build the program, and start it on a copy of the example, which has thirty people and three rounds.

```
stet release -o out/fresh-groups
cp -r example my-workshop
out/fresh-groups my-workshop
```

It opens round 4, with everyone unplaced and Ada Okafor highlighted. The arrow keys move the
highlight, and `?` explains every key and mark.

1. Ada hasn't come, so press `a`. She goes to the Absent lane, and the top line says
   "29 here  29 unplaced". The highlight goes on to Bea Lindqvist.
2. Bea would like table 2, so press `2`. Then press the right arrow to highlight her again, and `*`
   to pin her there. The screen says "They're pinned, so no swap moves them."
3. Press `b` to seat everyone else, and arrange the whole board. At 80 by 24, it looks like this.

```
Round 4 (not saved)  29 here  0 repeats
╭ Unplaced 0 ──────╮╭ Table 1 ─────────╮╭ Table 2 ─────────╮╭ Table 3 ─────────╮
│                  ││● Ben Carter      ││○ Bea Lindqvist  *││● Elif Demir      │
│                  ││◐ Carlos Ruiz    &││◐ Grace Mensah    ││◐ Farid Haidari  &│
│                  ││○ Emma Novak      ││◐ Luca Romano     ││○ Kofi Boateng    │
│                  ││◐ Rosa Ruiz      &││○ Omar Saleh      ││◐ Nina Petrova   &│
│                  ││○ Zoë Jansen      ││● Tariq Aziz      ││○ Victor Dubois   │
│                  ││                  ││                  ││                  │
│                  ││                  ││                  ││                  │
│                  ││○2 ◐2 ●1 = 5      ││○2 ◐2 ●1 = 5      ││○2 ◐2 ●1 = 5      │
│                  │╰──────────────────╯╰──────────────────╯╰──────────────────╯
│                  │╭ Table 4 ─────────╮╭ Table 5 ─────────╮╭ Table 6 ─────────╮
│                  ││○ Chen Wei        ││◐ Dana Levy       ││● Hana Sato       │
│                  ││◐ Dev Patel       ││● Lena Fischer    ││○ Ian Murphy      │
│                  ││◐ Inés Moreno     ││● Maya Cohen      ││◐ Sam Taylor      │
│                  ││○ Jamal Wright    ││○ Mei Tanaka      ││○ Uma Singh       │
│                  ││● Jo Baker        ││○ Priya Nair      ││                  │
╰──────────────────╯│                  ││                  ││                  │
╭ Absent 1 ────────╮│                  ││                  ││                  │
│◐ Ada Okafor      ││○2 ◐2 ●1 = 5      ││○2 ◐1 ●2 = 5      ││○2 ◐1 ●1 = 4      │
╰──────────────────╯╰──────────────────╯╰──────────────────╯╰──────────────────╯
Bea Lindqvist ○ beginner
They're pinned, so no swap moves them.
Moved 17 people. Repeats 8 → 0.
```

4. Press `p`. The screen says "Saved round 4. Its lists are in round-4.txt, ready to print."
5. Press `q` to quit, and print my-workshop/round-4.txt yourself, since the program doesn't talk to
   a printer. That file has a page for each table, and it begins like this.

```
Table 1 - Round 4
=================

Ben Carter
Carlos Ruiz
Emma Novak
Rosa Ruiz
Zoë Jansen
```

Next week, `out/fresh-groups my-workshop` opens round 5.

## The other keys
- `1` to `9` send the highlighted person to that table, and `<` and `>` carry them to any table.
- `f` fills the tables with the unplaced, and moves nobody else.
- `n` finds someone who has a swap on offer, and Enter makes that swap.
- `s` saves the round. It rewrites the round's lists only if their file exists.
- `u` undoes the last change, and `[` and `]` go to other rounds.
- `+` adds a table, and `-` removes the last one.

### The same tables as last time
`r` seats each unplaced person at the table that they had in the round before, even if it's full or
that breaks a keep-apart rule. Anyone who had no table then stays unplaced. So does anyone whose
table isn't on the board, until you add it with `+` and press `r` again.

Linked people stay unplaced if their old tables would part them, as when just one of them came last
time. Seat them with a table's number, or with `f`.

### How `b` arranges the board
`b` does what `f` does, and then moves people among the tables, making room for anyone whom `f`
couldn't seat. It never moves anyone who is pinned, parts linked people in a lane, or breaks a
keep-apart rule that was being kept. It ranks boards by these, each only breaking ties in those
before:

1. The fewest keep-apart rules are broken.
2. The fewest people are unplaced.
3. The tables are most even, so the fewest pairs share one.
4. There are the fewest repeats.
5. The fewest pairs have met before.
6. The mix is best, so the fewest pairs have the same experience.
7. The fewest people have moved, counting from the filled board.

## How many tables there are
A new round has a table for every five people on the roster. To choose another number, start the
program with `--tables N`. That can't be more than the number of people on the roster.

A saved round with someone seated, and at most four people unplaced, reopens with only the tables in
use, even with `--tables`. With five or more unplaced, or nobody seated, it's topped up with empty
tables to the number that a new round has.

## When the files change
Changes to roster.csv and pairs.csv count only after a restart. Until then, every `s` and `p` names
the files that have changed, and asks before it saves the board as it stands.

rounds.csv is read again at each save, and from then on the repeats go by any corrections to earlier
rounds. If anyone on the roster has lost their row in another round since it was loaded or last
saved, `s` and `p` ask first. The question names those rounds, or counts them if there are more than
five. Answer `n` and put the rows back, or `y` to accept the loss.

At the start, a notice lists the names in rounds.csv that aren't on the roster, newest first, since
any of them may be misspelled.

## Limits and times
- With at most eight people here, `b` finds a best board. With more, it gives the best that it can
  find, which may not be the best there is, so pressing it again can sometimes do better.
- `b` takes less than a second for thirty people, and less than ten for two hundred. A thousand can
  take a quarter of a minute, or longer at a few large tables, and keys wait until it's done.
- For two hundred people, every other key takes less than two seconds.
- The notice at the start shows only as many names as fit on the screen, which is about ninety names
  of sixteen letters at 80 by 24. If there are others, it ends with "and N more".
- The program uses only the workshop's folder, so it refuses a symbolic link that leads out of it.
- A save waits up to five seconds for another copy of the program to finish its own. A change to
  roster.csv or pairs.csv during that wait is asked about only at the next save.

## What's proved
The proofs start from the people, pairs and rounds that were read from the files, and stop at the
seats that are handed over for saving. They don't rule out a crash or a long wait. Where a key is
named below, the proof is about the step that the key is meant to run. The proofs also take the
program's word for who is pinned, and for which swaps it tries.

**The board**
- Everyone is at exactly one of the board's tables, or unplaced, or absent.
- Every round has all of the links, keep-apart rules and hosts, whatever is done in it. Two people
  are linked if, and only if, a chain of `together` pairs joins them.
- No move, swap, `f`, `b` or `r` parts linked people who are at one table, or unplaced together. Nor
  does it spread a linked set over two tables when it was at one or none. Only reopening a round, or
  undo, can bring back such seats.
- A move takes all of a linked set who are here, and nobody else. While the set is at two or more
  tables, it takes just those in the same lane.
- Marking someone absent or present changes their place, and nobody else's. Someone who comes joins
  their linked set if it's at just one table, and is otherwise unplaced.
- A saved round reopens with everyone in the lane that they had, and the others absent.
- Two people count as having met only if an earlier round has them both at one table. Linked people
  never count.

**Swaps**
- A suggested swap lowers the repeats by just as many as it says, and never adds to the pairs who
  have met before. It seats nobody with someone they must be kept apart from, unseats nobody, and
  moves nobody who is pinned. Enter makes just that swap.
- If any swap that's tried keeps those rules, one is offered. It's the one that leaves the fewest
  repeats, and then the fewest pairs who have met.

**Seating many people at once**
- `f` moves only the unplaced, and breaks no keep-apart rule.
- When `f` picks a table for someone, it picks the emptiest that the links, keep-apart rules and
  hosts allow, and of those, one that adds the fewest repeats.
- `b` moves nobody who is pinned, unseats nobody, and doesn't change who is absent. The board that
  it finds has no swap on offer.
- Each time `b` runs, it checks that its board is no worse than the one `f` would give, and breaks
  no keep-apart rule that was being kept. If that check failed, the board would stay as it was.
- `r` moves nobody who has a seat, and doesn't change who is absent. Anyone it seats gets the table
  that they had in the round that it copies.

**Saving**
- Every save is given the board's own round and seats. That's everyone who is here, once, with their
  own table, and nobody who is absent.
- Neither a round nor its lists are written unless the check for a changed roster.csv or pairs.csv
  has passed.
- Comparing two readings of rounds.csv finds every row that someone on the roster has lost in
  another round.

## What's only tested
Several of these tests compare the program with a model, which is a slow and simple version of the
same rule.

**The keys and the screen**
- Each key does its job, and the right people count as pinned. Random sittings of moves, absences,
  pins, swaps, arranging, `r`, undo, saving, reopening and restarting are compared with a model.
  That covers the board, the saved rounds, the printed lists and the next round's repeats.
- No key loses unsaved changes without a question.
- A round opens with the right tables, and the screen shows what it should.
- For two hundred people, each key is as quick as promised above, on forty shapes of board.

**Choosing seats**
- The program tries every swap that it should, and a swap keeps the tables' sizes. The model for
  this tries every set of people.
- Looking for everyone's swaps keeps within a set number of instructions, on six kinds of board.
- `f` seats people in the right order, at the tables that it picks, and mixes their experience. A
  model checks each choice that it makes.
- `b` finds a best board for up to eight people, and those it makes room for go where `f` would
  require. The model for this tries every seating.
- On larger boards, `b` makes room, gives the same seats each time, and is as quick as promised.
- `r` copies the right round, and seats everyone it can.

**The files**
- Each row that's read becomes its rule or its seat. No meeting is missed, and each pair's meetings
  are counted correctly.
- A save writes the seats into rounds.csv without touching other rounds, and takes in corrections to
  earlier ones. The tests include a crash, a power cut, a full disk and several copies saving at
  once.
- A save notices each changed file, asks about those and about lost rows, and words its questions
  correctly. The tests make random changes to the folder, even while a question is open.
- A save brings the round's lists up to date, or says that it couldn't.

## The code
The program is written in Stet. To check a change, run `stet prove --thorough`, and then
`stet test --thorough --scripts`. NOTES.md has the finer rules.

The code calls a linked set a *party*, and someone with no links is a party of one. A *part* is the
members of a party who share a lane.

| In src/ | What it has |
|-|-|
| main | The command line, and taking over the terminal |
| board, ties | Who sits where, and the rules and meetings that bear on that |
| app, opening | What the leader can do, and setting up a round's board |
| fill, as_before, requirement | `f`, `r`, and which table an unplaced person has to take |
| swaps, stakes, tally, choosing | The search for the best swap |
| swap_terms, swap_proof | What the claims about that search mean, and their proof |
| arrange, puzzle, seating, exact, anneal, room | The rules that `b` keeps, and its searches |
| saving | What a save asks, and in what order |
| folder | Reading and writing the files |
| sheet, roster, pairs, history, handout | The files' formats |
| view, lanes, grid | The screen and its keys |
| notices, dialogs | The words of the notices, the questions and the help |

Most tests are beside their module, in a .tests file of the same name. These are the others.

| File | What it has |
|-|-|
| src/links.tests, src/pins.tests | What the keys do to linked people, hosts and pins |
| src/sitting.tests | The random sittings, and their model |
| src/readme.tests | The usual week above |
| src/driver.tests, src/fixtures.tests, src/round_rows.tests | The helpers that the tests share |
| test/run.py, test/keys.py | Large workshops and timings, in the built program |
| test/work.py | How many instructions `n` takes. It's skipped without `--thorough`, valgrind or x86-64 |
| test/mixed.py, slow/thousand.py | What `b` and `n` say on large boards. Run the slow one by hand |
| test/outside.py | A real named pipe, symbolic link and signal |
| test/harness.py | The helpers that those scripts share |
