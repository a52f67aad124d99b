# Fresh Groups
A terminal board for dividing people into small groups, round after round. It remembers who has
met, shows each table's repeated pairs and mix of experience, and offers the best swap for whoever
is highlighted.

    stet release -o out/fresh-groups
    cp -r example my-workshop
    out/fresh-groups my-workshop

It starts on the next round, with a table for every five people, or as many as `--tables N` says.
In a usual week:

1. Go down the names with the arrows, and press `a` on anyone who is absent.
2. Press `f` to seat the rest, or `1` to `9` to seat someone yourself. `<` and `>` reach any table.
3. Press `n` to find someone who has a swap, and Enter to make it, until there are none left.
4. Press `p` to save the round and write `round-4.txt`, which has a page for each table.

`s` only saves, `u` undoes, `[` and `]` go to other rounds, and `?` explains every key and mark.

## The workshop's folder
Keep these in a spreadsheet, and save them as UTF-8 CSV. Only the roster is required, and you can
add columns of your own. The program reads them when it starts.

| File | Columns | A row is |
|-|-|-|
| roster.csv | `name`, `experience` | A person. Experience is `beginner`, `intermediate` or `advanced`, 1 to 3, or blank. |
| pairs.csv | `keep`, `first`, `second` | Two names to keep `together` or `apart`. |
| rounds.csv | `round`, `table`, `name` | Someone who came to a round. Saving writes these, and you can type in earlier rounds. |

## What's proved
- Everyone is at exactly one of the board's tables, or unplaced, or absent.
- Two people who are linked on the board, and are both here, are always in the same lane.
- A suggested swap lowers the repeat meetings by just as many as it says, and never adds to the
  pairs who have met before. It seats nobody with someone they must be kept apart from, and leaves
  nobody without a seat.
- The list of seats that's taken from the board for saving has everyone who is here, once, with
  their own table, and nobody who is absent.

## What's only tested
- That the swap is the best one, that one is found whenever there is one, and that tables keep their
  sizes. A slow model that tries every set of people checks these.
- Reading the files, and counting from them who has met whom.
- Writing the seats into rounds.csv without touching other rounds. The tests include a crash, a
  power cut, a full disk and two copies saving at once.
- Filling the tables, reopening a round, the printed lists, and all that's on the screen.

## The code
| In src/ | What it has |
|-|-|
| board, ties, swaps, fill | Who sits where, what bears on that, and how to improve it |
| sheet, roster, pairs, history, handout | The files' formats |
| folder, saving | Reading and writing the files |
| app, opening | What the leader can do |
| view, lanes, grid, dialogs | The screen and its keys |
