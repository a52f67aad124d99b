# Notes

## Open questions about the spec
- **How are repeat meetings counted?** A pair that shares a table counts once for each earlier round
  in which they shared one. Counting each pair just once would give no advice after a couple of
  months, when everyone has met. So that the other reading never gets worse, a suggested swap also
  never adds to the number of pairs who have met before.
- **What is a single swap for someone who is linked?** They trade places, with everyone linked to
  them, for the same number of people from one other table, so no table changes size.
- **What does printing mean?** The program writes a text file with a page for each table. It doesn't
  talk to a printer.
- **May the leader break a keep-apart rule by hand?** Yes. The board shows it in red, and asks
  before saving.

## Rules that must always hold
1. Everyone who is here is at exactly one table, or is shown as unplaced.
2. People who must stay together move together.
3. A suggested swap always reduces repeat meetings.
4. A suggested swap never seats anyone with someone they must be kept apart from.
5. Someone who was absent is never recorded as having met anyone.
6. Saving a round never loses or changes another round.
