import ./fixtures { board_of }

test "each table has a page, the unplaced come last, and the absent are left out" {
  roster = Roster.parse("name\nAnn\nBo\nCy\nDi\nEd")
  var board = board_of(5, [3, 2, 1])
  board.move(0, :at(3))
  board.move(1, :at(1))
  board.move(2, :at(3))
  board.mark_absent(3)
  expect lists(roster, 12, board).split('\x0c').list() == [
    "Table 1 - Round 12\n==================\n\nBo\n",
    "Table 3 - Round 12\n==================\n\nAnn\nCy\n",
    "Not yet at a table - Round 12\n=============================\n\nEd\n",
  ]
}
