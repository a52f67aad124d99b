import ./fixtures { board_of }
import ./pairs { Rules }

test "people start unplaced, and move between lanes" {
  var board = board_of(3, [1, 2])
  expect board.lanes() == [:unplaced, :at(1), :at(2), :absent]
  expect board.members(:unplaced) == [0, 1, 2]
  board.move(2, :at(1))
  board.move(0, :at(1))
  board.mark_absent(1)
  expect board.lanes().map(lane => board.members(lane)) == [[], [0, 2], [], [1]]
}

test "removing a table leaves its people unplaced" {
  var board = board_of(2, [1, 2])
  board.move(0, :at(1))
  board.move(1, :at(2))
  board.remove_last_table()
  expect board.tables == [1] and board.places == [:at(1), :unplaced]
}

test "a new table gets the lowest free number" {
  expect board_of(1, [1, 3]).free_table_number() == 2
  expect board_of(1, []).free_table_number() == 1
}

test "linked people move together, but are absent one at a time" {
  together: List<Pair> = [Pair { first: 0, second: 1 }, Pair { first: 1, second: 2 }]
  var board = board_of(4, [1, 2], Rules { together })
  board.move(2, :at(1))
  expect board.places == [:at(1), :at(1), :at(1), :unplaced]
  board.mark_absent(1)
  board.move(0, :at(2))
  expect board.places == [:at(2), :absent, :at(2), :unplaced]
  board.mark_present(1)
  expect board.places[1] == :at(2)
}

test "people clash only at a table" {
  pair = Pair { first: 0, second: 1 }
  var board = board_of(2, [1], Rules { apart: [pair] })
  expect board.clashes().is_empty()
  board.move(0, :at(1))
  board.move(1, :at(1))
  expect board.clashes() == [pair]
}
