import ./fixtures { seated }

test "thirty people at six tables fit an ordinary terminal" {
  board = seated(List.filled_by(30, person => 1 + person % 6))
  expect Grid.fit(board, 60, 20) == Grid { across: 3, down: 2 }
}

test "tables that don't fit are on later pages" {
  board = seated(List.filled_by(40, person => 1 + person % 8))
  grid = Grid.fit(board, 60, 20)
  expect grid.page(board, each(Place.unplaced, Place.at(6))) == (0, 6)
  expect grid.page(board, :at(7)) == (6, 8)
}

test "the arrows follow the grid" {
  var board = seated(List.filled_by(12, person => 1 + person % 6))
  grid = Grid { across: 3, down: 2 }
  expect grid.neighbor(board, 0, :down) == 6 and grid.neighbor(board, 6, :down) == 3
  expect grid.neighbor(board, 0, :up) == 9
  expect grid.neighbor(board, 6, :right) == 7 and grid.neighbor(board, 6, :left) == 11
  board.move(1, :unplaced)
  expect grid.neighbor(board, 6, :left) == 1 and grid.neighbor(board, 6, :right) == 7
}
