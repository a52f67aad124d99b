import ./ties { Ties }

// Deals the people around the tables, so that table 1 has 0, `tables`, 2 * `tables` and so on.
fn dealt(people: Size, tables: Count) -> Board {
  var board = Board.new(Ties.new(people))
  for number in 1..=tables { board.add_table(number) }
  for person in 0..people { board.move(person, :at(person % tables + 1)) }
  board
}

test "thirty people at six tables fit an ordinary terminal" {
  expect Grid.fit(dealt(30, 6), 60, 20) == Grid { across: 3, down: 2 }
}

test "tables that don't fit are on later pages" {
  board = dealt(40, 8)
  grid = Grid.fit(board, 60, 20)
  expect grid.page(board, each(Place.unplaced, Place.at(6))) == (0, 6)
  expect grid.page(board, :at(7)) == (6, 8)
}

test "the arrows follow the grid" {
  var board = dealt(12, 6)
  grid = Grid { across: 3, down: 2 }
  expect grid.neighbor(board, 0, :down) == 6 and grid.neighbor(board, 6, :down) == 3
  expect grid.neighbor(board, 0, :up) == 9
  expect grid.neighbor(board, 6, :right) == 7 and grid.neighbor(board, 6, :left) == 11
  board.move(1, :unplaced)
  expect grid.neighbor(board, 6, :left) == 1 and grid.neighbor(board, 6, :right) == 7
}
