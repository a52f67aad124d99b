// How the lanes are laid out, and where the arrow keys lead. The tables form a grid, and Unplaced
// and Absent are in a column to its left.
import ./board { Board, Count, Place }
import ./roster { PersonId }

pub const narrow_lane = 20
const wide_lane = 28

// The rows that a table needs besides its names: two borders, the mix, and some repeated pairs.
const fewest_extra_rows = 4
const ample_extra_rows = 7

// How many tables fit on the screen, in each direction.
pub data Grid { across: Count, down: Count }

pub type Direction = up | down | left | right

// This goes by an even share of the people, so that the layout holds still while they're moved.
pub fn Grid.fit(board: Board, columns: Size, rows: Size) -> Grid {
  tables = max(board.tables.size, 1)
  seats = (board.places.size - board.head_count(:absent)).ceil_div(tables)
  roomy = Grid.within(tables, columns / wide_lane, rows / (seats + ample_extra_rows))
  if roomy.page_size() >= tables and rows >= seats + ample_extra_rows { return roomy }
  Grid.within(tables, columns / narrow_lane, rows / (seats + fewest_extra_rows))
}

fn Grid.within(tables: Count, max_across: Int, max_down: Int) -> Grid {
  rows_needed = tables.ceil_div(max(max_across, 1))
  Grid { across: tables.ceil_div(rows_needed), down: min(rows_needed, max(max_down, 1)) }
}

pub fn Grid.page_size(self) -> Count { @across * @down }

// Returns the positions of the first table on the page that shows `lane`, and of the one after its
// last.
pub fn Grid.page(self, board: Board, lane: Place) -> (Size, Size) {
  position = table_position(board, lane) else 0
  first = position - position % @page_size()
  (first, min(first + @page_size(), board.tables.size))
}

fn table_position(board: Board, lane: Place) -> Size? {
  board.tables.find_where(number => lane == :at(number))
}

// Up and down run through a column of lanes. Left and right go through the lanes in reading order.
// All of them wrap around, and pass over empty lanes.
pub fn Grid.neighbor(self, board: Board, person: PersonId, direction: Direction) -> PersonId {
  lane = board.places[person]
  step = if direction is :down | :right { 1 } else { -1 }
  if direction is :up | :down {
    return cycle(@column_of(board, lane).flat_map(each => board.members(each)), person, step)
  }

  occupied = board.lanes().filter(each => board.places.has(each))
  beside = board.members(cycle(occupied, lane, step))
  row = board.members(lane).count(member => member < person)
  beside[min(row, beside.size - 1)]
}

fn Grid.column_of(self, board: Board, lane: Place) -> List<Place> {
  position = table_position(board, lane) else return [:unplaced, :absent]
  var column = List<Place>()
  for each, number in board.tables {
    if each % @across == position % @across { column.push(:at(number)) }
  }

  column
}

// Returns the item that's `step` places on from `current`, going around at the ends.
pub fn cycle<T: Equal + Copy + Owned>(items: [T], current: T, step: Int) -> T {
  position = items.find(current) else panic("the current item is one of the items")
  items[(position + step).floor_mod(items.size)]
}
