// The state of the interface, and what the leader can do to it.
import ./board { Board, Place }
import ./grid { Count, Direction, Grid }
import ./roster { PersonId, Roster }

const usual_table_size = 5

pub type App {
  pub readonly roster: Frozen<Roster>,
  pub readonly board: Board,
  pub readonly highlighted: PersonId = 0,
}

pub fn App.new(take roster: Roster, tables: Count? = none) -> App {
  var board = Board.new(roster.size())
  for number in 1..=(tables else roster.size().ceil_div(usual_table_size)) {
    board.add_table(number)
  }

  App { roster: Frozen.of(roster), board }
}

pub fn App.current_lane(self) -> Place { @board.places[@highlighted] }

pub fn App.highlight_neighbor(edit self, grid: Grid, direction: Direction) {
  @highlighted = grid.neighbor(@board, @highlighted, direction)
}
