// Which table an unplaced person has to take. Both `f` and `b` go by this.
import ./board { Board, Table }
import ./roster { PersonId }

pub type Requirement =
  // Their party is at just this table.
  | party_table(Table)
  // The table of each host in their part. pairs.csv can't give one party two different tables.
  | host_table(List<Table>)
  | any_table

// A host whose table isn't on the board binds nobody.
pub fn Requirement.of(board: Board, person: PersonId) -> Requirement {
  if board.home_table(person) is some(home) { return :party_table(home) }
  hosted = board.part_members(person).filter_map(member => board.ties.hosts.get(member))
  on_the_board = hosted.filter(number => board.tables.has(number))
  if on_the_board.is_empty() { :any_table } else { :host_table(on_the_board) }
}

pub fn Requirement.allows(self, number: Table) -> Bool {
  match self {
    :party_table(home) => home == number
    :host_table(hosted) => hosted.all(own => own == number)
    :any_table => true
  }
}
