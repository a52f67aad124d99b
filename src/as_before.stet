// Gives the unplaced the tables that they had in an earlier round, as `r` does.
import ./board { Board, Place, Table, keeps_links, sits_apart }
import ./roster { PersonId }

// Whether seating this unplaced person at the table would take them away from their party: from an
// unplaced member who isn't wanted there, or from the one table that it's at.
spec fn would_part(
  board: Board,
  person: PersonId,
  number: Table,
  wanted: Map<PersonId, Table>,
) -> Bool {
  party = board.ties.party_of.get(person) else return false
  any other, place in board.places {
    board.ties.party_of.get(other) == party and match place {
      :unplaced => wanted.get(other) != number
      :at(theirs) => theirs != number and not sits_apart(board.ties.party_of, board.places, party)
      :absent => false
    }
  }
}

// Seats each unplaced person at the table that's wanted for them, if the board has it, and it
// wouldn't take them away from those linked to them.
pub fn seated_at(board: Board, wanted: Map<PersonId, Table>) -> Board {
  claim identical(result.ties, board.ties)
  claim keeps_links(board.ties.party_of, board.places, result.places)
  claim every person, was in board.places {
    if was is :unplaced
        and wanted.get(person) is some(number)
        and board.tables.has(number)
        and not would_part(board, person, number, wanted) {
      result.places[person] == :at(number)
    } else {
      result.places[person] == was
    }
  }

  board.reseated(List.filled_by(board.places.size, person => {
    if wanted.get(person) is some(number) and can_seat(board, person, number, wanted) {
      Place.at(number)
    } else {
      board.places[person]
    }
  }))
}

fn can_seat(board: Board, person: PersonId, number: Table, wanted: Map<PersonId, Table>) -> Bool {
  if board.places[person] is not :unplaced or not board.tables.has(number) { return false }
  if board.home_table(person) is some(home) and home != number { return false }
  board.part_members(person).all(member => wanted.get(member) == number)
}
