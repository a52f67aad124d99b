// Seats the unplaced people, to give the leader a start.
import ./board { Board, Place, Table }
import ./pairs { Pair }
import ./roster { PersonId, Roster }

// What it would cost to seat a party at a table, with the most important thing first.
data Cost { head_count: Size, repeats: Size = 0, same_experience: Size = 0 }

Cost is Ordered

// Nobody who has a seat is moved. A party that would clash at every table is left unplaced.
pub fn seat_unplaced(edit board: Board, roster: Roster) {
  // Those who are hardest to seat go first, while there's the most choice.
  waiting = board.members(:unplaced).sorted_by(person => {
    (-board.party(person).size, -board.ties.apart.count(pair => pair.has(person)))
  })

  for person in waiting {
    if board.places[person] is :unplaced and best_table(board, roster, person) is some(number) {
      // allow(slow-guard): a move goes through everyone anyway, and there are fewer tables.
      board.move(person, :at(number))
    }
  }
}

fn best_table(board: Board, roster: Roster, person: PersonId) -> Table? {
  party = board.party(person)
  var costs = Map<Place, Cost>()
  for other, place in board.places {
    edit cost = costs.get_or_insert(place, Cost { head_count: 0 })
    cost.head_count += 1
    experience = roster.people[other].experience
    cost.same_experience += party.count(member => roster.people[member].experience == experience)
  }

  for meeting in board.ties.met {
    if place_of_outsider(board, party, meeting.pair) is some(place) {
      costs[place].repeats += meeting.times
    }
  }

  barred = board.ties.apart.filter_map(pair => place_of_outsider(board, party, pair))
  allowed = board.tables.filter(number => not barred.has(:at(number)))
  allowed.min_by(number => costs.get(:at(number)) else Cost { head_count: 0 })
}

// If one of the pair is in the party, returns where the other is.
fn place_of_outsider(board: Board, party: [PersonId], pair: Pair) -> Place? {
  member = try party.first_where(person => pair.has(person))
  board.places[pair.other(member)]
}
