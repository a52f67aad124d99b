// Sets up the board for a round, whether it's new or saved.
import ./board { Board, Table }
import ./grid { Count }
import ./history { History, Round, Seat }
import ./pairs { Party, Rules }
import ./ties { Ties }

// A saved round comes back just as it was. A new one has `tables` tables, and everyone unplaced.
pub fn board_for(
  people: Size,
  rules: Rules,
  history: History,
  round: Round,
  tables: Count,
) -> Board {
  seats = history.seats(round)
  var board = Board.new(ties_for(people, rules_kept_by(seats, people, rules), history, round))
  for number in table_numbers(seats, tables) { board.add_table(number) }
  if seats.is_empty() { return board }

  came = Set.of(seats.map(seat => seat.person))
  for person in 0..people {
    if not came.has(person) { board.mark_absent(person) }
  }

  for seat in seats {
    // allow(slow-guard): a move goes through everyone anyway, and there are fewer tables.
    if seat.table is some(number) { board.move(seat.person, :at(number)) }
  }

  board
}

// Linked people are meant to meet every time, so that's no repeat.
fn ties_for(people: Size, rules: Rules, history: History, round: Round) -> Ties {
  party_of = pairs.parties(people, rules.together)
  var met = history.meetings_before(round)
  met.retain(meeting => party_of[meeting.pair.first] != party_of[meeting.pair.second])
  Ties.new(people, rules, met)
}

// An empty table isn't saved, so a round that's unfinished gets the usual number back.
fn table_numbers(seats: [Seat], usual: Count) -> List<Table> {
  var numbers = Set.of(seats.filter_map(seat => seat.table))
  if seats.is_empty() or seats.any(seat => seat.table is none) {
    for number in 1..=usual {
      if numbers.size < usual { _ = numbers.add(number) }
    }
  }

  numbers.keys().sorted()
}

// People may have been linked since the round was saved. Drawing them together now would rewrite
// who met whom, so a party that sat apart is unlinked for that round.
fn rules_kept_by(seats: [Seat], people: Size, rules: Rules) -> Rules {
  party_of = pairs.parties(people, rules.together)
  var table_of = Map<Party, Table?>(), split = Set<Party>()
  for seat in seats {
    party = party_of[seat.person]
    if table_of.get_or_insert(party, seat.table) != seat.table { _ = split.add(party) }
  }

  Rules {
    together: rules.together.filter(link => not split.has(party_of[link.first])),
    apart: rules.apart,
  }
}
