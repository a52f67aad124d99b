// Sets up the board for a round, whether it's new or saved.
import ./board { Board, Table }
import ./grid { Count }
import ./history { History, Round, Seat }
import ./pairs { Pair, Party, Rules }
import ./ties { Ties }
import ./roster

// A saved round comes back just as it was. A new one has `tables` tables, and everyone unplaced.
pub fn board_for(
  people: Size,
  rules: Rules,
  history: History,
  round: Round,
  tables: Count,
) -> Board {
  seats = history.seats(round)
  kept = Rules { together: links_kept_by(seats, people, rules.together), apart: rules.apart }
  var board = Board.new(ties_for(people, kept, history, round))
  for number in table_numbers(seats, tables) { board.add_table(number) }
  if seats.is_empty() { return board }

  came = Set.of(seats.map(seat => seat.person))
  for person in 0..people {
    if not came.has(person) { board.mark_absent(person) }
  }

  for seat in seats {
    // allow(slow-guard): a move goes through everyone anyway, and there are fewer tables.
    if seat.table is some(number) { board.move(seat.person, :at(number)) }
  }

  board
}

// Linked people are meant to meet every time, so that's no repeat.
fn ties_for(people: Size, rules: Rules, history: History, round: Round) -> Ties {
  party_of = pairs.parties(people, rules.together)
  var met = history.meetings_before(round)
  met.retain(meeting => party_of[meeting.pair.first] != party_of[meeting.pair.second])
  Ties.new(people, rules, met)
}

// An empty table isn't saved, so a round that's unfinished gets the usual number back.
fn table_numbers(seats: [Seat], usual: Count) -> List<Table> {
  var numbers = Set.of(seats.filter_map(seat => seat.table))
  if seats.is_empty() or seats.any(seat => seat.table is none) {
    for number in 1..=usual {
      if numbers.size < usual { _ = numbers.add(number) }
    }
  }

  numbers.keys().sorted()
}

// People may have been linked since the round was saved. Drawing them together now would rewrite
// who met whom, so in a party that sat apart, only those who sat together stay linked.
fn links_kept_by(seats: [Seat], people: Size, links: [Pair]) -> List<Pair> {
  party_of = pairs.parties(people, links)
  split = split_parties(seats, party_of)
  links.filter(link => not split.has(party_of[link.first]))
    + links_within_lanes(seats.filter(seat => split.has(party_of[seat.person])), party_of)
}

fn split_parties(seats: [Seat], party_of: [Party]) -> Set<Party> {
  var table_of = Map<Party, Table?>(), split = Set<Party>()
  for seat in seats {
    party = party_of[seat.person]
    if table_of.get_or_insert(party, seat.table) != seat.table { _ = split.add(party) }
  }

  split
}

// The party's own links won't do, since the chain between two people at one table may run through
// someone at another.
fn links_within_lanes(seats: [Seat], party_of: [Party]) -> List<Pair> {
  var first_in = Map<(Party, Table?), roster.PersonId>(), links = List<Pair>()
  for seat in seats {
    first = first_in.get_or_insert((party_of[seat.person], seat.table), seat.person)
    if first != seat.person { links.push(Pair { first, second: seat.person }) }
  }

  links
}
