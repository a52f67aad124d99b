// Sets up the board for a round, whether it's new or saved.
import ./board { Board, Count, Place, Table }
import ./history { History, Round, Seat }
import ./pairs { Pair, Rules, are_chained }
import ./ties { Meeting, Ties }

// Up to this many unplaced people join the tables in use, since they wouldn't fill another.
const max_latecomers = 4

spec fn place_of(seat: Seat) -> Place {
  if seat.table is some(number) { :at(number) } else { :unplaced }
}

// Everyone who has a seat is in it. The others are absent, unless the round is new.
pub spec fn has_seats(places: [Place], seats: [Seat]) -> Bool {
  (every seat in seats { places.get(seat.person) == place_of(seat) })
    and every person, place in places {
      if every seat in seats { seat.person != person } {
        place == if seats.is_empty() { :unplaced } else { :absent }
      }
    }
}

// A saved round comes back just as it was. A new one has `tables` tables, and everyone unplaced.
pub fn board_for(
  people: Size,
  rules: Rules,
  history: History,
  round: Round,
  tables: Count,
) -> Board {
  claim result.places.size == people and result.ties.apart == rules.apart
  claim result.ties.together == rules.together and result.ties.hosts == rules.hosts
  claim has_seats(result.places, history.seats(round))
  claim result.ties.met == meetings_for(people, rules.together, history, round)

  seats = history.seats(round)
  met = meetings_for(people, rules.together, history, round)
  var board = Board.new(Ties.new(people, rules, met))
  for number in table_numbers(seats, tables) { board.add_table(number) }
  if seats.is_empty() { return board }

  // allow(slow-guard): it runs once, when a round is opened.
  board.with_places(saved_places(people, seats))
}

// People may have been linked since the round was saved. Drawing them together now would rewrite
// who met whom, so the links play no part here.
fn saved_places(people: Size, seats: [Seat]) -> List<Place> {
  proved require history.seats_nobody_twice(seats)
  claim result.size == people
  claim seats.is_empty() or has_seats(result, seats)

  var places = List.filled(people, Place.absent)
  for seat in seats {
    places[seat.person] = if seat.table is some(number) { :at(number) } else { :unplaced }
  }

  places
}

// Returns the meetings that it would be a repeat to have again. Linked people are meant to meet
// every time, so theirs are left out.
pub fn meetings_for(people: Size, links: [Pair], history: History, round: Round) -> List<Meeting> {
  claim every meeting in result { history.have_met_before(round, meeting.pair) }

  // People whom pairs.csv links are never a repeat, wherever they sat. Every other meeting counts.
  claim every meeting in result {
    not are_chained(links, meeting.pair.first, meeting.pair.second)
  }

  claim every meeting in history.meetings_before(round) {
    are_chained(links, meeting.pair.first, meeting.pair.second) or result.has(meeting)
  }

  party_of = pairs.parties(people, links)
  var met = history.meetings_before(round)
  met.retain(meeting => party_of[meeting.pair.first] != party_of[meeting.pair.second])
  met
}

// An empty table isn't saved, so a round that's far from finished gets the usual number back.
fn table_numbers(seats: [Seat], usual: Count) -> List<Table> {
  var numbers = Set.of(seats.filter_map(seat => seat.table))
  if numbers.is_empty() or seats.count(seat => seat.table is none) > max_latecomers {
    for number in 1..=usual {
      if numbers.size < usual { _ = numbers.add(number) }
    }
  }

  numbers.keys().sorted()
}
