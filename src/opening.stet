// Sets up the board for a round, whether it's new or saved.
part proofs/opening

import ./board { Board, Place, Table }
import ./grid { Count }
import ./history { History, Round, Seat }
import ./pairs { Pair, Party, Rules, are_chained }
import ./roster { PersonId }
import ./ties { Meeting, Ties }

// Whether two of this person's party were in different lanes.
spec fn sat_apart(links: [Pair], seats: [Seat], person: PersonId) -> Bool {
  any one in seats {
    any other in seats {
      are_chained(links, person, one.person)
        and are_chained(links, person, other.person)
        and one.table != other.table
    }
  }
}

spec fn sat_together(seats: [Seat], one: PersonId, other: PersonId) -> Bool {
  any seat in seats {
    any beside in seats {
      seat.person == one and beside.person == other and seat.table == beside.table
    }
  }
}

// Whether two people move together, given pairs.csv's links and the seats that were saved for the
// round. A new round has no seats, so there this is just `are_chained`.
spec fn stay_linked(links: [Pair], seats: [Seat], one: PersonId, other: PersonId) -> Bool {
  are_chained(links, one, other)
    and (one == other or not sat_apart(links, seats, one) or sat_together(seats, one, other))
}

pub spec fn has_links(board: Board, links: [Pair], seats: [Seat]) -> Bool {
  every one in 0..board.places.size {
    every other in 0..board.places.size {
      board.are_linked(one, other) == stay_linked(links, seats, one, other)
    }
  }
}

spec fn place_of(seat: Seat) -> Place {
  if seat.table is some(number) { :at(number) } else { :unplaced }
}

// Everyone who has a seat is in it. The others are absent, unless the round is new.
pub spec fn has_seats(places: [Place], seats: [Seat]) -> Bool {
  (every seat in seats { places.get(seat.person) == place_of(seat) })
    and every person, place in places {
      if every seat in seats { seat.person != person } {
        place == if seats.is_empty() { :unplaced } else { :absent }
      }
    }
}

// A saved round comes back just as it was. A new one has `tables` tables, and everyone unplaced.
pub fn board_for(
  people: Size,
  rules: Rules,
  history: History,
  round: Round,
  tables: Count,
) -> Board {
  claim result.places.size == people and result.ties.apart == rules.apart
  claim has_links(result, rules.together, history.seats(round))
  claim has_seats(result.places, history.seats(round))
  claim result.ties.met == meetings_for(people, rules.together, history, round)

  seats = history.seats(round)
  kept = Rules { together: links_kept_by(seats, people, rules.together), apart: rules.apart }
  met = meetings_for(people, rules.together, history, round)
  var board = Board.new(Ties.new(people, kept, met))
  for number in table_numbers(seats, tables) { board.add_table(number) }
  if not seats.is_empty() { restore(edit board, seats) }
  board
}

fn restore(edit board: Board, seats: [Seat]) {
  proved require every place in board.places { place is :unplaced }
  proved require every seat in seats { seat.person < board.places.size }
  proved require every one in seats {
    every other in seats {
      one.table == other.table or not board.are_linked(one.person, other.person)
    }
  }

  claim identical(board.ties, old board.ties)
  claim every seat in seats { board.places[seat.person] == place_of(seat) }
  claim every person, place in board.places {
    place is :absent or any seat in seats { seat.person == person }
  }

  came = Set.of(seats.map(seat => seat.person))
  for person in 0..board.places.size {
    invariant every other, place in board.places {
      place == if other < person and not came.has(other) { :absent } else { :unplaced }
    }

    if not came.has(person) { board.mark_absent(person) }
  }

  for done, seat in seats {
    invariant every position, other in seats {
      if position < done or other.table is none { board.places[other.person] == place_of(other) }
    }

    // allow(slow-guard): a move goes through everyone anyway, and there are fewer tables.
    if seat.table is some(number) { board.move(seat.person, :at(number)) }
  }
}

// Returns the meetings that it would be a repeat to have again. Linked people are meant to meet
// every time, so theirs are left out.
pub fn meetings_for(people: Size, links: [Pair], history: History, round: Round) -> List<Meeting> {
  claim every meeting in result { history.have_met_before(round, meeting.pair) }

  // People whom pairs.csv links are never a repeat, wherever they sat. Every other meeting counts.
  claim every meeting in result {
    not are_chained(links, meeting.pair.first, meeting.pair.second)
  }

  claim every meeting in history.meetings_before(round) {
    are_chained(links, meeting.pair.first, meeting.pair.second) or result.has(meeting)
  }

  party_of = pairs.parties(people, links)
  var met = history.meetings_before(round)
  met.retain(meeting => party_of[meeting.pair.first] != party_of[meeting.pair.second])
  met
}

// An empty table isn't saved, so a round that's unfinished gets the usual number back.
fn table_numbers(seats: [Seat], usual: Count) -> List<Table> {
  var numbers = Set.of(seats.filter_map(seat => seat.table))
  if seats.is_empty() or seats.any(seat => seat.table is none) {
    for number in 1..=usual {
      if numbers.size < usual { _ = numbers.add(number) }
    }
  }

  numbers.keys().sorted()
}

// People may have been linked since the round was saved. Drawing them together now would rewrite
// who met whom, so in a party that sat apart, only those who sat together stay linked.
fn links_kept_by(seats: [Seat], people: Size, links: [Pair]) -> List<Pair> {
  require every seat in seats { seat.person < people }
  proved require history.seats_nobody_twice(seats)
  claim every one in 0..people {
    every other in 0..people {
      are_chained(result, one, other) == stay_linked(links, seats, one, other)
    }
  }

  party_of = pairs.parties(people, links)
  split = split_parties(seats, party_of)
  whole = links.filter(link => not split.has(party_of[link.first]))
  remade = links_within_lanes(seats.filter(seat => split.has(party_of[seat.person])), party_of)
  proof kept_links_are_exact(whole + remade, remade, links, seats, party_of)
  whole + remade
}

fn split_parties(seats: [Seat], party_of: [Party]) -> Set<Party> {
  proved require every seat in seats { seat.person < party_of.size }
  claim every party: Party { result.has(party) == is_split(seats, party_of, party) }

  var table_of = Map<Party, Table?>(), split = Set<Party>()
  for done, seat in seats {
    invariant every party: Party { split.has(party) == is_split(seats[..done], party_of, party) }
    invariant every party, table in table_of {
      any earlier in seats[..done] { party_of[earlier.person] == party and earlier.table == table }
    }

    invariant every earlier in seats[..done] {
      party = party_of[earlier.person]
      table_of.has(party) and (split.has(party) or table_of[party] == earlier.table)
    }

    party = party_of[seat.person]
    if table_of.get_or_insert(party, seat.table) != seat.table { _ = split.add(party) }
  }

  split
}

// The party's own links won't do, since the chain between two people at one table may run through
// someone at another.
fn links_within_lanes(seats: [Seat], party_of: [Party]) -> List<Pair> {
  proved require every seat in seats { seat.person < party_of.size }
  claim every link in result {
    link.is_among(party_of.size)
      and party_of[link.first] == party_of[link.second]
      and sat_together(seats, link.first, link.second)
  }

  claim every one in seats {
    every other in seats {
      if share_a_lane(party_of, one, other) { share_a_hub(result, one.person, other.person) }
    }
  }

  var first_in = Map<(Party, Table?), PersonId>(), links = List<Pair>()
  for done, seat in seats {
    invariant every lane, first in first_in {
      any earlier in seats {
        earlier.person == first and party_of[first] == lane.0 and earlier.table == lane.1
      }
    }

    invariant every earlier in seats[..done] {
      first_in.get((party_of[earlier.person], earlier.table)) is some(first)
        and is_joined(links, first, earlier.person)
    }

    first = first_in.get_or_insert((party_of[seat.person], seat.table), seat.person)
    if first != seat.person { links.push(Pair { first, second: seat.person }) }
  }

  links
}
