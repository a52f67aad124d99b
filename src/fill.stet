// Seats the unplaced people, to give the leader a start.
import ./board { Board, Place, Table, ends_no_pin, keeps_links, sit_together, sits_apart, sits_at }
import ./pairs { Pair }
import ./requirement { Requirement }
import ./roster { PersonId, Roster }
import ./ties { Meeting, Ties }

// What counts against seating a party at a table, with the most important thing first.
data Drawbacks { head_count: Size, repeats: Size = 0, same_experience: Size = 0 }

Drawbacks is Ordered

// These say what the claims mean. This one is whether seating the person's party at the table would
// bring the pair together.
spec fn would_join(board: Board, person: PersonId, number: Table, pair: Pair) -> Bool {
  (comes_along(board, person, pair.first) and board.places.get(pair.second) == Place.at(number))
    or (comes_along(board, person, pair.second)
      and board.places.get(pair.first) == Place.at(number))
}

spec fn comes_along(board: Board, person: PersonId, other: PersonId) -> Bool {
  board.places.get(other) == Place.unplaced
    and board.ties.party_of.get(other) == board.ties.party_of.get(person)
}

spec fn would_clash(board: Board, person: PersonId, number: Table) -> Bool {
  any pair in board.ties.apart { would_join(board, person, number, pair) }
}

// Whether the person's party is at just one table, and this is another.
spec fn would_split(board: Board, person: PersonId, number: Table) -> Bool {
  party_of = board.ties.party_of
  party_of.get(person) is some(party)
    and not sits_apart(party_of, board.places, party)
    and any home: Table {
      home != number and sits_at(party_of, board.places, party, home)
    }
}

// Whether a host would come along, whose own table is on the board, and isn't this one. Joining the
// party's one table comes before that.
spec fn would_displace_a_host(board: Board, person: PersonId, number: Table) -> Bool {
  board.home_table(person) is none and any host in 0..board.places.size {
    comes_along(board, person, host)
      and board.ties.hosts.get(host) is some(own)
      and board.tables.has(own)
      and own != number
  }
}

spec fn is_allowed(board: Board, person: PersonId, number: Table) -> Bool {
  not would_clash(board, person, number)
    and not would_split(board, person, number)
    and not would_displace_a_host(board, person, number)
}

spec fn repeats_at(board: Board, met: [Meeting], person: PersonId, number: Table) -> Int {
  met.sum(meeting => if would_join(board, person, number, meeting.pair) {
    meeting.times
  } else {
    0
  })
}

spec fn heads_at(places: [Place], number: Table) -> Int {
  places.count(place => place == :at(number))
}

spec fn only_seats_the_unplaced(before: [Place], after: [Place]) -> Bool {
  before.size == after.size and every person, was in before {
    after[person] == was or (was is :unplaced and after[person] is :at(_))
  }
}

// Two members of one party can't be kept apart, and `Rules.parse` refuses a file that asks for it.
spec fn adds_no_clash(ties: Ties, before: [Place], after: [Place]) -> Bool {
  every pair in ties.apart {
    if sit_together(after, pair) and ties.party_of[pair.first] != ties.party_of[pair.second] {
      sit_together(before, pair)
    }
  }
}

// People who would clash at every table that they may sit at are left unplaced.
pub fn seat_unplaced(edit board: Board, roster: Roster) {
  claim identical(board.ties, old board.ties)
  claim only_seats_the_unplaced(old board.places, board.places)
  claim ends_no_pin(old board, board)
  claim adds_no_clash(board.ties, old board.places, board.places)
  claim keeps_links(board.ties.party_of, old board.places, board.places)

  // Those who are hardest to seat go first, while there's the most choice.
  waiting = board.members(:unplaced).sorted_by(person => {
    turn = turn_for(Requirement.of(board, person))
    (turn, -board.part_members(person).size, -board.ties.apart.count(pair => pair.has(person)))
  })

  for person in waiting {
    invariant only_seats_the_unplaced(old board.places, board.places)
    invariant ends_no_pin(old board, board)
    invariant adds_no_clash(board.ties, old board.places, board.places)

    if board.places[person] is :unplaced and best_table(board, roster, person) is some(number) {
      spec before = board

      // allow(slow-guard): a move goes through everyone anyway, and there are fewer tables.
      board.move(person, :at(number))

      // Taking one move at a time keeps the proof quick.
      prove every other, was in before.places {
        board.places[other] == was
          or (comes_along(before, person, other) and board.places[other] == :at(number))
      }

      prove adds_no_clash(board.ties, before.places, board.places)
    }
  }
}

table turn_for(requirement: Requirement) -> Int {
  :party_table(_) => 1
  :host_table(_)  => 2
  :any_table      => 3
}

fn best_table(board: Board, roster: Roster, person: PersonId) -> Table? {
  proved require board.places.get(person) == Place.unplaced
  claim if result is some(chosen) {
    board.tables.has(chosen) and is_allowed(board, person, chosen)
  }

  // Of the tables allowed, it takes the emptiest, and of those, one with the fewest repeats.
  claim every other in board.tables {
    if is_allowed(board, person, other) {
      result is some(chosen)
        and heads_at(board.places, chosen) <= heads_at(board.places, other)
        and (heads_at(board.places, chosen) < heads_at(board.places, other)
          or repeats_at(board, board.ties.met, person, chosen)
            <= repeats_at(board, board.ties.met, person, other))
    }
  }

  party = board.part_members(person)
  prove every pair: Pair {
    every number: Table {
      if pair.is_among(board.places.size) {
        (place_of_outsider(board, party, pair) == Place.at(number))
          == would_join(board, person, number, pair)
      }
    }
  }

  var by_lane = Map<Place, Drawbacks>()
  for other, place in board.places {
    invariant every number: Table {
      so_far = by_lane.get(:at(number)) else Drawbacks { head_count: 0 }
      so_far.head_count == heads_at(board.places[..other], number) and so_far.repeats == 0
    }

    edit drawbacks = by_lane.get_or_insert(place, Drawbacks { head_count: 0 })
    drawbacks.head_count += 1
    experience = roster.people[other].experience
    drawbacks.same_experience += party.count(
      member => roster.people[member].experience == experience
    )
  }

  for done, meeting in board.ties.met {
    invariant every number: Table {
      so_far = by_lane.get(:at(number)) else Drawbacks { head_count: 0 }
      so_far.head_count == heads_at(board.places, number)
        and so_far.repeats == repeats_at(board, board.ties.met[..done], person, number)
    }

    if place_of_outsider(board, party, meeting.pair) is some(place) {
      by_lane[place].repeats += meeting.times
    }
  }

  barred = board.ties.apart.filter_map(pair => place_of_outsider(board, party, pair))
  prove every number: Table {
    barred.has(:at(number)) == would_clash(board, person, number)
  }

  required = Requirement.of(board, person)
  allowed = board.tables.filter(number => required.allows(number) and not barred.has(:at(number)))
  allowed.min_by(number => by_lane.get(:at(number)) else Drawbacks { head_count: 0 })
}

// If one of the pair is in the party, returns where the other is.
fn place_of_outsider(board: Board, party: [PersonId], pair: Pair) -> Place? {
  member = try party.first_where(person => pair.has(person))
  board.places[pair.other(member)]
}
