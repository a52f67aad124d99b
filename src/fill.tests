import random
import system { FakeDisk }
import ./driver { mixed_six, press, start }
import ./fixtures { board_of, random_roster }
import ./pairs { Rules }

with Fs, Disk, FileInfo, FileControl = FakeDisk.new()

const six_people = "name,experience\nAnn,1\nBo,3\nCy,1\nDi,3\nEd,2\nFlo,2"

fn filled(take board: Board) -> Board {
  seat_unplaced(edit board, Roster.parse(six_people))
  board
}

type Someone = Int where 0 <= it < 6

// A slow model. It tries the party at each table, and looks at the board that would result.
fn filled_slowly(take board: Board, roster: Roster) -> Board {
  everyone = List.filled_by(roster.size(), person => person)
  in_turn = everyone.sorted_by(person => {
    linked =
      everyone.count(other => board.are_linked(person, other) and board.places[other] is :unplaced)
    apart = board.ties.apart.count(pair => pair.first == person or pair.second == person)
    joins = tables_of_set(board, person).size == 1
    (not joins, joins or table_of_host(board, person) is none, -linked, -apart, person)
  })

  for person in in_turn {
    if board.places[person] is not :unplaced { continue }
    var outcomes = List<(Int, Int, Int, Int)>()
    for position, number in board.tables {
      bound_to = if tables_of_set(board, person) is [only] {
        only
      } else {
        table_of_host(board, person)
      }

      if bound_to is not none and bound_to != number { continue }
      var tried = copy board
      tried.move(person, :at(number))
      if tried.clashes() != board.clashes() { continue }
      outcomes.push(
        (tried.head_count(:at(number)), tried.repeat_count(), pairs_alike(tried, roster), position)
      )
    }

    if outcomes.min() is some((_, _, _, position)) {
      board.move(person, :at(board.tables[position]))
    }
  }

  board
}

fn tables_of_set(board: Board, person: PersonId) -> List<Table> {
  board.tables.filter(number => {
    board.members(:at(number)).any(other => board.are_linked(person, other))
  })
}

fn table_of_host(board: Board, person: PersonId) -> Table? {
  for host, number in board.ties.hosts {
    is_waiting = board.are_linked(person, host) and board.places[host] is :unplaced
    if is_waiting and board.tables.has(number) { return number }
  }

  none
}

// Counts the pairs who share a table and a level of experience.
fn pairs_alike(board: Board, roster: Roster) -> Int {
  var count = 0
  for second, person in roster.people {
    for first, other in roster.people[..second] {
      if board.share_a_table(Pair { first, second }) and person.experience == other.experience {
        count += 1
      }
    }
  }

  count
}

// Ten people and up to four tables, with a few links, keep-apart rules and hosts, and some seated
// or away already.
fn half_made_board(edit rng: random.Rng) -> Board {
  var rules = Rules {}, met = List<Meeting>(), apart = List<Pair>()
  for second in 0..10 {
    for first in 0..second {
      pair = Pair { first, second }
      if rng.below(3) == 0 { met.push(Meeting { pair, times: 1 + rng.below(3) }) }
      if rng.below(20) == 0 { rules.together.push(pair) }
      if rng.below(12) == 0 { apart.push(pair) }
    }
  }

  // Rules.parse refuses to keep members of one party apart.
  party_of = pairs.parties(10, rules.together)
  rules.apart = apart.filter(pair => party_of[pair.first] != party_of[pair.second])

  // It also refuses to give one party two tables.
  party_tables = List.filled_by(10, _ => 1 + rng.below(5))
  for _ in 0..rng.below(4) {
    host = rng.below(10)
    rules.hosts[host] = party_tables[party_of[host]]
  }

  var board = board_of(10, List.filled_by(4, _ => 1 + rng.below(5)), rules, met)
  for person in 0..10 {
    match rng.below(8) {
      0 => board.mark_absent(person)
      1 | 2 => board.move(person, :at(board.tables[rng.below(board.tables.size)]))
      else => {}
    }
  }

  // A saved round may have linked people in different lanes.
  var places = copy board.places
  for _ in 0..rng.below(6) { places.swap(rng.below(10), rng.below(10)) }
  board.with_places(places)
}

test "it makes even tables of mixed experience" {
  board = filled(board_of(6, [1, 2]))
  expect board.members(:at(1)) == [0, 3, 4] and board.members(:at(2)) == [1, 2, 5]
}

test "strangers matter more than the mix" {
  meeting = Meeting { pair: Pair { first: 1, second: 2 }, times: 1 }
  board = filled(board_of(6, [1, 2], meetings: [meeting]))
  expect board.repeat_count() == 0 and board.head_count(:at(1)) == 3
}

test "people who have a table to join are seated before anyone can get in their way" {
  together = [(0, 1), (3, 4), (4, 5)].map(((first, second)) => Pair { first, second })
  board = board_of(6, [1, 2], Rules { together, apart: [Pair { first: 1, second: 3 }] })
    .with_places([:at(1), :unplaced, :at(2), :unplaced, :unplaced, :unplaced])
  expect filled(board).places == [:at(1), :at(1), :at(2), :at(2), :at(2), :at(2)]
}

test "hosts are seated before anyone with a choice, however full their table" {
  hosts: Map<PersonId, Table> = Map.of_pairs([(2, 1), (3, 1), (4, 1), (5, 1)])
  board = filled(board_of(6, [1, 2], Rules { together: [Pair { first: 0, second: 1 }], hosts }))
  expect board.places == [:at(2), :at(2), :at(1), :at(1), :at(1), :at(1)]
}

test "a host's linked set goes to her table only if she's unplaced, and it has no table to join" {
  (ann, bo, table, expected) = each(
    (Place.unplaced, Place.unplaced, 2, Place.at(2)),
    (Place.at(1), Place.unplaced, 2, Place.at(1)),
    (Place.unplaced, Place.absent, 2, Place.at(1)),
    (Place.unplaced, Place.unplaced, 3, Place.at(1)),
  )
  rules = Rules { together: [Pair { first: 0, second: 1 }], hosts: Map.of_pairs([(1, table)]) }
  board =
    filled(board_of(6, [1, 2], rules).with_places([ann, bo, :absent, :absent, :absent, :absent]))
  expect board.places[..2] == [expected, if bo is :absent { bo } else { expected }]
}

test "it moves only the unplaced, and leaves someone out only to avoid a clash" (
  links: List<(Someone, Someone)>,
  kept_apart: List<(Someone, Someone)>,
  seated: Someone,
  absent: Someone,
) {
  together = links.first_items(2).map(((first, second)) => Pair { first, second })
  party_of = pairs.parties(6, together)

  // Rules.parse refuses to keep members of one party apart.
  apart = kept_apart
    .map(((first, second)) => Pair { first, second })
    .filter(pair => party_of[pair.first] != party_of[pair.second])
  var before = board_of(6, [1, 2], Rules { together, apart })
  before.move(seated, :at(2))
  before.mark_absent(absent)

  after = filled(before)
  expect after.clashes().is_empty()
  for person, was in before.places {
    if was is not :unplaced { expect after.places[person] == was }
    if after.places[person] is :unplaced {
      var forced = copy after
      forced.move(person, :at(each(1, 2)))
      expect not forced.clashes().is_empty()
    }
  }
}

test "it takes the emptiest table, then the fewest repeats, then the best mix" (seed: Int) {
  var rng = random.new(seed)
  roster = random_roster(edit rng, 10)
  var board = half_made_board(edit rng)
  expected = filled_slowly(board, roster)
  seat_unplaced(edit board, roster)
  expect board.places == expected.places
}

test "f seats everyone that it can, and names the others" {
  var app = start(mixed_six, rules: "apart,Ann,Bo\napart,Bo,Cy\napart,Ann,Cy")
  expect press(edit app, "f").contains("would break a keep-apart rule for Cy")
  expect app.board.members(:unplaced) == [2]
  expect press(edit app, "+ff").contains("Nobody is unplaced")
}
