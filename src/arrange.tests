import random
import system { FakeDisk }
import ./driver { mixed_six, names_at, pinned_names, press, start, start_example, status_after }
import ./fill
import ./fixtures { are_at_one_table, board_of, random_roster, tables_up_to }
import ./pairs { Rules }
import ./ties { Meeting }

with Fs, Disk, FileInfo, FileControl = FakeDisk.new()

// The first person is absent, and the next few are unplaced. There are a few links, keep-apart
// rules, hosts and pins, and as in a saved round, the seats may break any of those.
fn random_board(
  edit rng: random.Rng,
  people: Size,
  tables: Size,
  unplaced: Size = 1,
  apart_odds: Size = 3,
) -> Board {
  var rules = Rules {}, met = List<Meeting>()
  for second in 0..people {
    for first in 0..second {
      pair = Pair { first, second }
      if rng.below(2) == 0 { met.push(Meeting { pair, times: 1 + rng.below(3) }) }
      match rng.below(2 * people) {
        0 => rules.together.push(pair)
        draw if draw <= apart_odds => rules.apart.push(pair)
        else => {}
      }
    }
  }

  rules.hosts[rng.below(people)] = 1 + rng.below(tables + 1)
  var board = board_of(people, tables_up_to(tables).reversed(), rules, met)
  in_use = 1 + rng.below(tables)
  seats = List.filled_by(people - 1 - unplaced, _ => Place.at(1 + rng.below(in_use)))
  board = board.with_places([Place.absent] + List.filled(unplaced, Place.unplaced) + seats)
  for _ in 0..rng.below(3) { board.toggle_pin(1 + unplaced + rng.below(seats.size)) }
  board
}

// Whether someone who was unplaced has gone where `f` would require: with their linked set if that
// was at one table, or else to their own table, if they're a host.
fn is_where_required(board: Board, after: [Place], person: PersonId) -> Bool {
  everyone = List.filled_by(after.size, each => each)
  seated =
    everyone.filter(other => board.are_linked(person, other) and board.places[other] is :at(_))
  if not seated.is_empty() and seated.all(other => board.places[other] == board.places[seated[0]]) {
    return after[person] == after[seated[0]]
  }

  own = board.ties.hosts.get(person) else return true
  not board.tables.has(own) or after[person] == :at(own)
}

// A slow model of the ranking. Returns none for seats that `b` may not give.
fn rank(board: Board, roster: Roster, after: [Place]) -> List<Int>? {
  var clashes = 0, pairs = 0, repeats = 0, pairs_met = 0, pairs_alike = 0, moved = 0
  for one, was in board.places {
    if after[one] != was {
      if board.is_pinned(one) or was is :absent or after[one] is not :at(_) { return none }
      if was is :unplaced and not is_where_required(board, after, one) { return none }
      moved += 1
    }

    for other in 0..one {
      is_linked = board.are_linked(one, other) and board.places[other] == was
      if is_linked and after[one] != after[other] { return none }
      if after[one] is :at(_) and after[one] == after[other] {
        pairs += 1
        if roster.people[one].experience == roster.people[other].experience { pairs_alike += 1 }
      }
    }
  }

  for pair in board.ties.apart {
    if not are_at_one_table(after, pair.first, pair.second) { continue }
    if not are_at_one_table(board.places, pair.first, pair.second) { return none }
    clashes += 1
  }

  for meeting in board.ties.met {
    if not are_at_one_table(after, meeting.pair.first, meeting.pair.second) { continue }
    repeats += meeting.times
    pairs_met += 1
  }

  unplaced = after.count(place => place is :unplaced)
  [clashes, unplaced, pairs, repeats, pairs_met, pairs_alike, moved]
}

// Tries everyone who is here at every table, and in the lane that they're in.
fn best_rank(board: Board, roster: Roster) -> List<Int>? {
  tables = board.tables.map(number => Place.at(number))
  choices = board.places.map(was => match was {
    :at(_) => tables
    :unplaced => tables + [Place.unplaced]
    :absent => [Place.absent]
  })

  var boards = 1, ranks = List<List<Int>>(), places = copy board.places
  for lanes in choices { boards *= lanes.size }
  for code in 0..boards {
    var digits = code
    for person, lanes in choices {
      places[person] = lanes[digits % lanes.size]
      digits /= lanes.size
    }

    if rank(board, roster, places) is some(found) { ranks.push(found) }
  }

  ranks.min()
}

fn has_a_swap(board: Board) -> Bool {
  List
    .filled_by(board.places.size, person => swaps.best_swap(board, person))
    .any(swap => swap is not none)
}

// Returns a filled board, on which everyone could sit at the table that their number gives them.
// Each link, keep-apart rule and pin fits that seating.
fn with_hidden_room(edit rng: random.Rng, roster: Roster, tables: Size) -> Board {
  var rules = Rules {}
  for second in 0..roster.size() {
    for first in 0..second {
      pair = Pair { first, second }
      if first % tables == second % tables {
        if rng.below(4 * roster.size()) == 0 { rules.together.push(pair) }
      } else if rng.below(roster.size()) < 3 * tables - 2 {
        rules.apart.push(pair)
      }
    }
  }

  var board = board_of(roster.size(), tables_up_to(tables), rules)
  board.move(0, :at(1))
  board.toggle_pin(0)
  fill.seat_unplaced(edit board, roster)
  board
}

// Thirty people, of whom the fives in the roster's order are strangers, and most others have met.
fn with_hidden_strangers(edit rng: random.Rng) -> Board {
  var met = List<Meeting>()
  for second in 0..30 {
    for first in 0..second {
      if first / 5 != second / 5 and rng.below(4) > 0 {
        met.push(Meeting { pair: Pair { first, second }, times: 1 + rng.below(3) })
      }
    }
  }

  together = [0, 5, 6, 10].map(first => Pair { first, second: first + 1 })
  board_of(30, tables_up_to(6), Rules { together }, met)
}

const five_in_a_row = "apart,Ed,Ann\napart,Ann,Cy\napart,Cy,Bo\napart,Bo,Flo\n"

test "it finds a best board for up to eight people" {
  (here, tables, boards) =
    each((1, 2, 10), (3, 1, 10), (4, 6, 50), (5, 3, 200), (6, 4, 100), (8, 2, 200), (8, 4, 20))
  for seed in 0..boards {
    var rng = random.new(seed)
    roster = random_roster(edit rng, here + 1)
    board = random_board(edit rng, here + 1, tables, unplaced: rng.below(min(here, 3)))
    after = arranged(board, roster)
    found = rank(board, roster, after.places)
    expect found is not none and found == best_rank(board, roster)
    expect not has_a_swap(after)
  }
}

test "it makes the best room for those whom filling has left unplaced" {
  (here, tables, boards) = each((4, 2, 200), (6, 2, 300), (6, 3, 100), (8, 2, 200), (8, 3, 30))
  var with_room_made = 0
  for seed in 0..boards {
    var rng = random.new(seed)
    roster = random_roster(edit rng, here + 1)
    var board =
      random_board(edit rng, here + 1, tables, unplaced: here / 2, apart_odds: 3 * tables - 1)
    fill.seat_unplaced(edit board, roster)
    if not board.places.has(:unplaced) { continue }
    after = arranged(board, roster)
    found = rank(board, roster, after.places)
    expect found is not none and found == best_rank(board, roster)
    if after.head_count(:unplaced) < board.head_count(:unplaced) { with_room_made += 1 }
  }

  expect with_room_made > 0
}

test "it seats everyone on a large board, where that takes a long chain of moves" {
  (people, tables) = each((12, 2), (30, 2), (30, 3), (40, 4))
  var rng = random.new(each(0..3))
  roster = random_roster(edit rng, people)
  var board = with_hidden_room(edit rng, roster, tables)
  while not board.places.has(:unplaced) { board = with_hidden_room(edit rng, roster, tables) }
  expect rank(board, roster, arranged(board, roster).places) is some([0, 0, ..])
}

test "it leaves a board with nobody seated as it is" {
  board = board_of(1, [])
  expect arranged(board, Roster.parse("name\nAnn")).places == [:unplaced]
}

test "it finds a best board for a few more people too" {
  (seated, tables) = each((9, 3), (10, 3), (13, 2))
  var rng = random.new(each(0..8))
  roster = random_roster(edit rng, seated + 2)
  board = random_board(edit rng, seated + 2, tables)
  found = rank(board, roster, arranged(board, roster).places)
  expect found is not none and found == best_rank(board, roster)
}

test "a large board keeps the rules, ranks no lower, and comes out the same each time" {
  (people, tables) = each((14, 1), (14, 14), (20, 4), (32, 6), (40, 2))
  var rng = random.new(each(0..3))
  roster = random_roster(edit rng, people)
  board = random_board(edit rng, people, tables)
  after = arranged(board, roster)
  expect rank(board, roster, after.places) is some(found)
    and rank(board, roster, board.places) is some(before)
    and found <= before
  expect arranged(board, roster).places == after.places
  expect not has_a_swap(after)
}

// The search seldom leaves a swap on a board this small, so this starts without it.
test "no swap is left on offer, however poor the plan was" (seed: Int) {
  var rng = random.new(seed)
  people = 6 + rng.below(30)
  roster = random_roster(edit rng, people)
  board = random_board(edit rng, people, 2 + rng.below(5))
  after = with_no_swaps(board)
  expect not has_a_swap(after)
  expect rank(board, roster, after.places) is some(found)
    and rank(board, roster, board.places) is some(before)
    and found <= before
}

test "it finds the tables of strangers among thirty people" {
  var rng = random.new(each(0..4))
  var board = with_hidden_strangers(edit rng)
  for person in 0..30 { board.move(person, :at(1 + rng.below(6))) }
  after = arranged(board, random_roster(edit rng, 30))
  expect after.repeat_count() == 0
    and after.tables.all(number => after.head_count(:at(number)) == 5)
}

test "it moves just two of thirty people, if that's enough" {
  var rng = random.new(each(0..4))
  best = List.filled_by(30, person => Place.at(1 + person / 5))
  var places = copy best
  places.swap(4, 29)
  board = with_hidden_strangers(edit rng).with_places(places)
  expect arranged(board, random_roster(edit rng, 30)).places == best
}

// The rest of these tests press the keys.

test "b gives the example workshop even, mixed tables of strangers" {
  var app = start_example()
  expect press(edit app, "f").contains("Round 4 (not saved)  30 here  8 repeats")
  screen = press(edit app, "ub")
  expect screen.lines()[0] == "Round 4 (not saved)  30 here  0 repeats"
  expect screen.count("○2 ◐2 ●1 = 5") == 5 and screen.count("○2 ◐1 ●2 = 5") == 1
}

test "b finds what no one swap can, and one u takes it back" {
  earlier = "1,1,Ann\n1,1,Bo\n1,1,Ed\n2,1,Bo\n2,1,Cy\n3,1,Bo\n3,1,Di\n"
  last = "4,1,Ann\n4,1,Bo\n4,2,Cy\n4,2,Di\n4,3,Ed\n4,3,Flo"
  var app = start(rounds: earlier + last, keys: "[")
  expect press(edit app, "n").contains("no swap to offer for anyone")
  expect press(edit app, "b").lines().has("Moved 3 people. Repeats 1 → 0.")
  tables = [1, 2, 3].map(number => names_at(app, number)).sorted().join("; ")
  expect tables is "Ann, Cy; Bo, Flo; Di, Ed" | "Ann, Di; Bo, Flo; Cy, Ed"
  expect press(edit app, "b").lines().has("Found nothing better.")
  expect press(edit app, "u").contains("Round 4 (saved)")
}

test "b mixes experience around a pin, but not at the cost of a repeat" {
  (rounds, first, second) = each(
    ("1,1,Ann\n1,1,Bo\n1,2,Cy\n1,2,Di", "Ann, Di", "Bo, Cy"),
    ("1,1,Ann\n1,1,Di\n2,1,Ann\n2,1,Bo\n2,2,Cy\n2,2,Di", "Ann, Bo", "Cy, Di"),
  )
  var app = start("Ann,1\nBo,1\nCy,3\nDi,3", "apart,Ann,Cy", rounds)
  expect press(edit app, "[*").contains("(saved)") and pinned_names(edit app) == "Ann"
  _ = press(edit app, "b")
  expect names_at(app, 1) == first and names_at(app, 2) == second
}

test "b fills first, counts from the filled board, and is undone in one step" {
  rounds = "1,1,Ann\n1,1,Bo\n1,1,Cy\n1,1,Di\n1,2,Ed\n1,,Flo"
  var app =
    start("Ann\nBo\nCy\nDi\nEd\nFlo\nGus", "together,Ann,Bo\napart,Cy,Di", rounds, keys: "[")
  expect press(edit app, "b").contains("Moved 1 person. Repeats 0 → 0.")
  expect names_at(app, 2) is "Cy, Ed, Flo" | "Di, Ed, Flo" and app.board.members(:absent) == [6]
  _ = press(edit app, "u")
  expect app.board.members(:unplaced) == [5] and names_at(app, 1) == "Ann, Bo, Cy, Di"
}

test "b can be undone when filling was all that it took" {
  var app = start(mixed_six)
  expect press(edit app, "b").contains("Found nothing better.")
  expect not app.board.places.has(:unplaced) and press(edit app, "u").contains("6 unplaced")
}

test "b goes around a pin that leaves no swap" {
  var app = start("Ann\nBo\nCy", rounds: "1,1,Ann\n1,1,Bo\n2,1,Ann\n2,1,Bo\n2,2,Cy", keys: "[")
  expect press(edit app, "").contains("repeats 1 → 0, swapping with Cy")
  expect press(edit app, "l*n").contains("no swap to offer for anyone")
  _ = press(edit app, "b")
  expect names_at(app, 2) is "Ann, Cy" | "Bo, Cy" and pinned_names(edit app) == "Cy"
  expect press(edit app, "uu").contains("(saved)") and pinned_names(edit app) == ""
}

test "b mends a host's clash by moving the other person" {
  var app = start("Ann\nBo\nCy", "at,Ann,1\napart,Ann,Bo", "1,1,Bo\n1,2,Cy\n1,,Ann", keys: "[")
  expect press(edit app, "f").contains("would break a keep-apart rule for Ann.")
  expect press(edit app, "1").contains("1 clash") and pinned_names(edit app) == "Ann"
  expect press(edit app, "b").contains("Moved 1 person.")
  expect names_at(app, 1) == "Ann" and names_at(app, 2) == "Bo, Cy"
}

test "b moves people to make room for someone whom f leaves unplaced" {
  var app = start(rules: five_in_a_row)
  expect status_after(edit app, "f") == "Every table would break a keep-apart rule for Cy."
  expect status_after(edit app, "ub") == "Moved 3 people. Repeats 0 → 0."
  expect names_at(app, 1) == "Ann, Bo, Di" and names_at(app, 2) == "Cy, Ed, Flo"
  expect press(edit app, "u").contains("6 unplaced")
}

test "b makes room among ten people too" {
  people = "Ann\nBo\nCy\nDi\nEd\nFlo\nGus\nHal\nIvy\nJo"
  var app = start(people, five_in_a_row)
  expect press(edit app, "b").lines()[0] == "Round 1 (not saved)  10 here  0 repeats"
  expect app.board.tables.map(number => app.board.head_count(:at(number))) == [5, 5]
}

test "b names someone for whom there's no room, until another table makes some" {
  var app = start("Ann\nBo\nCy", "at,Ann,1\napart,Ann,Bo", "1,1,Bo\n1,1,Cy\n1,,Ann", keys: "[")
  expect press(edit app, "b").contains("Found nothing better. A keep-apart rule left Ann unplaced.")
  expect press(edit app, "u").contains("nothing to undo")
  expect status_after(edit app, "+b") == "Moved 2 people. Repeats 0 → 0."
  expect names_at(app, 1) == "Ann, Cy" and names_at(app, 2) == "Bo"
}

test "b moves no host to make room, and names whoever remains unplaced" {
  var app = start(rules: five_in_a_row + "at,Ann,1\nat,Bo,2")
  expect status_after(edit app, "b").ends_with("A keep-apart rule left Cy unplaced.")
  expect app.board.members(:unplaced) == [2]
}

test "b clears a host's table for her, unless whoever is in her way is pinned" {
  var app = start(rules: "at,Ann,1\napart,Ann,Bo"), pinned = copy app
  expect status_after(edit app, "j1b") == "Moved 2 people. Repeats 0 → 0."
  expect names_at(app, 1) == "Ann, Di, Flo" and names_at(app, 2) == "Bo, Cy, Ed"
  expect pinned_names(edit app) == "Ann"

  expect status_after(edit pinned, "j1l*b").ends_with("A keep-apart rule left Ann unplaced.")
  expect pinned.board.places[..2] == [:unplaced, :at(1)] and pinned_names(edit pinned) == "Bo"
}

test "b makes room for a host and for someone else, whom f names with a reason each" {
  var app = start(rules: "at,Ann,1\napart,Ann,Bo\napart,Bo,Di\napart,Cy,Di")
  expect press(edit app, "j12f").lines()[22..].join(" ")
    == "Sitting at the host's table would break a keep-apart rule for Ann. "
      + "Every table would break a keep-apart rule for Di."
  expect status_after(edit app, "b") == "Moved 3 people. Repeats 0 → 0."
  expect names_at(app, 1) == "Ann, Di, Ed" and names_at(app, 2) == "Bo, Cy, Flo"
}

test "b seats someone with their linked set, by moving the set or whoever is in the way" {
  (pin, theirs, other) = each(("l*", 1, 2), ("lj*", 2, 1))
  rounds = "1,1,Ann\n1,1,Cy\n1,2,Di\n1,2,Ed\n1,2,Flo\n1,,Bo"
  var app = start(rules: "together,Ann,Bo\napart,Bo,Cy", rounds: rounds, keys: "[")
  expect not press(edit app, "{pin}b").contains("unplaced")
  expect app.board.places[..3] == [:at(theirs), :at(theirs), :at(other)]
}
