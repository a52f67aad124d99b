import random
import system { FakeDisk }
import ./driver { press, start, two_rounds }
import ./fixtures { are_at_one_table, met, pair, seated }
import ./pairs { Rules }

with Fs, Disk, FileInfo, FileControl = FakeDisk.new()

fn tables_after_swap(board: Board, person: PersonId) -> List<Int>? {
  suggestion = try best_swap(board, person)
  board.swapped(suggestion.swap).places.map(place => if place is :at(number) { number } else { 0 })
}

// A slow model, which tries every set of people at every other table. Returns the fewest repeats
// that a fair swap can leave, if that's an improvement, and with those the fewest pairs who have
// met.
fn fewest_repeats(board: Board, person: PersonId) -> (Int, Int)? {
  before = board.places
  if before[person] is not :at(_) { return none }
  everyone = List.filled_by(before.size, each => each)
  party_of = board.ties.party_of
  going =
    everyone.filter(each => party_of[each] == party_of[person] and before[each] == before[person])
  var totals = List<(Int, Int)>()
  for bits in 1..(1 << before.size) {
    coming = everyone.filter(each => ((bits >> each) & 1) == 1)
    there = before[coming[0]]
    if coming.size != going.size or there is not :at(_) or there == before[person] { continue }
    if coming.any(each => before[each] != there) { continue }
    if (going + coming).any(each => board.is_pinned(each)) { continue }
    var after = copy before
    for each in going { after[each] = there }
    for each in coming { after[each] = before[person] }
    splits_a_party = everyone.any(each => {
      after[each] == there
        and before[each] == there
        and coming.any(other => party_of[other] == party_of[each])
    })

    clashes = board.ties.apart.any(rule => {
      are_at_one_table(after, rule.first, rule.second)
        and (going + coming).any(each => rule.has(each))
    })

    (was, now) = (tally(board, before), tally(board, after))
    if not splits_a_party and not clashes and now.0 < was.0 and now.1 <= was.1 { totals.push(now) }
  }

  totals.min()
}

fn tally(board: Board, places: [Place]) -> (Int, Int) {
  repeats = board.ties.met.filter(
    meeting => are_at_one_table(places, meeting.pair.first, meeting.pair.second)
  )
  (repeats.sum(meeting => meeting.times), repeats.size)
}

// Returns each set of up to `limit` of the parties, in the order of a dictionary.
fn sets_of(parties: [Party], limit: Int) -> List<List<Party>> {
  var sets = List<List<Party>>()
  if limit == 0 { return sets }
  for position, party in parties {
    sets.push([party])
    for rest in sets_of(parties[position + 1..], limit - 1) { sets.push([party] + rest) }
  }

  sets
}

// A slow model for larger tables, which makes each swap that NOTES.md allows. A tie goes to the
// first table, and then to the first names.
fn first_best_swap(board: Board, person: PersonId) -> Swap? {
  :at(from) = board.places[person] else return none
  everyone = List.filled_by(board.places.size, each => each)
  was = tally(board, board.places)
  var fair = List<((Int, Int), Swap)>()
  for to in board.tables.filter(number => number != from) {
    parties = Set.of(board.members(:at(to)).map(member => board.ties.party_of[member])).keys()
    for coming in sets_of(parties, if parties.size > 10 { 3 } else { 10 }) {
      swap = Swap { from, to, going: board.ties.party_of[person], coming }
      after = board.swapped(swap)
      if after.head_count(:at(to)) != board.head_count(:at(to)) { continue }
      moved = everyone.filter(each => after.places[each] != board.places[each])
      if moved.any(each => board.is_pinned(each)) { continue }
      if after.clashes().any(rule => moved.any(each => rule.has(each))) { continue }
      now = tally(board, after.places)
      if now.0 < was.0 and now.1 <= was.1 { fair.push((now, swap)) }
    }
  }

  fair.min_by(each => each.0).map(each => each.1)
}

// Nine people at up to three tables, with a few links and clashes, and someone away or unplaced.
fn random_board(seed: Int) -> Board {
  var rng = random.new(seed), rules = Rules {}, meetings = List<Meeting>()
  for second in 0..9 {
    for first in 0..second {
      if rng.below(2) == 0 { meetings.push(met(first, second, 1 + rng.below(3))) }
      match rng.below(20) {
        0 => rules.together.push(pair(first, second))
        1 => rules.apart.push(pair(first, second))
        else => {}
      }
    }
  }

  var board = seated(List.filled_by(9, _ => 1 + rng.below(3)), meetings, rules)
  if rng.below(3) == 0 { board.move(rng.below(9), :unplaced) }
  if rng.below(3) == 0 { board.mark_absent(rng.below(9)) }

  // A saved round may have linked people in different lanes.
  var places = copy board.places
  for _ in 0..rng.below(3) { places.swap(rng.below(9), rng.below(9)) }
  board.with_places(places)
}

test "it picks the swap that leaves the fewest repeats" {
  board = seated([1, 1, 2, 2], [met(0, 1, 3), met(1, 2)])
  expect tables_after_swap(board, 0) == [2, 1, 2, 1]
  expect best_swap(board, 0)?.gain == Gain { repeats: 3, pairs: 1 }
}

test "it passes over a swap that would break a keep-apart rule" {
  meetings: List<Meeting> = [met(0, 1, 3), met(1, 2)]
  rules = Rules { apart: [each(pair(0, 2), pair(1, 3))] }
  expect tables_after_swap(seated([1, 1, 2, 2], meetings, rules), 0) == [2, 1, 1, 2]
}

test "it passes over a swap that would move someone who is pinned" {
  var board = seated([1, 1, 2, 2], [met(0, 1, 3), met(1, 2)])
  board.toggle_pin(3)
  expect tables_after_swap(board, 0) == [2, 1, 1, 2] and best_swap(board, 3) is none
}

test "it suggests nothing that leaves as many repeats, or fewer strangers" {
  expect best_swap(seated([1, 1, 2, 2], []), 0) is none
  expect best_swap(seated([1, 1, 2], [met(0, 1), met(1, 2)]), 0) is none
  expect best_swap(seated([1, 1, 1, 2], [met(0, 1, 3), met(1, 3), met(2, 3)]), 0) is none
}

test "a linked pair trades places with two people" {
  board = seated([1, 1, 1, 2, 2, 2], [met(0, 2), met(1, 3)], Rules { together: [pair(0, 1)] })
  expect tables_after_swap(board, 1) == [2, 2, 1, 1, 1, 2]
}

test "a tie goes to the swap that leaves fewer pairs who have met" {
  // Whoever comes has met those who stay twice: one of them twice, or each of them once.
  (better, worse) = each((3, 4), (4, 3))
  board = seated(
    [1, 1, 1, 2, 3],
    [met(0, 1, 2), met(0, 2), met(1, better, 2), met(1, worse), met(2, worse)],
  )
  expect tables_after_swap(board, 0) is some(tables) and tables[better] == 1
}

test "fewer repeats matter more than fewer pairs who have met" {
  board = seated([1, 1, 1, 2, 3], [met(0, 1, 3), met(0, 2), met(1, 3, 3), met(1, 4), met(2, 4)])
  expect tables_after_swap(board, 0) == [3, 1, 1, 2, 1]
}

test "a family of four trades places with four people" {
  four: List<Pair> = [pair(0, 1), pair(1, 2), pair(2, 3)]
  board = seated([1, 1, 1, 1, 1, 2, 2, 2, 2], [met(0, 4)], Rules { together: four })
  expect tables_after_swap(board, 0) == [2, 2, 2, 2, 1, 1, 1, 1, 1]
}

test "from a table of more than ten people or linked sets, at most three come back" {
  (others, has_swap) = each((10, true), (11, false))
  tables: List<Table> = List.filled_by(5 + others, person => if person < 5 { 1 } else { 2 })
  four: List<Pair> = [pair(0, 1), pair(1, 2), pair(2, 3)]
  expect (best_swap(seated(tables, [met(0, 4)], Rules { together: four }), 0) is not none)
    == has_swap
  board = seated(tables + [2], [met(0, 4)], Rules { together: four + [pair(5, 6)] })
  expect tables_after_swap(board, 0) is some(after) and after[..9] == [2, 2, 2, 2, 1, 1, 1, 1, 1]
}

test "it finds the best fair swap whenever there is one, and keeps each table's size" {
  pins = each(0, 2)
  var found = 0
  for seed in 0..300 {
    var board = random_board(seed)
    for person in 0..pins {
      if board.places[person] is :at(_) { board.toggle_pin(person) }
    }

    for person in 0..board.places.size {
      suggestion = best_swap(board, person)
      after = suggestion.map(best => board.swapped(best.swap))
      expect after.map(each => tally(board, each.places)) == fewest_repeats(board, person)
      if after is some(swapped) {
        found += 1
        expect swapped.repeat_count() == tally(board, swapped.places).0
        expect swapped.places[person] != board.places[person]
        for lane in board.lanes() { expect swapped.head_count(lane) == board.head_count(lane) }
      }
    }
  }

  expect found > 300
}

test "it finds the best fair swap for a linked set of any size" {
  linked = each(2..=5)
  var rng = random.new(each(0..10)), meetings = List<Meeting>()
  for second in linked..11 {
    for first in 0..second {
      if rng.below(3) == 0 { meetings.push(met(first, second, 1 + rng.below(3))) }
    }
  }

  // They share a table with one other person, and the rest are at another, two of them linked or
  // not.
  var together = List.filled_by(linked - 1, person => pair(person, person + 1))
  if rng.below(2) == 0 { together.push(pair(9, 10)) }
  tables: List<Table> = List.filled_by(11, person => if person <= linked { 1 } else { 2 })
  board = seated(tables, meetings, Rules { together })
  after = best_swap(board, 0).map(best => tally(board, board.swapped(best.swap).places))
  expect after == fewest_repeats(board, 0)
}

test "at large tables too, it offers the first of the best fair swaps" {
  linked = each(1..=4)
  var rng = random.new(each(0..12)), rules = Rules {}, meetings = List<Meeting>()
  for second in 0..30 {
    for first in 0..second {
      if rng.below(3) == 0 { meetings.push(met(first, second, 1 + rng.below(2))) }
      if rng.below(40) == 0 { rules.apart.push(pair(first, second)) }
    }

    if 0 < second < linked or (second > linked and rng.below(8) == 0) {
      rules.together.push(pair(second - 1, second))
    }
  }

  var board = seated(List.filled_by(30, _ => [1, 2, 2, 3, 3][rng.below(5)]), meetings, rules)
  for _ in 0..rng.below(3) { board.toggle_pin(linked + rng.below(20)) }
  expect best_swap(board, 0)?.swap == first_best_swap(board, 0)
}

// The rest of these tests press the keys.

test "Enter makes the swap that's offered" {
  var app = start(rounds: two_rounds)
  screen = press(edit app, "111222hkk")
  expect screen.contains("Enter: repeats 4 → 1, swapping with Ed at table 2")
  expect screen.count("⇄") == 2
  expect press(edit app, "\r").contains("6 here  1 repeat")
  expect app.board.members(:at(2)) == [0, 3, 5]
  expect press(edit app, "\r").contains("There's no swap to make")
  expect press(edit app, "u").contains("4 repeats")
}

test "n finds the next person with a swap, until nobody has one" {
  var app = start(rounds: "1,1,Bo\n1,1,Cy")
  _ = press(edit app, "111222hkkn")
  expect app.highlighted == 1
  expect press(edit app, "\rn").contains("no swap to offer for anyone")
}

test "a linked set of three is offered the first of its best swaps at tables of a hundred" {
  people = List.filled_by(200, n => "P{n.zero_pad(3)}")
  rounds = List.filled_by(200, n => "1,{1 + n / 100},{people[n]}").join("\n")
  rules = "together,P000,P001\ntogether,P000,P002"
  var app = start(people.join("\n"), rules, rounds, tables: 2)
  expect press(edit app, "r").lines()[22]
    == "Enter: repeats 9897 → 9315, swapping with P100, P101, P102 at table 2"
  expect press(edit app, "\r").contains("200 here  9,315 repeats")
}

test "a swap that's withheld isn't said not to exist" {
  // Ann could leave Bo, and lower the repeats, but only by joining someone she's kept apart from.
  var app = start(rules: "apart,Ann,Di\napart,Ann,Ed", rounds: "1,1,Ann\n1,1,Bo")
  screen = press(edit app, "111222hkk")
  expect app.highlighted == 0 and screen.contains("There's no swap to offer for them.")
}
