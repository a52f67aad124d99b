import ./board { Place }
import ./fixtures { reached_from }
import ./pairs { Pair }
import ./roster { Roster }

const names: List<Text> = ["Ann", "Bo", "Cy", "Di"]

fn open(rows: Str, round: Round, rules: Rules = Rules {}) -> Board {
  roster = Roster.parse("name\n" + names.join("\n"))
  board_for(4, rules, History.parse("round,table,name\n{rows}", roster), round, 3)
}

test "a saved round has its own tables, and only earlier rounds count as repeats" {
  rows = "1,101,Ann\n1,101,Bo\n1,7,Cy\n2,1,Ann\n2,1,Bo\n"
  expect open(rows, 1).tables == [7, 101] and open(rows, 1).repeat_count() == 0
  expect open(rows, 2).repeat_count() == 1
  expect open(rows, 3).tables == [1, 2, 3] and open(rows, 3).head_count(:unplaced) == 4
}

test "linked people don't count as a repeat with each other" {
  rows = "1,1,Ann\n1,1,Bo\n1,1,Cy\n2,1,Ann\n2,1,Bo\n2,1,Cy\n"
  expect open(rows, 2).repeat_count() == 3
  expect open(rows, 2, Rules { together: [Pair { first: 0, second: 1 }] }).repeat_count() == 2
}

test "a round gets empty tables only if nobody is seated, or five or more are unplaced" {
  (seated, unplaced, usual) = (each(0..=3), each(0..=6), each(1..=4))
  roster = Roster.parse("name\n" + List.filled_by(10, person => "Guest {person}").join("\n"))
  cells = ["2", "7", "2"][..seated].map(cell => copy cell) + List.filled(unplaced, Text())
  var rows = "round,table,name\n1,9,Someone who left\n"
  for person, cell in cells { rows.add("1,{cell},Guest {person}\n") }

  tables = board_for(10, Rules {}, History.parse(rows, roster), 1, usual).tables
  in_use = [2, 7].first_items(seated)
  if seated > 0 and unplaced < 5 {
    expect tables == in_use
  } else {
    spare = [1, 2, 3, 4].filter(number => not in_use.has(number))
    expect tables == (in_use + spare).first_items(max(usual, in_use.size)).sorted()
  }
}

test "a link holds across lanes unless its people are at different tables" {
  (kept, broken) = (Pair { first: 0, second: 1 }, Pair { first: 2, second: 3 })
  board = open("1,1,Ann\n1,,Bo\n1,1,Cy\n1,2,Di", 1, Rules { together: [kept, broken] })
  expect board.movers(0) == [0, 1] and board.movers(2) == [2]
}

test "a new link to someone at another table doesn't part those who sat together" {
  together: List<Pair> = [Pair { first: 0, second: 1 }, Pair { first: 1, second: 2 }]
  var board = open("1,1,Ann\n1,1,Bo\n1,2,Cy", 1, Rules { together })
  board.move(0, :unplaced)
  expect board.places == [:unplaced, :unplaced, :at(2), :absent]
}

type Someone = Int where 0 <= it < 4

table Spot  | cell: Str | place: Place {
  away      | ""        | :absent
  unplaced  | ""        | :unplaced
  table_one | "1"       | :at(1)
  table_two | "2"       | :at(2)
}

test "a round comes back as it was, with all of its links and keep-apart rules" (
  spots: [Spot; 4],
  links: List<(Someone, Someone)>,
  kept_apart: List<(Someone, Someone)>,
) {
  var rows = ""
  for person, spot in spots {
    if spot is not :away { rows.add("1,{spot.cell},{names[person]}\n") }
  }

  together = links.map(((first, second)) => Pair { first, second })
  apart = kept_apart.map(((first, second)) => Pair { first, second })
  board = open(rows, 1, Rules { together, apart })

  // With no rows at all, it's a new round.
  expect board.places
    == spots.map(spot => if rows.is_empty() { Place.unplaced } else { spot.place })
  expect board.ties.apart == apart
  for one in 0..4 {
    party = reached_from(one, together)
    tables = Set.of(party.map(member => spots[member])).count(spot => spot.place is :at(_))
    expect board.is_split(one) == (tables > 1)
    for other in 0..one { expect board.are_linked(one, other) == party.has(other) }
  }
}
