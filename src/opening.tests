import ./board { Place }
import ./pairs { Pair }
import ./roster { Roster }

const names: List<Text> = ["Ann", "Bo", "Cy", "Di"]

fn open(rows: Str, round: Round, rules: Rules = Rules {}) -> Board {
  roster = Roster.parse("name\n" + names.join("\n"))
  board_for(4, rules, History.parse("round,table,name\n{rows}", roster), round, 3)
}

test "a saved round has its own tables, and only earlier rounds count as repeats" {
  rows = "1,101,Ann\n1,101,Bo\n1,7,Cy\n2,1,Ann\n2,1,Bo\n"
  expect open(rows, 1).tables == [7, 101] and open(rows, 1).repeat_count() == 0
  expect open(rows, 2).repeat_count() == 1
  expect open(rows, 3).tables == [1, 2, 3] and open(rows, 3).head_count(:unplaced) == 4
}

test "linked people don't count as a repeat with each other" {
  rows = "1,1,Ann\n1,1,Bo\n1,1,Cy\n2,1,Ann\n2,1,Bo\n2,1,Cy\n"
  expect open(rows, 2).repeat_count() == 3
  expect open(rows, 2, Rules { together: [Pair { first: 0, second: 1 }] }).repeat_count() == 2
}

test "an unfinished round gets its empty tables back" {
  expect open("1,2,Ann\n1,,Bo", 1).tables == [1, 2, 3]
}

test "only the links that the round broke are set aside" {
  (kept, broken) = (Pair { first: 0, second: 1 }, Pair { first: 2, second: 3 })
  board = open("1,1,Ann\n1,1,Bo\n1,1,Cy\n1,2,Di", 1, Rules { together: [kept, broken] })
  expect board.ties.together == [kept]
}

type Someone = Int where 0 <= it < 4
type Spot = away | unplaced | table_one | table_two

test "a saved round comes back as it was, whoever is linked now" (
  spots: [Spot; 4],
  links: List<(Someone, Someone)>,
) {
  // With no rows at all, it would be a new round.
  if spots.all(spot => spot is :away) { return }
  var rows = "", expected = List<Place>()
  for person, spot in spots {
    (cell, place) = match spot {
      :away => ("", Place.absent)
      :unplaced => ("", :unplaced)
      :table_one => ("1", :at(1))
      :table_two => ("2", :at(2))
    }

    if spot is not :away { rows.add("1,{cell},{names[person]}\n") }
    expected.push(place)
  }

  together = links.map(((first, second)) => Pair { first, second })
  expect open(rows, 1, Rules { together }).places == expected
}
