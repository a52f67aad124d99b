import ./pairs { Rules }
import ./ties { Meeting, Ties }

const six_people = "name,experience\nAnn,1\nBo,3\nCy,1\nDi,3\nEd,2\nFlo,2"

fn two_tables(rules: Rules = Rules {}, take met: List<Meeting> = []) -> Board {
  var board = Board.new(Ties.new(6, rules, met))
  for number in 1..=2 { board.add_table(number) }
  board
}

fn filled(take board: Board) -> Board {
  seat_unplaced(edit board, Roster.parse(six_people))
  board
}

test "it makes even tables of mixed experience" {
  board = filled(two_tables())
  expect board.members(:at(1)) == [0, 3, 4] and board.members(:at(2)) == [1, 2, 5]
}

test "strangers matter more than the mix" {
  board = filled(two_tables(met: [Meeting { pair: Pair { first: 1, second: 2 }, times: 1 }]))
  expect board.repeat_count() == 0 and board.head_count(:at(1)) == 3
}

type Someone = Int where 0 <= it < 6

test "it moves only the unplaced, and leaves someone out only to avoid a clash" (
  links: List<(Someone, Someone)>,
  feuds: List<(Someone, Someone)>,
  seated: Someone,
  absent: Someone,
) {
  together = links.first_items(2).map(((first, second)) => Pair { first, second })
  party_of = pairs.parties(6, together)

  // Rules.parse refuses to keep members of one party apart.
  apart = feuds
    .map(((first, second)) => Pair { first, second })
    .filter(pair => party_of[pair.first] != party_of[pair.second])
  var before = two_tables(Rules { together, apart })
  before.move(seated, :at(2))
  before.mark_absent(absent)

  after = filled(before)
  expect after.clashes().is_empty()
  for person, was in before.places {
    if was is not :unplaced { expect after.places[person] == was }
    if after.places[person] is :unplaced {
      var forced = copy after
      forced.move(person, :at(each(1, 2)))
      expect not forced.clashes().is_empty()
    }
  }
}
