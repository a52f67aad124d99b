import ./fixtures { board_of }
import ./sheet { Mistake }

const names: List<Text> = ["Ann", "Bo", "Cy", "Di"]

fn four_people() -> Roster { Roster.parse("name\n" + names.join("\n")) }
fn parse(rows: Str) -> History { History.parse("round,table,name\n{rows}", four_people()) }

test "the next round follows the highest, in whatever order the rows are" {
  expect parse("").round_numbers() == [1]
  expect parse("7,1,Ann\n2,1,Ann").round_numbers() == [2, 7, 8]
  expect parse("{Int.max_value()},1,Ann").round_numbers() == [Int.max_value()]
}

test "a name that isn't on the roster is noted, and meets nobody" {
  history = parse("1,1,Ann\n1,1,Zed\n2,1,Zed")
  expect history.unknown_names == ["Zed"] and history.meetings_before(3).is_empty()
  expect history.round_numbers() == [1, 2, 3]
}

test "a mistake is reported with its row" {
  expect parse("1,1,Ann\n1,2,ann") fails Mistake { row: 3, message: "ann is in round 1 twice" }
  expect parse(each("0,1,Ann", ",1,Ann", "1,absent,Ann", "1,-2,Ann", "1,1")) fails Mistake {
    row: 2,
    ..,
  }
}

type Attendance = away | unplaced | table_one | table_two

test "two people have met once for each earlier round at one table" (
  rounds: List<[Attendance; 4]>,
  current: u8,
) {
  // The rows of different rounds are mixed together, with the names backward.
  var rows = ""
  for person in reverse 0..4 {
    for index, round in rounds {
      table = match round[person] {
        :away => continue
        :unplaced => ""
        :table_one => "1"
        :table_two => "2"
      }

      rows.add("{index + 1},{table},{names[person]}\n")
    }
  }

  meetings = parse(rows).meetings_before(Int(current) + 1)
  var expected = List<Meeting>()
  for second in 0..4 {
    for first in 0..second {
      times = rounds.first_items(current).count(round => {
        round[first] is :table_one | :table_two and round[first] == round[second]
      })

      if times > 0 {
        expected.push(Meeting { pair: Pair { first, second }, times })
      }
    }
  }

  expect meetings.sorted_by(meeting => (meeting.pair.second, meeting.pair.first)) == expected
}

fn board_with(attendance: [Attendance; 4]) -> Board {
  var board = board_of(4, [1, 2])
  for person, each in attendance {
    match each {
      :away => board.mark_absent(person)
      :unplaced => {}
      :table_one => board.move(person, :at(1))
      :table_two => board.move(person, :at(2))
    }
  }

  board
}

test "a round is written by table, with no row for someone who is absent" {
  seats = seats_of(board_with([:unplaced, :table_two, :away, :table_one]))
  expect with_round(empty_file, four_people(), 3, seats)
    == "round,table,name\n3,1,Di\n3,2,Bo\n3,,Ann\n"
}

test "saving again changes only what it has to" {
  before = "\u{feff}Name;Round;Table;Note\r\nann;2;1;late\r\n\r\nZed;2;1;\r\nBo;2;1;x\r\nCy;2\r\nBo;1;2;\"a\""
  seats = seats_of(board_with([:table_two, :away, :table_one, :table_one]))
  expect with_round(before, four_people(), 2, seats)
    == "\u{feff}Name;Round;Table;Note\r\nann;2;2;late\r\n\r\nZed;2;1;\r\nCy;2;1\r\nBo;1;2;\"a\"\r\nDi;2;1;"
}

type EarlyRound = Int where 1 <= it <= 3

test "each round reads back as it was last saved" (saves: List<(EarlyRound, [Attendance; 4])>) {
  roster = Roster.parse("name,experience\n\"Lee, Ann\",\nBo; Jr,\n\"Cy \"\"C\"\"\",\n=Di|7,")
  var text = copy each(empty_file, "name;table;round\r\n", "table\tname\tround")
  var latest = Map<Round, List<Seat>>()
  for (round, attendance) in saves {
    latest[round] = seats_of(board_with(attendance))
    text = with_round(text, roster, round, latest[round])
    history = History.parse(text, roster)
    for number in 1..=3 { expect history.seats(number) == (latest.get(number) else []) }
  }
}
