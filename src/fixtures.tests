// Boards, rosters and slow models that the tests of several modules share.
import random
import ./board { Board, Place, Table }
import ./pairs { Pair, Rules }
import ./roster { PersonId, Roster }
import ./ties { Meeting, Ties }

pub fn pair(first: PersonId, second: PersonId) -> Pair { Pair { first, second } }

pub fn met(first: PersonId, second: PersonId, times: Size = 1) -> Meeting {
  Meeting { pair: pair(first, second), times }
}

// Everyone starts unplaced, beside these tables.
pub fn board_of(
  people: Size,
  tables: [Table],
  rules: Rules = Rules {},
  take meetings: List<Meeting> = [],
) -> Board {
  var board = Board.new(Ties.new(people, rules, meetings))
  for number in tables { board.add_table(number) }
  board
}

// Each person is moved to their table in turn, and takes along those linked to them.
pub fn seated(
  tables: [Table],
  take meetings: List<Meeting> = [],
  rules: Rules = Rules {},
) -> Board {
  var board = board_of(tables.size, tables, rules, meetings)
  for person, number in tables { board.move(person, :at(number)) }
  board
}

pub fn tables_up_to(last: Size) -> List<Table> { List.filled_by(last, position => position + 1) }

pub fn random_roster(edit rng: random.Rng, people: Size) -> Roster {
  rows = List.filled_by(people, person => "Guest {person},{["", "1", "2", "3"][rng.below(4)]}")
  Roster.parse("name,experience\n" + rows.join("\n"))
}

// The slow models use this, so that they don't rely on the board's own answer.
pub fn are_at_one_table(places: [Place], one: PersonId, other: PersonId) -> Bool {
  (places[one], places[other]) is (:at(ones), :at(others)) and ones == others
}

// A slow model of a linked set, which spreads out from one person along the links.
pub fn reached_from(start: PersonId, links: [Pair]) -> Set<PersonId> {
  var reached = Set.of([start])
  for _ in links {
    for link in links {
      if reached.has(link.first) or reached.has(link.second) {
        reached.extend([link.first, link.second])
      }
    }
  }

  reached
}
