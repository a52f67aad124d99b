// The saved rounds. rounds.csv has a row for each person who came to a round, with their table, or
// with a blank if they were unplaced. Someone who was absent has no row.
import unicode
import ./board { Table }
import ./pairs { Pair }
import ./roster { PersonId, Roster }
import ./sheet { Row, Sheet }
import ./ties { Meeting }

pub type Round = Int where it >= 1

pub data Seat { person: PersonId, table: Table? }

pub type History {
  // The seats of those who are on the roster.
  rounds: Map<Round, List<Seat>> = Map(),
  // These people may have left the workshop, or their names may be misspelled.
  pub readonly unknown_names: List<Text> = [],
}

type Columns { round: Size, table: Size, name: Size }

fn Columns.of(sheet: Sheet) -> Columns {
  Columns { round: sheet.column("round"), table: sheet.column("table"), name: sheet.column("name") }
}

fn Columns.round_in(self, row: Row) -> Round {
  counting_number(row.cell(@round)) else fail row.mistake("round has to be a number, from 1")
}

fn Columns.table_in(self, row: Row) -> Table? {
  cell = row.cell(@table)
  if cell.is_empty() { return none }
  counting_number(cell) else fail row.mistake("table has to be a number, from 1, or blank")
}

fn counting_number(cell: Str) -> Round? { Round.of(try cell.to_int()) }

pub fn History.new() -> History { History {} }

pub fn History.parse(text: Str, roster: Roster) -> History {
  sheet = Sheet.parse(text)
  columns = Columns.of(sheet)
  var rounds = Map<Round, List<Seat>>(), seen = Set<(Round, Text)>(), unknown = Set<Text>()
  for row in sheet.rows {
    (round, table, name) = (columns.round_in(row), columns.table_in(row), row.name(columns.name))
    if not seen.add((round, unicode.name_key(name))) {
      fail row.mistake("{name} is in round {round} twice")
    }

    edit seats = rounds.get_or_insert(round, [])
    match roster.find(name) {
      some(person) => seats.push(Seat { person, table })
      none => _ = unknown.add(name)
    }
  }

  for _, edit seats in rounds { seats.sort_by(seat => seat.person) }
  History { rounds, unknown_names: unknown.keys() }
}

// Returns the saved rounds in order, and then the next one, unless the numbers have run out.
pub fn History.round_numbers(self) -> List<Round> {
  var numbers = @rounds.keys().sorted()
  latest = numbers.last() else return [1]
  if latest < Int.max_value() { numbers.push(latest + 1) }
  numbers
}

// Returns each pair who shared a table in the rounds before this one, and how often.
pub fn History.meetings_before(self, round: Round) -> List<Meeting> {
  var counts = Map<Pair, Size>()
  for number, seats in @rounds {
    if number >= round { continue }
    for table, group in seats.group_by(seat => seat.table) {
      if table is none { continue }
      for position, seat in group {
        for earlier in group[..position] {
          counts.get_or_insert(Pair { first: earlier.person, second: seat.person }, 0) += 1
        }
      }
    }
  }

  counts.map((pair, times) => Meeting { pair, times })
}
