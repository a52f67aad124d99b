// The saved rounds. rounds.csv has a row for each person who came to a round, with their table, or
// with a blank if they were unplaced. Someone who was absent has no row.
import csv
import unicode
import ./board { Board, Table }
import ./pairs { Pair }
import ./roster { PersonId, Roster }
import ./sheet { Row, Sheet }
import ./ties { Meeting }

pub type Round = Int where it >= 1

pub data Seat { person: PersonId, table: Table? }

// Someone's row in a round, whatever its table.
pub data Visit { round: Round, person: PersonId }

pub type History {
  // The seats of those who are on the roster.
  rounds: Map<Round, List<Seat>> = Map(),
  // These people may have left the workshop, or their names may be misspelled. The newest come
  // first, by the highest round that has each, and then by their rows in it.
  pub readonly unknown_names: List<Text> = [],
}
  claim every _, seats in @rounds { seats_nobody_twice(seats) }

pub spec fn seats_nobody_twice(seats: [Seat]) -> Bool {
  every seat in seats { seats.count(other => other.person == seat.person) == 1 }
}

type Columns { round: Size, table: Size, name: Size }

fn Columns.of(sheet: Sheet) -> Columns {
  Columns { round: sheet.column("round"), table: sheet.column("table"), name: sheet.column("name") }
}

fn Columns.round_in(self, row: Row) -> Round {
  counting_number(row.cell(@round)) else fail row.mistake("round has to be a number, from 1")
}

fn Columns.table_in(self, row: Row) -> Table? {
  cell = row.cell(@table)
  if cell.is_empty() { return none }
  counting_number(cell) else fail row.mistake("table has to be a number, from 1, or blank")
}

fn counting_number(cell: Str) -> Round? { Round.of(try cell.to_int()) }

pub fn History.new() -> History { History {} }

pub fn History.parse(text: Str, roster: Roster) -> History {
  sheet = Sheet.parse(text)
  columns = Columns.of(sheet)
  var rounds = Map<Round, List<Seat>>(), seen = Set<(Round, Text)>()
  var unknown = List<(Round, Text)>()
  for row in sheet.rows {
    invariant every _, seats in rounds { seats_nobody_twice(seats) }
    invariant every round, seats in rounds {
      every seat in seats {
        seat.person < roster.size()
          and seen.has((round, unicode.name_key(roster.name(seat.person))))
      }
    }

    (round, table, name) = (columns.round_in(row), columns.table_in(row), row.name(columns.name))
    if not seen.add((round, unicode.name_key(name))) {
      fail row.mistake("{name} is in round {round} twice")
    }

    edit seats = rounds.get_or_insert(round, [])
    match roster.find(name) {
      some(person) => seats.push(Seat { person, table })
      none => unknown.push((round, name))
    }
  }

  for _, edit seats in rounds { seats.sort_by(seat => seat.person) }
  unknown.sort_by(((round, _)) => -round)
  History { rounds, unknown_names: Set.of(unknown.map(((_, name)) => name)).keys() }
}

// Returns the saved rounds in order, and then the next one, unless the numbers have run out.
pub fn History.round_numbers(self) -> List<Round> {
  var numbers = @rounds.keys().sorted()
  latest = numbers.last() else return [1]
  if latest < Int.max_value() { numbers.push(latest + 1) }
  numbers
}

// Returns a round's seats in the roster's order, or none at all if it hasn't been saved.
pub fn History.seats(self, round: Round) -> List<Seat> { @rounds.get(round) else [] }

// Returns the rows that a later reading of the file no longer has, apart from those in this round.
pub fn History.lost_in(self, later: History, round: Round) -> List<Visit> {
  claim every number, seats in @rounds {
    every seat in seats {
      number == round
        or later.seats(number).any(other => other.person == seat.person)
        or result.has(Visit { round: number, person: seat.person })
    }
  }

  var lost = List<Visit>()
  for number, seats in @rounds {
    if number == round { continue }
    kept = Set.of(later.seats(number).map(seat => seat.person))
    for seat in seats {
      if not kept.has(seat.person) { lost.push(Visit { round: number, person: seat.person }) }
    }
  }

  lost
}

// Returns the table of each person who had one in this round.
pub fn History.tables_in(self, round: Round) -> Map<PersonId, Table> {
  claim every person, number in result { @seats(round).has(Seat { person, table: number }) }
  claim every seat in @seats(round) { seat.table is none or result.has(seat.person) }

  var tables = Map<PersonId, Table>()
  for seat in @seats(round) {
    if seat.table is some(number) { tables[seat.person] = number }
  }

  tables
}

pub spec fn History.have_met_before(self, round: Round, pair: Pair) -> Bool {
  any number, seats in @rounds { number < round and shared_a_table(seats, pair) }
}

spec fn shared_a_table(seats: [Seat], pair: Pair) -> Bool {
  any one in seats {
    any other in seats {
      one.person == pair.first
        and other.person == pair.second
        and one.table is not none
        and one.table == other.table
    }
  }
}

// Returns each pair who shared a table in the rounds before this one, and how often.
pub fn History.meetings_before(self, round: Round) -> List<Meeting> {
  // Someone with no row in a round, or no table, met nobody in it.
  claim every meeting in result { @have_met_before(round, meeting.pair) }

  var counts = Map<Pair, Size>()
  for number, seats in @rounds {
    invariant every pair, _ in counts { @have_met_before(round, pair) }

    if number >= round { continue }
    for table, group in seats.group_by(seat => seat.table) {
      if table is none { continue }
      prove every seat in group { seats.has(seat) and seat.table == table }
      for position, seat in group {
        for earlier in group[..position] {
          invariant every pair, _ in counts { @have_met_before(round, pair) }

          prove shared_a_table(seats, Pair { first: earlier.person, second: seat.person })
          counts.get_or_insert(Pair { first: earlier.person, second: seat.person }, 0) += 1
        }
      }
    }
  }

  counts.map((pair, times) => Meeting { pair, times })
}

// Returns what's recorded of this board.
pub fn seats_of(board: Board) -> List<Seat> {
  // Nobody who is absent is recorded, and nobody is recorded at a table that isn't theirs.
  claim every seat in result {
    seat.person < board.places.size
      and board.places[seat.person]
        == if seat.table is some(number) { :at(number) } else { :unplaced }
  }

  // Everyone else is recorded, once.
  claim every person, place in board.places {
    place is :absent or any seat in result { seat.person == person }
  }

  claim every i in 1..result.size { result[i - 1].person < result[i].person }

  var seats = List<Seat>()
  for person, place in board.places {
    match place {
      :at(number) => seats.push(Seat { person, table: number })
      :unplaced => seats.push(Seat { person, table: none })
      :absent => {}
    }
  }

  seats
}

pub const empty_file = "round,table,name\n"

// Returns the file with this round's seats in it. The leader may keep the file by hand too, so her
// other rounds, her own columns and any rows for people who have left stay as she wrote them.
pub fn with_round(text: Str, roster: Roster, round: Round, seats: [Seat]) -> Text {
  sheet = Sheet.parse(text)
  columns = Columns.of(sheet)
  var unwritten = Map.of(seats, seat => (seat.person, seat)), changes = List<csv.Change>()
  for row in sheet.rows {
    if columns.round_in(row) != round { continue }
    person = roster.find(row.name(columns.name)) else continue
    match unwritten.swap_remove(person) {
      some(seat) => if seat.table != columns.table_in(row) {
        changes.push(:set(row.number, columns.table, table_cell(seat)))
      }
      none => changes.push(:remove(row.number))
    }
  }

  for seat in unwritten.values()
      .sorted_by(seat => (seat.table is none, seat.table else 0, seat.person)) {
    var cells = List.filled(sheet.header.cells.size, Text())
    cells[columns.round] = "{round}"
    cells[columns.table] = table_cell(seat)
    cells[columns.name] = roster.name(seat.person)
    changes.push(:append(cells))
  }

  csv.with_changes(text, csv.Writer.for_programs(sheet.separator), changes) catch _ {
    panic("the text has been parsed, and the changes are to its own rows")
  }
}

fn table_cell(seat: Seat) -> Text {
  if seat.table is some(number) { "{number}" } else { "" }
}
