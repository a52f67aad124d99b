// A board in the form that the searches for a better one need: the parts that may move, and what it
// costs to seat each at any table, or with any other.
import ./board { Board, Part, Table }
import ./pairs { Pair }
import ./roster { PersonId, Roster }

// What counts against a board, with the most important thing first.
pub data Cost {
  // Broken keep-apart rules that were being kept, and parts at a table that they may not take. The
  // first board has none, so nor has a better one.
  faults: Int = 0,
  clashes: Int = 0,
  // In a puzzle this counts from the first board, so seating someone lowers it.
  unplaced: Int = 0,
  // The pairs who share a table, which are fewest when the tables are even.
  pairs: Int = 0,
  repeats: Int = 0,
  pairs_met: Int = 0,
  pairs_alike: Int = 0,
  moved: Int = 0,
}

pub Cost is Ordered

pub fn Cost.add(edit self, other: Cost, times: Int = 1) {
  @faults += other.faults * times
  @clashes += other.clashes * times
  @unplaced += other.unplaced * times
  @pairs += other.pairs * times
  @repeats += other.repeats * times
  @pairs_met += other.pairs_met * times
  @pairs_alike += other.pairs_alike * times
  @moved += other.moved * times
}

// Positions in a puzzle's parts, and in its tables.
pub type PartId = Size
pub type TableId = Size

// The parts at each table. It leaves out those that stay unplaced.
pub type Plan = List<List<PartId>>

pub type Puzzle {
  pub readonly parts: List<Part>,
  pub readonly sizes: List<Size>,
  // An unplaced part can be seated only with its party, if that's at one table. These are the two
  // ends of each such bond, where both can move.
  pub readonly partners: List<PartId?>,
  pub readonly tables: List<Table>,
  // The tables that nobody is at on the board, or has to go to, which are all alike.
  pub readonly is_spare: List<Bool>,
  // For each table, the cost of seating each part with just those who can't move.
  pub readonly alone: List<List<Cost>>,
  // For each two parts, what's added if they share a table.
  pub readonly together: List<List<Cost>>,
}

// What a person's pairs are charged to.
type Payer = part(PartId) | table(TableId)

// Everyone outside `parts` stays where they are. The unplaced parts come last.
pub fn Puzzle.new(board: Board, roster: Roster, parts: [Part]) -> Puzzle {
  claim result.parts == parts

  payers = List.filled_by(roster.size(), person => payer_for(board, parts, person))
  sizes: List<Size> =
    List.filled_by(parts.size, part => payers.count(payer => payer == Payer.part(part)))
  var partners = List<PartId?>(), required = List<Table?>()
  partners.grow_by(parts.size, none)
  required.grow_by(parts.size, none)
  for person in board.members(:unplaced) {
    id = parts.find(board.part_of(person)) else continue
    match board.home_table(person) {
      none => required[id] = board.host_tables(person).first()
      some(home) => match parts.find(Part { party: parts[id].party, lane: :at(home) }) {
        some(seated) => (partners[id], partners[seated]) = (seated, id)
        none => required[id] = home
      }
    }
  }

  var puzzle = Puzzle {
    parts,
    sizes,
    partners,
    tables: board.tables,
    is_spare: board.tables.map(
      number => not board.places.has(:at(number)) and not required.has(number)
    ),
    alone: board.tables.map(number => List.filled_by(parts.size, part => Cost {
      faults: if required[part] is none or required[part] == number { 0 } else { 1 },
      unplaced: if parts[part].lane is :unplaced { -sizes[part] } else { 0 },
      moved: if parts[part].lane == :at(number) { 0 } else { sizes[part] },
    })),
    together: List.filled(parts.size, List.filled(parts.size, Cost {})),
  }

  for second, person in roster.people {
    for first, other in roster.people[..second] {
      pairs_alike = if person.experience == other.experience { 1 } else { 0 }
      puzzle.charge(payers, Pair { first, second }, Cost { pairs: 1, pairs_alike })
    }
  }

  for meeting in board.ties.met {
    puzzle.charge(payers, meeting.pair, Cost { repeats: meeting.times, pairs_met: 1 })
  }

  for pair in board.ties.apart {
    faults = if board.share_a_table(pair) { 0 } else { 1 }
    puzzle.charge(payers, pair, Cost { faults, clashes: 1 })
  }

  puzzle
}

fn payer_for(board: Board, parts: [Part], person: PersonId) -> Payer? {
  if parts.find(board.part_of(person)) is some(id) { return :part(id) }
  if board.places[person] is :at(number) { :table(id_of(board.tables, number)) } else { none }
}

// Makes it cost this much more for the pair to share a table, if a search can change whether they
// do.
fn Puzzle.charge(edit self, payers: [Payer?], pair: Pair, cost: Cost) {
  match (payers[pair.first], payers[pair.second]) {
    (some(:part(one)), some(:part(other))) if one != other => {
      @together[one][other].add(cost)
      @together[other][one].add(cost)
    }
    (some(:part(part)), some(:part(_))) => if @was_unplaced(part) {
      for edit costs in @alone { costs[part].add(cost) }
    }
    (some(:part(part)), some(:table(table))) | (some(:table(table)), some(:part(part))) =>
      @alone[table][part].add(cost)
    else => {}
  }
}

fn id_of(tables: [Table], number: Table) -> TableId {
  tables.find(number) else panic("nobody sits at a table that isn't on the board")
}

pub fn Puzzle.was_unplaced(self, part: PartId) -> Bool { @parts[part].lane is :unplaced }

// Returns the plan in which nobody has moved.
pub fn Puzzle.first_plan(self) -> Plan {
  var plan = List.filled(@tables.size, List<PartId>())
  for id, part in @parts {
    if part.lane is :at(number) { plan[id_of(@tables, number)].push(id) }
  }

  plan
}

// Returns the table that the plan gives each part that it seats.
pub fn Puzzle.tables_in(self, plan: Plan) -> Map<Part, Table> {
  claim every part, _ in result { @parts.has(part) }

  var numbers = Map<Part, Table>()
  for table, members in plan {
    for part in members { numbers[@parts[part]] = @tables[table] }
  }

  numbers
}
