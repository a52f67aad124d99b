// A board in the form that the searches for a better one need: the parts that may move, and what it
// costs to seat each at any table, or with any other.
import ./board { Board, Part, Table }
import ./pairs { Pair }
import ./requirement { Requirement }
import ./roster { PersonId, Roster }

// What counts against a board, with the most important thing first.
pub data Cost {
  // Broken keep-apart rules that were being kept, and parts at a table that they may not take. The
  // first board has none, so nor has a better one.
  faults: Int = 0,
  clashes: Int = 0,
  // In a puzzle this counts from the first board, so seating someone lowers it.
  unplaced: Int = 0,
  // The pairs who share a table, which are fewest when the tables are even.
  pairs: Int = 0,
  repeats: Int = 0,
  pairs_met: Int = 0,
  pairs_alike: Int = 0,
  moved: Int = 0,
}

pub Cost is Ordered

pub fn Cost.add(edit self, other: Cost, times: Int = 1) {
  @faults += other.faults * times
  @clashes += other.clashes * times
  @unplaced += other.unplaced * times
  @pairs += other.pairs * times
  @repeats += other.repeats * times
  @pairs_met += other.pairs_met * times
  @pairs_alike += other.pairs_alike * times
  @moved += other.moved * times
}

// Positions in a puzzle's parts, and in its tables.
pub type PartId = Size
pub type TableId = Size

// The parts at each table. It leaves out those that stay unplaced.
pub type Plan = List<List<PartId>>

pub type Puzzle {
  pub readonly parts: List<Part>,
  pub readonly sizes: List<Size>,
  // An unplaced part can be seated only with its party, if that's at one table. Where the seated
  // part can move too, each of them is bonded to the other.
  pub readonly bonded_to: List<PartId?>,
  pub readonly tables: List<Table>,
  // The tables that nobody is at on the board, or has to go to, which are all alike.
  pub readonly is_spare: List<Bool>,
  // For each table, the cost of seating each part with just those who can't move.
  pub readonly table_costs: List<List<Cost>>,
  // For each two parts, what's added if they share a table.
  pub readonly sharing_costs: List<List<Cost>>,
}

// What a person's pairs are charged to: their part if it can move, or else their table.
type Payer = part(PartId) | table(TableId)

// Everyone outside `parts` stays where they are. The unplaced parts come last.
pub fn Puzzle.new(board: Board, roster: Roster, parts: [Part]) -> Puzzle {
  claim result.parts == parts

  payers = List.filled_by(roster.size(), person => payer_for(board, parts, person))
  sizes: List<Size> =
    List.filled_by(parts.size, part => payers.count(payer => payer == Payer.part(part)))
  (bonded_to, required) = bonds_and_requirements(board, parts)
  var puzzle = Puzzle {
    parts,
    sizes,
    bonded_to,
    tables: board.tables,
    is_spare: board.tables.map(number => is_spare(board, required, number)),
    table_costs: board.tables.map(number => {
      List.filled_by(parts.size, id => cost_of_sitting(parts[id], sizes[id], required[id], number))
    }),
    sharing_costs: List.filled(parts.size, List.filled(parts.size, Cost {})),
  }

  puzzle.charge_pairs(board, roster, payers)
  puzzle
}

// Returns what ties each part down. One that has to join a part that can move is bonded to it, in
// place of being required at a table.
fn bonds_and_requirements(board: Board, parts: [Part]) -> (List<PartId?>, List<Requirement>) {
  var bonded_to = List<PartId?>(), required = List.filled(parts.size, Requirement.any_table)
  bonded_to.grow_by(parts.size, none)
  for person in board.members(:unplaced) {
    id = parts.find(board.part_of(person)) else continue
    requirement = Requirement.of(board, person)
    if requirement is :party_table(home)
        and parts.find(Part { ..parts[id], lane: :at(home) }) is some(seated) {
      (bonded_to[id], bonded_to[seated]) = (seated, id)
    } else {
      required[id] = requirement
    }
  }

  (bonded_to, required)
}

fn is_spare(board: Board, required: [Requirement], number: Table) -> Bool {
  not board.places.has(:at(number))
    and not required.any(each => each is not :any_table and each.allows(number))
}

// Returns what it costs for the part to be at the table, whoever else is there.
fn cost_of_sitting(part: Part, size: Size, required: Requirement, number: Table) -> Cost {
  Cost {
    faults: if required.allows(number) { 0 } else { 1 },
    unplaced: if part.lane is :unplaced { -size } else { 0 },
    moved: if part.lane == :at(number) { 0 } else { size },
  }
}

// Adds all that it costs for any two people to share a table.
fn Puzzle.charge_pairs(edit self, board: Board, roster: Roster, payers: [Payer?]) {
  for second, person in roster.people {
    for first, other in roster.people[..second] {
      pairs_alike = if person.experience == other.experience { 1 } else { 0 }
      @charge(payers, Pair { first, second }, Cost { pairs: 1, pairs_alike })
    }
  }

  for meeting in board.ties.met {
    @charge(payers, meeting.pair, Cost { repeats: meeting.times, pairs_met: 1 })
  }

  for pair in board.ties.apart {
    faults = if board.share_a_table(pair) { 0 } else { 1 }
    @charge(payers, pair, Cost { faults, clashes: 1 })
  }
}

fn payer_for(board: Board, parts: [Part], person: PersonId) -> Payer? {
  if parts.find(board.part_of(person)) is some(id) { return :part(id) }
  if board.places[person] is :at(number) { :table(id_of(board.tables, number)) } else { none }
}

// Makes it cost this much more for the pair to share a table, if a search can change whether they
// do.
fn Puzzle.charge(edit self, payers: [Payer?], pair: Pair, cost: Cost) {
  match (payers[pair.first], payers[pair.second]) {
    (some(:part(one)), some(:part(other))) if one != other => {
      @sharing_costs[one][other].add(cost)
      @sharing_costs[other][one].add(cost)
    }
    // Two people in one part share whichever table it's at. If it has a seat, no search changes
    // that. If it's unplaced, they share one only once it's seated, so every table charges for
    // them.
    (some(:part(part)), some(:part(_))) => if @was_unplaced(part) {
      for edit costs in @table_costs { costs[part].add(cost) }
    }
    (some(:part(part)), some(:table(table))) | (some(:table(table)), some(:part(part))) =>
      @table_costs[table][part].add(cost)
    else => {}
  }
}

fn id_of(tables: [Table], number: Table) -> TableId {
  tables.find(number) else panic("nobody sits at a table that isn't on the board")
}

pub fn Puzzle.was_unplaced(self, part: PartId) -> Bool { @parts[part].lane is :unplaced }

// Returns the plan in which nobody has moved.
pub fn Puzzle.first_plan(self) -> Plan {
  var plan = List.filled(@tables.size, List<PartId>())
  for id, part in @parts {
    if part.lane is :at(number) { plan[id_of(@tables, number)].push(id) }
  }

  plan
}

// Returns the table that the plan gives each part that it seats.
pub fn Puzzle.tables_in(self, plan: Plan) -> Map<Part, Table> {
  claim every part, _ in result { @parts.has(part) }

  var numbers = Map<Part, Table>()
  for table, members in plan {
    for part in members { numbers[@parts[part]] = @tables[table] }
  }

  numbers
}
