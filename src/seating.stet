// A plan that a search is working on, with running totals.
import ./puzzle { Cost, PartId, Plan, Puzzle, TableId }

// Some parts go from one table to another, and some come back. Either list may be empty.
pub data Exchange {
  from: TableId = 0,
  to: TableId = 0,
  going: List<PartId> = [],
  coming: List<PartId> = [],
}

pub type Seating {
  pub readonly plan: Plan,
  pub readonly total: Cost = Cost {},
  // For each table, the cost of seating each part with those who are there now.
  costs: List<List<Cost>>,
}

// A plan may leave parts out, or have no tables at all, and those parts aren't seated yet.
pub fn Seating.new(puzzle: Puzzle, plan: Plan) -> Seating {
  var seating = Seating {
    plan: List.filled(puzzle.tables.size, List<PartId>()),
    costs: puzzle.table_costs,
  }

  for table, members in plan {
    for part in members { seating.seat(puzzle, part, table) }
  }

  seating
}

pub fn Seating.seat(edit self, puzzle: Puzzle, part: PartId, table: TableId) {
  @plan[table].push(part)
  @total.add(@costs[table][part])
  add_each(edit @costs[table], puzzle.sharing_costs[part], 1)
}

pub fn Seating.unseat(edit self, puzzle: Puzzle, part: PartId, table: TableId) {
  @plan[table].retain(other => other != part)
  @total.add(@costs[table][part], -1)
  add_each(edit @costs[table], puzzle.sharing_costs[part], -1)
}

fn add_each(edit costs: [Cost], others: [Cost], times: Int) {
  for part, edit cost in costs { cost.add(others[part], times) }
}

// Returns what the exchange would add to the total.
pub fn Seating.change_from(self, puzzle: Puzzle, exchange: Exchange) -> Cost {
  var change = Cost {}
  @add_side(edit change, puzzle, exchange.going, exchange.coming, exchange.from, exchange.to)
  @add_side(edit change, puzzle, exchange.coming, exchange.going, exchange.to, exchange.from)
  change
}

// Each part is first counted as if it moved alone. But those beside it aren't left behind, and
// those who come the other way aren't met.
fn Seating.add_side(
  self,
  edit change: Cost,
  puzzle: Puzzle,
  parts: [PartId],
  others: [PartId],
  from: TableId,
  to: TableId,
) {
  for part in parts {
    change.add(@costs[to][part])
    change.add(@costs[from][part], -1)
    for beside in parts { change.add(puzzle.sharing_costs[part][beside]) }
    for other in others { change.add(puzzle.sharing_costs[part][other], -1) }
  }
}

pub fn Seating.make(edit self, puzzle: Puzzle, exchange: Exchange) {
  for part in exchange.going {
    @unseat(puzzle, part, exchange.from)
    @seat(puzzle, part, exchange.to)
  }

  for part in exchange.coming {
    @unseat(puzzle, part, exchange.to)
    @seat(puzzle, part, exchange.from)
  }
}
