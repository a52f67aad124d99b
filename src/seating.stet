// A plan that a search is working on, with running totals.
import ./puzzle { Cost, PartId, Plan, Puzzle, TableId }

pub type Seating {
  pub readonly plan: Plan,
  pub readonly total: Cost = Cost {},
  // For each table, the cost of seating each part with those who are there now.
  costs: List<List<Cost>>,
}

// A plan may leave parts out, or have no tables at all, and those parts aren't seated yet.
pub fn Seating.new(puzzle: Puzzle, plan: Plan) -> Seating {
  var seating = Seating {
    plan: List.filled(puzzle.tables.size, List<PartId>()),
    costs: puzzle.alone,
  }

  for table, members in plan {
    for part in members { seating.seat(puzzle, part, table) }
  }

  seating
}

pub fn Seating.seat(edit self, puzzle: Puzzle, part: PartId, table: TableId) {
  @plan[table].push(part)
  @total.add(@costs[table][part])
  add_each(edit @costs[table], puzzle.together[part], 1)
}

pub fn Seating.unseat(edit self, puzzle: Puzzle, part: PartId, table: TableId) {
  @plan[table].retain(other => other != part)
  @total.add(@costs[table][part], -1)
  add_each(edit @costs[table], puzzle.together[part], -1)
}

fn add_each(edit costs: [Cost], others: [Cost], times: Int) {
  for part, edit cost in costs { cost.add(others[part], times) }
}
