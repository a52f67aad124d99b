// Finds a best plan for a small puzzle, by trying them all.
import ./puzzle { PartId, Plan, Puzzle }
import ./seating { Seating }

pub fn best_plan(puzzle: Puzzle) -> Plan {
  var best = Seating.new(puzzle, puzzle.first_plan()), seating = Seating.new(puzzle, [])
  seat_from(0, puzzle, edit seating, edit best)
  best.plan
}

// Tries every way to seat this part and the later ones, or to leave them unplaced if they were.
fn seat_from(part: PartId, puzzle: Puzzle, edit seating: Seating, edit best: Seating) {
  // Seating more parts never lowers the cost, except by leaving fewer unplaced.
  var at_best = copy seating.total
  for later in part..puzzle.parts.size {
    if puzzle.was_unplaced(later) { at_best.unplaced -= puzzle.sizes[later] }
  }

  if at_best >= best.total { return }
  if part == puzzle.parts.size {
    best = copy seating
    return
  }

  follows = if puzzle.was_unplaced(part) { puzzle.bonded_to[part] } else { none }
  var has_tried_a_spare = false
  for table, is_spare in puzzle.is_spare {
    if follows is some(bonded) and not seating.plan[table].has(bonded) { continue }
    if is_spare and seating.plan[table].is_empty() {
      if has_tried_a_spare { continue }
      has_tried_a_spare = true
    }

    seating.seat(puzzle, part, table)
    seat_from(part + 1, puzzle, edit seating, edit best)
    seating.unseat(puzzle, part, table)
  }

  if puzzle.was_unplaced(part) { seat_from(part + 1, puzzle, edit seating, edit best) }
}
