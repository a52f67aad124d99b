// Makes the swaps that a search has missed. Every swap on offer lowers a plan's cost, so once none
// of the candidates does, nobody has an offer. Asking `best_swap` for everyone would say the same,
// but takes too long at large tables.
import ./board { Board, Swap }
import ./puzzle { Cost, Plan, Puzzle, id_of }
import ./seating { Exchange, Seating }
import ./swaps

pub fn with_no_swaps(board: Board, puzzle: Puzzle, plan: Plan) -> Plan {
  var seating = Seating.new(puzzle, plan)
  loop {
    before = seating.total
    make_swaps(board, puzzle, edit seating)
    if seating.total == before { return seating.plan }
  }
}

// Gives everyone one turn.
fn make_swaps(board: Board, puzzle: Puzzle, edit seating: Seating) {
  var now = board.regrouped(puzzle.parts, puzzle.tables_in(seating.plan))
  for person in 0..board.places.size {
    :at(from) = now.places[person] else continue

    // Linked people at one table have the same swaps.
    if now.part(person).first() != person { continue }
    candidates = swaps.candidates(now, person, from, now.repeats())
    best = candidates.min_by(swap => {
      seating.change_from(puzzle, exchange_for(puzzle, seating.plan, swap))
    }) else continue

    exchange = exchange_for(puzzle, seating.plan, best)
    if seating.change_from(puzzle, exchange) >= Cost {} { continue }
    seating.make(puzzle, exchange)
    now = board.regrouped(puzzle.parts, puzzle.tables_in(seating.plan))
  }
}

// Those whom a pin holds aren't in the plan, and so are left out.
fn exchange_for(puzzle: Puzzle, plan: Plan, swap: Swap) -> Exchange {
  (from, to) = (id_of(puzzle.tables, swap.from), id_of(puzzle.tables, swap.to))
  Exchange {
    from,
    to,
    going: plan[from].filter(part => puzzle.parts[part].party == swap.going),
    coming: plan[to].filter(part => swap.coming.has(puzzle.parts[part].party)),
  }
}
