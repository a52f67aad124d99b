// Arranges the seated people, and makes room for the unplaced. A search proposes where they go, and
// this module holds it to the rules.
import ./anneal
import ./board {
  Board, Part, Place, Table, ends_no_pin, keeps_links, keeps_pins, sit_together, sits_apart,
}
import ./exact
import ./pairs { Pair }
import ./puzzle { Cost, Puzzle }
import ./roster { PersonId, Roster }
import ./swaps

// With up to this many people here, every board is tried, however many tables there are.
const max_here_for_exact = 8

// People move only to a table, so nobody loses their seat. The absent stay so.
spec fn moves_only_to_tables(before: [Place], after: [Place]) -> Bool {
  before.size == after.size and every person, was in before {
    after[person] == was or (was is not :absent and after[person] is :at(_))
  }
}

pub fn arranged(board: Board, roster: Roster) -> Board {
  claim identical(result.ties, board.ties) and result.tables == board.tables
  claim keeps_links(board.ties.party_of, board.places, result.places)
  claim keeps_pins(board, result.places)
  claim moves_only_to_tables(board.places, result.places)
  claim every person in 0..result.places.size { swaps.best_swap(result, person) is none }

  // These two hold because of the checks below.
  claim result.places == board.places or cost_of(result, roster) < cost_of(board, roster)
  claim every pair in board.ties.apart {
    if sit_together(result.places, pair) { sit_together(board.places, pair) }
  }

  parts = free_parts(board)
  puzzle = Puzzle.new(board, roster, parts)
  is_small = board.places.count(place => place is not :absent) <= max_here_for_exact
  plan = if is_small { exact.best_plan(puzzle) } else { anneal.good_plan(puzzle) }
  after = with_no_swaps(regrouped(board, puzzle.tables_in(plan)))
  if after.places != board.places and cost_of(after, roster) >= cost_of(board, roster) {
    panic("the search moves people only for a better board")
  }

  if board.ties.apart.any(pair => after.share_a_table(pair) and not board.share_a_table(pair)) {
    panic("the search breaks no keep-apart rule that was being kept")
  }

  after
}

// Returns the board with each of these parts at its table. But an unplaced part whose party is at
// just one table joins the others, wherever they go.
fn regrouped(board: Board, to: Map<Part, Table>) -> Board {
  require to.all((part, number) => part.lane is not :absent and board.tables.has(number))
  claim identical(result.ties, board.ties) and result.tables == board.tables
  claim keeps_links(board.ties.party_of, board.places, result.places)

  // Only those parts move, and only to a table.
  claim every person, was in board.places {
    if to.has(board.part_of(person)) {
      result.places[person] is :at(_)
    } else {
      result.places[person] == was
    }
  }

  places = List.filled_by(board.places.size, person => regrouped_place(board, to, person))
  prove every one, place in places {
    every other, other_place in places {
      if board.are_linked(one, other) and place is :at(_) and other_place is :at(_) {
        place == other_place
          or sits_apart(board.ties.party_of, board.places, board.ties.party_of[one])
      }
    }
  }

  board.reseated(places)
}

fn regrouped_place(board: Board, to: Map<Part, Table>, person: PersonId) -> Place {
  part = board.part_of(person)
  number = to.get(part) else return part.lane
  home = board.home_table(person) else return :at(number)
  :at(to.get(Part { ..part, lane: :at(home) }) else home)
}

spec fn only_rearranges(before: Board, after: Board) -> Bool {
  identical(after.ties, before.ties)
    and after.tables == before.tables
    and moves_only_to_tables(before.places, after.places)
    and keeps_links(before.ties.party_of, before.places, after.places)
    and keeps_pins(before, after.places)
    and ends_no_pin(before, after)
}

// Makes any swaps that the search has missed. Each lowers the repeats, so this comes to an end.
fn with_no_swaps(take board: Board) -> Board {
  claim only_rearranges(old board, result)
  claim every person in 0..result.places.size { swaps.best_swap(result, person) is none }

  loop {
    var has_swapped = false
    for person in 0..board.places.size {
      invariant only_rearranges(old board, board)
      invariant has_swapped
        or every earlier in 0..person { swaps.best_swap(board, earlier) is none }

      offer = swaps.best_swap(board, person) else continue
      board = board.swapped(offer.swap)
      has_swapped = true
    }

    if not has_swapped { return board }
  }
}

// Returns the seated parts that no pin holds, and then the unplaced ones.
fn free_parts(board: Board) -> List<Part> {
  claim every person in 0..board.places.size {
    if board.is_pinned(person) { not result.has(board.part_of(person)) }
  }

  var parts = List<Part>()
  for person, place in board.places {
    if place is :at(_) and not board.is_held(person) { parts.push_unique(board.part_of(person)) }
  }

  for person in board.members(:unplaced) { parts.push_unique(board.part_of(person)) }
  parts
}

// Counts all but the people moved, from the board itself and not from the search's totals.
fn cost_of(board: Board, roster: Roster) -> Cost {
  var pairs = 0, pairs_alike = 0
  for second, person in roster.people {
    for first, other in roster.people[..second] {
      if not board.share_a_table(Pair { first, second }) { continue }
      pairs += 1
      if person.experience == other.experience { pairs_alike += 1 }
    }
  }

  Cost {
    clashes: board.clashes().size,
    unplaced: board.head_count(:unplaced),
    pairs,
    repeats: board.repeat_count(),
    pairs_met: board.repeats().size,
    pairs_alike,
  }
}
