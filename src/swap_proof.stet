// The terms and lemmas that the proof of `best_swap` needs.
part of swaps

spec fn places_after(board: Board, swap: Swap) -> [Place] {
  range_list(0, board.places.size).map(person => board.place_after(swap, person))
}

spec fn finishes(swap: Swap, parties: [Party], chosen: [Size], other: Swap) -> Bool {
  (other.from, other.to, other.going) == (swap.from, swap.to, swap.going)
    and other.coming.size == chosen.size
    and every i, position in chosen { parties.get(position) == other.coming[i] }
}

// The swap is an improvement, and gains just what it says.
spec fn is_as_promised(board: Board, suggestion: Suggestion) -> Bool {
  (met, after) = (board.ties.met, places_after(board, suggestion.swap))
  is_improvement(board, after)
    and suggestion.gain.repeats == repeat_meetings(met, board.places) - repeat_meetings(met, after)
    and suggestion.gain.pairs == repeated_pairs(met, board.places) - repeated_pairs(met, after)
}

// No swap that's tried with this table gains more than `best`.
spec fn no_swap_beats(
  board: Board,
  from: Table,
  to: Table,
  going: Party,
  seats: Int,
  best: Suggestion?,
) -> Bool {
  every swap: Swap {
    every chosen: List<Size> {
      (met, after) = (board.ties.met, places_after(board, swap))
      if (swap.from, swap.to, swap.going) == (from, to, going)
          and is_tried(board, swap, seats, chosen)
          and is_improvement(board, after) {
        best is some(leader)
          and leader.gain.is_at_least(
            repeat_meetings(met, board.places) - repeat_meetings(met, after),
            repeated_pairs(met, board.places) - repeated_pairs(met, after),
          )
      }
    }
  }
}

spec fn keeps_seats(board: Board, after: [Place]) -> Bool {
  every person, was in board.places {
    if was is :at(_) { after.get(person) is some(:at(_)) }
  }
}

// Nobody has moved but the party that goes, and some who came back.
spec fn is_trade(board: Board, swap: Swap, after: [Place]) -> Bool {
  after.size == board.places.size and every person, was in board.places {
    after[person] == was
      or (was == :at(swap.to) and after[person] == :at(swap.from))
      or (was == :at(swap.from)
        and after[person] == :at(swap.to)
        and board.ties.party_of[person] == swap.going)
  }
}

// Whether going through just these pairs tells all about the swap.
spec fn are_enough(board: Board, meetings: [Meeting], rules: [Meeting], after: [Place]) -> Bool {
  met = board.ties.met
  worth_of(board, :repeats, meetings, after)
      == repeat_meetings(met, board.places) - repeat_meetings(met, after)
    and worth_of(board, :pairs, meetings, after)
      == repeated_pairs(met, board.places) - repeated_pairs(met, after)
    and (worth_of(board, :faults, rules, after) == 0) == keeps_rules(board, after)
}

spec fn stakes_at(
  board: Board,
  from: Table,
  going: Party,
  all: [Meeting],
  lane: Place,
) -> [Meeting] {
  all.filter(stake => lane_at_stake(board, from, going, stake.pair) == lane)
}

// Only the pairs that are sorted under a swap's two tables add anything to it.
proof fn others_add_nothing(
  board: Board,
  swap: Swap,
  measure: Measure,
  all: [Meeting],
  after: [Place],
) {
  require swap.from != swap.to and is_trade(board, swap, after)
  require every stake in all { stake.pair.is_among(after.size) }

  claim worth_of(board, measure, all, after)
    == worth_of(board, measure, stakes_at(board, swap.from, swap.going, all, :at(swap.from)), after)
      + worth_of(board, measure, stakes_at(board, swap.from, swap.going, all, :at(swap.to)), after)

  if all.size > 0 {
    others_add_nothing(board, swap, measure, all[..all.size - 1], after)
  }
}

proof fn gain_is_exact(board: Board, met: [Meeting], after: [Place]) {
  require after.size == board.places.size
  require every meeting in met { meeting.pair.is_among(after.size) }

  claim worth_of(board, :repeats, met, after)
    == repeat_meetings(met, board.places) - repeat_meetings(met, after)
  claim worth_of(board, :pairs, met, after)
    == repeated_pairs(met, board.places) - repeated_pairs(met, after)

  if met.size > 0 { gain_is_exact(board, met[..met.size - 1], after) }
}
