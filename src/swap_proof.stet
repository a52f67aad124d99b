// The terms and lemmas that the proof of `best_swap` needs.
part of swaps

spec fn places_after(board: Board, swap: Swap) -> [Place] {
  range_list(0, board.places.size).map(person => board.place_after(swap, person))
}

spec fn finishes(swap: Swap, parties: [Party], chosen: [Size], other: Swap) -> Bool {
  (other.from, other.to, other.going) == (swap.from, swap.to, swap.going)
    and other.coming.size == chosen.size
    and every i, position in chosen { parties.get(position) == other.coming[i] }
}

// The swap is an improvement, and gains just what it says.
spec fn is_as_promised(board: Board, suggestion: Suggestion) -> Bool {
  (met, after) = (board.ties.met, places_after(board, suggestion.swap))
  board.tables.has(suggestion.swap.from)
    and board.tables.has(suggestion.swap.to)
    and is_improvement(board, after)
    and suggestion.gain.repeats == repeat_meetings(met, board.places) - repeat_meetings(met, after)
    and suggestion.gain.pairs == repeated_pairs(met, board.places) - repeated_pairs(met, after)
}

// No swap that's tried with this table gains more than `best`.
spec fn no_swap_beats(
  board: Board,
  from: Table,
  to: Table,
  going: Party,
  seats: Int,
  best: Suggestion?,
) -> Bool {
  every swap: Swap {
    every chosen: List<Size> {
      (met, after) = (board.ties.met, places_after(board, swap))
      if (swap.from, swap.to, swap.going) == (from, to, going)
          and is_tried(board, swap, seats, chosen)
          and is_improvement(board, after) {
        best is some(leader)
          and leader.gain.is_at_least(
            repeat_meetings(met, board.places) - repeat_meetings(met, after),
            repeated_pairs(met, board.places) - repeated_pairs(met, after),
          )
      }
    }
  }
}

// Nobody has moved but the party that goes, and some who came back.
spec fn is_trade(board: Board, swap: Swap, after: [Place]) -> Bool {
  after.size == board.places.size and every person, was in board.places {
    after[person] == was
      or (was == :at(swap.to) and after[person] == :at(swap.from))
      or (was == :at(swap.from)
        and after[person] == :at(swap.to)
        and board.ties.party_of[person] == swap.going)
  }
}

// Whether going through just these pairs tells all about the swap.
spec fn are_enough(board: Board, at_stake: [Stake], after: [Place]) -> Bool {
  met = board.ties.met
  worth_of(board, :repeats, at_stake, after)
      == repeat_meetings(met, board.places) - repeat_meetings(met, after)
    and worth_of(board, :pairs, at_stake, after)
      == repeated_pairs(met, board.places) - repeated_pairs(met, after)
    and (worth_of(board, :clashes, at_stake, after) == 0) == keeps_apart(board, after)
}

spec fn is_new_clash(board: Board, after: [Place], pair: Pair) -> Bool {
  sit_together(after, pair)
    and (after.get(pair.first) != board.places.get(pair.first)
      or after.get(pair.second) != board.places.get(pair.second))
}

spec fn lists_the_pinned(board: Board, pinned: [PersonId]) -> Bool {
  (every person in pinned { person < board.places.size and board.is_pinned(person) })
    and every person in 0..board.places.size {
      if board.is_pinned(person) { pinned.has(person) }
    }
}

spec fn are_positions(board: Board, number: Table, parties: [Party], positions: [Size?]) -> Bool {
  positions.size == board.places.size and every person, place in board.places {
    if positions[person] is some(position) {
      place == :at(number) and parties.get(position) == board.ties.party_of[person]
    } else {
      place != :at(number) or not parties.has(board.ties.party_of[person])
    }
  }
}

// A choice of positions stands for the swap in which the parties at those positions come.
proof fn chosen_parties_come(
  board: Board,
  swap: Swap,
  parties: [Party],
  positions: [Size?],
  chosen: [Size],
  other: Swap,
) {
  require swap.coming.is_empty() and swap.from != swap.to and finishes(swap, parties, chosen, other)
  require are_positions(board, swap.to, parties, positions)
  require every i in 0..parties.size {
    every j in 0..i { parties[j] != parties[i] }
  }

  claim leads_to(board, swap, positions, chosen, places_after(board, other))
  claim is_trade(board, swap, places_after(board, other))
}

// If no pin holds those who go, the pins are kept just when nobody who is pinned is chosen to come.
proof fn pins_stay_unless_chosen(
  board: Board,
  swap: Swap,
  positions: [Size?],
  pinned: [PersonId],
  chosen: [Size],
  after: [Place],
) {
  require swap.from != swap.to and leads_to(board, swap, positions, chosen, after)
  require lists_the_pinned(board, pinned) and positions.size == board.places.size
  require every person in pinned { board.place_after(swap, person) == board.places[person] }
  require every person, position in positions {
    position is none or board.places[person] == :at(swap.to)
  }

  claim keeps_pins(board, after) == every person in pinned {
    not (positions[person] is some(position) and chosen.has(position))
  }
}

// The pairs that are sorted under a swap's two tables tell all about it.
proof fn two_lanes_are_enough(board: Board, swap: Swap, at_stake: [Stake], after: [Place]) {
  spec all = stakes_of(board.ties.met, board.ties.apart)

  require swap.from != swap.to and is_trade(board, swap, after)
  require at_stake
    == stakes_at(board, swap.from, swap.going, all, :at(swap.from))
      + stakes_at(board, swap.from, swap.going, all, :at(swap.to))

  claim are_enough(board, at_stake, after)

  others_add_nothing(board, swap, :repeats, all, after)
  others_add_nothing(board, swap, :pairs, all, after)
  others_add_nothing(board, swap, :clashes, all, after)
  worth_is_exact(board, board.ties.met, board.ties.apart, after)
  prove keeps_apart(board, after)
    == every pair in board.ties.apart { not is_new_clash(board, after, pair) }
}

// Only the pairs that are sorted under a swap's two tables add anything to it.
proof fn others_add_nothing(
  board: Board,
  swap: Swap,
  measure: Measure,
  all: [Stake],
  after: [Place],
) {
  require swap.from != swap.to and is_trade(board, swap, after)
  require every stake in all { stake.pair().is_among(after.size) }

  claim worth_of(board, measure, all, after)
    == worth_of(board, measure, stakes_at(board, swap.from, swap.going, all, :at(swap.from)), after)
      + worth_of(board, measure, stakes_at(board, swap.from, swap.going, all, :at(swap.to)), after)

  if all.size > 0 {
    others_add_nothing(board, swap, measure, all[..all.size - 1], after)
  }
}

// Over all of the pairs, each measure comes to what the claims mean by it.
proof fn worth_is_exact(board: Board, met: [Meeting], apart: [Pair], after: [Place]) {
  require after.size == board.places.size
  require every meeting in met { meeting.pair.is_among(after.size) }
  require every pair in apart { pair.is_among(after.size) }

  spec all = stakes_of(met, apart)
  claim worth_of(board, :repeats, all, after)
    == repeat_meetings(met, board.places) - repeat_meetings(met, after)
  claim worth_of(board, :pairs, all, after)
    == repeated_pairs(met, board.places) - repeated_pairs(met, after)
  claim worth_of(board, :clashes, all, after) >= 0
  claim (worth_of(board, :clashes, all, after) == 0)
    == every pair in apart { not is_new_clash(board, after, pair) }

  if apart.last() is some(pair) {
    prove all == stakes_of(met, apart[..apart.size - 1]) + [Stake.kept_apart(pair)]
    worth_is_exact(board, met, apart[..apart.size - 1], after)
  } else if met.last() is some(meeting) {
    prove all == stakes_of(met[..met.size - 1], apart) + [Stake.met(meeting)]
    worth_is_exact(board, met[..met.size - 1], apart, after)
  }
}
