// Finds the swap that does most to bring strangers together.
part swap_proof

import ./board { Board, Count, Place, Swap, Table, keeps_pins, sit_together }
import ./choosing { Gain, Options, fills_seats }
import ./pairs { Pair, Party }
import ./roster { PersonId }
import ./stakes { Measure, Stake, stakes_at, stakes_by_lane, stakes_of, worth_of }
import ./swap_terms { is_improvement, is_no_worse, keeps_apart, repeat_meetings, repeated_pairs }
import ./tally { Tallies, is_in_order, leads_to }
import ./ties { Meeting }

// A linked party can swap with several smaller ones. The search for those is exponential, so at a
// table of more than ten parties there's a limit on how many come.
const max_parties_searched_fully = 10
const max_parties_coming = 3

pub data Suggestion { swap: Swap, gain: Gain }

// Whether those who come back fill the seats, and are few enough. `chosen` is their positions among
// the parties at their table. This shares the search's helpers, so it's left to the tests to check
// that these are the right swaps to try.
spec fn is_tried(board: Board, swap: Swap, seats: Int, chosen: [Size]) -> Bool {
  parties = parties_at(board, swap.to)
  swap.to != swap.from
    and board.tables.has(swap.to)
    and fills_seats(sizes_of(board, swap.to, parties), seats, limit_for(parties.size), chosen)
    and swap.coming.size == chosen.size
    and every i, position in chosen { parties.get(position) == swap.coming[i] }
}

pub fn best_swap(board: Board, person: PersonId) -> Suggestion? {
  // It reduces repeat meetings, by just as many as it says.
  claim if result is some(suggestion) {
    after = board.swapped(suggestion.swap).places
    suggestion.gain.repeats > 0
      and repeat_meetings(board.ties.met, after)
        == repeat_meetings(board.ties.met, board.places) - suggestion.gain.repeats
  }

  // It doesn't do that by putting more people with someone they know.
  claim if result is some(suggestion) {
    after = board.swapped(suggestion.swap).places
    repeated_pairs(board.ties.met, after) <= repeated_pairs(board.ties.met, board.places)
  }

  // Nobody that it moves ends up with someone they must be kept apart from.
  claim if result is some(suggestion) {
    after = board.swapped(suggestion.swap).places
    every pair in board.ties.apart {
      if sit_together(after, pair) {
        after[pair.first] == board.places[pair.first]
          and after[pair.second] == board.places[pair.second]
      }
    }
  }

  // It moves nobody who is pinned.
  claim if result is some(suggestion) { keeps_pins(board, board.swapped(suggestion.swap).places) }

  // It's offered whenever a swap that's tried would do, and no such swap is better.
  claim every swap: Swap {
    every chosen: List<Size> {
      if board.places[person] == :at(swap.from)
          and swap.going == board.ties.party_of[person]
          and is_tried(board, swap, board.part_members(person).size, chosen) {
        other = board.swapped(swap).places
        if is_improvement(board, other) {
          result is some(suggestion)
            and is_no_worse(board.ties.met, board.swapped(suggestion.swap).places, other)
        }
      }
    }
  }

  :at(from) = board.places[person] else return none

  // A pin holds the whole part.
  members = board.part_members(person)
  if members.any(member => board.is_pinned(member)) { return none }
  (going, seats) = (board.ties.party_of[person], members.size)
  (pinned, by_lane) = (pinned_people(board), stakes_by_lane(board, from, going))
  at_home = by_lane.get(:at(from)) else []
  var best: Suggestion? = none
  for done, to in board.tables {
    invariant if best is some(leader) { is_as_promised(board, leader) }
    invariant every earlier in board.tables[..done] {
      no_swap_beats(board, from, earlier, going, seats, best)
    }

    if to == from { continue }
    swap = Swap { from, to, going, coming: [] }
    at_stake = at_home + (by_lane.get(:at(to)) else [])
    prove every after: List<Place> {
      if is_trade(board, swap, after) { are_enough(board, at_stake, after) }
    } by {
      two_lanes_are_enough(board, swap, at_stake, after)
    }

    found = best_with(board, swap, seats, at_stake, pinned) else continue
    if best is some(leader) and found.gain <= leader.gain { continue }
    best = found
  }

  prove every swap: Swap {
    if swap.from == from and board.tables.has(swap.to) {
      board.swapped(swap).places == places_after(board, swap)
    }
  }

  best
}

fn pinned_people(board: Board) -> List<PersonId> {
  claim lists_the_pinned(board, result)

  var pinned = List<PersonId>()
  for person in 0..board.places.size {
    if board.is_pinned(person) { pinned.push(person) }
  }

  pinned
}

// Returns the best way to finish a swap that has nobody coming yet.
fn best_with(
  board: Board,
  swap: Swap,
  seats: Size,
  at_stake: [Stake],
  pinned: [PersonId],
) -> Suggestion? {
  proved require swap.coming.is_empty() and swap.from != swap.to
  proved require board.tables.has(swap.from) and board.tables.has(swap.to)
  proved require every after: List<Place> {
    if is_trade(board, swap, after) { are_enough(board, at_stake, after) }
  }

  proved require lists_the_pinned(board, pinned)
  proved require every person in pinned { board.place_after(swap, person) == board.places[person] }

  claim if result is some(suggestion) { is_as_promised(board, suggestion) }
  claim no_swap_beats(board, swap.from, swap.to, swap.going, seats, result)

  // There's nothing to gain among strangers.
  if not at_stake.any(stake => stake is :met(meeting) and board.share_a_table(meeting.pair)) {
    return none
  }

  parties = parties_at(board, swap.to)
  positions = positions_among(board, swap.to, parties)
  Tallies { repeats, pairs, clashes } = Tallies.of(board, swap, parties.size, positions, at_stake)
  options = Options {
    sizes: sizes_of(board, swap.to, parties),
    seats,
    limit: limit_for(parties.size),
    held: pinned.filter_map(person => positions[person]),
    repeats,
    pairs,
    clashes,
  }

  prove every other: Swap {
    every chosen: List<Size> {
      if is_in_order(chosen, parties.size) and finishes(swap, parties, chosen, other) {
        after = places_after(board, other)
        leads_to(board, swap, positions, chosen, after)
          and is_trade(board, swap, after)
          and keeps_pins(board, after) == options.moves_nobody_held(chosen)
      }
    }
  } by {
    chosen_parties_come(board, swap, parties, positions, chosen, other)
    pins_stay_unless_chosen(board, swap, positions, pinned, chosen, places_after(board, other))
  }

  choice = try options.best()
  coming = choice.chosen.map(position => parties[position])
  Suggestion { swap: Swap { ..swap, coming }, gain: choice.gain }
}

fn parties_at(board: Board, number: Table) -> List<Party> {
  claim every i in 0..result.size {
    every j in 0..i { result[j] != result[i] }
  }

  Set.of(board.members(:at(number)).map(member => board.ties.party_of[member])).keys()
}

// Returns the position among `parties` of each person's party, if they're at this table.
fn positions_among(board: Board, number: Table, parties: [Party]) -> List<Size?> {
  claim are_positions(board, number, parties, result)

  List.filled_by(board.places.size, person => {
    if board.places[person] == :at(number) {
      parties.find(board.ties.party_of[person])
    } else {
      none
    }
  })
}

fn sizes_of(board: Board, number: Table, parties: [Party]) -> List<Count> {
  claim result.size == parties.size

  members = board.members(:at(number))
  parties.map(party => members.count(member => board.ties.party_of[member] == party))
}

fn limit_for(parties: Size) -> Int {
  if parties <= max_parties_searched_fully { parties } else { max_parties_coming }
}
