// Finds the swap that does most to bring strangers together.
part swap_proof

import ./board { Board, Count, Place, Swap, Table, keeps_pins, sit_together }
import ./choosing { Gain, Options, fills_seats }
import ./pairs { Pair, Party }
import ./roster { PersonId }
import ./swap_terms { is_improvement, is_no_worse, keeps_rules, repeat_meetings, repeated_pairs }
import ./tally { Measure, Tally, is_in_order, leads_to, worth_of }
import ./ties { Meeting }

// A linked party can swap with several smaller ones. The search for those is exponential, so at a
// table of more than ten parties there's a limit on how many come.
const max_parties_searched_fully = 10
const max_parties_coming = 3

pub data Suggestion { swap: Swap, gain: Gain }

// Whether those who come back fill the seats, and are few enough. `chosen` is their positions among
// the parties at their table. This shares the search's helpers, so it's left to the tests to check
// that these are the right swaps to try.
spec fn is_tried(board: Board, swap: Swap, seats: Int, chosen: [Size]) -> Bool {
  parties = parties_at(board, swap.to)
  swap.to != swap.from
    and board.tables.has(swap.to)
    and fills_seats(sizes_of(board, swap.to, parties), seats, limit_for(parties.size), chosen)
    and swap.coming.size == chosen.size
    and every i, position in chosen { parties.get(position) == swap.coming[i] }
}

pub fn best_swap(board: Board, person: PersonId) -> Suggestion? {
  // It reduces repeat meetings, by just as many as it says.
  claim if result is some(suggestion) {
    after = board.swapped(suggestion.swap).places
    suggestion.gain.repeats > 0
      and repeat_meetings(board.ties.met, after)
        == repeat_meetings(board.ties.met, board.places) - suggestion.gain.repeats
  }

  // It doesn't do that by putting more people with someone they know.
  claim if result is some(suggestion) {
    after = board.swapped(suggestion.swap).places
    repeated_pairs(board.ties.met, after) <= repeated_pairs(board.ties.met, board.places)
  }

  // Nobody that it moves ends up with someone they must be kept apart from.
  claim if result is some(suggestion) {
    after = board.swapped(suggestion.swap).places
    every pair in board.ties.apart {
      if sit_together(after, pair) {
        after[pair.first] == board.places[pair.first]
          and after[pair.second] == board.places[pair.second]
      }
    }
  }

  // It moves nobody who is pinned.
  claim if result is some(suggestion) { keeps_pins(board, board.swapped(suggestion.swap).places) }

  // It's offered whenever a swap that's tried would do, and no such swap is better.
  claim every swap: Swap {
    every chosen: List<Size> {
      if board.places[person] == :at(swap.from)
          and swap.going == board.ties.party_of[person]
          and is_tried(board, swap, board.part_members(person).size, chosen) {
        other = board.swapped(swap).places
        if is_improvement(board, other) {
          result is some(suggestion)
            and is_no_worse(board.ties.met, board.swapped(suggestion.swap).places, other)
        }
      }
    }
  }

  :at(from) = board.places[person] else return none
  (going, seats) = (board.ties.party_of[person], board.part_members(person).size)
  meetings = stakes_by_lane(board, from, going, board.ties.met)
  all_rules = rules_of(board)
  rules = stakes_by_lane(board, from, going, all_rules)
  var best: Suggestion? = none
  for done, to in board.tables {
    invariant if best is some(leader) { is_as_promised(board, leader) }
    invariant every earlier in board.tables[..done] {
      no_swap_beats(board, from, earlier, going, seats, best)
    }

    if to == from { continue }
    swap = Swap { from, to, going, coming: [] }
    (met_here, rules_here) = (stakes_in(meetings, swap), stakes_in(rules, swap))
    prove every after: List<Place> {
      if is_trade(board, swap, after) { are_enough(board, met_here, rules_here, after) }
    } by {
      others_add_nothing(board, swap, :repeats, board.ties.met, after)
      others_add_nothing(board, swap, :pairs, board.ties.met, after)
      others_add_nothing(board, swap, :faults, all_rules, after)
      gain_is_exact(board, board.ties.met, after)
    }

    found = best_with(board, swap, seats, met_here, rules_here) else continue
    if best is some(leader) and found.gain <= leader.gain { continue }
    best = found
  }

  prove every swap: Swap {
    if swap.from == from and board.tables.has(swap.to) {
      board.swapped(swap).places == places_after(board, swap)
    }
  }

  best
}

// Returns the pairs whom no swap may move to one table, in the form that a Tally takes. Someone who
// is pinned is paired with themselves.
fn rules_of(board: Board) -> List<Meeting> {
  claim every rule in result { rule.pair.is_among(board.places.size) }
  claim every after: List<Place> {
    if after.size == board.places.size and keeps_seats(board, after) {
      (worth_of(board, :faults, result, after) == 0) == keeps_rules(board, after)
    }
  }

  var rules = board.ties.apart.map(pair => Meeting { pair, times: 1 })
  for person in 0..board.places.size {
    if board.is_pinned(person) {
      rules.push(Meeting { pair: Pair { first: person, second: person }, times: 1 })
    }
  }

  rules
}

// Sorts out the pairs that this party's swaps could part, join or move, so that no table's search
// has to go through another's.
fn stakes_by_lane(
  board: Board,
  from: Table,
  going: Party,
  all: [Meeting],
) -> Map<Place, List<Meeting>> {
  claim every lane: Place {
    (result.get(lane) else []) == stakes_at(board, from, going, all, lane)
  }

  var by_lane = Map<Place, List<Meeting>>()
  for done, stake in all {
    invariant every lane: Place {
      (by_lane.get(lane) else []) == stakes_at(board, from, going, all[..done], lane)
    }

    if lane_at_stake(board, from, going, stake.pair) is some(lane) {
      by_lane.get_or_insert(lane, []).push(stake)
    }
  }

  by_lane
}

// Returns the lane whose swaps could affect the pair. It's the party's own if any swap would.
fn lane_at_stake(board: Board, from: Table, going: Party, pair: Pair) -> Place? {
  (first, second, home) = (board.places[pair.first], board.places[pair.second], Place.at(from))
  if first == home and second == home {
    party_of = board.ties.party_of
    return if party_of[pair.first] == going or party_of[pair.second] == going { home } else { none }
  }

  if first == home { second } else if second == home or second == first { first } else { none }
}

fn stakes_in(by_lane: Map<Place, List<Meeting>>, swap: Swap) -> List<Meeting> {
  (by_lane.get(:at(swap.from)) else []) + (by_lane.get(:at(swap.to)) else [])
}

// Returns the best way to finish a swap that has nobody coming yet.
fn best_with(
  board: Board,
  swap: Swap,
  seats: Size,
  meetings: [Meeting],
  rules: [Meeting],
) -> Suggestion? {
  proved require swap.coming.is_empty() and swap.from != swap.to
  proved require board.tables.has(swap.from) and board.tables.has(swap.to)
  proved require every after: List<Place> {
    if is_trade(board, swap, after) { are_enough(board, meetings, rules, after) }
  }

  claim if result is some(suggestion) { is_as_promised(board, suggestion) }
  claim no_swap_beats(board, swap.from, swap.to, swap.going, seats, result)

  // There's nothing to gain among strangers.
  if not meetings.any(meeting => board.share_a_table(meeting.pair)) { return none }

  parties = parties_at(board, swap.to)
  positions: List<Size?> = List.filled_by(board.places.size, person => {
    if board.places[person] == :at(swap.to) {
      parties.find(board.ties.party_of[person])
    } else {
      none
    }
  })

  options = Options {
    sizes: sizes_of(board, swap.to, parties),
    seats,
    limit: limit_for(parties.size),
    repeats: Tally.of(board, swap, parties.size, positions, :repeats, meetings),
    pairs: Tally.of(board, swap, parties.size, positions, :pairs, meetings),
    faults: Tally.of(board, swap, parties.size, positions, :faults, rules),
  }

  prove every other: Swap {
    every chosen: List<Size> {
      if is_in_order(chosen, parties.size) and finishes(swap, parties, chosen, other) {
        after = places_after(board, other)
        leads_to(board, swap, positions, chosen, after) and is_trade(board, swap, after)
      }
    }
  }

  choice = try options.best()
  coming = choice.chosen.map(position => parties[position])
  Suggestion { swap: Swap { ..swap, coming }, gain: choice.gain }
}

fn parties_at(board: Board, number: Table) -> List<Party> {
  claim every i in 0..result.size {
    every j in 0..i { result[j] != result[i] }
  }

  Set.of(board.members(:at(number)).map(member => board.ties.party_of[member])).keys()
}

fn sizes_of(board: Board, number: Table, parties: [Party]) -> List<Count> {
  claim result.size == parties.size

  members = board.members(:at(number))
  parties.map(party => members.count(member => board.ties.party_of[member] == party))
}

fn limit_for(parties: Size) -> Int {
  if parties <= max_parties_searched_fully { parties } else { max_parties_coming }
}
