// Finds the swap that does most to bring strangers together.
import ./board { Board, Count, Place, Swap, Table, keeps_pins, sit_together }
import ./choosing { Gain, Options, fills_seats }
import ./pairs { Pair, Party }
import ./roster { PersonId }
import ./tally { Measure, Tally, is_in_order, leads_to, worth_of }
import ./ties { Meeting }

// A linked party can swap with several smaller ones. The search for those is exponential, so at a
// table of more than ten parties there's a limit on how many come.
const max_parties_searched_fully = 10
const max_parties_coming = 3

pub data Suggestion { swap: Swap, gain: Gain }

spec fn repeat_meetings(met: [Meeting], places: [Place]) -> Int {
  met.sum(meeting => if sit_together(places, meeting.pair) { meeting.times } else { 0 })
}

spec fn repeated_pairs(met: [Meeting], places: [Place]) -> Int {
  met.sum(meeting => if sit_together(places, meeting.pair) { 1 } else { 0 })
}

spec fn is_improvement(board: Board, after: [Place]) -> Bool {
  repeat_meetings(board.ties.met, after) < repeat_meetings(board.ties.met, board.places)
    and repeated_pairs(board.ties.met, after) <= repeated_pairs(board.ties.met, board.places)
    and keeps_rules(board, after)
}

spec fn keeps_rules(board: Board, after: [Place]) -> Bool {
  keeps_pins(board, after) and every pair in board.ties.apart {
    if sit_together(after, pair) {
      after[pair.first] == board.places[pair.first]
        and after[pair.second] == board.places[pair.second]
    }
  }
}

// Fewer repeats come first, and a tie goes to fewer pairs who have met.
spec fn is_no_worse(met: [Meeting], one: [Place], other: [Place]) -> Bool {
  repeat_meetings(met, one) < repeat_meetings(met, other)
    or (repeat_meetings(met, one) == repeat_meetings(met, other)
      and repeated_pairs(met, one) <= repeated_pairs(met, other))
}

// Whether those who come back fill the seats, and are few enough. `chosen` is their positions among
// the parties at their table.
spec fn is_tried(board: Board, swap: Swap, seats: Int, chosen: [Size]) -> Bool {
  parties = parties_at(board, swap.to)
  swap.to != swap.from
    and board.tables.has(swap.to)
    and fills_seats(sizes_of(board, swap.to, parties), seats, limit_for(parties.size), chosen)
    and swap.coming.size == chosen.size
    and every i, position in chosen { parties.get(position) == swap.coming[i] }
}

pub fn best_swap(board: Board, person: PersonId) -> Suggestion? {
  // It reduces repeat meetings, by just as many as it says.
  claim if result is some(suggestion) {
    after = board.swapped(suggestion.swap).places
    suggestion.gain.repeats > 0
      and repeat_meetings(board.ties.met, after)
        == repeat_meetings(board.ties.met, board.places) - suggestion.gain.repeats
  }

  // It doesn't do that by putting more people with someone they know.
  claim if result is some(suggestion) {
    after = board.swapped(suggestion.swap).places
    repeated_pairs(board.ties.met, after) <= repeated_pairs(board.ties.met, board.places)
  }

  // Nobody that it moves ends up with someone they must be kept apart from.
  claim if result is some(suggestion) {
    after = board.swapped(suggestion.swap).places
    every pair in board.ties.apart {
      if sit_together(after, pair) {
        after[pair.first] == board.places[pair.first]
          and after[pair.second] == board.places[pair.second]
      }
    }
  }

  // It moves nobody who is pinned.
  claim if result is some(suggestion) { keeps_pins(board, board.swapped(suggestion.swap).places) }

  // It's offered whenever a swap that's tried would do, and no such swap is better.
  claim every swap: Swap {
    every chosen: List<Size> {
      if board.places[person] == :at(swap.from)
          and swap.going == board.ties.party_of[person]
          and is_tried(board, swap, board.part_members(person).size, chosen) {
        other = board.swapped(swap).places
        if is_improvement(board, other) {
          result is some(suggestion)
            and is_no_worse(board.ties.met, board.swapped(suggestion.swap).places, other)
        }
      }
    }
  }

  :at(from) = board.places[person] else return none
  (going, seats) = (board.ties.party_of[person], board.part_members(person).size)
  meetings = stakes_by_lane(board, from, going, board.ties.met)
  all_rules = rules_of(board)
  rules = stakes_by_lane(board, from, going, all_rules)
  var best: Suggestion? = none
  for done, to in board.tables {
    invariant if best is some(leader) { is_fair(board, leader) }
    invariant every earlier in board.tables[..done] {
      is_matched(board, from, earlier, going, seats, best)
    }

    if to == from { continue }
    swap = Swap { from, to, going, coming: [] }
    (met_here, rules_here) = (stakes_in(meetings, swap), stakes_in(rules, swap))
    prove every after: List<Place> {
      if is_trade(board, swap, after) { are_enough(board, met_here, rules_here, after) }
    } by {
      others_add_nothing(board, swap, :repeats, board.ties.met, after)
      others_add_nothing(board, swap, :pairs, board.ties.met, after)
      others_add_nothing(board, swap, :faults, all_rules, after)
      gain_is_exact(board, board.ties.met, after)
    }

    found = best_with(board, swap, seats, met_here, rules_here) else continue
    if best is some(leader) and found.gain <= leader.gain { continue }
    best = found
  }

  prove every swap: Swap {
    if swap.from == from and board.tables.has(swap.to) {
      board.swapped(swap).places == places_after(board, swap)
    }
  }

  best
}

// Returns the pairs whom no swap may move to one table, in the form that a Tally takes. Someone who
// is pinned is paired with themselves.
fn rules_of(board: Board) -> List<Meeting> {
  claim every rule in result { rule.pair.is_among(board.places.size) }
  claim every after: List<Place> {
    if after.size == board.places.size and keeps_seats(board, after) {
      (worth_of(board, :faults, result, after) == 0) == keeps_rules(board, after)
    }
  }

  var rules = board.ties.apart.map(pair => Meeting { pair, times: 1 })
  for person in 0..board.places.size {
    if board.is_pinned(person) {
      rules.push(Meeting { pair: Pair { first: person, second: person }, times: 1 })
    }
  }

  rules
}

// Sorts out the pairs that this party's swaps could part, join or move, so that no table's search
// has to go through another's.
fn stakes_by_lane(
  board: Board,
  from: Table,
  going: Party,
  all: [Meeting],
) -> Map<Place, List<Meeting>> {
  claim every lane: Place {
    (result.get(lane) else []) == stakes_at(board, from, going, all, lane)
  }

  var by_lane = Map<Place, List<Meeting>>()
  for done, stake in all {
    invariant every lane: Place {
      (by_lane.get(lane) else []) == stakes_at(board, from, going, all[..done], lane)
    }

    if lane_at_stake(board, from, going, stake.pair) is some(lane) {
      by_lane.get_or_insert(lane, []).push(stake)
    }
  }

  by_lane
}

// Returns the lane whose swaps could affect the pair. It's the party's own if any swap would.
fn lane_at_stake(board: Board, from: Table, going: Party, pair: Pair) -> Place? {
  (first, second, home) = (board.places[pair.first], board.places[pair.second], Place.at(from))
  if first == home and second == home {
    party_of = board.ties.party_of
    return if party_of[pair.first] == going or party_of[pair.second] == going { home } else { none }
  }

  if first == home { second } else if second == home or second == first { first } else { none }
}

fn stakes_in(by_lane: Map<Place, List<Meeting>>, swap: Swap) -> List<Meeting> {
  (by_lane.get(:at(swap.from)) else []) + (by_lane.get(:at(swap.to)) else [])
}

// Returns the best way to finish a swap that has nobody coming yet.
fn best_with(
  board: Board,
  swap: Swap,
  seats: Size,
  meetings: [Meeting],
  rules: [Meeting],
) -> Suggestion? {
  proved require swap.coming.is_empty() and swap.from != swap.to
  proved require board.tables.has(swap.from) and board.tables.has(swap.to)
  proved require every after: List<Place> {
    if is_trade(board, swap, after) { are_enough(board, meetings, rules, after) }
  }

  claim if result is some(suggestion) { is_fair(board, suggestion) }
  claim is_matched(board, swap.from, swap.to, swap.going, seats, result)

  // There's nothing to gain among strangers.
  if not meetings.any(meeting => board.share_a_table(meeting.pair)) { return none }

  parties = parties_at(board, swap.to)
  positions: List<Size?> = List.filled_by(board.places.size, person => {
    if board.places[person] == :at(swap.to) {
      parties.find(board.ties.party_of[person])
    } else {
      none
    }
  })

  options = Options {
    sizes: sizes_of(board, swap.to, parties),
    seats,
    limit: limit_for(parties.size),
    repeats: Tally.of(board, swap, parties.size, positions, :repeats, meetings),
    pairs: Tally.of(board, swap, parties.size, positions, :pairs, meetings),
    faults: Tally.of(board, swap, parties.size, positions, :faults, rules),
  }

  prove every other: Swap {
    every chosen: List<Size> {
      if is_in_order(chosen, parties.size) and finishes(swap, parties, chosen, other) {
        after = places_after(board, other)
        leads_to(board, swap, positions, chosen, after) and is_trade(board, swap, after)
      }
    }
  }

  choice = try options.best()
  coming = choice.chosen.map(position => parties[position])
  Suggestion { swap: Swap { ..swap, coming }, gain: choice.gain }
}

fn parties_at(board: Board, number: Table) -> List<Party> {
  claim every i in 0..result.size {
    every j in 0..i { result[j] != result[i] }
  }

  Set.of(board.members(:at(number)).map(member => board.ties.party_of[member])).keys()
}

fn sizes_of(board: Board, number: Table, parties: [Party]) -> List<Count> {
  claim result.size == parties.size

  members = board.members(:at(number))
  parties.map(party => members.count(member => board.ties.party_of[member] == party))
}

fn limit_for(parties: Size) -> Int {
  if parties <= max_parties_searched_fully { parties } else { max_parties_coming }
}

// The rest of this file is the proof of `best_swap`.
spec fn places_after(board: Board, swap: Swap) -> [Place] {
  range_list(0, board.places.size).map(person => board.place_after(swap, person))
}

spec fn finishes(swap: Swap, parties: [Party], chosen: [Size], other: Swap) -> Bool {
  (other.from, other.to, other.going) == (swap.from, swap.to, swap.going)
    and other.coming.size == chosen.size
    and every i, position in chosen { parties.get(position) == other.coming[i] }
}

spec fn is_fair(board: Board, suggestion: Suggestion) -> Bool {
  (met, after) = (board.ties.met, places_after(board, suggestion.swap))
  is_improvement(board, after)
    and suggestion.gain.repeats == repeat_meetings(met, board.places) - repeat_meetings(met, after)
    and suggestion.gain.pairs == repeated_pairs(met, board.places) - repeated_pairs(met, after)
}

// No swap that's tried with this table gains more than `best`.
spec fn is_matched(
  board: Board,
  from: Table,
  to: Table,
  going: Party,
  seats: Int,
  best: Suggestion?,
) -> Bool {
  every swap: Swap {
    every chosen: List<Size> {
      (met, after) = (board.ties.met, places_after(board, swap))
      if (swap.from, swap.to, swap.going) == (from, to, going)
          and is_tried(board, swap, seats, chosen)
          and is_improvement(board, after) {
        best is some(leader)
          and leader.gain.is_at_least(
            repeat_meetings(met, board.places) - repeat_meetings(met, after),
            repeated_pairs(met, board.places) - repeated_pairs(met, after),
          )
      }
    }
  }
}

spec fn keeps_seats(board: Board, after: [Place]) -> Bool {
  every person, was in board.places {
    if was is :at(_) { after.get(person) is some(:at(_)) }
  }
}

// Nobody has moved but the party that goes, and some who came back.
spec fn is_trade(board: Board, swap: Swap, after: [Place]) -> Bool {
  after.size == board.places.size and every person, was in board.places {
    after[person] == was
      or (was == :at(swap.to) and after[person] == :at(swap.from))
      or (was == :at(swap.from)
        and after[person] == :at(swap.to)
        and board.ties.party_of[person] == swap.going)
  }
}

// Whether going through just these pairs tells all about the swap.
spec fn are_enough(board: Board, meetings: [Meeting], rules: [Meeting], after: [Place]) -> Bool {
  met = board.ties.met
  worth_of(board, :repeats, meetings, after)
      == repeat_meetings(met, board.places) - repeat_meetings(met, after)
    and worth_of(board, :pairs, meetings, after)
      == repeated_pairs(met, board.places) - repeated_pairs(met, after)
    and (worth_of(board, :faults, rules, after) == 0) == keeps_rules(board, after)
}

spec fn stakes_at(
  board: Board,
  from: Table,
  going: Party,
  all: [Meeting],
  lane: Place,
) -> [Meeting] {
  all.filter(stake => lane_at_stake(board, from, going, stake.pair) == lane)
}

// Only the pairs that are sorted under a swap's two tables add anything to it.
proof fn others_add_nothing(
  board: Board,
  swap: Swap,
  measure: Measure,
  all: [Meeting],
  after: [Place],
) {
  require swap.from != swap.to and is_trade(board, swap, after)
  require every stake in all { stake.pair.is_among(after.size) }

  claim worth_of(board, measure, all, after)
    == worth_of(board, measure, stakes_at(board, swap.from, swap.going, all, :at(swap.from)), after)
      + worth_of(board, measure, stakes_at(board, swap.from, swap.going, all, :at(swap.to)), after)

  if all.size > 0 {
    others_add_nothing(board, swap, measure, all[..all.size - 1], after)
  }
}

proof fn gain_is_exact(board: Board, met: [Meeting], after: [Place]) {
  require after.size == board.places.size
  require every meeting in met { meeting.pair.is_among(after.size) }

  claim worth_of(board, :repeats, met, after)
    == repeat_meetings(met, board.places) - repeat_meetings(met, after)
  claim worth_of(board, :pairs, met, after)
    == repeated_pairs(met, board.places) - repeated_pairs(met, after)

  if met.size > 0 { gain_is_exact(board, met[..met.size - 1], after) }
}
