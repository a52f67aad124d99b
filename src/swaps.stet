// Finds the swap that does most to bring strangers together.
import ./board { Board, Place, Swap, Table }
import ./pairs { Pair, Party }
import ./roster { PersonId }
import ./ties { Meeting }

// A linked party can swap with several smaller ones. The search for those is exponential, so at a
// table of more than ten parties there's a limit on how many come.
const max_parties_searched_fully = 10
const max_parties_coming = 3

// How much a swap lowers the number of repeat meetings, and of pairs who have met before.
pub data Gain { repeats: Int, pairs: Int }

Gain is Ordered

pub data Suggestion { swap: Swap, gain: Gain }

// These say what the claims mean, and share no code with the search.
pub spec fn sit_together(places: [Place], pair: Pair) -> Bool {
  pair.first < places.size
    and pair.second < places.size
    and places[pair.first] is :at(_)
    and places[pair.first] == places[pair.second]
}

spec fn repeat_meetings(met: [Meeting], places: [Place]) -> Int {
  met.sum(meeting => if sit_together(places, meeting.pair) { meeting.times } else { 0 })
}

spec fn repeated_pairs(met: [Meeting], places: [Place]) -> Int {
  met.sum(meeting => if sit_together(places, meeting.pair) { 1 } else { 0 })
}

spec fn is_improvement(board: Board, after: [Place]) -> Bool {
  repeat_meetings(board.ties.met, after) < repeat_meetings(board.ties.met, board.places)
    and repeated_pairs(board.ties.met, after) <= repeated_pairs(board.ties.met, board.places)
    and keeps_pins(board, after)
    and every pair in board.ties.apart {
      if sit_together(after, pair) {
        after[pair.first] == board.places[pair.first]
          and after[pair.second] == board.places[pair.second]
      }
    }
}

// Nobody who is pinned has moved. Those linked to them at their table stay by `keeps_links`.
pub spec fn keeps_pins(board: Board, after: [Place]) -> Bool {
  every person, was in board.places {
    if board.is_pinned(person) { after.get(person) == was }
  }
}

// Fewer repeats come first, and a tie goes to fewer pairs who have met.
spec fn is_no_worse(met: [Meeting], one: [Place], other: [Place]) -> Bool {
  repeat_meetings(met, one) < repeat_meetings(met, other)
    or (repeat_meetings(met, one) == repeat_meetings(met, other)
      and repeated_pairs(met, one) <= repeated_pairs(met, other))
}

pub fn best_swap(board: Board, person: PersonId) -> Suggestion? {
  // It reduces repeat meetings, by just as many as it says.
  claim if result is some(suggestion) {
    after = board.swapped(suggestion.swap).places
    suggestion.gain.repeats > 0
      and repeat_meetings(board.ties.met, after)
        == repeat_meetings(board.ties.met, board.places) - suggestion.gain.repeats
  }

  // It doesn't do that by putting more people with someone they know.
  claim if result is some(suggestion) {
    after = board.swapped(suggestion.swap).places
    repeated_pairs(board.ties.met, after) <= repeated_pairs(board.ties.met, board.places)
  }

  // Nobody that it moves ends up with someone they must be kept apart from.
  claim if result is some(suggestion) {
    after = board.swapped(suggestion.swap).places
    every pair in board.ties.apart {
      if sit_together(after, pair) {
        after[pair.first] == board.places[pair.first]
          and after[pair.second] == board.places[pair.second]
      }
    }
  }

  // It moves nobody who is pinned.
  claim if result is some(suggestion) { keeps_pins(board, board.swapped(suggestion.swap).places) }

  // It's offered whenever a candidate would do, and no such candidate is better.
  claim if board.places[person] is :at(from) {
    at_stake = board.ties.met.filter(meeting => is_at_stake(board, from, meeting.pair))
    every swap in candidates(board, person, from, at_stake) {
      other = board.swapped(swap).places
      if is_improvement(board, other) {
        result is some(suggestion)
          and is_no_worse(board.ties.met, board.swapped(suggestion.swap).places, other)
      }
    }
  }

  :at(from) = board.places[person] else return none
  at_stake = board.ties.met.filter(meeting => is_at_stake(board, from, meeting.pair))
  swaps = candidates(board, person, from, at_stake)
  var best: Suggestion? = none
  for done, swap in swaps {
    invariant if best is some(leader) { is_fair(board, from, at_stake, leader) }
    invariant every earlier in swaps[..done] { is_matched(board, at_stake, earlier, best) }

    if causes_clash(board, swap) or moves_a_pin(board, swap) { continue }
    gain = gain_of(board, at_stake, swap)
    if gain.repeats <= 0 or gain.pairs < 0 { continue }
    if best is some(leader) and gain <= leader.gain { continue }
    best = Suggestion { swap, gain }
  }

  prove every swap in swaps { is_exact(board, at_stake, swap, board.swapped(swap).places) } by {
    gain_is_exact(board, swap, board.swapped(swap).places, board.ties.met)
  }

  chosen = try best
  proof gain_is_exact(board, chosen.swap, board.swapped(chosen.swap).places, board.ties.met)
  chosen
}

// A swap with table `from` can't part or join any other pair.
fn is_at_stake(board: Board, from: Table, pair: Pair) -> Bool {
  board.share_a_table(pair)
    or board.places[pair.first] == :at(from)
    or board.places[pair.second] == :at(from)
}

fn gain_of(board: Board, meetings: [Meeting], swap: Swap) -> Gain {
  claim result.repeats == repeats_saved(board, meetings, swap)
  claim result.pairs == pairs_saved(board, meetings, swap)

  Gain {
    repeats: meetings.sum(meeting => saving(board, swap, meeting.pair, meeting.times)),
    pairs: meetings.sum(meeting => saving(board, swap, meeting.pair, 1)),
  }
}

// Returns `weight` if the swap parts this pair, and minus that if it joins them.
fn saving(board: Board, swap: Swap, pair: Pair, weight: Size) -> Int {
  before = if board.share_a_table(pair) { weight } else { 0 }
  after = if will_share_a_table(board, swap, pair) { weight } else { 0 }
  before - after
}

fn will_share_a_table(board: Board, swap: Swap, pair: Pair) -> Bool {
  place = board.place_after(swap, pair.first)
  place is :at(_) and place == board.place_after(swap, pair.second)
}

fn causes_clash(board: Board, swap: Swap) -> Bool {
  board.ties.apart.any(pair => {
    will_share_a_table(board, swap, pair)
      and (board.is_moved_by(swap, pair.first) or board.is_moved_by(swap, pair.second))
  })
}

fn moves_a_pin(board: Board, swap: Swap) -> Bool {
  for person in 0..board.places.size {
    if board.is_moved_by(swap, person) and board.is_pinned(person) { return true }
  }

  false
}

// Returns the ways for this person, and those linked to them at their table, to trade places with
// as many people from another. It leaves out those that don't lower the repeats, since large tables
// have too many to work out each one's gain in full.
fn candidates(board: Board, person: PersonId, from: Table, at_stake: [Meeting]) -> List<Swap> {
  claim every swap in result { swap.from == from and board.tables.has(swap.to) }

  going = board.ties.party_of[person]
  seats = board.part(person).size
  repeats = at_stake.filter(meeting => board.share_a_table(meeting.pair))
  has_repeats = Set.of(repeats.map(meeting => board.places[meeting.pair.first]))
  prospects = Prospects.of(board, person, at_stake)
  var swaps = List<Swap>()
  for to in board.tables {
    // There's nothing to gain between two tables of strangers.
    if to == from or not (has_repeats.has(:at(from)) or has_repeats.has(:at(to))) { continue }
    var sizes = Map<Party, Int>(), by_coming = Map<Party, Int>(), by_going = prospects.left_behind
    for member in board.members(:at(to)) {
      party = board.ties.party_of[member]
      sizes.increment(party)
      by_going -= prospects.met_before[member]
      by_coming.get_or_insert(party, 0) += prospects.by_coming[member]
    }

    limit = if sizes.size <= max_parties_searched_fully { sizes.size } else { max_parties_coming }
    for coming in selections(sizes.entry_list(), seats, limit) {
      saved = by_going + coming.sum(party => by_coming[party])
      if saved > 0 and saved > prospects.counted_among(:at(to), coming) {
        swaps.push(Swap { from, to, going, coming })
      }
    }
  }

  swaps
}

// What each person adds to the repeats that one party's swaps would save.
type Prospects {
  // The repeats that those who go have at their own table.
  left_behind: Int = 0,
  // For each person at another table, how often they've met those who go.
  met_before: List<Int>,
  // For each of those people, the repeats that it saves if they come back in exchange.
  by_coming: List<Int>,
  // How much of that a party at a table gets by leaving another.
  by_parting: Map<(Place, Party, Party), Int> = Map(),
}

fn Prospects.of(board: Board, person: PersonId, at_stake: [Meeting]) -> Prospects {
  (from, going) = (board.places[person], board.part(person))
  zeros = List.filled(board.places.size, 0)
  var prospects = Prospects { met_before: zeros, by_coming: zeros }
  for Meeting { pair, times } in at_stake {
    for (one, other) in [(pair.first, pair.second), (pair.second, pair.first)] {
      if going.has(one) { continue }
      if board.places[one] == from {
        if going.has(other) { prospects.left_behind += times }
      } else if going.has(other) {
        prospects.met_before[one] += times
        prospects.by_coming[one] += times
      } else if board.places[other] == from {
        prospects.by_coming[one] -= times
      } else {
        prospects.by_coming[one] += times
        parties = (board.places[one], board.ties.party_of[one], board.ties.party_of[other])
        prospects.by_parting.get_or_insert(parties, 0) += times
      }
    }
  }

  prospects
}

// Returns the repeats that aren't saved after all, since these parties come together.
fn Prospects.counted_among(self, lane: Place, coming: [Party]) -> Int {
  coming.sum(one => coming.sum(other => @by_parting.get((lane, one, other)) else 0))
}

// Returns each choice of at most `limit` parties whose sizes add up to `seats`.
fn selections(sizes: [MapEntry<Party, Int>], seats: Int, limit: Int) -> List<List<Party>> {
  var found = List<List<Party>>()
  for position, entry in sizes {
    if entry.value == seats { found.push([entry.key]) }
    if entry.value < seats and limit > 1 {
      for rest in selections(sizes[position + 1..], seats - entry.value, limit - 1) {
        found.push([entry.key] + rest)
      }
    }
  }

  found
}

// The rest of this file is the proof of `best_swap`.
spec fn repeats_saved(board: Board, meetings: [Meeting], swap: Swap) -> Int {
  meetings.sum(meeting => saving(board, swap, meeting.pair, meeting.times))
}

spec fn pairs_saved(board: Board, meetings: [Meeting], swap: Swap) -> Int {
  meetings.sum(meeting => saving(board, swap, meeting.pair, 1))
}

spec fn is_fair(board: Board, from: Table, at_stake: [Meeting], suggestion: Suggestion) -> Bool {
  suggestion.swap.from == from
    and board.tables.has(suggestion.swap.to)
    and 0 < suggestion.gain.repeats == repeats_saved(board, at_stake, suggestion.swap)
    and 0 <= suggestion.gain.pairs == pairs_saved(board, at_stake, suggestion.swap)
    and not causes_clash(board, suggestion.swap)
    and not moves_a_pin(board, suggestion.swap)
}

// Either the swap won't do, or `best` gains at least as much.
spec fn is_matched(board: Board, at_stake: [Meeting], swap: Swap, best: Suggestion?) -> Bool {
  (repeats, pairs_parted) =
    (repeats_saved(board, at_stake, swap), pairs_saved(board, at_stake, swap))
  repeats <= 0
    or pairs_parted < 0
    or causes_clash(board, swap)
    or moves_a_pin(board, swap)
    or (best is some(leader)
      and (repeats < leader.gain.repeats
        or (repeats == leader.gain.repeats and pairs_parted <= leader.gain.pairs)))
}

spec fn is_exact(board: Board, at_stake: [Meeting], swap: Swap, after: [Place]) -> Bool {
  met = board.ties.met
  repeats_saved(board, at_stake, swap)
      == repeat_meetings(met, board.places) - repeat_meetings(met, after)
    and pairs_saved(board, at_stake, swap)
      == repeated_pairs(met, board.places) - repeated_pairs(met, after)
}

// Looking only at the pairs that are at stake gives the change for the whole board.
proof fn gain_is_exact(board: Board, swap: Swap, after: [Place], met: [Meeting]) {
  require after.size == board.places.size
  require every person, place in after { place == board.place_after(swap, person) }
  require every meeting in met { meeting.pair.is_among(after.size) }

  spec at_stake = met.filter(meeting => is_at_stake(board, swap.from, meeting.pair))
  claim repeats_saved(board, at_stake, swap)
    == repeat_meetings(met, board.places) - repeat_meetings(met, after)
  claim pairs_saved(board, at_stake, swap)
    == repeated_pairs(met, board.places) - repeated_pairs(met, after)

  if met.size > 0 { gain_is_exact(board, swap, after, met[..met.size - 1]) }
}
