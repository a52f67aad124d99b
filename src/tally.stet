// Adds up what a swap would change. A large table has too many sets of parties to go through every
// pair for each, so this goes through the pairs once, and then each set takes only a few additions.
import ./board { Board, Place, Swap }
import ./stakes { Measure, Stake, worth_of }

// The parties that could come back in a swap are known by their positions in a list, and a choice
// of them is in that order.
pub spec fn is_in_order(chosen: [Size], parties: Int) -> Bool {
  every i, position in chosen {
    position < parties and every j in 0..i { chosen[j] < position }
  }
}

// Whether these are everyone's places after the swap, if the chosen parties come back.
pub spec fn leads_to(
  board: Board,
  swap: Swap,
  positions: [Size?],
  chosen: [Size],
  after: [Place],
) -> Bool {
  after.size == board.places.size and every person, place in after {
    comes = positions.get(person) is some(some(position)) and chosen.has(position)
    place == if comes { :at(swap.from) } else { board.place_after(swap, person) }
  }
}

pub type Tally {
  // The total if none of them comes.
  pub readonly base: Int,
  // For each party, what it adds if both it and a later one come, or at its own position, if it
  // comes at all.
  amounts: List<List<Int>>,
}

pub spec fn Tally.total(self, chosen: [Size]) -> Int { @base + added_by(@amounts, chosen) }

spec fn added_by(amounts: [List<Int>], chosen: [Size]) -> Int {
  last = chosen.last() else return 0
  added_by(amounts, chosen[..chosen.size - 1])
    + chosen.sum(other => amount_at(amounts, other, last))
}

spec fn amount_at(amounts: [List<Int>], row: Int, column: Int) -> Int {
  amounts.get(row)?.get(column) else 0
}

// A swap's tally of each measure.
pub data Tallies { repeats: Tally, pairs: Tally, clashes: Tally }

// Whether the tally has what these stakes are worth, whichever parties come.
pub spec fn Tally.is_of(
  self,
  board: Board,
  swap: Swap,
  parties: Size,
  positions: [Size?],
  measure: Measure,
  stakes: [Stake],
) -> Bool {
  every chosen: List<Size> {
    every after: List<Place> {
      if is_in_order(chosen, parties) and leads_to(board, swap, positions, chosen, after) {
        @total(chosen) == worth_of(board, measure, stakes, after)
      }
    }
  }
}

// The swap has nobody coming yet. `positions` has the party of each person who could. At large
// tables, `n` spends most of its time here, so one pass over the stakes fills all three.
pub fn Tallies.of(
  board: Board,
  swap: Swap,
  parties: Size,
  positions: [Size?],
  at_stake: [Stake],
) -> Tallies {
  claim result.repeats.is_of(board, swap, parties, positions, :repeats, at_stake)
  claim result.pairs.is_of(board, swap, parties, positions, :pairs, at_stake)
  claim result.clashes.is_of(board, swap, parties, positions, :clashes, at_stake)

  var repeats = Tally.empty(parties), pairs = Tally.empty(parties), clashes = Tally.empty(parties)
  for done, stake in at_stake {
    invariant repeats.is_of(board, swap, parties, positions, :repeats, at_stake[..done])
    invariant pairs.is_of(board, swap, parties, positions, :pairs, at_stake[..done])
    invariant clashes.is_of(board, swap, parties, positions, :clashes, at_stake[..done])

    repeats.count(board, swap, positions, :repeats, stake)
    pairs.count(board, swap, positions, :pairs, stake)
    clashes.count(board, swap, positions, :clashes, stake)
  }

  Tallies { repeats, pairs, clashes }
}

fn Tally.empty(parties: Size) -> Tally {
  Tally { base: 0, amounts: List.filled(parties, List.filled(parties, 0)) }
}

// This is inline so that each copy knows its measure, and needn't test it for every stake.
inline fn Tally.count(
  edit self,
  board: Board,
  swap: Swap,
  positions: [Size?],
  measure: Measure,
  stake: Stake,
) {
  claim every chosen: List<Size> {
    every parties: Int {
      every after: List<Place> {
        if is_in_order(chosen, parties) and leads_to(board, swap, positions, chosen, after) {
          @total(chosen) == (old self).total(chosen) + worth_of(board, measure, [stake], after)
        }
      }
    }
  }

  if not stake.counts_toward(measure) { return }
  (pair, back) = (stake.pair(), Place.at(swap.from))
  (first, second) = (board.place_after(swap, pair.first), board.place_after(swap, pair.second))
  neither = stake.worth(board, measure, first, second)
  @base += neither
  if positions[pair.first] is none and positions[pair.second] is none { return }
  by_first = stake.worth(board, measure, back, second) - neither
  by_second = stake.worth(board, measure, first, back) - neither
  by_both = stake.worth(board, measure, back, back) - neither - by_first - by_second
  @add(positions[pair.first], positions[pair.first], by_first)
  @add(positions[pair.second], positions[pair.second], by_second)
  @add(positions[pair.first], positions[pair.second], by_both)
}

// Adds an amount that counts if both of these come.
fn Tally.add(edit self, one: Size?, other: Size?, amount: Int) {
  claim every chosen: List<Size> {
    every parties: Int {
      if is_in_order(chosen, parties) {
        counts = (one, other) is (some(a), some(b)) and chosen.has(a) and chosen.has(b)
        @total(chosen) == (old self).total(chosen) + if counts { amount } else { 0 }
      }
    }
  }

  (some(a), some(b)) = (one, other) else return
  spec before = @amounts
  @amounts[min(a, b)][max(a, b)] += amount
  prove every chosen: List<Size> {
    every parties: Int {
      if is_in_order(chosen, parties) {
        added_by(@amounts, chosen)
          == added_by(before, chosen) + if chosen.has(a) and chosen.has(b) { amount } else { 0 }
      }
    }
  } by {
    counts_once(before, @amounts, min(a, b), max(a, b), amount, chosen, parties)
  }
}

// Returns what it adds if this party comes as well as the earlier ones that are chosen.
pub fn Tally.added(self, chosen: [Size], position: Size) -> Int {
  claim @total(chosen + [position]) == @total(chosen) + result

  @amounts[position][position] + chosen.sum(other => @amounts[other][position])
}

// A change to one amount changes the total of just the choices that have both of its parties.
proof fn counts_once(
  before: [List<Int>],
  after: [List<Int>],
  low: Size,
  high: Size,
  change: Int,
  chosen: [Size],
  parties: Int,
) {
  require low <= high and is_in_order(chosen, parties)
  require every row: Int {
    every column: Int {
      amount_at(after, row, column)
        == amount_at(before, row, column) + if row == low and column == high { change } else { 0 }
    }
  }

  claim added_by(after, chosen)
    == added_by(before, chosen) + if chosen.has(low) and chosen.has(high) { change } else { 0 }

  claim every column: Int {
    chosen.sum(row => amount_at(after, row, column))
      == chosen.sum(row => amount_at(before, row, column))
        + if chosen.has(low) and column == high { change } else { 0 }
  }

  if chosen.size > 0 {
    counts_once(before, after, low, high, change, chosen[..chosen.size - 1], parties)
  }
}
