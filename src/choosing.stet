// Chooses who comes back from one table, by trying each set of its parties that fills the seats.
import ./board { Count }
import ./tally { Tally, is_in_order }

// How much a swap lowers the number of repeat meetings, and of pairs who have met before.
pub data Gain { repeats: Int, pairs: Int }

pub Gain is Ordered

// The positions of some parties, in order.
pub data Choice { chosen: List<Size>, gain: Gain }

pub data Options {
  // The parties' sizes have to add up to `seats`, and at most `limit` of them may come.
  sizes: List<Count>,
  seats: Int,
  limit: Int,
  // The positions of those that a pin holds, which can't come.
  held: List<Size>,
  repeats: Tally,
  pairs: Tally,
  clashes: Tally,
}

// What a choice comes to so far.
data Totals { seats: Int, repeats: Int, pairs: Int, clashes: Int }

spec fn seats_taken(sizes: [Count], chosen: [Size]) -> Int {
  chosen.sum(position => sizes.get(position) else 1)
}

pub spec fn fills_seats(sizes: [Count], seats: Int, limit: Int, chosen: [Size]) -> Bool {
  is_in_order(chosen, sizes.size)
    and 0 < chosen.size <= limit
    and seats_taken(sizes, chosen) == seats
}

pub spec fn Options.moves_nobody_held(self, chosen: [Size]) -> Bool {
  every position in chosen { not @held.has(position) }
}

pub spec fn Options.is_worthwhile(self, chosen: [Size]) -> Bool {
  @moves_nobody_held(chosen)
    and @repeats.total(chosen) > 0
    and @pairs.total(chosen) >= 0
    and @clashes.total(chosen) == 0
}

pub spec fn Options.is_exact(self, choice: Choice) -> Bool {
  is_in_order(choice.chosen, @sizes.size)
    and @is_worthwhile(choice.chosen)
    and choice.gain.repeats == @repeats.total(choice.chosen)
    and choice.gain.pairs == @pairs.total(choice.chosen)
}

pub spec fn Gain.is_at_least(self, repeats: Int, pairs: Int) -> Bool {
  @repeats > repeats or (@repeats == repeats and @pairs >= pairs)
}

// Either these parties won't do, or `best` gains at least as much.
pub spec fn Options.does_not_beat(self, chosen: [Size], best: Choice?) -> Bool {
  if fills_seats(@sizes, @seats, @limit, chosen) and @is_worthwhile(chosen) {
    best is some(leader) and leader.gain.is_at_least(@repeats.total(chosen), @pairs.total(chosen))
  }
}

// Returns the first of the worthwhile choices that gain the most.
pub fn Options.best(self) -> Choice? {
  claim if result is some(choice) { @is_exact(choice) }
  claim every chosen: List<Size> { @does_not_beat(chosen, result) }

  var best: Choice? = none
  totals = Totals { seats: 0, repeats: @repeats.base, pairs: @pairs.base, clashes: @clashes.base }
  @extend([], totals, edit best)
  best
}

// Tries every way to add later parties to those chosen.
fn Options.extend(self, chosen: [Size], so_far: Totals, edit best: Choice?) {
  proved require is_in_order(chosen, @sizes.size) and so_far.seats == seats_taken(@sizes, chosen)
  proved require so_far.repeats == @repeats.total(chosen) and so_far.pairs == @pairs.total(chosen)
  proved require so_far.clashes == @clashes.total(chosen) and @moves_nobody_held(chosen)
  proved require if best is some(leader) { @is_exact(leader) }
  claim if best is some(leader) { @is_exact(leader) }
  claim gains_as_much(best, old best)
  claim every all: List<Size> {
    if all.size > chosen.size and all[..chosen.size] == chosen { @does_not_beat(all, best) }
  }

  first = if chosen.last() is some(last) { last + 1 } else { 0 }
  for position in first..@sizes.size {
    invariant every all: List<Size> {
      if all.size > chosen.size and all[..chosen.size] == chosen and all[chosen.size] < position {
        @does_not_beat(all, best)
      }
    }

    if @held.has(position) { continue }
    totals = Totals {
      seats: so_far.seats + @sizes[position],
      repeats: so_far.repeats + @repeats.added(chosen, position),
      pairs: so_far.pairs + @pairs.added(chosen, position),
      clashes: so_far.clashes + @clashes.added(chosen, position),
    }

    if totals.seats < @seats and chosen.size + 1 < @limit {
      @extend(chosen + [position], totals, edit best)
    } else if totals.seats == @seats and totals.are_worthwhile() {
      gain = Gain { repeats: totals.repeats, pairs: totals.pairs }
      if best is some(leader) and gain <= leader.gain { continue }
      best = Choice { chosen: chosen + [position], gain }
    }
  }
}

fn Totals.are_worthwhile(self) -> Bool { @repeats > 0 and @pairs >= 0 and @clashes == 0 }

spec fn gains_as_much(one: Choice?, other: Choice?) -> Bool {
  if other is some(was) {
    one is some(now) and now.gain.is_at_least(was.gain.repeats, was.gain.pairs)
  }
}
