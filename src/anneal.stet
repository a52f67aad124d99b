// Finds a good plan for a puzzle that's too large to try them all, by simulated annealing. The seed
// is fixed, and work is counted rather than timed, so a puzzle always gets the same plan.
import random
import ./puzzle { Cost, PartId, Plan, Puzzle }
import ./room
import ./seating { Exchange, Seating }

// Work is counted in additions of one Cost to another. These keep thirty people well within a
// second, and two hundred well within ten. More people than that get no more work.
const work_per_person = 1_200_000
const max_people_for_work = 200
const work_to_draw = 16

// A small puzzle does best with many short runs, and a large one with a few long ones.
const people_times_runs = 240
const stages = 20
const coldest = 0.1

type Search {
  rng: random.Rng,
  now: Seating,
  best: Plan,
  best_total: Cost,
  // This is kept between draws only to reuse its lists.
  exchange: Exchange = Exchange {},
}

pub fn good_plan(puzzle: Puzzle) -> Plan {
  if puzzle.parts.is_empty() or puzzle.tables.size < 2 { return puzzle.first_plan() }
  people = puzzle.sizes.sum()
  runs = people_times_runs.ceil_div(people)
  work = work_per_person * min(people, max_people_for_work) / runs / stages
  now = Seating.new(puzzle, puzzle.first_plan())
  var search = Search { rng: random.new(0), best: now.plan, best_total: now.total, now }

  // If a few moves are all that it takes, this finds them before the others are stirred up.
  search.wander(puzzle, 0.0, work * runs)
  if search.make_room(puzzle, work * runs) { search.wander(puzzle, 0.0, work * runs) }
  hottest = starting_heat(puzzle)
  for _ in 0..runs {
    search.scramble(puzzle)
    for stage in 0..stages {
      search.wander(puzzle, hottest * (coldest / hottest).pow(F64(stage) / F64(stages - 1)), work)

      // By now the clashes from the scramble have been mended, and there's still time to settle.
      if stage == 0 { _ = search.make_room(puzzle, work) }
    }

    search.wander(puzzle, 0.0, 2 * work)
  }

  search.now = Seating.new(puzzle, search.best)
  search.wander(puzzle, 0.0, work * runs)
  search.best
}

// The more often people have met, the more an exchange changes the repeats by.
fn starting_heat(puzzle: Puzzle) -> F64 {
  var all = Cost {}
  for row in puzzle.sharing_costs {
    for cost in row { all.add(cost) }
  }

  0.5 + 0.3 * (F64(all.repeats) / F64(max(all.pairs, 1))).sqrt()
}

// No exchange seats anyone, so this is the only way to do that. Returns whether it did.
fn Search.make_room(edit self, puzzle: Puzzle, work: Int) -> Bool {
  if @now.plan.sum(members => members.size) == puzzle.parts.size { return false }
  roomier = Seating.new(puzzle, room.with_room_made(puzzle, @now.plan, work, edit @rng))
  if roomier.total >= @now.total { return false }
  @now = roomier
  @keep_if_best()
  true
}

// No heat allows another clash or less even tables, so this is the only way past those. Each run
// makes its own room, since whom it seats first may keep others out.
fn Search.scramble(edit self, puzzle: Puzzle) {
  for table, members in copy @now.plan {
    for part in members {
      if puzzle.was_unplaced(part) { @now.unseat(puzzle, part, table) }
    }
  }

  for _ in puzzle.parts {
    @draw(puzzle)
    @now.make(puzzle, @exchange)
  }
}

// Tries exchanges until the work is used up. With no heat, it makes none that's for the worse.
fn Search.wander(edit self, puzzle: Puzzle, heat: F64, work: Int) {
  var left = work
  while left > 0 {
    @draw(puzzle)
    moving = @exchange.going.size + @exchange.coming.size
    left -= work_to_draw + moving * moving
    if not is_taken(@now.change_from(puzzle, @exchange), heat, edit @rng) { continue }
    @now.make(puzzle, @exchange)
    left -= 2 * moving * puzzle.parts.size
    @keep_if_best()
  }
}

fn Search.keep_if_best(edit self) {
  if @now.total < @best_total {
    @best = @now.plan
    @best_total = @now.total
  }
}

// The weights only steer the search. The best plan goes by the whole order of the costs.
fn is_taken(change: Cost, heat: F64, edit rng: random.Rng) -> Bool {
  if heat == 0.0 or change.faults != 0 or change.clashes != 0 or change.pairs != 0 {
    return change <= Cost {}
  }

  strain = F64(change.repeats)
    + 0.15 * F64(change.pairs_met + change.pairs_alike)
    + 0.045 * F64(change.moved)
  strain <= 0.0 or rng.chance((-strain / heat).exp())
}

// Most exchanges trade as many people each way. Some stop short of that, and so change the tables'
// sizes, and a few trade whole tables, which can bring people back to where they began.
fn Search.draw(edit self, puzzle: Puzzle) {
  edit exchange = @exchange
  exchange.from = @rng.below(puzzle.tables.size)
  exchange.to = (exchange.from + 1 + @rng.below(puzzle.tables.size - 1)) % puzzle.tables.size
  exchange.going.clear()
  exchange.coming.clear()
  (here, there) = (@now.plan[exchange.from], @now.plan[exchange.to])
  if @rng.below(4 * (1 + here.size * there.size)) == 0 {
    exchange.going.extend(here)
    exchange.coming.extend(there)
    return
  }

  var surplus = 0
  loop {
    if surplus <= 0 {
      people = pick(puzzle, here, edit exchange.going, edit @rng) else return
      surplus += people
    } else {
      people = pick(puzzle, there, edit exchange.coming, edit @rng) else return
      surplus -= people
    }

    if surplus == 0 or @rng.below(8) == 0 { return }
  }
}

// Adds one of the parts to those picked, with any seated part that it's bonded to, and returns how
// many people they are. Returns none if it was picked already.
fn pick(puzzle: Puzzle, parts: [PartId], edit picked: List<PartId>, edit rng: random.Rng) -> Int? {
  part = try rng.choice(parts)
  if picked.has(part) { return none }
  picked.push(part)
  if puzzle.bonded_to[part] is some(bonded) and parts.has(bonded) {
    picked.push(bonded)
    return puzzle.sizes[part] + puzzle.sizes[bonded]
  }

  puzzle.sizes[part]
}
