// Makes room for the unplaced in a puzzle that's too large to try every plan. A part takes a table
// and turns out whoever is in its way, who then do the same. That can take a long chain of moves,
// which exchanges alone wouldn't find, since each of them has to keep the rules.
import random
import ./puzzle { PartId, Plan, Puzzle, TableId }

type Room {
  // For each part, those that it must be kept apart from.
  kept_apart: List<List<PartId>>,
  // Where each part was before this chain of moves, and where it is now.
  was: List<TableId?>,
  now: List<TableId?>,
  // No part moves twice in one chain.
  has_moved: List<Bool>,
  work: Int = 0,
}

// A table that a part could take, and the parts that would have to leave their own.
data Opening { table: TableId, in_the_way: List<PartId> }

// Returns the plan with as many more parts seated as it can find room for, the largest first. It
// adds no clash, but pays no attention to the other costs.
pub fn with_room_made(puzzle: Puzzle, plan: Plan, work: Int, edit rng: random.Rng) -> Plan {
  parts: List<PartId> = List.filled_by(puzzle.parts.size, part => part)
  was: List<TableId?> = parts.map(part => plan.find_where(members => members.has(part)))
  kept_apart = puzzle.sharing_costs.map(costs => parts.filter(other => costs[other].clashes > 0))
  var room = Room { kept_apart, was, now: was, has_moved: List.filled(parts.size, false) }
  var waiting = parts.filter(part => was[part] is none)
  rng.shuffle(edit waiting)
  for part in waiting.sorted_by(part => -puzzle.sizes[part]) {
    room.work = work / waiting.size
    if room.seat_all(puzzle, [part]) {
      room.was = room.now
      room.has_moved = List.filled(parts.size, false)
    }
  }

  List.filled_by(plan.size, table => parts.filter(part => room.now[part] == table))
}

// Seats these parts and all that they turn out. If it can't, it changes no seat and returns false.
fn Room.seat_all(edit self, puzzle: Puzzle, homeless: [PartId]) -> Bool {
  // The part with the least choice goes first, so that a dead end shows early.
  choices = homeless.map(part => (part, @openings(puzzle, part)))
  (part, openings) = choices.min_by(choice => choice.1.size) else return true
  @work -= homeless.sum(each => puzzle.tables.size * (1 + @kept_apart[each].size))
  others = homeless.filter(other => other != part)
  @has_moved[part] = true
  for opening in openings.sorted_by(opening => opening.in_the_way.size) {
    if @work < 0 { break }
    @now[part] = opening.table
    for other in opening.in_the_way { @now[other] = none }
    if @seat_all(puzzle, copy others + opening.in_the_way) { return true }
    for other in opening.in_the_way { @now[other] = @was[other] }
  }

  @now[part] = none
  @has_moved[part] = false
  false
}

// A clash that's there already may stay, so it's in nobody's way.
fn Room.openings(self, puzzle: Puzzle, part: PartId) -> List<Opening> {
  var openings = List<Opening>()
  for table, costs in puzzle.table_costs {
    if @was[part] != table and (costs[part].faults > 0 or costs[part].clashes > 0) { continue }
    var in_the_way = @kept_apart[part].filter(other => {
      @now[other] == table and (@was[other] is none or @was[other] != @was[part])
    })

    if puzzle.bonded_to[part] is some(bonded) and @now[bonded] is some(theirs) and theirs != table {
      in_the_way.push(bonded)
    }

    if not in_the_way.any(other => @has_moved[other]) {
      openings.push(Opening { table, in_the_way })
    }
  }

  openings
}
