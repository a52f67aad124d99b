// The pairs whose seats a swap could matter to, and what it would mean for each.
import ./board { Board, Place, Table }
import ./pairs { Pair, Party }
import ./ties { Meeting }

pub type Stake = met(Meeting) | kept_apart(Pair)

// The repeats that a swap saves, the pairs who have met that it parts, or the keep-apart rules that
// it breaks.
pub type Measure = repeats | pairs | clashes

pub fn Stake.pair(self) -> Pair {
  match self {
    :met(meeting) => meeting.pair
    :kept_apart(pair) => pair
  }
}

pub fn Stake.counts_toward(self, measure: Measure) -> Bool {
  (self is :kept_apart(_)) == (measure is :clashes)
}

// Returns what the pair adds to the measure if they end up in these places. A clash that's there
// already doesn't count against a swap that moves neither of them.
pub fn Stake.worth(self, board: Board, measure: Measure, first: Place, second: Place) -> Int {
  if not @counts_toward(measure) { return 0 }
  will_share = first is :at(_) and first == second
  match self {
    :met(meeting) => {
      weight = if measure is :repeats { meeting.times } else { 1 }
      (if board.share_a_table(meeting.pair) { weight } else { 0 })
        - (if will_share { weight } else { 0 })
    }
    :kept_apart(pair) => {
      have_stayed = first == board.places[pair.first] and second == board.places[pair.second]
      if will_share and not have_stayed { 1 } else { 0 }
    }
  }
}

pub spec fn worth_of(board: Board, measure: Measure, stakes: [Stake], after: [Place]) -> Int {
  stakes.sum(stake => {
    (first, second) = (after.get(stake.pair().first), after.get(stake.pair().second))
    stake.worth(board, measure, first else :absent, second else :absent)
  })
}

pub spec fn stakes_of(met: [Meeting], apart: [Pair]) -> [Stake] {
  met.map(meeting => Stake.met(meeting)) + apart.map(pair => Stake.kept_apart(pair))
}

pub spec fn stakes_at(
  board: Board,
  from: Table,
  going: Party,
  all: [Stake],
  lane: Place,
) -> [Stake] {
  all.filter(stake => lane_at_stake(board, from, going, stake.pair()) == lane)
}

// Sorts out the pairs that this party's swaps could part, join or move, so that no table's search
// has to go through another's.
pub fn stakes_by_lane(board: Board, from: Table, going: Party) -> Map<Place, List<Stake>> {
  claim every lane: Place {
    (result.get(lane) else [])
      == stakes_at(board, from, going, stakes_of(board.ties.met, board.ties.apart), lane)
  }

  (met, apart) = (board.ties.met, board.ties.apart)
  var by_lane = Map<Place, List<Stake>>()
  for done, meeting in met {
    invariant every lane: Place {
      (by_lane.get(lane) else []) == stakes_at(board, from, going, stakes_of(met[..done], []), lane)
    }

    prove stakes_of(met[..done + 1], []) == stakes_of(met[..done], []) + [Stake.met(meeting)]
    if lane_at_stake(board, from, going, meeting.pair) is some(lane) {
      by_lane.get_or_insert(lane, []).push(:met(meeting))
    }
  }

  for done, pair in apart {
    invariant every lane: Place {
      (by_lane.get(lane) else [])
        == stakes_at(board, from, going, stakes_of(met, apart[..done]), lane)
    }

    prove stakes_of(met, apart[..done + 1])
      == stakes_of(met, apart[..done]) + [Stake.kept_apart(pair)]
    if lane_at_stake(board, from, going, pair) is some(lane) {
      by_lane.get_or_insert(lane, []).push(:kept_apart(pair))
    }
  }

  by_lane
}

// Returns the lane whose swaps could affect the pair. It's the party's own if any swap would.
fn lane_at_stake(board: Board, from: Table, going: Party, pair: Pair) -> Place? {
  (first, second, home) = (board.places[pair.first], board.places[pair.second], Place.at(from))

  // Most pairs are in two different lanes, so that's tested first.
  if first != second {
    return if first == home { second } else if second == home { first } else { none }
  }

  if first != home { return first }
  party_of = board.ties.party_of
  if party_of[pair.first] == going or party_of[pair.second] == going { home } else { none }
}
