// What the claims about a suggested swap mean. All that this shares with the search is who counts
// as pinned.
import ./board { Board, Place, keeps_pins, sit_together }
import ./ties { Meeting }

pub spec fn repeat_meetings(met: [Meeting], places: [Place]) -> Int {
  met.sum(meeting => if sit_together(places, meeting.pair) { meeting.times } else { 0 })
}

pub spec fn repeated_pairs(met: [Meeting], places: [Place]) -> Int {
  met.sum(meeting => if sit_together(places, meeting.pair) { 1 } else { 0 })
}

pub spec fn is_improvement(board: Board, after: [Place]) -> Bool {
  repeat_meetings(board.ties.met, after) < repeat_meetings(board.ties.met, board.places)
    and repeated_pairs(board.ties.met, after) <= repeated_pairs(board.ties.met, board.places)
    and keeps_pins(board, after)
    and keeps_apart(board, after)
}

// Nobody who has moved is with someone they must be kept apart from.
pub spec fn keeps_apart(board: Board, after: [Place]) -> Bool {
  every pair in board.ties.apart {
    if sit_together(after, pair) {
      after[pair.first] == board.places[pair.first]
        and after[pair.second] == board.places[pair.second]
    }
  }
}

// Fewer repeats come first, and a tie goes to fewer pairs who have met.
pub spec fn is_no_worse(met: [Meeting], one: [Place], other: [Place]) -> Bool {
  repeat_meetings(met, one) < repeat_meetings(met, other)
    or (repeat_meetings(met, one) == repeat_meetings(met, other)
      and repeated_pairs(met, one) <= repeated_pairs(met, other))
}
