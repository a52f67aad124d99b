// The words of every notice, which says at the foot of the screen what came of a key.
import extra/tui { Run }
import ./board { Board, Table }
import ./history { History, Round }
import ./requirement { Requirement }
import ./roster { PersonId, Roster }

pub type Tone = done | caution | refused

pub data Notice {
  tone: Tone,
  text: Text,
  // These follow the text, as many as there's room for.
  names: List<Text> = [],
}

// Why a key did nothing.
pub type Refusal =
  | no_such_table(Table)
  | absent(PersonId)
  | no_seat_to_pin(PersonId)
  | always_pinned(PersonId, Table)
  | nobody_unplaced
  | no_swap
  | only_table
  | nothing_to_undo
  | first_round
  | round_not_saved

fn done(text: Str) -> Notice { Notice { tone: :done, text } }
fn caution(text: Str) -> Notice { Notice { tone: :caution, text } }
fn refused(text: Str) -> Notice { Notice { tone: :refused, text } }

pub fn refusal(reason: Refusal, roster: Roster) -> Notice {
  refused(match reason {
    :no_such_table(number) => "There's no table {number}. Press + to add one."
    :absent(person) => "{roster.name(person)} is absent. Press a if they've come."
    :no_seat_to_pin(person) => "{roster.name(person)} has no seat to be pinned to."
    :always_pinned(person, number) =>
      "{roster.name(person)} is a host of table {number}, and is always pinned there."
    :nobody_unplaced => "Nobody is unplaced."
    :no_swap => "There's no swap to make for this person."
    :only_table => "That's the only table."
    :nothing_to_undo => "There's nothing to undo."
    :first_round => "This is the first round."
    :round_not_saved => "Save this round before starting another."
  })
}

pub fn at_start(history: History) -> Notice? {
  names = history.unknown_names
  if names.is_empty() { return none }
  Notice { tone: :caution, text: "In earlier rounds, but not on the roster: ", names }
}

pub fn after_filling(board: Board, roster: Roster) -> Notice? {
  left = board.members(:unplaced)
  if left.is_empty() { return none }
  by_seating = left.group_by(person => seating_in_words(Requirement.of(board, person)))
  reasons = by_seating.map((seating, people) => {
    "{seating} would break a keep-apart rule for {roster.names(people)}."
  })

  caution(reasons.join(" "))
}

table seating_in_words(requirement: Requirement) -> Str {
  :party_table(_) => "Joining their linked set"
  :host_table(_)  => "Sitting at the host's table"
  :any_table      => "Every table"
}

pub fn after_seating_as_in(round: Round, before: Board, after: Board) -> Notice {
  (waiting, left) = (before.head_count(:unplaced), after.head_count(:unplaced))
  outcome = "Seated {(waiting - left).with_noun("person", "people")} as in round {round}."
  if left == 0 { done(outcome) } else { caution("{outcome} {left} still unplaced.") }
}

pub fn after_arranging(filled: Board, after: Board, roster: Roster) -> Notice {
  var moved = 0
  for person, was in filled.places {
    if after.places[person] != was { moved += 1 }
  }

  (before, now) = (filled.repeat_count(), after.repeat_count())
  outcome = if moved == 0 {
    "Found nothing better."
  } else {
    "Moved {moved.with_noun("person", "people")}. Repeats {before} → {now}."
  }

  // Which tables would clash may have changed since the filling, so this doesn't say.
  left = after.members(:unplaced)
  if left.is_empty() { return done(outcome) }
  caution("{outcome} A keep-apart rule left {roster.names(left)} unplaced.")
}

pub fn no_swap_for_anyone() -> Notice { done("There's no swap to offer for anyone.") }

pub fn added_table(number: Table) -> Notice { done("Added table {number}.") }

pub fn removed_table(number: Table) -> Notice { done("Removed table {number}.") }

pub fn sat_apart() -> Notice {
  caution("Some linked people sat apart in this round, so here they move separately.")
}

pub fn saved(round: Round) -> Notice { done("Saved round {round}.") }

pub fn saved_with_lists(round: Round, file: Str) -> Notice {
  done("Saved round {round}. Its lists are in {file}, ready to print.")
}

pub fn saved_without_lists(reason: Str) -> Notice {
  refused("Saved the round, but not its lists: {reason}")
}

pub fn not_saved(reason: Str) -> Notice { refused("Not saved: {reason}") }

// Returns the text with as many whole names as there's room for, and a count of the others.
pub fn Notice.fitted(self, columns: Size, rows: Int) -> Text {
  all = @with_names(@names.size)
  if @names.is_empty() or fits(all, columns, rows) { return all }
  counts = List.filled_by(@names.size - 1, position => position + 1)
  @with_names(counts.partition_point(count => fits(@with_names(count), columns, rows)))
}

fn Notice.with_names(self, shown: Size) -> Text {
  rest = if shown < @names.size { " and {@names.size - shown} more" } else { "" }
  "{@text}{@names[..shown].join(", ")}{rest}"
}

fn fits(text: Str, columns: Size, rows: Int) -> Bool {
  tui.wrap([Run { text }], columns).size <= rows
}
