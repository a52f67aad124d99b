// The state of the interface, and what the leader can do to it.
import ./arrange
import ./as_before
import ./board { Board, Count, Part, Place, keeps_links, keeps_pins }
import ./fill
import ./folder { Source, Workshop }
import ./grid { Direction, Grid, cycle }
import ./history { History, Round, Seat }
import ./opening
import ./pairs { Rules }
import ./requirement { Requirement }
import ./roster { PersonId, Roster }
import ./saving { Concern, Save }
import ./swaps { Suggestion }

const usual_table_size = 5

pub type App {
  pub readonly roster: Frozen<Roster>,
  rules: Frozen<Rules>,
  pub readonly history: Frozen<History>,
  pub readonly sources: Frozen<List<Source>>,
  usual_tables: Count,
  pub readonly round: Round,
  pub readonly board: Board,
  pub readonly highlighted: PersonId = 0,
  // Where everyone was when the round was opened, or last saved.
  saved_places: List<Place>,
  pub question: Question? = none,
  pub is_showing_help: Bool = false,
  // The view asks for a save here, and src/saving.stet carries it out.
  pub pending_save: Save? = none,
  // What came of the last key.
  pub notice: Notice? = none,
  // The states that undo goes back through, the latest last.
  earlier: List<Frozen<Snapshot>> = [],
}
  // Whatever the leader does, the board has all of pairs.csv's links, keep-apart rules and hosts.
  claim @board.ties.together == @rules.together and @board.ties.apart == @rules.apart
  claim @board.ties.hosts == @rules.hosts
  claim every method { identical(@rules, old @rules) }
  claim every snapshot in @earlier { snapshot.board.ties.party_of == @board.ties.party_of }
  // Only undo can part linked people who share a lane, or spread a linked set over two tables.
  claim every method except [undo] {
    if @round == old @round {
      keeps_links(@board.ties.party_of, old @board.places, @board.places)
    }
  }
  // The repeats always go by the saved rounds as they were last read, so nobody counts as having
  // met in a round that they've been taken out of.
  claim @board.ties.met == opening.meetings_for(@roster.size(), @rules.together, @history, @round)
  claim every meeting in @board.ties.met { @history.have_met_before(@round, meeting.pair) }

// The view words `unknown_names`, since it lists as many as the screen holds.
pub type Notice = done(Text) | caution(Text) | refused(Text) | unknown_names

// Each of these is answered with yes or no.
pub type Question = save_anyway(Save, List<Concern>) | quit_unsaved | leave_unsaved(Round)

type Snapshot { board: Board, highlighted: PersonId }

pub fn App.new(take workshop: Workshop, tables: Count? = none) -> App {
  claim result.rules == Frozen.of(old workshop.rules)

  Workshop { roster, rules, history, sources } = take workshop
  round = history.round_numbers().last() else panic("there's always a round to work on")
  usual_tables = tables else roster.size().ceil_div(usual_table_size)
  board = opening.board_for(roster.size(), rules, history, round, usual_tables)
  App {
    roster: Frozen.of(roster),
    rules: Frozen.of(rules),
    notice: if history.unknown_names.is_empty() { none } else { :unknown_names },
    history: Frozen.of(history),
    sources: Frozen.of(sources),
    usual_tables,
    round,
    saved_places: board.places,
    board,
  }
}

pub fn App.current_lane(self) -> Place { @board.places[@highlighted] }

pub fn App.highlight_neighbor(edit self, grid: Grid, direction: Direction) {
  @highlighted = grid.neighbor(@board, @highlighted, direction)
}

pub fn App.send_to(edit self, lane: Place) {
  if lane is :at(number) and not @board.has_lane(lane) {
    return @refuse("There's no table {number}. Press + to add one.")
  }

  was_unplaced = @current_lane() is :unplaced
  @move_highlighted(lane)
  if was_unplaced { @highlight_next_unplaced() }
}

// This lets the leader go down the list with one key for each name.
fn App.highlight_next_unplaced(edit self) {
  waiting = @board.members(:unplaced)
  next = waiting.first_where(person => person >= @highlighted) else waiting.first()
  if next is some(person) { @highlighted = person }
}

// Moves the highlighted person to the next lane, or with a step of -1 to the one before.
pub fn App.shift(edit self, step: Int) {
  if @current_lane() is :absent { return @refuse_absent() }
  @move_highlighted(
    cycle(@board.lanes().filter(lane => lane is not :absent), @current_lane(), step)
  )
}

fn App.move_highlighted(edit self, lane: Place) {
  if @current_lane() is :absent { return @refuse_absent() }
  if @current_lane() == lane { return }
  @remember()

  // allow(slow-guard): a move goes through everyone anyway, and there are fewer tables.
  @board.move(@highlighted, lane)
}

fn App.refuse_absent(edit self) {
  @refuse("{@roster.name(@highlighted)} is absent. Press a if they've come.")
}

pub fn App.toggle_absence(edit self) {
  // It's the highlighted person who comes or goes, and nobody else.
  claim every person, was in old @board.places {
    if person == old @highlighted {
      @board.is_here(person) == (was is :absent)
    } else {
      @board.places[person] == was
    }
  }

  @remember()
  match @current_lane() {
    :absent => @board.mark_present(@highlighted)
    :at(_) => @board.mark_absent(@highlighted)
    :unplaced => {
      @board.mark_absent(@highlighted)
      @highlight_next_unplaced()
    }
  }
}

pub fn App.toggle_pin(edit self) {
  name = copy @roster.name(@highlighted)
  :at(number) = @current_lane() else return @refuse("{name} has no seat to be pinned to.")
  if @board.is_hosting(@highlighted) {
    return @refuse("{name} is a host of table {number}, and is always pinned there.")
  }

  @remember()
  @board.toggle_pin(@highlighted)
}

pub fn App.fill_tables(edit self) {
  if not @board.places.has(:unplaced) { return @refuse("Nobody is unplaced.") }
  @remember()
  fill.seat_unplaced(edit @board, @roster)
  left = @board.members(:unplaced)
  if left.is_empty() { return }
  reasons = left
    .group_by(person => match Requirement.of(@board, person) {
      :party_table(_) => "Joining their linked set"
      :host_table(_) => "Sitting at the host's table"
      :any_table => "Every table"
    })
    .map((seating, people) => {
      "{seating} would break a keep-apart rule for {@roster.names(people)}."
    })

  @notice = :caution(reasons.join(" "))
}

pub fn App.seat_as_before(edit self) {
  // Nobody who has a seat moves, and who is absent doesn't change.
  claim every person, was in old @board.places {
    @board.is_here(person) == (was is not :absent)
      and if was is :at(_) { @board.places[person] == was }
  }

  // Nobody is given a table but the one that they had in the round before.
  claim every person, was in old @board.places {
    @board.places[person] == was
      or (@board.places[person] is :at(number)
        and @round_before() is some(earlier)
        and @history.seats(earlier).has(Seat { person, table: number }))
  }

  round = @round_before() else return @refuse("This is the first round.")
  waiting = @board.head_count(:unplaced)
  if waiting == 0 { return @refuse("Nobody is unplaced.") }

  after = as_before.seated_at(@board, @history.tables_in(round))
  left = after.head_count(:unplaced)
  outcome = "Seated {(waiting - left).with_noun("person", "people")} as in round {round}."
  @notice = if left == 0 { :done(outcome) } else { :caution("{outcome} {left} still unplaced.") }
  if after.places == @board.places { return }
  @remember()
  @board = after
}

pub fn App.arrange_board(edit self) {
  // Filling and arranging together keep the rules too.
  claim keeps_pins(old @board, @board.places)
  claim every person, was in old @board.places {
    @board.is_here(person) == (was is not :absent)
      and if was is :at(_) { @board.places[person] is :at(_) }
  }

  var filled = copy @board
  fill.seat_unplaced(edit filled, @roster)
  after = arrange.arranged(filled, @roster)
  @notice = about_arranging(filled, after, @roster)
  if after.places == @board.places { return }
  @remember()
  @board = after
}

fn about_arranging(filled: Board, after: Board, roster: Roster) -> Notice {
  var moved = 0
  for person, was in filled.places {
    if after.places[person] != was { moved += 1 }
  }

  outcome = if moved == 0 {
    "Found nothing better."
  } else {
    "Moved {moved.with_noun("person", "people")}. Repeats {filled.repeat_count()} → {after.repeat_count()}."
  }

  // Which tables would clash may have changed since the filling, so this doesn't say.
  left = after.members(:unplaced)
  if left.is_empty() { return :done(outcome) }
  :caution("{outcome} A keep-apart rule left {roster.names(left)} unplaced.")
}

pub fn App.suggestion(self) -> Suggestion? { swaps.best_swap(@board, @highlighted) }

pub fn App.accept_swap(edit self) {
  // Enter makes the very swap that's offered, and with no offer it moves nobody.
  claim @board.places
    == if (old self).suggestion() is some(offer) {
      (old @board).swapped(offer.swap).places
    } else {
      old @board.places
    }

  suggestion = @suggestion() else return @refuse("There's no swap to make for this person.")
  @remember()
  @board = @board.swapped(suggestion.swap)
}

// Goes through the lanes in order, starting after the highlight.
pub fn App.highlight_next_swap(edit self) {
  everyone = @in_lane_order()

  // Linked people at one table have the same swaps, which can take a while to go through.
  var tried = Set<Part>()
  for step in 1..=everyone.size {
    person = cycle(everyone, @highlighted, step)
    if tried.add(@board.part_of(person)) and swaps.best_swap(@board, person) is not none {
      @highlighted = person
      return
    }
  }

  @notice = :done("There's no swap to offer for anyone.")
}

pub fn App.add_table(edit self) {
  @remember()
  number = @board.free_table_number()
  @board.add_table(number)
  @notice = :done("Added table {number}.")
}

pub fn App.remove_table(edit self) {
  if @board.tables.size <= 1 { return @refuse("That's the only table.") }
  @remember()
  @notice = :done("Removed table {@board.tables[@board.tables.size - 1]}.")
  @board.remove_last_table()
}

pub fn App.undo(edit self) {
  snapshot = @earlier.pop() else return @refuse("There's nothing to undo.")
  @board = snapshot.board.with_ties(@board.ties)
  @highlighted = snapshot.highlighted
}

pub fn App.has_unsaved_changes(self) -> Bool { @board.places != @saved_places }

// The file may have corrections to earlier rounds, from a spreadsheet or another copy.
pub fn App.mark_saved(edit self, take now_saved: History) {
  claim @board.places == old @board.places

  met = opening.meetings_for(@roster.size(), @rules.together, now_saved, @round)
  @board = @board.with_ties(Frozen.of(@board.ties.with_meetings(met)))
  @history = Frozen.of(now_saved)
  @saved_places = @board.places
  @notice = :done("Saved round {@round}.")
}

fn App.round_before(self) -> Round? {
  @history.round_numbers().last_where(number => number < @round)
}

pub fn App.previous_round(edit self) {
  round = @round_before() else return @refuse("This is the first round.")
  @ask_to_open(round)
}

pub fn App.next_round(edit self) {
  round = @history.round_numbers().first_where(number => number > @round)
    else return @refuse("Save this round before starting another.")

  @ask_to_open(round)
}

fn App.ask_to_open(edit self, round: Round) {
  if @has_unsaved_changes() { @question = :leave_unsaved(round) } else { @open(round) }
}

pub fn App.open(edit self, round: Round) {
  require round != @round
  claim @round == round and opening.has_seats(@board.places, @history.seats(round))

  @round = round
  @board = opening.board_for(@roster.size(), @rules, @history, round, @usual_tables)
  @saved_places = @board.places
  @earlier.clear()
  @highlighted = @in_lane_order()[0]
  if @rules.together.any(link => @board.is_split(link.first)) {
    @notice = :caution("Some linked people sat apart in this round, so here they move separately.")
  }
}

fn App.in_lane_order(self) -> List<PersonId> {
  @board.lanes().flat_map(lane => @board.members(lane))
}

fn App.remember(edit self) {
  @earlier.push(Frozen.of(Snapshot { board: @board, highlighted: @highlighted }))
}

pub fn App.refuse(edit self, reason: Str) { @notice = :refused(reason) }
