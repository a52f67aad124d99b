// The state of the interface, and what the leader can do to it.
import ./arrange
import ./as_before
import ./board { Board, Count, Part, Place, keeps_links, keeps_pins }
import ./fill
import ./folder { Source, Workshop }
import ./grid { Direction, Grid, cycle }
import ./history { History, Round, Seat }
import ./notices { Notice, Refusal }
import ./opening
import ./pairs { Rules }
import ./roster { PersonId, Roster }
import ./saving { Concern, Save }
import ./swaps { Suggestion }

const usual_table_size = 5

pub type App {
  pub readonly roster: Frozen<Roster>,
  rules: Frozen<Rules>,
  pub readonly history: Frozen<History>,
  pub readonly sources: Frozen<List<Source>>,
  usual_tables: Count,
  pub readonly round: Round,
  pub readonly board: Board,
  pub readonly highlighted: PersonId = 0,
  // Where everyone was when the round was opened, or last saved.
  saved_places: List<Place>,
  pub question: Question? = none,
  pub is_showing_help: Bool = false,
  // The view asks for a save here, and src/saving.stet carries it out.
  pub pending_save: Save? = none,
  // What came of the last key.
  pub notice: Notice? = none,
  // The states that undo goes back through, the latest last.
  earlier: List<Frozen<Snapshot>> = [],
}
  // Whatever the leader does, the board has all of pairs.csv's links, keep-apart rules and hosts.
  claim @board.ties.together == @rules.together and @board.ties.apart == @rules.apart
  claim @board.ties.hosts == @rules.hosts
  claim every method { identical(@rules, old @rules) }
  claim every snapshot in @earlier { snapshot.board.ties.party_of == @board.ties.party_of }
  // Only undo can part linked people who share a lane, or spread a linked set over two tables.
  claim every method except [undo] {
    if @round == old @round {
      keeps_links(@board.ties.party_of, old @board.places, @board.places)
    }
  }
  // The repeats always go by the saved rounds as they were last read, so nobody counts as having
  // met in a round that they've been taken out of.
  claim @board.ties.met == opening.meetings_for(@roster.size(), @rules.together, @history, @round)
  claim every meeting in @board.ties.met { @history.have_met_before(@round, meeting.pair) }

// Each of these is answered with yes or no.
pub type Question = save_anyway(Save, List<Concern>) | quit_unsaved | leave_unsaved(Round)

type Snapshot { board: Board, highlighted: PersonId }

pub fn App.new(take workshop: Workshop, tables: Count? = none) -> App {
  claim result.rules == Frozen.of(old workshop.rules)

  Workshop { roster, rules, history, sources } = take workshop
  round = history.round_numbers().last() else panic("there's always a round to work on")
  usual_tables = tables else roster.size().ceil_div(usual_table_size)
  board = opening.board_for(roster.size(), rules, history, round, usual_tables)
  App {
    roster: Frozen.of(roster),
    rules: Frozen.of(rules),
    notice: notices.at_start(history),
    history: Frozen.of(history),
    sources: Frozen.of(sources),
    usual_tables,
    round,
    saved_places: board.places,
    board,
  }
}

pub fn App.current_lane(self) -> Place { @board.places[@highlighted] }

pub fn App.highlight_neighbor(edit self, grid: Grid, direction: Direction) {
  @highlighted = grid.neighbor(@board, @highlighted, direction)
}

pub fn App.send_to(edit self, lane: Place) {
  if lane is :at(number) and not @board.has_lane(lane) { return @refuse(:no_such_table(number)) }

  was_unplaced = @current_lane() is :unplaced
  @move_highlighted(lane)
  if was_unplaced { @highlight_next_unplaced() }
}

// This lets the leader go down the list with one key for each name.
fn App.highlight_next_unplaced(edit self) {
  waiting = @board.members(:unplaced)
  next = waiting.first_where(person => person >= @highlighted) else waiting.first()
  if next is some(person) { @highlighted = person }
}

// Moves the highlighted person to the next lane, or with a step of -1 to the one before.
pub fn App.shift(edit self, step: Int) {
  if @current_lane() is :absent { return @refuse(:absent(@highlighted)) }
  @move_highlighted(
    cycle(@board.lanes().filter(lane => lane is not :absent), @current_lane(), step)
  )
}

fn App.move_highlighted(edit self, lane: Place) {
  if @current_lane() is :absent { return @refuse(:absent(@highlighted)) }
  if @current_lane() == lane { return }
  @remember()

  // allow(slow-guard): a move goes through everyone anyway, and there are fewer tables.
  @board.move(@highlighted, lane)
}

pub fn App.toggle_absence(edit self) {
  // It's the highlighted person who comes or goes, and nobody else.
  claim every person, was in old @board.places {
    if person == old @highlighted {
      @board.is_here(person) == (was is :absent)
    } else {
      @board.places[person] == was
    }
  }

  @remember()
  match @current_lane() {
    :absent => @board.mark_present(@highlighted)
    :at(_) => @board.mark_absent(@highlighted)
    :unplaced => {
      @board.mark_absent(@highlighted)
      @highlight_next_unplaced()
    }
  }
}

pub fn App.toggle_pin(edit self) {
  :at(number) = @current_lane() else return @refuse(:no_seat_to_pin(@highlighted))
  if @board.is_hosting(@highlighted) { return @refuse(:always_pinned(@highlighted, number)) }

  @remember()
  @board.toggle_pin(@highlighted)
}

pub fn App.fill_tables(edit self) {
  if not @board.places.has(:unplaced) { return @refuse(:nobody_unplaced) }
  @remember()
  fill.seat_unplaced(edit @board, @roster)
  @notice = notices.after_filling(@board, @roster)
}

pub fn App.seat_as_before(edit self) {
  // Nobody who has a seat moves, and who is absent doesn't change.
  claim every person, was in old @board.places {
    @board.is_here(person) == (was is not :absent)
      and if was is :at(_) { @board.places[person] == was }
  }

  // Nobody is given a table but the one that they had in the round before.
  claim every person, was in old @board.places {
    @board.places[person] == was
      or (@board.places[person] is :at(number)
        and @round_before() is some(earlier)
        and @history.seats(earlier).has(Seat { person, table: number }))
  }

  round = @round_before() else return @refuse(:first_round)
  if not @board.places.has(:unplaced) { return @refuse(:nobody_unplaced) }
  after = as_before.seated_at(@board, @history.tables_in(round))
  @notice = notices.after_seating_as_in(round, @board, after)
  @keep_if_changed(after)
}

pub fn App.arrange_board(edit self) {
  // Filling and arranging together keep the rules too.
  claim keeps_pins(old @board, @board.places)
  claim every person, was in old @board.places {
    @board.is_here(person) == (was is not :absent)
      and if was is :at(_) { @board.places[person] is :at(_) }
  }

  var filled = copy @board
  fill.seat_unplaced(edit filled, @roster)
  after = arrange.arranged(filled, @roster)
  @notice = notices.after_arranging(filled, after, @roster)
  @keep_if_changed(after)
}

// A key that moves nobody adds no undo step.
fn App.keep_if_changed(edit self, take after: Board) {
  proved require identical(after.ties, @board.ties)
  proved require keeps_links(@board.ties.party_of, @board.places, after.places)
  claim @board.places == (old after).places

  if after.places == @board.places { return }
  @remember()
  @board = after
}

pub fn App.suggestion(self) -> Suggestion? { swaps.best_swap(@board, @highlighted) }

pub fn App.accept_swap(edit self) {
  // Enter makes the very swap that's offered, and with no offer it moves nobody.
  claim @board.places
    == if (old self).suggestion() is some(offer) {
      (old @board).swapped(offer.swap).places
    } else {
      old @board.places
    }

  suggestion = @suggestion() else return @refuse(:no_swap)
  @remember()
  @board = @board.swapped(suggestion.swap)
}

// Goes through the lanes in order, starting after the highlight.
pub fn App.highlight_next_swap(edit self) {
  everyone = @in_lane_order()

  // Linked people at one table have the same swaps, which can take a while to go through.
  var tried = Set<Part>()
  for step in 1..=everyone.size {
    person = cycle(everyone, @highlighted, step)
    if tried.add(@board.part_of(person)) and swaps.best_swap(@board, person) is not none {
      @highlighted = person
      return
    }
  }

  @notice = notices.no_swap_for_anyone()
}

pub fn App.add_table(edit self) {
  @remember()
  number = @board.free_table_number()
  @board.add_table(number)
  @notice = notices.added_table(number)
}

pub fn App.remove_table(edit self) {
  if @board.tables.size <= 1 { return @refuse(:only_table) }
  @remember()
  @notice = notices.removed_table(@board.tables[@board.tables.size - 1])
  @board.remove_last_table()
}

pub fn App.undo(edit self) {
  snapshot = @earlier.pop() else return @refuse(:nothing_to_undo)
  @board = snapshot.board.with_ties(@board.ties)
  @highlighted = snapshot.highlighted
}

pub fn App.has_unsaved_changes(self) -> Bool { @board.places != @saved_places }

// The file may have corrections to earlier rounds, from a spreadsheet or another copy.
pub fn App.mark_saved(edit self, take now_saved: History) {
  claim @board.places == old @board.places

  met = opening.meetings_for(@roster.size(), @rules.together, now_saved, @round)
  @board = @board.with_ties(Frozen.of(@board.ties.with_meetings(met)))
  @history = Frozen.of(now_saved)
  @saved_places = @board.places
  @notice = notices.saved(@round)
}

fn App.round_before(self) -> Round? {
  @history.round_numbers().last_where(number => number < @round)
}

pub fn App.previous_round(edit self) {
  round = @round_before() else return @refuse(:first_round)
  @ask_to_open(round)
}

pub fn App.next_round(edit self) {
  round = @history.round_numbers().first_where(number => number > @round)
    else return @refuse(:round_not_saved)

  @ask_to_open(round)
}

fn App.ask_to_open(edit self, round: Round) {
  if @has_unsaved_changes() { @question = :leave_unsaved(round) } else { @open(round) }
}

pub fn App.open(edit self, round: Round) {
  require round != @round
  claim @round == round and opening.has_seats(@board.places, @history.seats(round))

  @round = round
  @board = opening.board_for(@roster.size(), @rules, @history, round, @usual_tables)
  @saved_places = @board.places
  @earlier.clear()
  @highlighted = @in_lane_order()[0]
  if @rules.together.any(link => @board.is_split(link.first)) { @notice = notices.sat_apart() }
}

fn App.in_lane_order(self) -> List<PersonId> {
  @board.lanes().flat_map(lane => @board.members(lane))
}

fn App.remember(edit self) {
  @earlier.push(Frozen.of(Snapshot { board: @board, highlighted: @highlighted }))
}

fn App.refuse(edit self, reason: Refusal) { @notice = notices.refusal(reason, @roster) }
