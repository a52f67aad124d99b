// What the screen shows, and what each key does.
import extra/term_ui as ui
import extra/tui { Key, Run, Style }
import ./app { App }
import ./dialogs
import ./grid { Direction, Grid, narrow_lane }
import ./lanes { Marks, alarm, good, muted, repeat_style, warning }
import ./notices { Tone }
import ./pairs
import ./roster { NameLength }
import ./saving { Save }
import ./swaps { Suggestion }

// The rows above and below the lanes.
const margin_rows = 4

const key_summary =
  "1-9 move  a absent  f fill  b best  n next swap  s save  p print  ? help  q quit"

// Each direction has an arrow, and a letter as in vi.
table direction_keys(direction: Direction) -> (Key, Key) {
  :up    => (:up, :char('k'))
  :down  => (:down, :char('j'))
  :left  => (:left, :char('h'))
  :right => (:right, :char('l'))
}

table tone_style(tone: Tone) -> Style {
  :done    => good
  :caution => warning
  :refused => alarm
}

// This runs several times for each key, so the state changes only inside a handler.
pub fn show(edit app: App) {
  ui.with_size((columns, rows) => {
    side_width = min(max(columns / 6, narrow_lane), columns / 2)
    lane_rows = max(rows - margin_rows, 0)
    grid = Grid.fit(app.board, columns - side_width, lane_rows)
    marks = Marks.of(app)
    header(app, marks, grid)
    lanes.show(app, marks, grid, side_width, lane_rows)
    about_highlighted(app, marks, columns)
    advice(app, marks, columns)
    status_line(app, marks, columns, rows)
    handle_keys(edit app, grid)
  })

  dialogs.show(edit app)

  // This sees every key first, even while a dialog is open.
  ui.intercept_keys(event => {
    app.notice = none  // A notice lasts until the next key.

    // A second Ctrl-C, at the question about quitting, does end the program.
    if event is not :key(:char('c'), :ctrl) { return false }
    if not app.has_unsaved_changes() or app.question is some(:quit_unsaved) { return false }
    app.question = :quit_unsaved
    true
  })
}

fn handle_keys(edit app: App, grid: Grid) {
  for direction in Direction.all {
    (arrow, letter) = direction_keys(direction)
    if ui.is_pressed(arrow) or ui.is_pressed(letter) { app.highlight_neighbor(grid, direction) }
  }

  for number, digit in "0123456789".char_list() {
    if ui.is_pressed(:char(digit)) {
      app.send_to(if number == 0 { :unplaced } else { :at(number) })
    }
  }

  if ui.is_pressed(:char('<')) or ui.is_pressed(:left, mods: :shift) { app.shift(-1) }
  if ui.is_pressed(:char('>')) or ui.is_pressed(:right, mods: :shift) { app.shift(1) }
  if ui.is_pressed(:enter) { app.accept_swap() }
  if ui.is_pressed(:char('n')) { app.highlight_next_swap() }
  if ui.is_pressed(:char('f')) { app.fill_tables() }
  if ui.is_pressed(:char('r')) { app.seat_as_before() }
  if ui.is_pressed(:char('b')) { app.arrange_board() }
  if ui.is_pressed(:char('a')) { app.toggle_absence() }
  if ui.is_pressed(:char('*')) { app.toggle_pin() }
  if ui.is_pressed(:char('+')) { app.add_table() }
  if ui.is_pressed(:char('-')) { app.remove_table() }
  if ui.is_pressed(:char('u')) { app.undo() }
  if ui.is_pressed(:char('[')) { app.previous_round() }
  if ui.is_pressed(:char(']')) { app.next_round() }
  if ui.is_pressed(:char('s')) { app.pending_save = Save {} }
  if ui.is_pressed(:char('p')) { app.pending_save = Save { prints: true } }
  if ui.is_pressed(:char('?')) { app.is_showing_help = true }
  if ui.is_pressed(:char('q')) {
    if app.has_unsaved_changes() { app.question = :quit_unsaved } else { ui.quit() }
  }
}

fn header(app: App, marks: Marks, grid: Grid) {
  board = app.board
  unplaced = board.head_count(:unplaced)
  var runs: List<Run> = [
    Run { text: "Round {app.round}", style: Style { bold: true } },
    save_state(app),
    Run { text: "  {board.places.size - board.head_count(:absent)} here" },
  ]

  if unplaced > 0 {
    runs.push(Run { text: "  {unplaced} unplaced", style: warning })
  }

  repeats = board.repeat_count()
  runs.push(Run {
    text: "  {repeats.with_noun("repeat", "repeats")}",
    style: if repeats == 0 { good } else { repeat_style },
  })

  clashes = marks.clashes.size
  if clashes > 0 {
    runs.push(Run { text: "  {clashes.with_noun("clash", "clashes")}", style: alarm })
  }

  (first, end) = grid.page(board, app.current_lane())
  if end - first < board.tables.size {
    runs.push(Run { text: "  tables {first + 1}-{end} of {board.tables.size}", style: muted })
  }

  ui.styled_text(runs, wraps: false)
}

fn save_state(app: App) -> Run {
  if app.has_unsaved_changes() { return Run { text: " (not saved)", style: warning } }
  Run {
    text: if app.history.seats(app.round).is_empty() { " (new)" } else { " (saved)" },
    style: muted,
  }
}

fn about_highlighted(app: App, marks: Marks, columns: Size) {
  full = description(app, marks, :full)
  runs = if tui.row_width(full) <= columns { full } else { description(app, marks, :short) }
  ui.styled_text(runs, wraps: false)
}

fn description(app: App, marks: Marks, length: NameLength) -> List<Run> {
  person = app.roster.people[app.highlighted]
  var runs: List<Run> = [Run { text: person.name, style: Style { bold: true } }]
  if person.experience is not :unknown {
    style = lanes.experience_style(person.experience)
    runs.push(Run { text: " {person.experience.mark} {person.experience.name}", style })
  }

  linked = lanes.stays_with(app.board, app.highlighted)
  runs.extend(rule_runs("stays with", app.roster.names(linked, length), Style {}))
  apart = pairs.partners(app.board.ties.apart, app.highlighted)
  style = if marks.clashes.any(pair => pair.has(app.highlighted)) { alarm } else { Style {} }
  runs.extend(rule_runs("keep apart from", app.roster.names(apart, length), style))

  met = marks.repeats.filter(meeting => meeting.pair.has(app.highlighted)).map(meeting => {
    "{app.roster.short_name(meeting.pair.other(app.highlighted))}{lanes.how_often(meeting)}"
  })

  if not met.is_empty() {
    runs.push(Run { text: "  has met {met.join(", ")}", style: repeat_style })
  }

  runs
}

fn rule_runs(words: Str, names: Str, style: Style) -> List<Run> {
  if names.is_empty() { return [] }
  [Run { text: "  {words} {names}", style }]
}

fn advice(app: App, marks: Marks, columns: Size) {
  suggestion = marks.suggestion else return ui.label(without_swap(app), style: muted)
  ui.label(offer(app, suggestion, columns), style: good)
}

// Only the names give way, so that the counts and the table can be read.
fn offer(app: App, suggestion: Suggestion, columns: Size) -> Text {
  swap = suggestion.swap
  coming = app.board.members(:at(swap.to)).filter(person => app.board.is_moved_by(swap, person))
  before = app.board.repeat_count()
  start = "Enter: repeats {before} → {before - suggestion.gain.repeats}, swapping with "
  end = " at table {swap.to}"
  room = max(columns - tui.display_width(start + end), 0)
  full = app.roster.names(coming)
  names = if tui.display_width(full) <= room { full } else { app.roster.names(coming, :short) }
  start + tui.truncate(names, room) + end
}

fn without_swap(app: App) -> Str {
  match app.current_lane() {
    :unplaced => "Type a table's number to seat them, or f to seat everyone."
    :at(_) if app.board.is_pinned(app.highlighted) => "They're pinned, so no swap moves them."
    :at(_) if app.board.is_held(app.highlighted) =>
      "They're linked to someone who is pinned, so no swap moves them."
    :at(_) => "There's no swap to offer for them."
    :absent => "Absent, so they meet nobody in this round."
  }
}

// A long notice covers the rows above it, so that the lanes needn't move. Enter still makes the
// swap, so the offer is drawn again above the notice.
fn status_line(app: App, marks: Marks, columns: Size, rows: Size) {
  notice = app.notice else return ui.label(key_summary, style: muted)
  room = if marks.suggestion is none { rows } else { rows - 1 }
  ui.label("")
  ui.overlay(:bottom_left, width: :fill, () => {
    if marks.suggestion is not none { advice(app, marks, columns) }
    ui.text(notice.fitted(columns, room), style: tone_style(notice.tone))
  })
}
