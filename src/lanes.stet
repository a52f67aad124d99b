// Draws the lanes.
import extra/term_ui as ui
import extra/tui { Run, Style }
import ./app { App }
import ./board { Board, Place, Table }
import ./grid { Grid }
import ./pairs { Pair }
import ./roster { Experience, PersonId }
import ./swaps { Suggestion }
import ./ties { Meeting }

const borders = 2

pub const muted = Style { dim: true }
pub const good = Style { color: :green, bold: true }
pub const alarm = Style { color: :red, bold: true }
pub const warning = Style { color: :yellow, bold: true }
pub const repeat_style = Style { color: :yellow }

pub table experience_style(experience: Experience) -> Style {
  :beginner     => Style { color: :cyan }
  :intermediate => Style { color: :blue }
  :advanced     => Style { color: :magenta }
  :unknown      => muted
}

// What the screen points out about the board. It's worked out afresh for each frame.
pub data Marks {
  repeats: List<Meeting>,
  clashes: List<Pair>,
  suggestion: Suggestion?,
  // Those who have met the highlighted person.
  acquainted: List<PersonId>,
}

pub fn Marks.of(app: App) -> Marks {
  Marks {
    repeats: app.board.repeats(),
    clashes: app.board.clashes(),
    suggestion: app.suggestion(),
    acquainted: app.board.ties.met.filter_map(meeting => {
      if meeting.pair.has(app.highlighted) { meeting.pair.other(app.highlighted) } else { none }
    }),
  }
}

pub fn show(app: App, marks: Marks, grid: Grid, side_width: Size, rows: Size) {
  (first, end) = grid.page(app.board, app.current_lane())
  height = rows / grid.down
  ui.row(height: :fill, () => {
    ui.column(width: :fixed(side_width), () => side_lanes(app, marks, height * grid.down))
    ui.column(
      width: :fill,
      () => for band in 0..grid.down {
        ui.row(
          height: :fixed(height),
          () => for column in 0..grid.across {
            position = first + band * grid.across + column
            if position < end {
              table_lane(app, marks, app.board.tables[position], height)
            } else {
              ui.spacer()
            }
          },
        )
      },
    )
  })
}

fn side_lanes(app: App, marks: Marks, rows: Size) {
  spare = rows - max(app.board.head_count(:unplaced), 1) - borders
  absent_height = min(max(app.board.head_count(:absent), 1) + borders, max(spare, rows / 3))
  side_lane(app, marks, :unplaced, "Unplaced", rows - absent_height)
  side_lane(app, marks, :absent, "Absent", absent_height)
}

fn side_lane(app: App, marks: Marks, lane: Place, title: Str, height: Size) {
  members = app.board.members(lane)
  border = border_of(app, marks, lane)
  ui.panel("{title} {members.size}", height: :fixed(height), border_style: border, () => {
    names(app, marks, members, height - borders)
  })
}

// From the top: the names, the repeated pairs that there's room for, and the mix.
fn table_lane(app: App, marks: Marks, number: Table, height: Size) {
  lane = Place.at(number)
  members = app.board.members(lane)
  repeats = marks.repeats.filter(meeting => app.board.places[meeting.pair.first] == lane)
  count = repeats.sum(meeting => meeting.times)
  title = if count == 0 { "Table {number}" } else { "Table {number} ↻{count}" }
  room = height - borders - 1
  ui.panel(title, width: :fill, border_style: border_of(app, marks, lane), () => {
    names(app, marks, members, room)
    repeated_pairs(app, repeats, max(room - members.size, 0))
    ui.spacer()
    mix(app, members)
  })
}

fn border_of(app: App, marks: Marks, lane: Place) -> Style {
  if marks.clashes.any(pair => app.board.places[pair.first] == lane) { return alarm }
  if lane is :unplaced and app.board.places.has(lane) { return warning }
  if lane == app.current_lane() { Style { bold: true } } else { muted }
}

// If there are too many for `room`, this shows those around the highlight, and counts the others.
fn names(app: App, marks: Marks, members: [PersonId], room: Int) {
  if members.size <= max(room, 1) {
    for person in members { name_row(app, marks, person) }
    return
  }

  shown = max(room - 1, 1)
  first = ((members.find(app.highlighted) else 0) - shown / 2).clamp(0, members.size - shown)
  for person in members[first..first + shown] { name_row(app, marks, person) }
  ui.label("↑{first} ↓{members.size - first - shown} more", style: muted)
}

fn name_row(app: App, marks: Marks, person: PersonId) {
  experience = app.roster.people[person].experience
  repeats = marks.repeats.sum(meeting => if meeting.pair.has(person) { meeting.times } else { 0 })
  ui.row(() => {
    ui.label("{experience.mark} ", style: experience_style(experience), width: :fixed(2))
    ui.label(app.roster.name(person), style: name_style(app, marks, person), width: :fill)
    if app.board.is_pinned(person) { flag("*", Style {}) }
    if not stays_with(app.board, person).is_empty() { flag("&", Style {}) }
    if marks.clashes.any(pair => pair.has(person)) { flag("!", alarm) }
    if is_in_swap(app, marks, person) { flag("⇄", good) }
    if repeats > 0 { flag("↻{repeats}", repeat_style) }
  })
}

// Returns those whom pairs.csv names with this person. While their party is split, a link to
// another lane holds nobody, so it returns those who move with them.
pub fn stays_with(board: Board, person: PersonId) -> List<PersonId> {
  named = pairs.partners(board.ties.together, person)
  if named.is_empty() or not board.is_split(person) { return named }
  board.movers(person).filter(other => other != person)
}

fn are_held_together(board: Board, one: PersonId, other: PersonId) -> Bool {
  board.are_linked(one, other) and (not board.is_split(one) or board.movers(one).has(other))
}

fn is_in_swap(app: App, marks: Marks, person: PersonId) -> Bool {
  marks.suggestion is some(suggestion) and app.board.is_moved_by(suggestion.swap, person)
}

// A fixed width makes a long name give way, and not the flag beside it.
fn flag(text: Str, style: Style) {
  ui.label(text, style: style, width: :fixed(text.char_count()))
}

fn name_style(app: App, marks: Marks, person: PersonId) -> Style {
  if person == app.highlighted { return Style { reverse: true } }
  if marks.clashes.any(pair => pair.has(person)) { return alarm }
  if is_in_swap(app, marks, person) { return good }
  if are_held_together(app.board, person, app.highlighted) { return Style { underline: true } }
  if marks.acquainted.has(person) { muted } else { Style {} }
}

// Lists the highlighted person's pairs first, and then the most frequent. The last row says how
// many didn't fit.
fn repeated_pairs(app: App, repeats: [Meeting], room: Size) {
  ordered = repeats.sorted_by(meeting => (not meeting.pair.has(app.highlighted), -meeting.times))
  for row, meeting in ordered.first_items(room) {
    (one, other) = (meeting.pair.first, meeting.pair.second)
    text = "{app.roster.short_name(one)}+{app.roster.short_name(other)}{how_often(meeting)}"
    ui.row(() => {
      ui.label(text, style: repeat_style, width: :fill)
      if row == room - 1 and repeats.size > room { flag(" (+{repeats.size - room})", muted) }
    })
  }
}

pub fn how_often(meeting: Meeting) -> Text {
  if meeting.times > 1 { " ×{meeting.times}" } else { "" }
}

// How many at the table have each level of experience, and how many there are in all.
fn mix(app: App, members: [PersonId]) {
  var runs = List<Run>()
  for level in Experience.all {
    count = members.count(person => app.roster.people[person].experience == level)
    if count == 0 and level is :unknown { continue }
    style = if count == 0 { muted } else { experience_style(level) }
    runs.push(Run { text: "{level.mark}{count} ", style })
  }

  runs.push(Run { text: "= {members.size}", style: muted })
  ui.styled_text(runs, wraps: false)
}
