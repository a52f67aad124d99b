// Draws the lanes.
import extra/term_ui as ui
import extra/tui { Run, Style }
import ./app { App }
import ./board { Place, Table }
import ./grid { Grid }
import ./roster { Experience, PersonId }

const borders = 2

pub const muted = Style { dim: true }
pub const good = Style { color: :green, bold: true }
pub const alarm = Style { color: :red, bold: true }
pub const warning = Style { color: :yellow, bold: true }

pub table experience_style(experience: Experience) -> Style {
  :beginner     => Style { color: :cyan }
  :intermediate => Style { color: :blue }
  :advanced     => Style { color: :magenta }
  :unknown      => muted
}

pub fn show(app: App, grid: Grid, side_width: Size, rows: Size) {
  (first, end) = grid.page(app.board, app.current_lane())
  ui.row(height: :fill, () => {
    ui.column(width: :fixed(side_width), () => side_lanes(app, rows))
    ui.column(
      width: :fill,
      () => for band in 0..grid.down {
        height = rows / grid.down
        ui.row(
          height: :fixed(height),
          () => for column in 0..grid.across {
            position = first + band * grid.across + column
            if position < end {
              table_lane(app, app.board.tables[position], height)
            } else {
              ui.spacer()
            }
          },
        )
      },
    )
  })
}

fn side_lanes(app: App, rows: Size) {
  unplaced = app.board.head_count(:unplaced)
  absent = app.board.head_count(:absent)
  spare = rows - max(unplaced, 1) - borders
  absent_height = min(max(absent, 1) + borders, max(spare, rows / 3))
  side_lane(app, :unplaced, "Unplaced {unplaced}", rows - absent_height, unplaced > 0)
  side_lane(app, :absent, "Absent {absent}", absent_height, false)
}

fn side_lane(app: App, lane: Place, title: Str, height: Size, needs_attention: Bool) {
  border_style = if needs_attention { warning } else { border_of(app, lane) }
  ui.panel(title, height: :fixed(height), border_style: border_style, () => {
    names(app, app.board.members(lane), height - borders)
  })
}

fn table_lane(app: App, number: Table, height: Size) {
  members = app.board.members(:at(number))
  ui.panel("Table {number}", width: :fill, border_style: border_of(app, :at(number)), () => {
    names(app, members, height - borders - 1)
    ui.spacer()
    mix(app, members)
  })
}

fn border_of(app: App, lane: Place) -> Style {
  if app.board.clashes().any(pair => app.board.places[pair.first] == lane) { return alarm }
  if lane == app.current_lane() { Style { bold: true } } else { muted }
}

// If there are too many for `room`, this shows those around the highlight, and counts the others.
fn names(app: App, members: [PersonId], room: Int) {
  if members.size <= max(room, 1) {
    for person in members { name_row(app, person) }
    return
  }

  shown = max(room - 1, 1)
  first = ((members.find(app.highlighted) else 0) - shown / 2).clamp(0, members.size - shown)
  for person in members[first..first + shown] { name_row(app, person) }
  ui.label("↑{first} ↓{members.size - first - shown} more", style: muted)
}

fn name_row(app: App, person: PersonId) {
  experience = app.roster.people[person].experience
  clashes = app.board.clashes().any(pair => pair.has(person))
  style = Style {
    ..if clashes { alarm } else { Style {} },
    reverse: person == app.highlighted,
    underline: person != app.highlighted and app.board.are_linked(person, app.highlighted),
  }

  ui.row(() => {
    ui.label("{experience.mark} ", style: experience_style(experience), width: :fixed(2))
    ui.label(app.roster.name(person), style: style, width: :fill)
    if app.board.ties.together.any(link => link.has(person)) { ui.label("&") }
    if clashes { ui.label("!", style: alarm) }
  })
}

// How many at the table have each level of experience, and how many there are in all.
fn mix(app: App, members: [PersonId]) {
  var runs = List<Run>()
  for level in Experience.all {
    count = members.count(person => app.roster.people[person].experience == level)
    if count == 0 and level is :unknown { continue }
    style = if count == 0 { muted } else { experience_style(level) }
    runs.push(Run { text: "{level.mark}{count} ", style })
  }

  runs.push(Run { text: "= {members.size}", style: muted })
  ui.styled_text(runs, wraps: false)
}
