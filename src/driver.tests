// Starts the app on a workshop and presses its keys, as main does, but with no terminal. A file
// that uses this has to provide a fake disk.
import io
import extra/term_ui as ui
import extra/tui
import ./app { App }
import ./board { Count }
import ./folder
import ./saving
import ./view

pub const down = "\x1b[B"
pub const right = "\x1b[C"
pub const shift_left = "\x1b[1;2D"
pub const shift_right = "\x1b[1;2C"
pub const escape = "\x1b"

// Rows for the workshop's files.
pub const the_six = "Ann\nBo\nCy\nDi\nEd\nFlo"
pub const mixed_six = "Ann,1\nBo,1\nCy,2\nDi,3\nEd,3\nFlo"
pub const two_threes = "1,1,Ann\n1,1,Bo\n1,1,Cy\n1,2,Di\n1,2,Ed\n1,2,Flo\n"
pub const two_rounds = "1,1,Ann\n1,1,Bo\n1,1,Cy\n2,2,Ann\n2,2,Bo\n2,1,Cy\n2,1,Di\n"

const example_roster: Str = embed "../example/roster.csv"
const example_pairs: Str = embed "../example/pairs.csv"
const example_rounds: Str = embed "../example/rounds.csv"

// Writes these rows below each file's headings, in the folder "club", and starts the app on it.
// Then it presses the keys, such as `[` to reopen the last round.
pub fn start(
  people: Str = the_six,
  rules: Str = "",
  rounds: Str = "",
  tables: Count? = none,
  keys: Str = "",
) -> App {
  io.make_folders("club")
  io.save("club/roster.csv", "name,experience\n{people}")
  io.save("club/pairs.csv", "keep,first,second\n{rules}")
  io.save("club/rounds.csv", "round,table,name\n{rounds}")
  var app = restart(tables)
  _ = press(edit app, keys)
  app
}

pub fn start_example() -> App {
  start(rows_of(example_roster), rows_of(example_pairs), rows_of(example_rounds))
}

fn rows_of(file: Str) -> Str { file.cut('\n').1 else "" }

// Starts the app on whatever the folder holds now.
pub fn restart(tables: Count? = none) -> App { App.new(folder.load("club"), tables) }

// Returns the text on the screen afterward.
pub fn press(edit app: App, keys: Str, size: (Int, Int) = (80, 24)) -> Text {
  var session = ui.Session.new(size)
  press_in(edit session, edit app, keys).text()
}

// The session knows whether the app has quit, and the frame has the screen's styles too.
pub fn press_in(edit session: ui.Session, edit app: App, keys: Str) -> tui.Frame {
  session.send_keys(keys)
  session.render((edit provider) => with ui.View = edit provider {
    view.show(edit app)
    saving.carry_out(edit app, "club")
  })
}

// Returns the screen's last row, which has the notice if that's short.
pub fn status_after(edit app: App, keys: Str) -> Text { press(edit app, keys).lines()[23] }

pub fn names_at(app: App, number: Int) -> Text { app.roster.names(app.board.members(:at(number))) }

// Returns the names that have a pin's mark beside them.
pub fn pinned_names(edit app: App) -> Text {
  cells = press(edit app, "").split_text("│").filter(cell => cell.contains("*"))
  cells.map(cell => cell.words().list()[1]).sorted().join(", ")
}

pub fn guests(count: Size) -> Text { List.filled_by(count, n => "Guest {n + 10}").join("\n") }
