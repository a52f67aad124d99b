// A Session runs the view with no terminal.
import ./roster { Roster }

const down = "\x1b[B"
const six_people = "name,experience\nAnn,1\nBo,1\nCy,2\nDi,3\nEd,3\nFlo\n"

fn small_app() -> App { App.new(Roster.parse(six_people), 2) }

fn press(edit app: App, keys: Str, size: (Int, Int) = (80, 24)) -> tui.Frame {
  var session = ui.Session.new(size)
  session.send_keys(keys)
  session.render((edit provider) => with ui.View = edit provider { show(edit app) })
}

test "everyone starts unplaced, beside empty tables" {
  var app = small_app()
  screen = press(edit app, "").text()
  for text in ["6 here  6 unplaced", "○ Ann", "· Flo", "Table 2", "○0 ◐0 ●0 = 0", "Absent 0"] {
    expect screen.contains(text)
  }
}

test "the arrows and their letters move the highlight" {
  var app = small_app()
  frame = press(edit app, "{down}jjk")
  expect ui.highlighted_text(frame).trim() == "Cy" and frame.text().contains("Cy ◐ intermediate")
}

test "a long lane follows the highlight, and counts the names that it hides" {
  var app = App.new(Roster.parse("name\n" + List.filled_by(30, n => "Guest {n + 10}").join("\n")))
  expect press(edit app, "").text().contains("↑0 ↓16 more")
  frame = press(edit app, "k")
  expect ui.highlighted_text(frame).trim() == "Guest 39" and frame.text().contains("↑16 ↓0 more")
}
