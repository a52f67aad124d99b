import system { FakeDisk }
import ./driver { guests, mixed_six, press, press_in, start, two_rounds }

with Fs, Disk, FileInfo, FileControl = FakeDisk.new()

test "everyone starts unplaced, beside empty tables" {
  var app = start(mixed_six)
  screen = press(edit app, "")
  for text in ["6 here  6 unplaced", "○ Ann", "· Flo", "Table 2", "○0 ◐0 ●0 = 0", "Absent 0"] {
    expect screen.contains(text)
  }
}

test "a lane shows its repeated pairs, and how often they've met" {
  var app = start(rounds: two_rounds)
  expect press(edit app, "").contains("Round 3 (new)  6 here  6 unplaced  0 repeats")
  screen = press(edit app, "111222h")
  for text in ["4 repeats", "Table 1 ↻4", "Ann+Bo ×2", "Ann+Cy", "Bo+Cy", "has met Ann, Bo"] {
    expect screen.contains(text)
  }

  expect not screen.contains("Cy+Di")
  expect press(edit app, "", (80, 12)).contains("(+1)")
}

test "a broken keep-apart rule is shown until it's mended" {
  var app = start(rules: "apart,Ann,Bo")
  expect press(edit app, "").contains("keep apart from Bo")
  screen = press(edit app, "11")
  expect screen.contains("1 clash") and screen.count("!") == 2
  expect not press(edit app, "l2").contains("clash")
}

test "a long lane follows the highlight, and counts the names that it hides" {
  var app = start(guests(30)), session = ui.Session.new((80, 24))
  expect press(edit app, "").contains("↑0 ↓16 more")
  frame = press_in(edit session, edit app, "k")
  expect ui.highlighted_text(frame).trim() == "Guest 39" and frame.text().contains("↑16 ↓0 more")
}

test "tables that are out of sight are counted, and come into view with the highlight" {
  var app = start(guests(40))
  expect press(edit app, "f").contains("tables 1-6 of 8")
  screen = press(edit app, "h")
  expect screen.contains("tables 7-8 of 8") and screen.contains("Table 8")
}
