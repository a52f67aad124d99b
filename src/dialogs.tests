import io
import random
import system { FakeDisk }
import ./driver { escape, mixed_six, press, press_in, start, status_after, two_rounds }

with Fs, Disk, FileInfo, FileControl = FakeDisk.new()

test "? explains the keys and marks, on one screen" {
  var app = start()
  screen = press(edit app, "?")
  expect screen.contains("Highlight someone") and screen.contains("Has met the highlighted person")
  expect screen.contains("Pin or unpin. No b or swap moves a name with *")
  expect screen.contains("Seat everyone, and arrange the whole board")
  expect screen.contains("Seat the unplaced as in the round before")
  expect screen.contains("Undo, or quit")
  expect not press(edit app, "1{escape}").contains("Highlight someone")
  expect not app.has_unsaved_changes()
}

test "Enter, ? and q close the help, and do nothing else" {
  var app = start(), session = ui.Session.new((80, 24))
  expect press_in(edit session, edit app, "1?").text().contains("Keys and marks")
  screen = press_in(edit session, edit app, each("\r", "?", "q")).text()
  expect not screen.contains("Keys and marks") and screen.contains("5 unplaced")
  expect not session.has_quit() and app.question is none and app.notice is none
}

test "it asks before saving a round with a clash, or with someone unplaced" {
  var app = start(rules: "apart,Ann,Bo")
  screen = press(edit app, "11122s")
  expect screen.contains("Unplaced: Flo") and screen.contains("Ann and Bo should be kept apart")
  _ = press(edit app, each("n", escape))
  expect app.question is none and io.read_text("club/rounds.csv") == "round,table,name\n"
  expect status_after(edit app, "sy") == "Saved round 1."
  expect not io.exists("club/round-1.txt")
}

test "no key loses changes unless the screen has said so, and Ctrl-C always quits or asks" {
  keys = "1frb*u[]spq?yn\x03"
  var app = start(mixed_six, rounds: two_rounds), session = ui.Session.new((80, 24)), screen = ""
  var rng = random.new(each(0..60))
  for turn in 0..20 {
    key = Char(keys[rng.below(keys.size)])
    (before, screen_before) = (copy app, copy screen)

    // Every save meets a new version of its round, so that the question about that comes up too.
    io.save("club/rounds.csv", "round,table,name\n{two_rounds}{app.round},{10 + turn},Flo\n")
    screen = press_in(edit session, edit app, "{key}").text()

    if before.has_unsaved_changes() {
      expect not session.has_quit() or screen_before.contains("Quit without saving?")
      expect app.round == before.round
        or screen_before.contains("Go to round {app.round} without saving?")
    }

    if session.has_quit() { break }
    expect key != '\x03' or screen.contains("Quit without saving?")
  }
}
