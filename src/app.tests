// Moving people by hand, and going from round to round.
import io
import system { FakeDisk }
import extra/term_ui as ui
import ./board { Place }
import ./driver {
  down, mixed_six, press, press_in, shift_left, shift_right, start, status_after, two_rounds,
}

with Fs, Disk, FileInfo, FileControl = FakeDisk.new()

test "the arrows and their letters move the highlight" {
  var app = start(mixed_six), session = ui.Session.new((80, 24))
  frame = press_in(edit session, edit app, "{down}jjk")
  expect ui.highlighted_text(frame).trim() == "Cy" and frame.text().contains("Cy ◐ intermediate")
}

test "digits deal the unplaced people one after another" {
  var app = start(mixed_six)
  screen = press(edit app, "121122")
  expect app.board.places == [:at(1), :at(2), :at(1), :at(1), :at(2), :at(2)]
  expect screen.contains("○1 ◐1 ●1 = 3") and screen.contains("○1 ◐0 ●1 ·1 = 3")
  expect screen.contains("Unplaced 0")
}

test "< and > carry a person through the lanes, but never into Absent" {
  var app = start()
  for (keys, lane) in [
    (">", Place.at(1)),
    (shift_right, Place.at(2)),
    (">", :unplaced),
    ("<", :at(2)),
  ] {
    _ = press(edit app, keys)
    expect app.highlighted == 0 and app.current_lane() == lane
  }
}

test "an absent person can't be seated until they've come" {
  var app = start()
  expect press(edit app, "ak" + each("1", ">")).contains("Ann is absent")
  expect app.current_lane() == :absent
  expect not press(edit app, "a1").contains("is absent")
  expect app.board.places[0] == :at(1)
}

test "someone who is marked absent at a table stays highlighted, and can't be carried" {
  var app = start(keys: shift_left), session = ui.Session.new((80, 24))
  expect app.board.places[0] == :at(2)
  frame = press_in(edit session, edit app, "a")
  expect ui.highlighted_text(frame).trim() == "Ann"
  expect frame.text().lines()[21..23] == ["Ann", "Absent, so they meet nobody in this round."]
  expect status_after(edit app, "<") == "Ann is absent. Press a if they've come."
}

test "a goes on to the next unplaced name, as a digit does" {
  var app = start()
  _ = press(edit app, "aa1")
  expect app.board.places[..4] == [:absent, :absent, :at(1), :unplaced]
}

test "tables come and go, and u takes back each change" {
  var app = start()
  expect press(edit app, "3").contains("There's no table 3")
  _ = press(edit app, "+3-")
  expect app.board.tables == [1, 2] and app.board.places[0] == :unplaced
  _ = press(edit app, "u")
  expect app.board.places[0] == :at(3) and app.highlighted == 1
  expect press(edit app, "uuu").contains("nothing to undo")
  expect app.board.tables == [1, 2] and app.board.head_count(:unplaced) == 6
  expect app.highlighted == 0
  expect press(edit app, "--").contains("That's the only table")
}

test "a table that fills a gap in the numbers is drawn last, printed in order and removed first" {
  var app = start(rounds: "1,1,Ann\n1,1,Bo\n1,3,Cy\n1,3,Di")
  screen = press(edit app, "[+")
  expect screen.lines()[23] == "Added table 2."
  expect screen.cut_text("Table 3").1 is some(rest) and rest.contains("Table 2")

  _ = press(edit app, "2p")
  expect io.read_text("club/round-1.txt").split('\x0c').list() == [
    "Table 1 - Round 1\n=================\n\nBo\n",
    "Table 2 - Round 1\n=================\n\nAnn\n",
    "Table 3 - Round 1\n=================\n\nCy\nDi\n",
  ]

  expect status_after(edit app, "-") == "Removed table 2."
  expect app.board.places[..4] == [:unplaced, :at(1), :at(3), :at(3)]
}

test "[ and ] go through the rounds, and ask before losing changes" {
  var app = start(rules: "together,Ann,Cy", rounds: two_rounds)
  expect press(edit app, "]").contains("Save this round before starting another")
  expect press(edit app, "1[").contains("Go to round 2 without saving?")
  screen = press(edit app, "y")
  expect screen.contains("Round 2 (saved)  4 here  1 repeat") and screen.contains("sat apart")
  expect press(edit app, "u").contains("nothing to undo")
  expect press(edit app, "[[").contains("This is the first round")
  expect press(edit app, "]]").contains("Round 3 (new)  6 here  6 unplaced")
  expect app.notice is none
}

test "a latecomer isn't seated alone at a table that had been removed" {
  var app = start(rounds: "1,1,Ann\n1,1,Bo\n1,1,Cy\n1,1,Di\n1,1,Ed\n1,,Flo", keys: "[")
  expect app.board.tables == [1]
  _ = press(edit app, "f")
  expect app.board.head_count(:at(1)) == 6
  barely_begun = "1,1,Ann\n1,,Bo\n1,,Cy\n1,,Di\n1,,Ed\n1,,Flo"
  expect start(rounds: barely_begun, keys: "[").board.tables == [1, 2]
}
