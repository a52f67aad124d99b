// What the keys do to linked people.
import system { FakeDisk }
import ./board { Place }
import ./driver { press, start }

with Fs, Disk, FileInfo, FileControl = FakeDisk.new()

const bo_unplaced = "1,1,Ann\n1,1,Ed\n1,1,Flo\n1,2,Cy\n1,2,Di\n1,,Bo"

test "linked people are marked, and move together" {
  var app = start(rules: "together,Ann,Cy")
  expect press(edit app, "").contains("stays with Cy")
  expect press(edit app, "2").count("&") == 2
  expect app.board.members(:at(2)) == [0, 2] and app.highlighted == 1
}

test "linked people who sat apart are no repeat once they're brought together" {
  rounds = "1,1,Ann\n1,1,Bo\n2,1,Ann\n2,1,Cy\n2,2,Bo\n2,2,Di\n"
  var app = start(rules: "together,Ann,Bo", rounds: rounds)
  screen = press(edit app, "[2")
  expect app.board.members(:at(2)) == [0, 1, 3]
  expect screen.contains("0 repeats") and not screen.contains("Enter: ")
}

test "linked people who sat apart move together once they share a table, until that's undone" {
  var app =
    start("Ann\nBo\nCy\nDi", "together,Ann,Bo", "1,1,Ann\n1,1,Cy\n1,2,Bo\n1,2,Di", keys: "[")
  saved: List<Place> = [:at(1), :at(2), :at(1), :at(2)]
  expect app.board.places == saved and app.highlighted == 0
  screen = press(edit app, "")
  expect screen.contains("sat apart") and not screen.contains("&")
  expect not screen.contains("stays with")

  together = press(edit app, "2")
  expect app.board.places == [:at(2), :at(2), :at(1), :at(2)]
  _ = press(edit app, "1")
  expect app.board.places == [:at(1), :at(1), :at(1), :at(2)]
  expect together.count("&") == 2 and together.contains("stays with Bo")

  _ = press(edit app, "uu")
  expect app.board.places == saved
  _ = press(edit app, "+3")
  expect app.board.places == [:at(3), :at(2), :at(1), :at(2)]
}

test "linked people who sat apart swap together once they share a table" {
  rounds = "1,1,Ann\n1,1,Cy\n2,1,Ann\n2,1,Di\n2,1,Ed\n2,2,Bo\n2,2,Cy"
  var app = start("Ann\nBo\nCy\nDi\nEd", "together,Ann,Bo", rounds, keys: "[")
  expect press(edit app, "2").contains("repeats 1 → 0, swapping with Di, Ed at table 1")
  _ = press(edit app, "\r")
  expect app.board.places == [:at(1), :at(1), :at(2), :at(2), :at(2)]
}

test "someone who was saved unplaced is still linked to those who have seats" {
  (key, lane) = each(("f", Place.at(1)), ("2", Place.at(2)))
  var app = start(rules: "together,Ann,Bo", rounds: bo_unplaced, keys: "[")
  expect app.highlighted == 1 and app.current_lane() == :unplaced
  warning_at_opening = copy app.notice
  _ = press(edit app, key)
  expect app.board.places == [lane, lane, :at(2), :at(2), :at(1), :at(1)]
  expect warning_at_opening is none
}

test "f names someone who can't join their linked set, and seats them nowhere else" {
  var app = start(rules: "together,Ann,Bo\napart,Bo,Ed", rounds: bo_unplaced, keys: "[")
  screen = press(edit app, "f")
  expect app.board.members(:unplaced) == [1] and not app.has_unsaved_changes()
  expect screen.contains("Joining their linked set would break a keep-apart rule for Bo.")
  expect not screen.contains("Every table")
}
