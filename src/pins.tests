// What the keys do to hosts, and to those whom the leader pins.
import system { FakeDisk }
import ./driver { pinned_names, press, start }

with Fs, Disk, FileInfo, FileControl = FakeDisk.new()

test "* pins and unpins someone who has a seat, and u takes it back" {
  var app = start("Ann\nBo", rounds: "1,1,Ann\n1,2,Bo", keys: "[")
  for (key, names) in [("*", "Ann"), ("*", ""), ("u", "Ann"), ("u", "")] {
    expect press(edit app, key).contains("Round 1 (saved)")
    expect pinned_names(edit app) == names
  }

  _ = press(edit app, "*][")
  expect app.round == 1 and pinned_names(edit app) == ""
}

test "* is refused for someone who is unplaced or absent" {
  var app = start()
  expect press(edit app, each("*", "ak*")).contains("Ann has no seat")
  expect pinned_names(edit app) == "" and press(edit app, "uu").contains("nothing to undo")
}

test "a pin goes along with a move by hand, and ends with the seat" {
  var app = start("Ann\nBo\nCy", "together,Ann,Bo", "1,1,Ann\n1,1,Bo\n1,2,Cy", keys: "[")
  _ = press(edit app, "*2")
  expect app.board.places[..2] == [:at(2), :at(2)] and pinned_names(edit app) == "Ann"
  _ = press(edit app, each("01", "j01", "aa", "-1"))
  expect app.board.places[0] is :at(_) and pinned_names(edit app) == ""
  _ = press(edit app, "uu")
  expect pinned_names(edit app) == "Ann"
}

test "someone whom a pin holds is offered no swap, and is told why" {
  rounds = "1,1,Ann\n1,1,Cy\n2,1,Ann\n2,1,Bo\n2,1,Cy\n2,2,Di\n2,2,Ed"
  var app = start("Ann\nBo\nCy\nDi\nEd", "together,Ann,Bo", rounds, keys: "[")
  expect press(edit app, "").contains("Enter: ")
  expect press(edit app, "*").contains("They're pinned, so no swap moves them.")
  expect press(edit app, "j").contains("They're linked to someone who is pinned")
  _ = press(edit app, "\r")
  expect not app.has_unsaved_changes()
  expect press(edit app, "n").contains("Enter: repeats 1 → 0") and app.highlighted == 2
}

test "a host is pinned at her own table, and is like anyone elsewhere" {
  var app = start("Ann\nBo\nCy", "at,Ann,1", "1,1,Ann\n1,1,Bo\n2,1,Ann\n2,1,Bo\n2,2,Cy", keys: "[")
  screen = press(edit app, "*")
  expect screen.contains("Ann is a host of table 1") and screen.contains("They're pinned")
  expect press(edit app, "u").contains("nothing to undo") and pinned_names(edit app) == "Ann"
  for (key, names) in [("2", ""), ("*", "Ann"), ("1", "Ann"), ("2", "Ann"), ("*", "")] {
    _ = press(edit app, key)
    expect pinned_names(edit app) == names
  }
}

test "opening a round doesn't take a host to her table" {
  var app = start("Ann\nBo", "at,Ann,2", "1,1,Ann\n1,2,Bo", keys: "[")
  expect app.board.places == [:at(1), :at(2)] and pinned_names(edit app) == ""
}

test "f seats the hosts at their tables, where they're pinned" {
  (tables, first_table, pinned) =
    each((2, "Cy, Di, Ed", "Ann, Cy"), (1, "Ann, Bo, Cy, Di, Ed, Flo", "Cy"))
  rules = "together,Ann,Bo\nat,Ann,2\nat,Cy,1"
  var app = start(rules: rules, tables: tables)
  expect press(edit app, "").contains("6 unplaced")
  expect not press(edit app, "f").contains("unplaced")
  expect app.roster.names(app.board.members(:at(1))) == first_table
    and pinned_names(edit app) == pinned
}

test "f names a host whose seat would break a keep-apart rule, and her linked set" {
  rules = "at,Ann,1\ntogether,Ann,Di\napart,Bo," + each("Ann", "Di")
  var app = start("Ann\nBo\nCy\nDi", rules, "1,1,Bo\n1,2,Cy\n1,,Ann\n1,,Di", keys: "[")
  screen = press(edit app, "f")
  expect screen.contains("Sitting at the host's table would break a keep-apart rule for Ann, Di.")
  expect not app.has_unsaved_changes()
}
