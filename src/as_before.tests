import system { FakeDisk }
import ./driver { names_at, pinned_names, press, start, start_example, status_after, two_threes }
import ./history

with Fs, Disk, FileInfo, FileControl = FakeDisk.new()

test "r seats everyone as in the round before, and one u takes it back" {
  var app = start(rounds: two_threes)
  expect status_after(edit app, "r") == "Seated 6 people as in round 1."
  expect names_at(app, 1) == "Ann, Bo, Cy" and names_at(app, 2) == "Di, Ed, Flo"
  expect press(edit app, "").lines()[0] == "Round 2 (not saved)  6 here  6 repeats"
  expect app.highlighted == 0 and app.question is none and app.history.seats(2).is_empty()
  expect status_after(edit app, "r") == "Nobody is unplaced."
  expect press(edit app, "u").contains("6 unplaced")
}

test "r gives the example workshop its tables from round 3" {
  var app = start_example()
  expect status_after(edit app, "r") == "Seated 30 people as in round 3."
  expect press(edit app, "").lines()[0] == "Round 4 (not saved)  30 here  77 repeats"
  expect history.seats_of(app.board) == app.history.seats(3)
}

test "r leaves the absent and the seated where they are, and a full table doesn't stop it" {
  var app = start(rounds: two_threes)
  expect status_after(edit app, "a2r") == "Seated 4 people as in round 1."
  expect names_at(app, 1) == "Cy" and names_at(app, 2) == "Bo, Di, Ed, Flo"
  expect press(edit app, "").contains("5 here  3 repeats") and app.highlighted == 2
}

test "r may break a keep-apart rule, and pins a host only if she sat at her own table" {
  var app = start(rules: "apart,Ann,Bo\nat,Cy,2\nat,Di,2", rounds: two_threes)
  expect press(edit app, "r").contains("1 clash") and pinned_names(edit app) == "Di"
  expect names_at(app, 1) == "Ann, Bo, Cy" and names_at(app, 2) == "Di, Ed, Flo"
}

test "r leaves unplaced those who had no table, or whose table isn't on the board" {
  var app = start(rounds: "1,1,Ann\n1,1,Bo\n1,2,Cy\n1,3,Di\n1,,Ed")
  expect status_after(edit app, "r") == "Seated 3 people as in round 1. 3 still unplaced."
  expect status_after(edit app, "r") == "Seated 0 people as in round 1. 3 still unplaced."
  expect status_after(edit app, "+r") == "Seated 1 person as in round 1. 2 still unplaced."
  expect app.board.places == [:at(1), :at(1), :at(2), :at(3), :unplaced, :unplaced]
  expect press(edit app, "uuu").contains("6 unplaced") and app.board.tables == [1, 2]
}

test "r goes by the round that [ would open, and looks no further back" {
  rounds = "1,1,Ann\n1,2,Bo\n3,2,Ann\n3,,Bo\n4,1,Ann\n4,1,Bo"
  var app = start("Ann\nBo", rounds: rounds)
  expect status_after(edit app, "[[r") == "Seated 1 person as in round 1."
  expect app.round == 3 and names_at(app, 2) == "Ann, Bo"

  // In round 4, with both unplaced, Bo doesn't get his table from round 1.
  expect status_after(edit app, "]y0l0+r") == "Seated 1 person as in round 3. 1 still unplaced."
  expect app.board.places == [:at(2), :unplaced]
}

test "r is refused in the first round, whether or not anyone is unplaced" {
  var app = start()
  expect status_after(edit app, "r") == "This is the first round."
  expect app.board.head_count(:unplaced) == 6
  expect status_after(edit app, "u") == "There's nothing to undo."
  expect status_after(edit app, "fr") == "This is the first round."
}

test "r leaves linked people unplaced rather than part them" {
  bo = each("1,2,Bo", "1,3,Bo", "1,,Bo", "")
  var app = start(rules: "together,Ann,Bo", rounds: two_threes.replace("1,1,Bo\n", "") + bo)
  expect status_after(edit app, "r") == "Seated 4 people as in round 1. 2 still unplaced."
  expect app.board.members(:unplaced) == [0, 1]

  // While Bo is absent, Ann can go back.
  expect status_after(edit app, "jar") == "Seated 1 person as in round 1."
  expect app.board.places[..2] == [:at(1), :absent]
}

test "r seats someone whose linked set is at one table only if they sat at that table" {
  (anns_table, lane) = each((1, Place.at(1)), (2, Place.unplaced))
  var app =
    start(rules: "together,Ann,Bo", rounds: "{two_threes}2,{anns_table},Ann\n2,,Bo\n2,1,Cy\n2,2,Di")
  _ = press(edit app, "[r")
  expect app.board.places[..2] == [:at(anns_table), lane]
}

test "r seats the unplaced part of a linked set that's already at two tables" {
  rounds = "{two_threes}2,2,Ann\n2,3,Bo\n2,,Cy\n2,1,Di"
  var app = start(rules: "together,Ann,Bo\ntogether,Bo,Cy", rounds: rounds)
  expect status_after(edit app, "[r") == "Seated 1 person as in round 1."
  expect app.board.places[..3] == [:at(2), :at(3), :at(1)]
}
