import io
import random
import system { FakeDisk }
import ./app { Notice }
import ./board { Place }
import ./driver {
  down, escape, guests, mixed_six, names_at, pinned_names, press, press_in, shift_right, start,
  start_example, status_after, two_rounds, two_threes,
}
import ./history

with Fs, Disk, FileInfo, FileControl = FakeDisk.new()

test "everyone starts unplaced, beside empty tables" {
  var app = start(mixed_six)
  screen = press(edit app, "")
  for text in ["6 here  6 unplaced", "○ Ann", "· Flo", "Table 2", "○0 ◐0 ●0 = 0", "Absent 0"] {
    expect screen.contains(text)
  }
}

test "the arrows and their letters move the highlight" {
  var app = start(mixed_six), session = ui.Session.new((80, 24))
  frame = press_in(edit session, edit app, "{down}jjk")
  expect ui.highlighted_text(frame).trim() == "Cy" and frame.text().contains("Cy ◐ intermediate")
}

test "a long lane follows the highlight, and counts the names that it hides" {
  var app = start(guests(30)), session = ui.Session.new((80, 24))
  expect press(edit app, "").contains("↑0 ↓16 more")
  frame = press_in(edit session, edit app, "k")
  expect ui.highlighted_text(frame).trim() == "Guest 39" and frame.text().contains("↑16 ↓0 more")
}

test "digits deal the unplaced people one after another" {
  var app = start(mixed_six)
  screen = press(edit app, "121122")
  expect app.board.places == [:at(1), :at(2), :at(1), :at(1), :at(2), :at(2)]
  expect screen.contains("○1 ◐1 ●1 = 3") and screen.contains("○1 ◐0 ●1 ·1 = 3")
  expect screen.contains("Unplaced 0")
}

test "< and > carry a person through the lanes, but never into Absent" {
  var app = start()
  for (keys, lane) in [
    (">", Place.at(1)),
    (shift_right, Place.at(2)),
    (">", :unplaced),
    ("<", :at(2)),
  ] {
    _ = press(edit app, keys)
    expect app.highlighted == 0 and app.current_lane() == lane
  }
}

test "an absent person can't be seated until they've come" {
  var app = start()
  expect press(edit app, "ak" + each("1", ">")).contains("Ann is absent")
  expect app.current_lane() == :absent
  expect not press(edit app, "a1").contains("is absent")
  expect app.board.places[0] == :at(1)
}

test "a goes on to the next unplaced name, as a digit does" {
  var app = start()
  _ = press(edit app, "aa1")
  expect app.board.places[..4] == [:absent, :absent, :at(1), :unplaced]
}

test "tables come and go, and u takes back each change" {
  var app = start()
  expect press(edit app, "3").contains("There's no table 3")
  _ = press(edit app, "+3-")
  expect app.board.tables == [1, 2] and app.board.places[0] == :unplaced
  _ = press(edit app, "u")
  expect app.board.places[0] == :at(3) and app.highlighted == 1
  expect press(edit app, "uuu").contains("nothing to undo")
  expect app.board.tables == [1, 2] and app.board.head_count(:unplaced) == 6
  expect app.highlighted == 0
  expect press(edit app, "--").contains("That's the only table")
}

test "linked people are marked, and move together" {
  var app = start(rules: "together,Ann,Cy")
  expect press(edit app, "").contains("stays with Cy")
  expect press(edit app, "2").count("&") == 2
  expect app.board.members(:at(2)) == [0, 2] and app.highlighted == 1
}

test "a broken keep-apart rule is shown until it's mended" {
  var app = start(rules: "apart,Ann,Bo")
  expect press(edit app, "").contains("keep apart from Bo")
  screen = press(edit app, "11")
  expect screen.contains("1 clash") and screen.count("!") == 2
  expect not press(edit app, "l2").contains("clash")
}

test "a lane shows its repeated pairs, and how often they've met" {
  var app = start(rounds: two_rounds)
  expect press(edit app, "").contains("Round 3 (new)  6 here  6 unplaced  0 repeats")
  screen = press(edit app, "111222h")
  for text in ["4 repeats", "Table 1 ↻4", "Ann+Bo ×2", "Ann+Cy", "Bo+Cy", "has met Ann, Bo"] {
    expect screen.contains(text)
  }

  expect not screen.contains("Cy+Di")
  expect press(edit app, "", (80, 12)).contains("(+1)")
}

test "a name that's only in earlier rounds is pointed out" {
  var app = start(rounds: "1,1,Anne")
  expect press(edit app, "").contains("not on the roster: Anne")
}

test "a misspelled name is pointed out, even after several people who have left" {
  var app = start(rounds: "1,1,Margaret Olsen\n1,1,Jonathan Pryce\n1,2,Felicity Adams\n2,1,Anne")
  expect press(edit app, "").contains("Anne")
}

test "a notice is shown in full until the next key, however many rows it takes" {
  size = (each(40, 80, 132), 24)
  words = List.filled_by(each(1, 9, 10, 11, 60), n => "Guest{n}").join(each(" ", "/"))
  var app = start(rounds: two_rounds)
  without_notice = press(edit app, "", size)
  app.notice = each(Notice.done(words), :caution(words), :refused(words))
  expect press(edit app, "", size).words().list().join("").ends_with(words.replace(" ", ""))
  expect press(edit app, "x", size) == without_notice
}

test "Enter makes the swap that's offered" {
  var app = start(rounds: two_rounds)
  screen = press(edit app, "111222hkk")
  expect screen.contains("Enter: repeats 4 → 1, swapping with Ed at table 2")
  expect screen.count("⇄") == 2
  expect press(edit app, "\r").contains("6 here  1 repeat")
  expect app.board.members(:at(2)) == [0, 3, 5]
  expect press(edit app, "\r").contains("There's no swap to make")
  expect press(edit app, "u").contains("4 repeats")
}

test "n finds the next person with a swap, until nobody has one" {
  var app = start(rounds: "1,1,Bo\n1,1,Cy")
  _ = press(edit app, "111222hkkn")
  expect app.highlighted == 1
  expect press(edit app, "\rn").contains("no swap to offer for anyone")
}

test "a linked set of three is offered the first of its best swaps at tables of a hundred" {
  people = List.filled_by(200, n => "P{n.zero_pad(3)}")
  rounds = List.filled_by(200, n => "1,{1 + n / 100},{people[n]}").join("\n")
  rules = "together,P000,P001\ntogether,P000,P002"
  var app = start(people.join("\n"), rules, rounds, tables: 2)
  expect press(edit app, "r").lines()[22]
    == "Enter: repeats 9897 → 9315, swapping with P100, P101, P102 at table 2"
  expect press(edit app, "\r").contains("200 here  9,315 repeats")
}

test "a swap that's withheld isn't said not to exist" {
  // Ann could leave Bo, and lower the repeats, but only by joining someone she's kept apart from.
  var app = start(rules: "apart,Ann,Di\napart,Ann,Ed", rounds: "1,1,Ann\n1,1,Bo")
  screen = press(edit app, "111222hkk")
  expect app.highlighted == 0 and screen.contains("There's no swap to offer for them.")
}

test "f seats everyone that it can, and names the others" {
  var app = start(mixed_six, rules: "apart,Ann,Bo\napart,Bo,Cy\napart,Ann,Cy")
  expect press(edit app, "f").contains("would break a keep-apart rule for Cy")
  expect app.board.members(:unplaced) == [2]
  expect press(edit app, "+ff").contains("Nobody is unplaced")
}

test "it asks before saving a round with a clash, or with someone unplaced" {
  var app = start(rules: "apart,Ann,Bo")
  screen = press(edit app, "11122s")
  expect screen.contains("Unplaced: Flo") and screen.contains("Ann and Bo should be kept apart")
  _ = press(edit app, each("n", escape))
  expect app.question is none and io.read_text("club/rounds.csv") == "round,table,name\n"
  expect status_after(edit app, "sy") == "Saved round 1."
  expect not io.exists("club/round-1.txt")
}

test "[ and ] go through the rounds, and ask before losing changes" {
  var app = start(rules: "together,Ann,Cy", rounds: two_rounds)
  expect press(edit app, "]").contains("Save this round before starting another")
  expect press(edit app, "1[").contains("Go to round 2 without saving?")
  screen = press(edit app, "y")
  expect screen.contains("Round 2 (saved)  4 here  1 repeat") and screen.contains("sat apart")
  expect press(edit app, "u").contains("nothing to undo")
  expect press(edit app, "[[").contains("This is the first round")
  expect press(edit app, "]]").contains("Round 3 (new)  6 here  6 unplaced")
  expect app.notice is none
}

test "linked people who sat apart are no repeat once they're brought together" {
  rounds = "1,1,Ann\n1,1,Bo\n2,1,Ann\n2,1,Cy\n2,2,Bo\n2,2,Di\n"
  var app = start(rules: "together,Ann,Bo", rounds: rounds)
  screen = press(edit app, "[2")
  expect app.board.members(:at(2)) == [0, 1, 3]
  expect screen.contains("0 repeats") and not screen.contains("Enter: ")
}

test "linked people who sat apart move together once they share a table, until that's undone" {
  var app =
    start("Ann\nBo\nCy\nDi", "together,Ann,Bo", "1,1,Ann\n1,1,Cy\n1,2,Bo\n1,2,Di", keys: "[")
  saved: List<Place> = [:at(1), :at(2), :at(1), :at(2)]
  expect app.board.places == saved and app.highlighted == 0
  screen = press(edit app, "")
  expect screen.contains("sat apart") and not screen.contains("&")
  expect not screen.contains("stays with")

  together = press(edit app, "2")
  expect app.board.places == [:at(2), :at(2), :at(1), :at(2)]
  _ = press(edit app, "1")
  expect app.board.places == [:at(1), :at(1), :at(1), :at(2)]
  expect together.count("&") == 2 and together.contains("stays with Bo")

  _ = press(edit app, "uu")
  expect app.board.places == saved
  _ = press(edit app, "+3")
  expect app.board.places == [:at(3), :at(2), :at(1), :at(2)]
}

test "linked people who sat apart swap together once they share a table" {
  rounds = "1,1,Ann\n1,1,Cy\n2,1,Ann\n2,1,Di\n2,1,Ed\n2,2,Bo\n2,2,Cy"
  var app = start("Ann\nBo\nCy\nDi\nEd", "together,Ann,Bo", rounds, keys: "[")
  expect press(edit app, "2").contains("repeats 1 → 0, swapping with Di, Ed at table 1")
  _ = press(edit app, "\r")
  expect app.board.places == [:at(1), :at(1), :at(2), :at(2), :at(2)]
}

const bo_unplaced = "1,1,Ann\n1,1,Ed\n1,1,Flo\n1,2,Cy\n1,2,Di\n1,,Bo"

test "someone who was saved unplaced is still linked to those who have seats" {
  (key, lane) = each(("f", Place.at(1)), ("2", Place.at(2)))
  var app = start(rules: "together,Ann,Bo", rounds: bo_unplaced, keys: "[")
  expect app.highlighted == 1 and app.current_lane() == :unplaced
  warning_at_opening = copy app.notice
  _ = press(edit app, key)
  expect app.board.places == [lane, lane, :at(2), :at(2), :at(1), :at(1)]
  expect warning_at_opening is none
}

test "f names someone who can't join their linked set, and seats them nowhere else" {
  var app = start(rules: "together,Ann,Bo\napart,Bo,Ed", rounds: bo_unplaced, keys: "[")
  screen = press(edit app, "f")
  expect app.board.members(:unplaced) == [1] and not app.has_unsaved_changes()
  expect screen.contains("Joining their linked set would break a keep-apart rule for Bo.")
  expect not screen.contains("Every table")
}

test "a latecomer isn't seated alone at a table that had been removed" {
  var app = start(rounds: "1,1,Ann\n1,1,Bo\n1,1,Cy\n1,1,Di\n1,1,Ed\n1,,Flo", keys: "[")
  expect app.board.tables == [1]
  _ = press(edit app, "f")
  expect app.board.head_count(:at(1)) == 6
  barely_begun = "1,1,Ann\n1,,Bo\n1,,Cy\n1,,Di\n1,,Ed\n1,,Flo"
  expect start(rounds: barely_begun, keys: "[").board.tables == [1, 2]
}

test "the offer and the line above it use short names when the full ones don't fit" {
  people = """
    Alexandra Petrovic
    Christopher Okonkwo
    Guadalupe Hernandez
    Priya Raghunathan
    Sam Lee
    """
  rules = """
    together,Alexandra Petrovic,Christopher Okonkwo
    apart,Alexandra Petrovic,Guadalupe Hernandez
    apart,Alexandra Petrovic,Priya Raghunathan
    """
  var rounds = "2,2,Guadalupe Hernandez\n2,2,Priya Raghunathan\n"
  for round in 1..=2 {
    for name in ["Alexandra Petrovic", "Christopher Okonkwo", "Sam Lee"] {
      rounds.add("{round},1,{name}\n")
    }
  }

  var app = start(people, rules, rounds, keys: "[")
  screen = press(edit app, "")
  expect screen.contains("Enter: repeats 2 → 0, swapping with Guadalupe, Priya at table 2")
  expect screen.contains(
    "Alexandra Petrovic  stays with Christopher  keep apart from Guadalupe, Priya"
  )
}

// Ann and her linked set have met Zed, and can swap with as many others, whom she must keep apart
// from. Returns the app, with Ann highlighted, and those others.
fn with_offer(size: Size, stem: Str, table: Int) -> (App, List<Text>) {
  linked = List.filled_by(size - 1, n => "Friend{n} Surname")
  others = List.filled_by(size, n => "{stem}{n} Surname")
  rules = linked.map(name => "together,Ann Lee,{name}") + others.map(name => "apart,Ann Lee,{name}")
  rows = ["1,1,Ann Lee", "1,1,Zed", "2,1,Ann Lee", "2,1,Zed"]
  rounds = linked.map(name => "2,1,{name}") + others.map(name => "2,{table},{name}")
  people = "Ann Lee\nZed\n" + (linked + others).join("\n")
  app = start(people, rules.join("\n"), rows.join("\n") + "\n" + rounds.join("\n"), keys: "[")
  (app, others)
}

test "the offer has its counts and its table at any width from 80, with the fullest names that fit" {
  table = each(2, Int.max_value())
  var (app, others) =
    with_offer(each(1..=5), each("Bo", "Maximiliana-Guadalupe", "山田太郎"), table)
  (before, after) = ("Enter: repeats 1 → 0, swapping with ", " at table {table}")
  full = before + others.join(", ") + after
  short = full.replace(" Surname", "")
  for columns in [80, 81, tui.display_width(full) - 1, tui.display_width(full), 200] {
    if columns < 80 { continue }
    offer = copy press(edit app, "", (columns, 24)).lines()[22].trim_end()
    if tui.display_width(full) <= columns {
      expect offer == full
    } else if tui.display_width(short) <= columns {
      expect offer == short
    } else {
      expect offer.ends_with("…" + after) and offer.starts_with(before)
    }
  }
}

test "the line about the highlighted person has full names just when they fit" {
  var (app, others) = with_offer(each(2..=4), each("Bo", "山田太郎"), 2)
  full = copy press(edit app, "", (300, 24)).lines()[21].trim_end()
  expect full.contains("with Friend0 Surname") and full.contains(others.join(", "))
  width = tui.display_width(full)
  expect press(edit app, "", (width, 24)).lines()[21] == full
  expect press(edit app, "", (width - 1, 24)).lines()[21].trim_end() == full.replace(" Surname", "")
}

test "no notice hides the offer" {
  var (app, _) = with_offer(1, "Bo", 2)
  words = List.filled_by(each(1, 12, 60), n => "Guest{n}").join(" ")
  app.notice = :caution(words)
  screen = press(edit app, "")
  expect screen.lines().count(line => line.starts_with("Enter: ")) == 1
  expect screen.lines().has("Enter: repeats 1 → 0, swapping with Bo0 Surname at table 2")
  expect screen.words().list().join(" ").ends_with(words)
}

test "* pins and unpins someone who has a seat, and u takes it back" {
  var app = start("Ann\nBo", rounds: "1,1,Ann\n1,2,Bo", keys: "[")
  for (key, names) in [("*", "Ann"), ("*", ""), ("u", "Ann"), ("u", "")] {
    expect press(edit app, key).contains("Round 1 (saved)")
    expect pinned_names(edit app) == names
  }

  _ = press(edit app, "*][")
  expect app.round == 1 and pinned_names(edit app) == ""
}

test "* is refused for someone who is unplaced or absent" {
  var app = start()
  expect press(edit app, each("*", "ak*")).contains("Ann has no seat")
  expect pinned_names(edit app) == "" and press(edit app, "uu").contains("nothing to undo")
}

test "a pin goes along with a move by hand, and ends with the seat" {
  var app = start("Ann\nBo\nCy", "together,Ann,Bo", "1,1,Ann\n1,1,Bo\n1,2,Cy", keys: "[")
  _ = press(edit app, "*2")
  expect app.board.places[..2] == [:at(2), :at(2)] and pinned_names(edit app) == "Ann"
  _ = press(edit app, each("01", "j01", "aa", "-1"))
  expect app.board.places[0] is :at(_) and pinned_names(edit app) == ""
  _ = press(edit app, "uu")
  expect pinned_names(edit app) == "Ann"
}

test "someone whom a pin holds is offered no swap, and is told why" {
  rounds = "1,1,Ann\n1,1,Cy\n2,1,Ann\n2,1,Bo\n2,1,Cy\n2,2,Di\n2,2,Ed"
  var app = start("Ann\nBo\nCy\nDi\nEd", "together,Ann,Bo", rounds, keys: "[")
  expect press(edit app, "").contains("Enter: ")
  expect press(edit app, "*").contains("They're pinned, so no swap moves them.")
  expect press(edit app, "j").contains("They're linked to someone who is pinned")
  _ = press(edit app, "\r")
  expect not app.has_unsaved_changes()
  expect press(edit app, "n").contains("Enter: repeats 1 → 0") and app.highlighted == 2
}

test "f seats the hosts at their tables, where they're pinned" {
  (tables, first_table, pinned) =
    each((2, "Cy, Di, Ed", "Ann, Cy"), (1, "Ann, Bo, Cy, Di, Ed, Flo", "Cy"))
  rules = "together,Ann,Bo\nat,Ann,2\nat,Cy,1"
  var app = start(rules: rules, tables: tables)
  expect press(edit app, "").contains("6 unplaced")
  expect not press(edit app, "f").contains("unplaced")
  expect app.roster.names(app.board.members(:at(1))) == first_table
    and pinned_names(edit app) == pinned
}

test "f names a host whose seat would break a keep-apart rule, and her linked set" {
  rules = "at,Ann,1\ntogether,Ann,Di\napart,Bo," + each("Ann", "Di")
  var app = start("Ann\nBo\nCy\nDi", rules, "1,1,Bo\n1,2,Cy\n1,,Ann\n1,,Di", keys: "[")
  screen = press(edit app, "f")
  expect screen.contains("Sitting at the host's table would break a keep-apart rule for Ann, Di.")
  expect not app.has_unsaved_changes()
}

test "a host is pinned at her own table, and is like anyone elsewhere" {
  var app = start("Ann\nBo\nCy", "at,Ann,1", "1,1,Ann\n1,1,Bo\n2,1,Ann\n2,1,Bo\n2,2,Cy", keys: "[")
  screen = press(edit app, "*")
  expect screen.contains("Ann is a host of table 1") and screen.contains("They're pinned")
  expect press(edit app, "u").contains("nothing to undo") and pinned_names(edit app) == "Ann"
  for (key, names) in [("2", ""), ("*", "Ann"), ("1", "Ann"), ("2", "Ann"), ("*", "")] {
    _ = press(edit app, key)
    expect pinned_names(edit app) == names
  }
}

test "opening a round doesn't take a host to her table" {
  var app = start("Ann\nBo", "at,Ann,2", "1,1,Ann\n1,2,Bo", keys: "[")
  expect app.board.places == [:at(1), :at(2)] and pinned_names(edit app) == ""
}

test "b finds what no one swap can, and one u takes it back" {
  earlier = "1,1,Ann\n1,1,Bo\n1,1,Ed\n2,1,Bo\n2,1,Cy\n3,1,Bo\n3,1,Di\n"
  last = "4,1,Ann\n4,1,Bo\n4,2,Cy\n4,2,Di\n4,3,Ed\n4,3,Flo"
  var app = start(rounds: earlier + last, keys: "[")
  expect press(edit app, "n").contains("no swap to offer for anyone")
  expect press(edit app, "b").lines().has("Moved 3 people. Repeats 1 → 0.")
  tables = [1, 2, 3].map(number => names_at(app, number)).sorted().join("; ")
  expect tables is "Ann, Cy; Bo, Flo; Di, Ed" | "Ann, Di; Bo, Flo; Cy, Ed"
  expect press(edit app, "b").lines().has("Found nothing better.")
  expect press(edit app, "u").contains("Round 4 (saved)")
}

test "b mixes experience around a pin, but not at the cost of a repeat" {
  (rounds, first, second) = each(
    ("1,1,Ann\n1,1,Bo\n1,2,Cy\n1,2,Di", "Ann, Di", "Bo, Cy"),
    ("1,1,Ann\n1,1,Di\n2,1,Ann\n2,1,Bo\n2,2,Cy\n2,2,Di", "Ann, Bo", "Cy, Di"),
  )
  var app = start("Ann,1\nBo,1\nCy,3\nDi,3", "apart,Ann,Cy", rounds)
  expect press(edit app, "[*").contains("(saved)") and pinned_names(edit app) == "Ann"
  _ = press(edit app, "b")
  expect names_at(app, 1) == first and names_at(app, 2) == second
}

test "b fills first, counts from the filled board, and is undone in one step" {
  rounds = "1,1,Ann\n1,1,Bo\n1,1,Cy\n1,1,Di\n1,2,Ed\n1,,Flo"
  var app =
    start("Ann\nBo\nCy\nDi\nEd\nFlo\nGus", "together,Ann,Bo\napart,Cy,Di", rounds, keys: "[")
  expect press(edit app, "b").contains("Moved 1 person. Repeats 0 → 0.")
  expect names_at(app, 2) is "Cy, Ed, Flo" | "Di, Ed, Flo" and app.board.members(:absent) == [6]
  _ = press(edit app, "u")
  expect app.board.members(:unplaced) == [5] and names_at(app, 1) == "Ann, Bo, Cy, Di"
}

test "b goes around a pin that leaves no swap" {
  var app = start("Ann\nBo\nCy", rounds: "1,1,Ann\n1,1,Bo\n2,1,Ann\n2,1,Bo\n2,2,Cy", keys: "[")
  expect press(edit app, "").contains("repeats 1 → 0, swapping with Cy")
  expect press(edit app, "l*n").contains("no swap to offer for anyone")
  _ = press(edit app, "b")
  expect names_at(app, 2) is "Ann, Cy" | "Bo, Cy" and pinned_names(edit app) == "Cy"
  expect press(edit app, "uu").contains("(saved)") and pinned_names(edit app) == ""
}

test "b mends a host's clash by moving the other person" {
  var app = start("Ann\nBo\nCy", "at,Ann,1\napart,Ann,Bo", "1,1,Bo\n1,2,Cy\n1,,Ann", keys: "[")
  expect press(edit app, "f").contains("would break a keep-apart rule for Ann.")
  expect press(edit app, "1").contains("1 clash") and pinned_names(edit app) == "Ann"
  expect press(edit app, "b").contains("Moved 1 person.")
  expect names_at(app, 1) == "Ann" and names_at(app, 2) == "Bo, Cy"
}

test "b names someone for whom there's no room, until another table makes some" {
  var app = start("Ann\nBo\nCy", "at,Ann,1\napart,Ann,Bo", "1,1,Bo\n1,1,Cy\n1,,Ann", keys: "[")
  expect press(edit app, "b").contains("Found nothing better. A keep-apart rule left Ann unplaced.")
  expect press(edit app, "u").contains("nothing to undo")
  expect status_after(edit app, "+b") == "Moved 2 people. Repeats 0 → 0."
  expect names_at(app, 1) == "Ann, Cy" and names_at(app, 2) == "Bo"
}

test "b can be undone when filling was all that it took" {
  var app = start(mixed_six)
  expect press(edit app, "b").contains("Found nothing better.")
  expect not app.board.places.has(:unplaced) and press(edit app, "u").contains("6 unplaced")
}

test "b gives the example workshop even, mixed tables of strangers" {
  var app = start_example()
  expect press(edit app, "f").contains("Round 4 (not saved)  30 here  8 repeats")
  screen = press(edit app, "ub")
  expect screen.lines()[0] == "Round 4 (not saved)  30 here  0 repeats"
  expect screen.count("○2 ◐2 ●1 = 5") == 5 and screen.count("○2 ◐1 ●2 = 5") == 1
}

test "r seats everyone as in the round before, and one u takes it back" {
  var app = start(rounds: two_threes)
  expect status_after(edit app, "r") == "Seated 6 people as in round 1."
  expect names_at(app, 1) == "Ann, Bo, Cy" and names_at(app, 2) == "Di, Ed, Flo"
  expect press(edit app, "").lines()[0] == "Round 2 (not saved)  6 here  6 repeats"
  expect app.highlighted == 0 and app.question is none and app.history.seats(2).is_empty()
  expect status_after(edit app, "r") == "Nobody is unplaced."
  expect press(edit app, "u").contains("6 unplaced")
}

test "r leaves the absent and the seated where they are, and a full table doesn't stop it" {
  var app = start(rounds: two_threes)
  expect status_after(edit app, "a2r") == "Seated 4 people as in round 1."
  expect names_at(app, 1) == "Cy" and names_at(app, 2) == "Bo, Di, Ed, Flo"
  expect press(edit app, "").contains("5 here  3 repeats") and app.highlighted == 2
}

test "r may break a keep-apart rule, and pins a host only if she sat at her own table" {
  var app = start(rules: "apart,Ann,Bo\nat,Cy,2\nat,Di,2", rounds: two_threes)
  expect press(edit app, "r").contains("1 clash") and pinned_names(edit app) == "Di"
  expect names_at(app, 1) == "Ann, Bo, Cy" and names_at(app, 2) == "Di, Ed, Flo"
}

test "r leaves unplaced those who had no table, or whose table isn't on the board" {
  var app = start(rounds: "1,1,Ann\n1,1,Bo\n1,2,Cy\n1,3,Di\n1,,Ed")
  expect status_after(edit app, "r") == "Seated 3 people as in round 1. 3 still unplaced."
  expect status_after(edit app, "r") == "Seated 0 people as in round 1. 3 still unplaced."
  expect status_after(edit app, "+r") == "Seated 1 person as in round 1. 2 still unplaced."
  expect app.board.places == [:at(1), :at(1), :at(2), :at(3), :unplaced, :unplaced]
  expect press(edit app, "uuu").contains("6 unplaced") and app.board.tables == [1, 2]
}

test "r goes by the round that [ would open, and looks no further back" {
  rounds = "1,1,Ann\n1,2,Bo\n3,2,Ann\n3,,Bo\n4,1,Ann\n4,1,Bo"
  var app = start("Ann\nBo", rounds: rounds)
  expect status_after(edit app, "[[r") == "Seated 1 person as in round 1."
  expect app.round == 3 and names_at(app, 2) == "Ann, Bo"

  // In round 4, with both unplaced, Bo doesn't get his table from round 1.
  expect status_after(edit app, "]y0l0+r") == "Seated 1 person as in round 3. 1 still unplaced."
  expect app.board.places == [:at(2), :unplaced]
}

test "r is refused in the first round, whether or not anyone is unplaced" {
  var app = start()
  expect status_after(edit app, "r") == "This is the first round."
  expect app.board.head_count(:unplaced) == 6
  expect status_after(edit app, "u") == "There's nothing to undo."
  expect status_after(edit app, "fr") == "This is the first round."
}

test "r gives the example workshop its tables from round 3" {
  var app = start_example()
  expect status_after(edit app, "r") == "Seated 30 people as in round 3."
  expect press(edit app, "").lines()[0] == "Round 4 (not saved)  30 here  77 repeats"
  expect history.seats_of(app.board) == app.history.seats(3)
}

test "r leaves linked people unplaced rather than part them" {
  bo = each("1,2,Bo", "1,3,Bo", "1,,Bo", "")
  var app = start(rules: "together,Ann,Bo", rounds: two_threes.replace("1,1,Bo\n", "") + bo)
  expect status_after(edit app, "r") == "Seated 4 people as in round 1. 2 still unplaced."
  expect app.board.members(:unplaced) == [0, 1]

  // While Bo is absent, Ann can go back.
  expect status_after(edit app, "jar") == "Seated 1 person as in round 1."
  expect app.board.places[..2] == [:at(1), :absent]
}

test "r seats someone whose linked set is at one table only if they sat at that table" {
  (anns_table, lane) = each((1, Place.at(1)), (2, Place.unplaced))
  var app =
    start(rules: "together,Ann,Bo", rounds: "{two_threes}2,{anns_table},Ann\n2,,Bo\n2,1,Cy\n2,2,Di")
  _ = press(edit app, "[r")
  expect app.board.places[..2] == [:at(anns_table), lane]
}

test "r seats the unplaced part of a linked set that's already at two tables" {
  rounds = "{two_threes}2,2,Ann\n2,3,Bo\n2,,Cy\n2,1,Di"
  var app = start(rules: "together,Ann,Bo\ntogether,Bo,Cy", rounds: rounds)
  expect status_after(edit app, "[r") == "Seated 1 person as in round 1."
  expect app.board.places[..3] == [:at(2), :at(3), :at(1)]
}

const five_in_a_row = "apart,Ed,Ann\napart,Ann,Cy\napart,Cy,Bo\napart,Bo,Flo\n"

test "b moves people to make room for someone whom f leaves unplaced" {
  var app = start(rules: five_in_a_row)
  expect status_after(edit app, "f") == "Every table would break a keep-apart rule for Cy."
  expect status_after(edit app, "ub") == "Moved 3 people. Repeats 0 → 0."
  expect names_at(app, 1) == "Ann, Bo, Di" and names_at(app, 2) == "Cy, Ed, Flo"
  expect press(edit app, "u").contains("6 unplaced")
}

test "b makes room among ten people too" {
  people = "Ann\nBo\nCy\nDi\nEd\nFlo\nGus\nHal\nIvy\nJo"
  var app = start(people, five_in_a_row)
  expect press(edit app, "b").lines()[0] == "Round 1 (not saved)  10 here  0 repeats"
  expect app.board.tables.map(number => app.board.head_count(:at(number))) == [5, 5]
}

test "b moves no host to make room, and names whoever remains unplaced" {
  var app = start(rules: five_in_a_row + "at,Ann,1\nat,Bo,2")
  expect status_after(edit app, "b").ends_with("A keep-apart rule left Cy unplaced.")
  expect app.board.members(:unplaced) == [2]
}

test "b clears a host's table for her, unless whoever is in her way is pinned" {
  var app = start(rules: "at,Ann,1\napart,Ann,Bo"), pinned = copy app
  expect status_after(edit app, "j1b") == "Moved 2 people. Repeats 0 → 0."
  expect names_at(app, 1) == "Ann, Di, Flo" and names_at(app, 2) == "Bo, Cy, Ed"
  expect pinned_names(edit app) == "Ann"

  expect status_after(edit pinned, "j1l*b").ends_with("A keep-apart rule left Ann unplaced.")
  expect pinned.board.places[..2] == [:unplaced, :at(1)] and pinned_names(edit pinned) == "Bo"
}

test "b seats someone with their linked set, by moving the set or whoever is in the way" {
  (pin, theirs, other) = each(("l*", 1, 2), ("lj*", 2, 1))
  rounds = "1,1,Ann\n1,1,Cy\n1,2,Di\n1,2,Ed\n1,2,Flo\n1,,Bo"
  var app = start(rules: "together,Ann,Bo\napart,Bo,Cy", rounds: rounds, keys: "[")
  expect not press(edit app, "{pin}b").contains("unplaced")
  expect app.board.places[..3] == [:at(theirs), :at(theirs), :at(other)]
}

test "the key line fits 80 columns" {
  var app = start()
  expect press(edit app, "").lines()[23] == key_summary and key_summary.contains("  b ")
}

test "? explains the keys and marks, on one screen" {
  var app = start()
  screen = press(edit app, "?")
  expect screen.contains("Highlight someone") and screen.contains("Has met the highlighted person")
  expect screen.contains("Pin or unpin. No b or swap moves a name with *")
  expect screen.contains("Seat everyone, and arrange the whole board")
  expect screen.contains("Seat the unplaced as in the round before")
  expect screen.contains("Undo, or quit")
  expect not press(edit app, "1{escape}").contains("Highlight someone")
  expect not app.has_unsaved_changes()
}

const every_key = "hjkl0123<>a\rnfrb*+-u[]syn?"

test "after any keys, everyone is on the screen once, and linked people are together" (
  choices: List<u8>,
) {
  var app = start(mixed_six, rules: "together,Ed,Flo\napart,Ann,Di", rounds: two_rounds)

  // Drawn keys seldom seat enough people for a swap, so it also starts with one on offer.
  _ = press(edit app, each("", "11122n"))
  for choice in choices.first_items(30) {
    before = copy app.board
    key = Char(every_key[choice % every_key.size])
    is_swap = key == '\r'
      and app.question is none
      and not app.is_showing_help
      and app.suggestion() is not none
    screen = press(edit app, "{key}", (200, 60))
    if is_swap {
      expect app.board.repeat_count() < before.repeat_count()
      expect app.board.clashes().all(pair => before.clashes().has(pair))
    }

    (ed, flo) = (app.board.places[4], app.board.places[5])
    expect ed == flo or ed is :absent or flo is :absent
    if app.question is not none or app.is_showing_help { continue }
    for person in app.roster.people {
      expect screen.count("│{person.experience.mark} {person.name}") == 1
    }
  }
}

test "no key loses changes unless the screen has said so, and Ctrl-C always quits or asks" {
  keys = "1frb*u[]spq?yn\x03"
  var app = start(mixed_six, rounds: two_rounds), session = ui.Session.new((80, 24)), screen = ""
  var rng = random.new(each(0..60))
  for turn in 0..20 {
    key = Char(keys[rng.below(keys.size)])
    (before, screen_before) = (copy app, copy screen)

    // Every save meets a new version of its round, so that the question about that comes up too.
    io.save("club/rounds.csv", "round,table,name\n{two_rounds}{app.round},{10 + turn},Flo\n")
    screen = press_in(edit session, edit app, "{key}").text()

    if before.has_unsaved_changes() {
      expect not session.has_quit() or screen_before.contains("Quit without saving?")
      expect app.round == before.round
        or screen_before.contains("Go to round {app.round} without saving?")
    }

    if session.has_quit() { break }
    expect key != '\x03' or screen.contains("Quit without saving?")
  }
}

test "it draws and takes keys on a screen of any size" {
  size = (each(0, 1, 7, 30, 80), each(0, 1, 5, 8, 24))
  var app = start(mixed_six, rules: "together,Ed,Flo\napart,Ann,Di", rounds: two_rounds)
  for key in "1ja++fnl\rhk?\rqn".chars { _ = press(edit app, "{key}", size) }
  expect not app.board.places.has(:unplaced)
}

test "tables that are out of sight are counted, and come into view with the highlight" {
  var app = start(guests(40))
  expect press(edit app, "f").contains("tables 1-6 of 8")
  screen = press(edit app, "h")
  expect screen.contains("tables 7-8 of 8") and screen.contains("Table 8")
}

const about_unknown = "In earlier rounds, but not on the roster: "

// Returns the notice at the start, with its rows joined up.
fn unknown_notice(rounds: Str, size: (Int, Int) = (80, 24)) -> Text {
  var app = start(rounds: rounds)
  screen = press(edit app, "", size).words().list().join(" ")
  about_unknown + (screen.cut_text(about_unknown).1 else "")
}

test "a misspelled name comes before a hundred people who have left, and the rest are counted" {
  former = List.filled_by(100, n => "Former Member{n.zero_pad(3)}")
  (first, second) = (former.map(name => "1,1,{name}\n").join(""), "2,1,Anne\n2,1,Bo\n")
  notice = unknown_notice(each(first + second, second + first))
  expect notice.starts_with(about_unknown + "Anne, Former Member000,")
  expect notice.ends_with(" and {100 - former.count(name => notice.contains(name))} more")
  expect unknown_notice("1,1,Former Member000\n" + second)
    == about_unknown + "Anne, Former Member000"
}

fn unspaced(text: Str) -> Text { text.words().list().join("") }

test "the names that aren't on the roster come newest first, and each is shown whole or counted" (
  seed: Int,
) {
  var rng = random.new(seed), rows = List<(Int, Text)>()
  stems: List<Text> = ["Al", "Former Member", "Smith-Jones", "山田太郎", "Long".repeat(30)]
  for n in 0..=rng.below([3, 30, 300][rng.below(3)]) {
    name = "{stems[rng.below(stems.size)]}{n}"
    for _ in 0..=rng.below(3) { rows.push_unique((8 + rng.below(4), name)) }
  }

  rng.shuffle(edit rows)
  var names = List<Text>()
  for round in reverse 8..12 {
    for (number, name) in rows {
      if number == round { names.push_unique(name) }
    }
  }

  // The very last round opens as it was saved, with an offer that takes a row.
  has_offer = each(false, true)
  last = Int.max_value()
  extra = if has_offer { "1,1,Ann\n1,1,Bo\n{last},1,Ann\n{last},1,Bo\n{last},2,Cy\n" } else { "" }
  var app = start(rounds: extra + rows.map(((round, name)) => "{round},1,{name}").join("\n"))
  size = each((80, 24), (120, 40), (47, 9))
  screen = unspaced(press(edit app, "", size))
  expect screen.contains("Enter:") == has_offer

  endings = List.filled_by(names.size + 1, shown => {
    rest = if shown < names.size { " and {names.size - shown} more" } else { "" }
    about_unknown + names[..shown].join(", ") + rest
  })

  shown = endings.find_where(ending => screen.ends_with(unspaced(ending)))
  expect shown is not none

  // Neither one more name nor all of them would have fitted.
  if shown is some(count) and count < names.size {
    for longer in [endings[count + 1], endings[names.size]] {
      app.notice = :caution(longer)
      expect not unspaced(press(edit app, "", size)).ends_with(unspaced(longer))
    }
  }
}
