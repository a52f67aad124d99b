import system { FakeDisk }
import ./driver { mixed_six, press, start, two_rounds }
import ./notices { Notice }

with Fs, Disk, FileInfo, FileControl = FakeDisk.new()

const every_key = "hjkl0123<>a\rnfrb*+-u[]syn?"

// Ann and her linked set have met Zed, and can swap with as many others, whom she must keep apart
// from. Returns the app, with Ann highlighted, and those others.
fn with_offer(size: Size, stem: Str, table: Int) -> (App, List<Text>) {
  linked = List.filled_by(size - 1, n => "Friend{n} Surname")
  others = List.filled_by(size, n => "{stem}{n} Surname")
  rules = linked.map(name => "together,Ann Lee,{name}") + others.map(name => "apart,Ann Lee,{name}")
  rows = ["1,1,Ann Lee", "1,1,Zed", "2,1,Ann Lee", "2,1,Zed"]
  rounds = linked.map(name => "2,1,{name}") + others.map(name => "2,{table},{name}")
  people = "Ann Lee\nZed\n" + (linked + others).join("\n")
  app = start(people, rules.join("\n"), rows.join("\n") + "\n" + rounds.join("\n"), keys: "[")
  (app, others)
}

test "the key line fits 80 columns" {
  var app = start()
  expect press(edit app, "").lines()[23] == key_summary and key_summary.contains("  b ")
}

test "the offer and the line above it use short names when the full ones don't fit" {
  people = """
    Alexandra Petrovic
    Christopher Okonkwo
    Guadalupe Hernandez
    Priya Raghunathan
    Sam Lee
    """
  rules = """
    together,Alexandra Petrovic,Christopher Okonkwo
    apart,Alexandra Petrovic,Guadalupe Hernandez
    apart,Alexandra Petrovic,Priya Raghunathan
    """
  var rounds = "2,2,Guadalupe Hernandez\n2,2,Priya Raghunathan\n"
  for round in 1..=2 {
    for name in ["Alexandra Petrovic", "Christopher Okonkwo", "Sam Lee"] {
      rounds.add("{round},1,{name}\n")
    }
  }

  var app = start(people, rules, rounds, keys: "[")
  screen = press(edit app, "")
  expect screen.contains("Enter: repeats 2 → 0, swapping with Guadalupe, Priya at table 2")
  expect screen.contains(
    "Alexandra Petrovic  stays with Christopher  keep apart from Guadalupe, Priya"
  )
}

test "the offer has its counts and its table at any width from 80, with the fullest names that fit" {
  table = each(2, Int.max_value())
  var (app, others) =
    with_offer(each(1..=5), each("Bo", "Maximiliana-Guadalupe", "山田太郎"), table)
  (before, after) = ("Enter: repeats 1 → 0, swapping with ", " at table {table}")
  full = before + others.join(", ") + after
  short = full.replace(" Surname", "")
  for columns in [80, 81, tui.display_width(full) - 1, tui.display_width(full), 200] {
    if columns < 80 { continue }
    offer = copy press(edit app, "", (columns, 24)).lines()[22].trim_end()
    if tui.display_width(full) <= columns {
      expect offer == full
    } else if tui.display_width(short) <= columns {
      expect offer == short
    } else {
      expect offer.ends_with("…" + after) and offer.starts_with(before)
    }
  }
}

test "the line about the highlighted person has full names just when they fit" {
  var (app, others) = with_offer(each(2..=4), each("Bo", "山田太郎"), 2)
  full = copy press(edit app, "", (300, 24)).lines()[21].trim_end()
  expect full.contains("with Friend0 Surname") and full.contains(others.join(", "))
  width = tui.display_width(full)
  expect press(edit app, "", (width, 24)).lines()[21] == full
  expect press(edit app, "", (width - 1, 24)).lines()[21].trim_end() == full.replace(" Surname", "")
}

test "no notice hides the offer" {
  var (app, _) = with_offer(1, "Bo", 2)
  words = List.filled_by(each(1, 12, 60), n => "Guest{n}").join(" ")
  app.notice = Notice { tone: :caution, text: words }
  screen = press(edit app, "")
  expect screen.lines().count(line => line.starts_with("Enter: ")) == 1
  expect screen.lines().has("Enter: repeats 1 → 0, swapping with Bo0 Surname at table 2")
  expect screen.words().list().join(" ").ends_with(words)
}

test "it draws and takes keys on a screen of any size" {
  size = (each(0, 1, 7, 30, 80), each(0, 1, 5, 8, 24))
  var app = start(mixed_six, rules: "together,Ed,Flo\napart,Ann,Di", rounds: two_rounds)
  for key in "1ja++fnl\rhk?\rqn".chars { _ = press(edit app, "{key}", size) }
  expect not app.board.places.has(:unplaced)
}

test "after any keys, everyone is on the screen once, and linked people are together" (
  choices: List<u8>,
) {
  var app = start(mixed_six, rules: "together,Ed,Flo\napart,Ann,Di", rounds: two_rounds)

  // Drawn keys seldom seat enough people for a swap, so it also starts with one on offer.
  _ = press(edit app, each("", "11122n"))
  for choice in choices.first_items(30) {
    before = copy app.board
    key = Char(every_key[choice % every_key.size])
    is_swap = key == '\r'
      and app.question is none
      and not app.is_showing_help
      and app.suggestion() is not none
    screen = press(edit app, "{key}", (200, 60))
    if is_swap {
      expect app.board.repeat_count() < before.repeat_count()
      expect app.board.clashes().all(pair => before.clashes().has(pair))
    }

    (ed, flo) = (app.board.places[4], app.board.places[5])
    expect ed == flo or ed is :absent or flo is :absent
    if app.question is not none or app.is_showing_help { continue }
    for person in app.roster.people {
      expect screen.count("│{person.experience.mark} {person.name}") == 1
    }
  }
}
