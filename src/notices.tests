import random
import system { FakeDisk }
import ./driver { press, start, two_rounds }

with Fs, Disk, FileInfo, FileControl = FakeDisk.new()

const about_unknown = "In earlier rounds, but not on the roster: "

// Returns the notice at the start, with its rows joined up.
fn unknown_notice(rounds: Str, size: (Int, Int) = (80, 24)) -> Text {
  var app = start(rounds: rounds)
  screen = press(edit app, "", size).words().list().join(" ")
  about_unknown + (screen.cut_text(about_unknown).1 else "")
}

fn unspaced(text: Str) -> Text { text.words().list().join("") }

test "a notice is shown in full until the next key, however many rows it takes" {
  size = (each(40, 80, 132), 24)
  words = List.filled_by(each(1, 9, 10, 11, 60), n => "Guest{n}").join(each(" ", "/"))
  var app = start(rounds: two_rounds)
  without_notice = press(edit app, "", size)
  app.notice = Notice { tone: each(Tone.all), text: words }
  expect press(edit app, "", size).words().list().join("").ends_with(words.replace(" ", ""))
  expect press(edit app, "x", size) == without_notice
}

test "a name that's only in earlier rounds is pointed out" {
  var app = start(rounds: "1,1,Anne")
  expect press(edit app, "").contains("not on the roster: Anne")
}

test "a misspelled name is pointed out, even after several people who have left" {
  var app = start(rounds: "1,1,Margaret Olsen\n1,1,Jonathan Pryce\n1,2,Felicity Adams\n2,1,Anne")
  expect press(edit app, "").contains("Anne")
}

test "a misspelled name comes before a hundred people who have left, and the rest are counted" {
  former = List.filled_by(100, n => "Former Member{n.zero_pad(3)}")
  (first, second) = (former.map(name => "1,1,{name}\n").join(""), "2,1,Anne\n2,1,Bo\n")
  notice = unknown_notice(each(first + second, second + first))
  expect notice.starts_with(about_unknown + "Anne, Former Member000,")
  expect notice.ends_with(" and {100 - former.count(name => notice.contains(name))} more")
  expect unknown_notice("1,1,Former Member000\n" + second)
    == about_unknown + "Anne, Former Member000"
}

test "the names that aren't on the roster come newest first, and each is shown whole or counted" (
  seed: Int,
) {
  var rng = random.new(seed), rows = List<(Int, Text)>()
  stems: List<Text> = ["Al", "Former Member", "Smith-Jones", "山田太郎", "Long".repeat(30)]
  for n in 0..=rng.below([3, 30, 300][rng.below(3)]) {
    name = "{stems[rng.below(stems.size)]}{n}"
    for _ in 0..=rng.below(3) { rows.push_unique((8 + rng.below(4), name)) }
  }

  rng.shuffle(edit rows)
  var names = List<Text>()
  for round in reverse 8..12 {
    for (number, name) in rows {
      if number == round { names.push_unique(name) }
    }
  }

  // The very last round opens as it was saved, with an offer that takes a row.
  has_offer = each(false, true)
  last = Int.max_value()
  extra = if has_offer { "1,1,Ann\n1,1,Bo\n{last},1,Ann\n{last},1,Bo\n{last},2,Cy\n" } else { "" }
  var app = start(rounds: extra + rows.map(((round, name)) => "{round},1,{name}").join("\n"))
  size = each((80, 24), (120, 40), (47, 9))
  screen = unspaced(press(edit app, "", size))
  expect screen.contains("Enter:") == has_offer

  endings = List.filled_by(names.size + 1, shown => {
    rest = if shown < names.size { " and {names.size - shown} more" } else { "" }
    about_unknown + names[..shown].join(", ") + rest
  })

  shown = endings.find_where(ending => screen.ends_with(unspaced(ending)))
  expect shown is not none

  // Neither one more name nor all of them would have fitted.
  if shown is some(count) and count < names.size {
    for longer in [endings[count + 1], endings[names.size]] {
      app.notice = caution(longer)
      expect not unspaced(press(edit app, "", size)).ends_with(unspaced(longer))
    }
  }
}
