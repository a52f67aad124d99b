// The files in a workshop's folder. No other module reads or writes any.
import io
import ./history { History, Round, Seat }
import ./pairs { Rules }
import ./roster { Roster }
import ./sheet { Mistake }

// Why a file couldn't be used, in words for the leader.
pub data Trouble { message: Text }

// How long a save waits for another copy of the program to finish its own.
const wait_for_turn = 5s

// A file that's read only at the start, and what it held then. The text is none if it was missing.
pub data Source { file: Text, text: Text? }

pub data Workshop { roster: Roster, rules: Rules, history: History, sources: List<Source> }

pub fn load(folder: Path) -> Workshop {
  roster_text = read(folder, "roster.csv")
  roster = parse_roster(roster_text)
  pairs_text = read(folder, "pairs.csv")
  rules = parse_rules(pairs_text, roster)
  rounds_text = read(folder, "rounds.csv")
  Workshop {
    rules,
    history: parse_history(unless_blank(rounds_text) else history.empty_file, roster),
    roster,
    sources: [
      Source { file: "roster.csv", text: roster_text },
      Source { file: "pairs.csv", text: pairs_text },
    ],
  }
}

fn parse_roster(contents: Text?) -> Roster {
  text = unless_blank(contents) else fail Trouble {
    message: "that folder needs a roster.csv, with the columns name and experience",
  }

  Roster.parse(text) catch e { fail trouble_in("roster.csv", e) }
}

fn parse_history(text: Str, roster: Roster) -> History {
  History.parse(text, roster) catch e { fail trouble_in("rounds.csv", e) }
}

fn parse_rules(contents: Text?, roster: Roster) -> Rules {
  text = unless_blank(contents) else return Rules {}
  Rules.parse(text, roster) catch e { fail trouble_in("pairs.csv", e) }
}

fn unless_blank(contents: Text?) -> Str? {
  text = try contents
  if text.is_blank() { none } else { text }
}

// Returns the files that have changed, appeared, gone or become unreadable since they were loaded.
pub fn changed_files(folder: Path, sources: [Source]) -> List<Text> {
  sources.filter(source => has_changed(folder, source)).map(source => source.file)
}

// A file that can't be read has changed, since the program wouldn't have started with it. So has a
// named pipe, which isn't read because that could wait forever.
fn has_changed(folder: Path, source: Source) -> Bool {
  {
    if io.stat("{folder}/{source.file}") is some(stat) and stat.kind is not :file { return true }
    read(folder, source.file) != source.text
  } catch _ {
    true
  }
}

// Saves a round, and returns all that the file then holds. `check` is shown what it holds now, and
// can fail to stop the save.
pub fn save_round<E>(
  folder: Path,
  roster: Roster,
  round: Round,
  seats: [Seat],
  check: fn(History) fails E,
) -> History {
  refuse_broken_link(folder, "rounds.csv")
  var saved = History.new()
  io.update("{folder}/rounds.csv", wait: wait_for_turn, contents => {
    before = decode_rounds(contents)
    check(parse_history(before, roster))
    after = history.with_round(before, roster, round, seats) catch e {
      fail trouble_in("rounds.csv", e)
    }

    saved = parse_history(after, roster)
    after.into_bytes()
  }) catch io.Error(error) {
    fail Trouble { message: error.unquoted() }
  }

  saved
}

pub fn lists_file(round: Round) -> Text { "round-{round}.txt" }

// A link to a file that's gone doesn't count, since saving through it would create that file.
pub fn has_lists(folder: Path, round: Round) -> Bool {
  stat = io.stat("{folder}/{lists_file(round)}") catch e { fail Trouble { message: e.unquoted() } }
  stat is not none
}

pub fn save_lists(folder: Path, round: Round, lists: Str) {
  io.save("{folder}/{lists_file(round)}", lists) catch e { fail Trouble { message: e.unquoted() } }
}

fn decode_rounds(contents: [u8]?) -> Str {
  bytes = contents else return history.empty_file
  text = bytes.utf8() else fail Trouble { message: "rounds.csv isn't UTF-8 text" }
  if text.is_blank() { history.empty_file } else { text }
}

// Returns none if the file is missing.
fn read(folder: Path, file: Str) -> Text? {
  io.read_text("{folder}/{file}") catch e {
    if e.reason is not :missing { fail Trouble { message: e.unquoted() } }
    refuse_broken_link(folder, file)
    return none
  }
}

// Such a link reads as a missing file, but the leader expects its rows to count.
fn refuse_broken_link(folder: Path, file: Str) {
  path: Path = "{folder}/{file}"
  is_broken = (io.exists(path) and io.stat(path) is none) catch e {
    fail Trouble { message: e.unquoted() }
  }

  if is_broken {
    fail Trouble { message: "{file} is a link to a file that's gone" }
  }
}

fn trouble_in(file: Str, mistake: Mistake) -> Trouble {
  Trouble { message: "{file}, row {mistake.row}: {mistake.message}" }
}
