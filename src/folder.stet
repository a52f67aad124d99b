// The files in a workshop's folder. No other module reads or writes any.
import io
import ./history { History, Round, Seat }
import ./pairs { Rules }
import ./roster { Roster }
import ./sheet { Mistake }

// Why a file couldn't be used, in words for the leader.
pub data Trouble { message: Text }

// The file's rows for a round aren't those that were loaded.
pub data ChangedElsewhere {}

// How long a save waits for another copy of the program to finish its own.
const wait_for_turn = 5s

pub data Workshop { roster: Roster, rules: Rules, history: History }

pub fn load(folder: Path) -> Workshop {
  roster = load_roster(folder)
  Workshop { rules: load_rules(folder, roster), history: load_history(folder, roster), roster }
}

fn load_roster(folder: Path) -> Roster {
  text = read(folder, "roster.csv") else fail Trouble {
    message: "that folder needs a roster.csv, with the columns name and experience",
  }

  Roster.parse(text) catch e { fail trouble_in("roster.csv", e) }
}

fn load_history(folder: Path, roster: Roster) -> History {
  text = read(folder, "rounds.csv") else return History.new()
  History.parse(text, roster) catch e { fail trouble_in("rounds.csv", e) }
}

fn load_rules(folder: Path, roster: Roster) -> Rules {
  text = read(folder, "pairs.csv") else return Rules {}
  Rules.parse(text, roster) catch e { fail trouble_in("pairs.csv", e) }
}

// Saves a round, and returns all that the file then holds. Unless `expected` is none, the file has
// to have those seats for the round, so that someone else's aren't overwritten.
pub fn save_round(
  folder: Path,
  roster: Roster,
  round: Round,
  seats: [Seat],
  expected: List<Seat>?,
) -> History {
  refuse_broken_link(folder, "rounds.csv")
  var saved = History.new()
  io.update("{folder}/rounds.csv", wait: wait_for_turn, contents => {
    before = rounds_text(contents)
    found = History.parse(before, roster).seats(round)
    if expected is some(loaded) and found != loaded and found != seats { fail ChangedElsewhere {} }
    after = history.with_round(before, roster, round, seats)
    saved = History.parse(after, roster)
    after.into_bytes()
  }) catch e {
    match e {
      io.Error(error) => fail Trouble { message: error.unquoted() }
      Mistake(mistake) => fail trouble_in("rounds.csv", mistake)
      Trouble(trouble) => fail trouble
      ChangedElsewhere(changed) => fail changed
    }
  }

  saved
}

pub fn lists_file(round: Round) -> Text { "round-{round}.txt" }

// A link to a file that's gone doesn't count, since saving through it would create that file.
pub fn has_lists(folder: Path, round: Round) -> Bool {
  stat = io.stat("{folder}/{lists_file(round)}") catch e { fail Trouble { message: e.unquoted() } }
  stat is not none
}

pub fn save_lists(folder: Path, round: Round, lists: Str) {
  io.save("{folder}/{lists_file(round)}", lists) catch e { fail Trouble { message: e.unquoted() } }
}

fn rounds_text(contents: [u8]?) -> Str {
  bytes = contents else return history.empty_file
  text = bytes.utf8() else fail Trouble { message: "rounds.csv isn't UTF-8 text" }
  if text.is_blank() { history.empty_file } else { text }
}

// Returns none if the file is missing or blank.
fn read(folder: Path, file: Str) -> Text? {
  text = io.read_text("{folder}/{file}") catch e {
    if e.reason is not :missing { fail Trouble { message: e.unquoted() } }
    refuse_broken_link(folder, file)
    return none
  }

  if text.is_blank() { none } else { text }
}

// Such a link reads as a missing file, but the leader expects its rows to count.
fn refuse_broken_link(folder: Path, file: Str) {
  path: Path = "{folder}/{file}"
  is_broken = (io.exists(path) and io.stat(path) is none) catch e {
    fail Trouble { message: e.unquoted() }
  }

  if is_broken {
    fail Trouble { message: "{file} is a link to a file that's gone" }
  }
}

fn trouble_in(file: Str, mistake: Mistake) -> Trouble {
  Trouble { message: "{file}, row {mistake.row}: {mistake.message}" }
}
