// The files in a workshop's folder. No other module reads or writes any.
import io
import ./history { History }
import ./pairs { Rules }
import ./roster { Roster }
import ./sheet { Mistake }

// Why a file couldn't be used, in words for the leader.
pub data Trouble { message: Text }

pub data Workshop { roster: Roster, rules: Rules, history: History }

pub fn load(folder: Path) -> Workshop {
  roster = load_roster(folder)
  Workshop { rules: load_rules(folder, roster), history: load_history(folder, roster), roster }
}

fn load_roster(folder: Path) -> Roster {
  text = read(folder, "roster.csv") else fail Trouble {
    message: "that folder has no roster.csv, which needs the columns name and experience",
  }

  Roster.parse(text) catch e { fail trouble_in("roster.csv", e) }
}

fn load_history(folder: Path, roster: Roster) -> History {
  text = read(folder, "rounds.csv") else return History.new()
  History.parse(text, roster) catch e { fail trouble_in("rounds.csv", e) }
}

fn load_rules(folder: Path, roster: Roster) -> Rules {
  text = read(folder, "pairs.csv") else return Rules {}
  Rules.parse(text, roster) catch e { fail trouble_in("pairs.csv", e) }
}

// Returns none if there's no such file.
fn read(folder: Path, file: Str) -> Text? {
  io.read_text("{folder}/{file}") catch e {
    if e.reason is :missing { return none }
    fail Trouble { message: e.unquoted() }
  }
}

fn trouble_in(file: Str, mistake: Mistake) -> Trouble {
  Trouble { message: "{file}, row {mistake.row}: {mistake.message}" }
}
