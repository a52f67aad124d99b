// The state of the interface, and what the leader can do to it.
import ./roster { Roster }

pub type App { pub readonly roster: Frozen<Roster> }

pub fn App.new(take roster: Roster) -> App { App { roster: Frozen.of(roster) } }
