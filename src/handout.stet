// The lists that go on the tables.
import ./board { Board, Place }
import ./history { Round }
import ./roster { PersonId, Roster }

// A form feed, at which a printer starts a new sheet.
const page_break = "\x0c"

// Returns a page for each table that's in use, and then one for anyone who still needs a seat.
pub fn lists(roster: Roster, round: Round, board: Board) -> Text {
  var pages = List<Text>()
  for lane in board.tables.sorted().map(number => Place.at(number)) + [Place.unplaced] {
    members = board.members(lane)
    if members.is_empty() { continue }
    title = if lane is :at(number) { "Table {number}" } else { "Not yet at a table" }
    pages.push(page(roster, "{title} - Round {round}", members))
  }

  pages.join(page_break)
}

fn page(roster: Roster, title: Str, members: [PersonId]) -> Text {
  var text = "{title}\n{"=".repeat(title.size)}\n\n"
  for person in members { text.add("{roster.name(person)}\n") }
  text
}
