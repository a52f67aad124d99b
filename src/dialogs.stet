// The help and the questions, which appear over the board.
import extra/term_ui as ui
import extra/tui { Key, Style }
import ./app { App, Question }
import ./lanes { muted }
import ./saving { Concern }

const max_rounds_named = 5

const help_rows: List<(Text, Text)> = [
  ("arrows, h j k l", "Highlight someone"),
  ("1-9, 0", "Send them to that table, or with 0 to Unplaced"),
  ("< >", "Carry them to the lane before or after"),
  ("a", "Mark them absent, or here after all"),
  ("Enter", "Make the swap that's offered"),
  ("n", "Highlight the next person who has a swap"),
  ("f", "Seat everyone who is unplaced"),
  ("r", "Seat the unplaced as in the round before"),
  ("b", "Seat everyone, and arrange the whole board"),
  ("*", "Pin or unpin. No b or swap moves a name with *"),
  ("+ -", "Add a table, or remove the last"),
  ("s, p", "Save the round, or save it and print its lists"),
  ("[ ]", "Go to the round before or after"),
  ("u, q", "Undo, or quit"),
  ("", ""),
  ("○ ◐ ● ·", "Beginner, intermediate, advanced, not known"),
  ("↻3", "Three repeat meetings at this table"),
  ("Ann+Bo ×2 (+4)", "They've met twice, and four more pairs don't fit"),
  ("⇄", "Moves in the swap that's offered"),
  ("&", "Linked, and moves with someone else"),
  ("!", "Sits with someone they must be kept apart from"),
  ("a dim name", "Has met the highlighted person"),
]

pub fn show(edit app: App) {
  if app.is_showing_help { help(edit app) }
  if app.question is some(question) { ask(edit app, question) }
}

fn help(edit app: App) {
  ui.dialog("help", "Keys and marks (Esc closes)", width: :fixed(70), () => {
    for (symbol, meaning) in help_rows {
      ui.row(() => {
        ui.label(symbol, style: Style { bold: true }, width: :fixed(17))
        ui.label(meaning)
      })
    }

    for key in [Key.escape, Key.enter, Key.char('?'), Key.char('q')] {
      if ui.is_pressed(key) { app.is_showing_help = false }
    }
  })
}

fn ask(edit app: App, question: Question) {
  (title, explanation) = wording(app, question)
  ui.dialog("question", title, gap: 1, () => {
    ui.text(explanation)
    ui.label("y yes   n no", style: muted)
    if ui.is_pressed(:char('n')) or ui.is_pressed(:escape) { app.question = none }
    if ui.is_pressed(:char('y')) {
      app.question = none
      go_ahead(edit app, question)
    }
  })
}

fn go_ahead(edit app: App, question: Question) {
  match question {
    :save_anyway(save, concerns) => app.pending_save = save.agreeing_to(concerns)
    :quit_unsaved => ui.quit()
    :leave_unsaved(round) => app.open(round)
  }
}

fn wording(app: App, question: Question) -> (Text, Text) {
  match question {
    :save_anyway(_, concerns) => about_concerns(app, concerns)
    :quit_unsaved => ("Quit without saving?", "Your changes to round {app.round} will be lost.")
    :leave_unsaved(round) =>
      ("Go to round {round} without saving?", "Your changes to round {app.round} will be lost.")
  }
}

fn about_concerns(app: App, concerns: [Concern]) -> (Text, Text) {
  match concerns[0] {
    :unfinished => ("Save it as it is?", loose_ends(app))
    :changed_file(_) => (
      "Save the board as it stands?",
      "Changed since the start: {files_in(concerns)}.\nChanges count only after a restart.",
    )
    :lost_row(_) => (
      "Save without the lost rows?",
      "Rows have gone from {rounds_in(concerns)}.\nThey're no longer in rounds.csv.",
    )
    :other_version => (
      "Replace round {app.round}?",
      "Another version of this round has been saved in rounds.csv since you opened it.",
    )
  }
}

fn files_in(concerns: [Concern]) -> Text {
  concerns.filter_map(each => if each is :changed_file(file) { file } else { none }).join(", ")
}

fn rounds_in(concerns: [Concern]) -> Text {
  lost = concerns.filter_map(each => if each is :lost_row(visit) { visit.round } else { none })
  rounds = Set.of(lost).keys().sorted()
  if rounds.size > max_rounds_named { return "{rounds.size} rounds" }
  numbers = rounds.map(round => "{round}").join(", ")
  if rounds.size == 1 { "round {numbers}" } else { "rounds {numbers}" }
}

fn loose_ends(app: App) -> Text {
  var lines = app.board.clashes().map(pair => {
    "{app.roster.name(pair.first)} and {app.roster.name(pair.second)} should be kept apart."
  })

  unplaced = app.board.members(:unplaced)
  if not unplaced.is_empty() { lines.push("Unplaced: {app.roster.names(unplaced)}.") }
  lines.join("\n")
}
