// The questions that appear over the board.
import extra/term_ui as ui
import ./app { App, Question, Save }
import ./lanes { muted }

pub fn show(edit app: App) {
  question = copy app.question else return
  (title, explanation) = wording(app, question)
  ui.dialog("question", title, gap: 1, () => {
    ui.text(explanation)
    ui.label("y yes   n no", style: muted)
    if ui.is_pressed(:char('n')) or ui.is_pressed(:escape) { app.question = none }
    if ui.is_pressed(:char('y')) {
      app.question = none
      go_ahead(edit app, question)
    }
  })
}

fn go_ahead(edit app: App, question: Question) {
  match question {
    :save_unfinished(save) => app.pending_save = save
    :replace(save) => app.pending_save = Save { ..save, replaces: true }
    :quit_unsaved => ui.quit()
    :leave_unsaved(round) => app.open(round)
  }
}

fn wording(app: App, question: Question) -> (Text, Text) {
  match question {
    :save_unfinished(_) => ("Save it as it is?", loose_ends(app))
    :replace(_) => (
      "Replace round {app.round}?",
      "Another version of this round has been saved in rounds.csv since you opened it.",
    )
    :quit_unsaved => ("Quit without saving?", "Your changes to round {app.round} will be lost.")
    :leave_unsaved(round) =>
      ("Go to round {round} without saving?", "Your changes to round {app.round} will be lost.")
  }
}

fn loose_ends(app: App) -> Text {
  var lines = app.board.clashes().map(pair => {
    "{app.roster.name(pair.first)} and {app.roster.name(pair.second)} should be kept apart."
  })

  unplaced = app.board.members(:unplaced)
  if not unplaced.is_empty() { lines.push("Unplaced: {app.roster.names(unplaced)}.") }
  lines.join("\n")
}
