// Carries out the saves that the leader asks for, so that the view needn't touch the disk.
import ./app { App, Save }
import ./folder { ChangedElsewhere, RowsLost, SourcesChanged, Trouble }
import ./handout
import ./history

pub fn carry_out(edit app: App, path: Path) {
  // What's saved is the board that's on the screen, under its own round's number.
  claim before folder.save_round(_, _, round, recorded, _, _, _) {
    round == old app.round and recorded == history.seats_of(old app.board)
  }

  // Nothing is written until the roster and the pairs have passed their check.
  claim before folder.save_round(_, _, _, _, _, _, _) { folder.check_sources returned _ }
  claim before folder.save_lists(_, _, _) { folder.save_round returned _ }

  save = app.pending_save.take() else return
  expected = if save.replaces { none } else { app.history.seats(app.round) }
  seats = history.seats_of(app.board)
  saved = {
    folder.check_sources(path, app.sources, save.ignores)
    folder.save_round(path, app.roster, app.round, seats, expected, app.history, save.gives_up)
  } catch e {
    match e {
      SourcesChanged(changed) => app.question = :ignore_changes(save, changed.files)
      RowsLost(lost) => app.question = :accept_loss(save, lost.visits)
      ChangedElsewhere(_) => app.question = :replace(save)
      Trouble(trouble) => app.refuse("Not saved: {trouble.message}")
    }

    return
  }

  app.mark_saved(saved)
  print_lists(edit app, path, save) catch trouble {
    app.refuse("Saved the round, but not its lists: {trouble.message}")
  }
}

// Lists that exist are rewritten by every save, or the leader could print the old seats.
fn print_lists(edit app: App, path: Path, save: Save) {
  if not save.prints and not folder.has_lists(path, app.round) { return }
  folder.save_lists(path, app.round, handout.lists(app.roster, app.round, app.board))
  file = folder.lists_file(app.round)
  app.notice = :done("Saved round {app.round}. Its lists are in {file}, ready to print.")
}
