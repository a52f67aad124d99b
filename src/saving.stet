// Carries out the saves that the leader asks for, so that the view needn't touch the disk.
//
// A save stops at anything that the leader should agree to first, and asks. If she agrees, it
// starts again from the top, so whatever has changed while the question was open is noticed too.
import ./app { App }
import ./board { Board }
import ./folder { Source, Trouble }
import ./handout
import ./history { History, Seat, Visit }
import ./notices

// What a save asks about, in the order that it asks.
pub type Concern =
  | unfinished          // Someone is unplaced, or a keep-apart rule is broken.
  | changed_file(Text)  // roster.csv or pairs.csv isn't as it was at the start.
  | lost_row(Visit)     // rounds.csv no longer has this row of another round.
  | other_version       // Someone else has saved different seats for this round.

pub data Save {
  // Printing is part of a save, so that what's on paper has been recorded too.
  prints: Bool = false,
  agreed: List<Concern> = [],
}

// The concerns for one question. They're all of one kind, and at least one hasn't been agreed to.
data NeedsConsent { concerns: List<Concern> }

pub fn Save.agreeing_to(self, concerns: [Concern]) -> Save {
  Save { prints: @prints, agreed: @agreed + concerns }
}

fn Save.require_consent(self, take concerns: List<Concern>) {
  if not Set.of(@agreed).has_all(Set.of(concerns)) { fail NeedsConsent { concerns } }
}

pub fn carry_out(edit app: App, path: Path) {
  // What's saved is the board that's on the screen, under its own round's number.
  claim before folder.save_round(_, _, round, recorded, _) {
    round == old app.round and recorded == history.seats_of(old app.board)
  }

  // Nothing is written until the roster and the pairs have passed their check.
  claim before folder.save_round(_, _, _, _, _) { check_sources returned _ }
  claim before folder.save_lists(_, _, _) { folder.save_round returned _ }

  save = app.pending_save.take() else return
  saved = check_and_save(app, path, save) catch e {
    match e {
      NeedsConsent(needed) => app.question = :save_anyway(save, needed.concerns)
      Trouble(trouble) => app.notice = notices.not_saved(trouble.message)
    }

    return
  }

  app.mark_saved(saved)
  print_lists(edit app, path, save) catch trouble {
    app.notice = notices.saved_without_lists(trouble.message)
  }
}

// The last two checks run while no other copy of the program can change rounds.csv.
fn check_and_save(app: App, path: Path, save: Save) -> History {
  seats = history.seats_of(app.board)
  check_finished(save, app.board)
  check_sources(save, path, app.sources)
  folder.save_round(path, app.roster, app.round, seats, on_disk => {
    check_other_rounds(save, app, on_disk)
    check_this_round(save, app, on_disk, seats)
  })
}

fn check_finished(save: Save, board: Board) {
  if board.places.has(:unplaced) or not board.clashes().is_empty() {
    save.require_consent([:unfinished])
  }
}

fn check_sources(save: Save, path: Path, sources: [Source]) {
  save.require_consent(folder.changed_files(path, sources).map(file => Concern.changed_file(file)))
}

fn check_other_rounds(save: Save, app: App, on_disk: History) {
  lost = app.history.lost_in(on_disk, app.round)
  save.require_consent(lost.map(visit => Concern.lost_row(visit)))
}

// There's nothing to ask if someone else has saved the very same seats.
fn check_this_round(save: Save, app: App, on_disk: History, seats: [Seat]) {
  found = on_disk.seats(app.round)
  if found != app.history.seats(app.round) and found != seats {
    save.require_consent([:other_version])
  }
}

// Lists that exist are rewritten by every save, or the leader could print the old seats.
fn print_lists(edit app: App, path: Path, save: Save) {
  if not save.prints and not folder.has_lists(path, app.round) { return }
  folder.save_lists(path, app.round, handout.lists(app.roster, app.round, app.board))
  app.notice = notices.saved_with_lists(app.round, folder.lists_file(app.round))
}
