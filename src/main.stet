// fresh-groups FOLDER
//
// Loads a workshop from its folder, and shows the board until the leader quits.
import cli
import io
import screen_io { ScreenIo }
import system
import terminal
import extra/term_ui as ui
import ./app { App }
import ./board { Count }
import ./folder
import ./saving
import ./view

// A round and its lists are saved only through `carry_out`, so its claims cover every save.
claim never uses folder.save_round except [saving.carry_out]
claim never uses folder.save_lists except [saving.carry_out]

claim never uses files except [
  folder.load,
  folder.changed_files,
  folder.save_round,
  folder.has_lists,
  folder.save_lists,
]

// Divides the people in FOLDER/roster.csv into tables.
data Options {
  folder: cli.File,
  tables: Count?,  // start with N tables
}

Options is cli.Cli { folder as "FOLDER" }

// How long the program has to finish after a signal such as SIGTERM.
const time_to_stop = 5s

// Takes over the terminal, runs the view until it ends, and then puts the terminal back.
fn run_on_screen(edit app: App, path: Path) -> ui.Ending {
  (ending, received) = terminal.full_screen(time_to_stop, screen => with ScreenIo = screen.io() {
    ui.run(edit app, (edit draft, edit provider) => with ui.View = edit provider {
      view.show(edit draft)
      saving.carry_out(edit draft, path)
    })
  })

  // If a signal stopped the program, it exits by that signal once main has returned.
  if received is some(signal) { Signals.exit_with_signal(signal) }
  ending
}

fn main() -> u8 {
  options = cli.read<Options>("fresh-groups") catch e { return cli.report(e) }
  path = options.folder.path()
  workshop = folder.load(path) catch trouble {
    return io.report(1, "fresh-groups: {system.unquoted_line(trouble.message)}")
  }

  if options.tables is some(tables) and tables > workshop.roster.size() {
    return cli.report(cli.invalid("fresh-groups", "--tables is more than the number of people"))
  }

  var app = App.new(workshop, options.tables)
  ending = run_on_screen(edit app, path) catch e {
    return io.report(1, "fresh-groups: can't use the terminal: {e}")
  }

  match ending {
    :quit => 0
    :interrupted => 130  // as a shell reports Ctrl-C
  }
}
