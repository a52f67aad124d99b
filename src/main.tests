// These tests run the real main on a simulated machine, and type into it.
import extra/tui
import server/scenarios { HostProcess, becomes_true, run_command, start_command, write_file }

const four_people = "name,experience\nAnn,1\nBo,2\nCy,3\nDi,1\n"

fn screen(program: HostProcess) -> Text {
  var pane = tui.Pane.new(80, 24, 0)
  _ = pane.push(program.terminal_output().bytes)
  pane.frame(0).text()
}

fn shows(program: HostProcess, expected: Str) -> Bool {
  becomes_true(1s, () => screen(program).contains(expected))
}

fn start_board(options: Str = "") -> HostProcess {
  program = start_command("club {options}", has_terminal: true)
  expect shows(program, "Ann")
  program
}

test "it shows the roster, and q or Ctrl-C ends it" with scenarios {
  (key, exit_code) = each(("q", 0), ("\x03", 130))
  scenarios.run(main, autostart: false, () => {
    write_file("club/roster.csv", four_people)
    program = start_board()
    program.type_text(key)
    expect program.wait_for_exit(1s) == exit_code
  })
}

test "it says why it can't start" with scenarios {
  scenarios.run(main, autostart: false, () => {
    expect run_command("club").stderr.contains("no roster.csv")
    write_file("club/roster.csv", "name\nAnn\nAnn\n")
    expect run_command("club") == scenarios.CommandResult {
      exit_code: 1,
      stderr: "fresh-groups: roster.csv, row 3: Ann is listed twice\n",
    }

    write_file("club/roster.csv", four_people)
    expect run_command("club").stderr.contains("can't use the terminal")
    for tables in [0, 5] { expect run_command("club --tables {tables}").exit_code == 2 }
  })
}
