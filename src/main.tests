// These tests run the real main on a simulated machine, and type into it.
import file_details
import sim
import extra/tui
import server/scenarios {
  HostProcess, becomes_true, read_file, run_command, set_disk_fault, start_command, wait,
  write_file,
}

const four_people = "name,experience\nAnn,1\nBo,2\nCy,3\nDi,1\n"
const first_round = "round,table,name\n1,1,Ann\n1,1,Bo\n1,2,Cy\n1,2,Di\n"
const in_latin_1: List<u8> = concat(["round,table,name\n7,1,Ren", [u8(0xe9)]])
const the_six = "name,experience\nAnn,\nBo,\nCy,\nDi,\nEd,\nFlo,\n"
const two_threes = "round,table,name\n1,1,Ann\n1,1,Bo\n1,1,Cy\n1,2,Di\n1,2,Ed\n1,2,Flo\n"
const filled_round = "2,1,Ann\n2,1,Cy\n2,1,Ed\n2,2,Bo\n2,2,Di\n2,2,Flo\n"

fn screen(program: HostProcess) -> Text {
  var pane = tui.Pane.new(80, 24, 0)
  _ = pane.push(program.terminal_output().bytes)
  pane.frame(0).text()
}

fn shows(program: HostProcess, expected: Str) -> Bool {
  becomes_true(1s, () => screen(program).contains(expected))
}

// Types the keys, and waits for the screen to show the text.
fn press(program: HostProcess, keys: Str, expected: Str) {
  program.type_text(keys)
  expect shows(program, expected)
}

fn quit(program: HostProcess, keys: Str = "q") {
  program.type_text(keys)
  expect program.wait_for_exit(1s) == 0
}

fn start_board(options: Str = "--tables 2") -> HostProcess {
  program = start_command("club {options}", has_terminal: true)
  expect shows(program, "Ann")
  program
}

fn fill_second_round() -> HostProcess {
  write_file("club/roster.csv", the_six)
  write_file("club/rounds.csv", two_threes)
  program = start_board("")
  press(program, "f", "Round 2 (not saved)  6 here  2 repeats")
  program
}

// Starting and quitting.

test "it shows the roster, and q or Ctrl-C ends it" with scenarios {
  (key, exit_code) = each(("q", 0), ("\x03", 130))
  scenarios.run(main, autostart: false, () => {
    write_file("club/roster.csv", four_people)
    program = start_board()
    program.type_text(key)
    expect program.wait_for_exit(1s) == exit_code
  })
}

test "it says why it can't start" with scenarios {
  scenarios.run(main, autostart: false, () => {
    expect run_command("club").stderr.contains("needs a roster.csv")
    write_file("club/roster.csv", "name\nAnn\nAnn\n")
    expect run_command("club") == scenarios.CommandResult {
      exit_code: 1,
      stderr: "fresh-groups: roster.csv, row 3: Ann is listed twice\n",
    }

    write_file("club/roster.csv", four_people)
    expect run_command("club").stderr.contains("can't use the terminal")
    for tables in [0, 5] { expect run_command("club --tables {tables}").exit_code == 2 }
  })
}

test "it won't start with a mistake about a host, and gives its row" with scenarios {
  (rows, row) = each(
    ("at,Zed,1", 2),
    ("at,Ann,0", 2),
    ("at,Ann,Bo", 2),
    ("at,Ann,1\nat,Ann,2", 3),
    ("at,Ann,1\nat,Bo,2\ntogether,Ann,Bo", 3),
    ("at,Ann,1\nat,Bo,1\napart,Ann,Bo", 3),
  )
  scenarios.run(main, autostart: false, () => {
    write_file("club/roster.csv", "name\nAnn\nBo\n")
    write_file("club/pairs.csv", "keep,first,second\n{rows}\n")
    refusal = run_command("club")
    expect refusal.exit_code == 1 and refusal.stderr.contains("pairs.csv, row {row}: ")
    write_file("club/pairs.csv", "keep,first,second\nat,Ann,1\nat,Ann,1\n")
    quit(start_board(""))
  })
}

test "it won't start without the rules or the rounds, if their file can't be read" with scenarios {
  file = each("pairs.csv", "rounds.csv")
  scenarios.run(main, autostart: false, () => {
    write_file("club/roster.csv", four_people)
    write_file("club/{file}", "shopping list")
    expect run_command("club").stderr.contains("{file}, row 1: there's no column headed")
    write_file("club/{file}", in_latin_1)
    refusal = run_command("club")
    expect refusal.exit_code == 1 and refusal.stderr.contains(file)
  })
}

test "it won't start if the rules or the rounds are a link to a file that's gone" with scenarios {
  file = each("pairs.csv", "rounds.csv")
  scenarios.run(main, autostart: false, () => {
    write_file("club/roster.csv", "name\nAnn\nBo\n")
    without_link = start_board("")
    expect shows(without_link, "Round 1 (new)")
    quit(without_link)

    scenarios.main_host().edit_disk((edit disk) => {
      with Fs, Disk, FileInfo, FileControl = edit disk {
        file_details.make_symlink("gone.csv", "club/{file}") catch _ { panic("no link was made") }
      }
    })

    expect run_command("club") == scenarios.CommandResult {
      exit_code: 1,
      stderr: "fresh-groups: {file} is a link to a file that's gone\n",
    }

    expect read_file("club/gone.csv") is none
  })
}

test "it asks before unsaved work is lost" with scenarios {
  scenarios.run(main, autostart: false, () => {
    write_file("club/roster.csv", four_people)
    program = start_board()
    press(program, "1q", "Quit without saving?")
    press(program, "n1", "2 unplaced")
    press(program, "\x03", "Quit without saving?")
    program.type_text("\x03")
    expect program.wait_for_exit(1s) == 130 and read_file("club/rounds.csv") is none
  })
}

test "Ctrl-C asks before unsaved work is lost, even over another question or the help"
    with scenarios {
  (keys, title) = each(
    ("1s", "Save it as it is?"),
    ("1[", "Go to round 1 without saving?"),
    ("1212s", "Replace round 2?"),
    ("1?", "Keys and marks"),
  )
  scenarios.run(main, autostart: false, () => {
    write_file("club/roster.csv", four_people)
    write_file("club/rounds.csv", first_round)
    program = start_board()
    write_file("club/rounds.csv", first_round + "2,1,Ann\n")
    press(program, keys, title)
    press(program, "\x03", "Quit without saving?")
    program.type_text("\x03")
    expect program.wait_for_exit(1s) == 130
  })
}

// Saving a round.

test "a saved round is remembered next week, and someone who was absent has met nobody"
    with scenarios {
  scenarios.run(main, autostart: false, () => {
    write_file("club/roster.csv", four_people)
    first_week = start_board()
    press(first_week, "111as", "Round 1 (saved)")
    quit(first_week)
    expect read_file("club/rounds.csv") == "round,table,name\n1,1,Ann\n1,1,Bo\n1,1,Cy\n"

    second_week = start_board()
    press(second_week, "1111", "Round 2 (not saved)  4 here  3 repeats")
    expect not screen(second_week).contains("has met")
    quit(second_week, "qy")
  })
}

test "someone who turns out to be absent is taken out of the saved round" with scenarios {
  scenarios.run(main, autostart: false, () => {
    write_file("club/roster.csv", four_people)
    program = start_board()
    press(program, "1122s", "(saved)")
    expect read_file("club/rounds.csv") == first_round
    press(program, "as", "(saved)  3 here")
    expect read_file("club/rounds.csv") == first_round.replace("1,2,Di\n", "")
    quit(program)
  })
}

test "several rounds can be made in one sitting, and an earlier one corrected" with scenarios {
  scenarios.run(main, autostart: false, () => {
    write_file("club/roster.csv", four_people)
    program = start_board()
    press(program, "1122s]1122s", "Round 2 (saved)  4 here  2 repeats")
    press(program, "[as]", "Round 2 (saved)  4 here  1 repeat")
    expect read_file("club/rounds.csv")
      == "round,table,name\n1,1,Bo\n1,2,Cy\n1,2,Di\n2,1,Ann\n2,1,Bo\n2,2,Cy\n2,2,Di\n"
    quit(program)
  })
}

test "r saves nothing, and s then saves its seats as the new round" with scenarios {
  scenarios.run(main, autostart: false, () => {
    write_file("club/roster.csv", the_six)
    write_file("club/rounds.csv", two_threes)
    program = start_board("")
    press(program, "a2r", "Seated 4 people as in round 1.")
    expect read_file("club/rounds.csv") == two_threes
    press(program, "s", "Saved round 2.")
    expect read_file("club/rounds.csv") == two_threes + "2,1,Cy\n2,2,Bo\n2,2,Di\n2,2,Ed\n2,2,Flo\n"
    quit(program)
  })
}

test "a save that fails says so, and can be tried again" with scenarios {
  scenarios.run(main, autostart: false, () => {
    write_file("club/roster.csv", four_people)
    program = start_board()
    set_disk_fault(:full)
    press(program, "1122s", "Not saved: ")
    set_disk_fault(:ok)

    write_file("club/rounds.csv", "shopping list")
    press(program, "s", "Not saved: rounds.csv, row 1")
    expect read_file("club/rounds.csv") == "shopping list" and shows(program, "(not saved)")

    write_file("club/rounds.csv", in_latin_1)
    press(program, "s", "Not saved: rounds.csv isn't UTF-8")
    expect scenarios.read_file_bytes("club/rounds.csv") == in_latin_1

    write_file("club/rounds.csv", "")
    press(program, "s", "Saved round 1")
    expect read_file("club/rounds.csv") == first_round
    quit(program)
  })
}

test "whatever fails during a save, the earlier round is kept and the new one is whole or missing"
    with scenarios {
  scenarios.run(main, autostart: false, () => {
    write_file("club/roster.csv", four_people)
    write_file("club/rounds.csv", first_round)
    program = start_board()
    simulate(() => {
      program.type_text("1212s")
      wait(1s)
    })

    both = first_round + "2,1,Ann\n2,1,Cy\n2,2,Bo\n2,2,Di\n"
    is_confirmed = screen(program).contains("Saved round 2")
    scenarios.power_loss()
    kept = read_file("club/rounds.csv")
    expect kept == both or (kept == first_round and not is_confirmed)
  })
}

// The lists for the tables.

test "p saves the round and writes its lists" with scenarios {
  scenarios.run(main, autostart: false, () => {
    write_file("club/roster.csv", four_people)
    program = start_board()
    press(program, "1122p", "Its lists are in round-1.txt")
    expect read_file("club/rounds.csv") == first_round
    expect read_file("club/round-1.txt") is some(text) and text.ends_with("=\n\nCy\nDi\n")
    quit(program)
  })
}

test "s brings the round's lists up to date, but never creates them" with scenarios {
  scenarios.run(main, autostart: false, () => {
    write_file("club/roster.csv", four_people)
    write_file("club/rounds.csv", first_round)
    program = start_board("")
    press(program, "[s", "Saved round 1.")
    expect read_file("club/round-1.txt") is none and not screen(program).contains("lists")
    press(program, "p", "Its lists are in round-1.txt")
    press(program, "2", "(not saved)")
    press(program, "s", "(saved)")
    expect read_file("club/round-1.txt") is some(text)
      and text.split('\x0c').map(page => page.lines()[3..].join(" ")) == ["Bo", "Ann Cy Di"]
    expect shows(program, "Its lists are in round-1.txt")
    quit(program)
  })
}

test "it says so if the round is saved and its lists can't be" with scenarios {
  key = each("p", "s")
  scenarios.run(main, autostart: false, () => {
    write_file("club/roster.csv", four_people)
    write_file("club/round-1.txt/in-the-way", "")
    program = start_board()
    press(program, "1122{key}", "Saved the round, but not its lists")
    expect read_file("club/rounds.csv") == first_round
    quit(program)
  })
}

test "whatever fails during a save, the lists have the new seats if it reports no trouble"
    with scenarios {
  scenarios.run(main, autostart: false, () => {
    write_file("club/roster.csv", four_people)
    write_file("club/round-1.txt", "old seats")
    program = start_board()
    simulate(() => {
      program.type_text("1122s")
      wait(1s)
    })

    is_confirmed = screen(program).contains("Saved round 1")
    scenarios.power_loss()
    expect read_file("club/round-1.txt") is some(text)
      and (text.ends_with("=\n\nCy\nDi\n") or (text == "old seats" and not is_confirmed))
  })
}

// Files that change while the program runs.

test "p asks about a rule that was added after the start, which counts after a restart"
    with scenarios {
  scenarios.run(main, autostart: false, () => {
    write_file("club/roster.csv", the_six)
    program = start_board("")
    write_file("club/pairs.csv", "keep,first,second\napart,Ann,Cy\n")
    press(program, "fp", "pairs.csv")
    expect shows(program, "only after a restart") and not screen(program).contains("roster.csv")
    press(program, "n", "(not saved)")
    expect read_file("club/rounds.csv") is none and read_file("club/round-1.txt") is none

    press(program, "py", "Its lists are in round-1.txt")
    expect read_file("club/rounds.csv") is some(rows) and rows.contains("1,1,Ann\n1,1,Cy\n1,1,Ed\n")
    expect read_file("club/round-1.txt") is some(lists) and lists.contains("\nAnn\nCy\nEd\n")
    press(program, "p", "pairs.csv")
    quit(program, "nq")

    restarted = start_board("")
    press(restarted, "[", "1 clash")
    quit(restarted)
  })
}

test "s asks only while the roster differs from the one that was loaded" with scenarios {
  scenarios.run(main, autostart: false, () => {
    write_file("club/roster.csv", the_six)
    program = start_board("")
    write_file("club/roster.csv", the_six)
    press(program, "fs", "Saved round 1.")
    saved = read_file("club/rounds.csv")

    write_file("club/roster.csv", the_six + "Gus,\n")
    press(program, "s", "roster.csv")
    press(program, "y", "Saved round 1.")
    expect read_file("club/rounds.csv") == saved

    write_file("club/roster.csv", the_six)
    press(program, "j", "q quit")
    press(program, "s", "Saved round 1.")
    quit(program)
  })
}

test "s asks if rounds.csv has been deleted, until that's accepted or the file is back"
    with scenarios {
  is_put_back = each(false, true)
  scenarios.run(main, autostart: false, () => {
    program = fill_second_round()
    scenarios.remove_file("club/rounds.csv")
    press(program, "s", "round 1")
    program.type_text("n")
    expect becomes_true(1s, () => not screen(program).contains("round 1"))
    expect read_file("club/rounds.csv") is none and shows(program, "(not saved)  6 here  2 repeats")
    if is_put_back {
      write_file("club/rounds.csv", two_threes)
      press(program, "s", "(saved)  6 here  2 repeats")
      expect read_file("club/rounds.csv") == two_threes + filled_round
    } else {
      press(program, "sy", "(saved)  6 here  0 repeats")
      expect read_file("club/rounds.csv") == "round,table,name\n" + filled_round
    }

    press(program, "j", "q quit")
    press(program, "s", "Saved round 2.")
    quit(program)
  })
}

test "s asks about a row that's been cut short, but not about a changed table" with scenarios {
  scenarios.run(main, autostart: false, () => {
    program = fill_second_round()
    write_file("club/rounds.csv", two_threes.replace("1,2,Flo\n", "1,2,Fl"))
    press(program, "s", "round 1")
    write_file("club/rounds.csv", two_threes.replace("1,2,Flo", "1,3,Flo"))
    press(program, "ns", "Round 2 (saved)  6 here  1 repeat")
    quit(program)
  })
}

test "a save asks its four questions in order, and asks them all again after a no" with scenarios {
  scenarios.run(main, autostart: false, () => {
    write_file("club/roster.csv", the_six)
    write_file("club/rounds.csv", two_threes)
    program = start_board("")
    press(program, "1", "5 unplaced")
    edited = two_threes.replace("1,2,Flo", "2,2,Bo")
    write_file("club/roster.csv", the_six + "Gus,\n")
    write_file("club/pairs.csv", "keep,first,second\n")
    write_file("club/rounds.csv", edited)
    for (answer, outcome) in [("n", "q quit"), ("y", "Saved round 2.")] {
      press(program, "s", "Save it as it is?")
      press(program, "y", "Save the board as it stands?")
      expect shows(program, "roster.csv") and shows(program, "pairs.csv")
      press(program, "y", "Save without the lost rows?")
      press(program, "y", "Replace round 2?")
      press(program, answer, outcome)
      expect becomes_true(1s, () => not screen(program).contains("y yes"))
      if answer == "n" { expect read_file("club/rounds.csv") == edited }
    }

    expect read_file("club/rounds.csv")
      == edited.replace("2,2,Bo", "2,,Bo") + "2,1,Ann\n2,,Cy\n2,,Di\n2,,Ed\n2,,Flo\n"
    quit(program)
  })
}

test "a save brings in corrections to earlier rounds, and undo keeps them" with scenarios {
  scenarios.run(main, autostart: false, () => {
    write_file("club/roster.csv", four_people)
    write_file("club/rounds.csv", first_round)
    program = start_board()
    press(program, "1122", "4 here  2 repeats")

    // Bo turns out to have been absent.
    write_file("club/rounds.csv", first_round.replace("1,1,Bo\n", ""))
    press(program, "s", "Rows have gone from round 1.")
    press(program, "y", "(saved)  4 here  1 repeat")
    press(program, "u", "1 unplaced  0 repeats")
    quit(program, "qy")
  })
}

// Several copies of the program at once.

test "when two copies save one round at once, the later has to ask" with scenarios {
  key = each("s", "p")
  scenarios.run(main, autostart: false, () => {
    write_file("club/roster.csv", four_people)
    copies = [start_board(), start_board()]
    versions = [first_round, "round,table,name\n1,1,Ann\n1,1,Cy\n1,2,Bo\n1,2,Di\n"]
    copies[0].type_text("1122{key}")
    copies[1].type_text("1212{key}")
    wait(1s)

    later = if screen(copies[0]).contains("Saved round 1") { 1 } else { 0 }
    expect shows(copies[1 - later], "Saved round 1") and shows(copies[later], "Replace round 1?")
    expect read_file("club/rounds.csv") == versions[1 - later]
    press(copies[later], "y", "Saved round 1")
    expect read_file("club/rounds.csv") is some(text)
      and text.lines().sorted() == versions[later].lines().sorted()
    lists = read_file("club/round-1.txt")
    first_table = ["Ann\nBo\n", "Ann\nCy\n"][later]
    expect if key == "p" {
      lists is some(pages) and pages.contains(first_table)
    } else {
      lists is none
    }

    for program in copies { quit(program) }
  })
}

test "copies whose rounds differ or whose seats agree can save at once, and ask only about lost rows"
    with scenarios {
  (correction, anns_row) = each(("[2s", "1,2,Ann\n"), ("[as", ""))
  scenarios.run(main, autostart: false, () => {
    write_file("club/roster.csv", four_people)
    write_file("club/rounds.csv", first_round)
    copies = [start_board(), start_board(), start_board()]

    // The simulator's own delays could otherwise add up to more than this test waits.
    sim.set_max_delay(5ms)
    simulate(only: [], () => {
      for position, keys in [correction, "1212s", "1212s"] { copies[position].type_text(keys) }
      wait(1s)
    })

    for program in copies[1..] {
      if anns_row == "" and screen(program).contains("Rows have gone from round 1.") {
        press(program, "y", "Saved round")
      }
    }

    for program in copies { expect shows(program, "Saved round") }
    expect read_file("club/rounds.csv")
      == first_round.replace("1,1,Ann\n", anns_row) + "2,1,Ann\n2,1,Cy\n2,2,Bo\n2,2,Di\n"
    for program in copies { quit(program) }
  })
}
