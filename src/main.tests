// These tests run the real main on a simulated machine.
import server/scenarios { CommandResult, run_command, write_file }

const station = "artist,window\nAna Ruiz,\nRuiz,\nThe Ruiz Brothers,60\nDJ Kol,2h\n"

// Runs the command on `station` and this log.
fn expect_report(log: Str, options: Str, expected: CommandResult) {
  scenarios.run(main, autostart: false, files: [("catalog.csv", station)], () => {
    write_file("log.csv", log)
    expect run_command("catalog.csv log.csv {options}") == expected
  })
}

test "collaborators are checked, and a name inside a longer one isn't" with scenarios {
  log = """
    time,credit,title
    09:15,DJ KOL x Ana Ruiz,
    08:00,Ana Ruiz feat. The Ruiz Brothers vs. DJ Kol,Fuego
    08:10,Ruiz,Solo
    09:00,The Ruiz Brothers,Hermanos
    """
  stdout = """
    1 separation breach in 4 plays

    1h15m apart: Ana Ruiz (window 1h30m), DJ Kol (window 2h)
      08:00  Ana Ruiz feat. The Ruiz Brothers vs. DJ Kol, "Fuego" (line 3)
      09:15  DJ KOL x Ana Ruiz (line 2)

    """
  expect_report(log, "", CommandResult { exit_code: 1, stdout })
}

test "a log with no breaches exits with 0" with scenarios {
  clean = CommandResult { stdout: "0 separation breaches in 2 plays\n" }
  expect_report("time,credit\n08:00,Ruiz vs. Ruiz\n08:01,\n", "", clean)
}

test "--window sets the default window" with scenarios {
  clean = CommandResult { stdout: "0 separation breaches in 2 plays\n" }
  expect_report("time,credit\n08:00,Ruiz\n08:45,Ruiz\n", "--window 45", clean)
}

test "a fragment is listed once, with its lines and suggestions, and causes no breach"
    with scenarios {
  log = """
    time,credit
    08:00,Ana Ruis feat. DJ Kol
    08:10,ANA RUIS & Zoe vs. Zoe
    """
  stdout = """
    0 separation breaches in 2 plays

    2 fragments match no catalog name

    "Ana Ruis" (lines 2, 3)
      maybe Ana Ruiz
    "Zoe" (line 3)

    """
  expect_report(log, "", CommandResult { stdout })
}

test "--credits shows how each credit was split" with scenarios {
  log = """
    time,credit
    08:00,ana ruiz feat. The Ruiz Brothers vs. Ana Ruiz
    07:55,
    """
  stdout = """
    07:55   (line 3)
      (no catalog name)
    08:00  ana ruiz feat. The Ruiz Brothers vs. Ana Ruiz (line 2)
      Ana Ruiz
      The Ruiz Brothers

    0 separation breaches in 2 plays

    """
  expect_report(log, "--credits", CommandResult { stdout })
}

const overnight = "time,credit\n23:50,Ruiz\n00:10,Ruiz\n"

test "a log that seems to pass midnight gets a warning" with scenarios {
  expect_report(overnight, "", CommandResult {
    stdout: "0 separation breaches in 2 plays\n",
    stderr: "credit-splitter: log.csv: line 3: warning: "
      + "00:10 is read as earlier than the row above. "
      + "If the log runs past midnight, use --day-starts\n",
  })
}

test "--day-starts finds a breach across midnight" with scenarios {
  stdout = """
    1 separation breach in 2 plays

    20m apart: Ruiz (window 1h30m)
      23:50  Ruiz (line 2)
      00:10  Ruiz (line 3)

    """
  expect_report(overnight, "--day-starts 06:00", CommandResult { exit_code: 1, stdout })
}

test "a title can't send escapes to the terminal, or add a line" with scenarios {
  stdout = """
    1 separation breach in 2 plays

    0s apart: Ruiz (window 1h30m)
      08:00  Ruiz, "\u{fffd}[2J\u{fffd}x" (line 2)
      08:00  Ruiz (line 4)

    """
  log = "time,credit,title\n08:00,Ruiz,\"\u{1b}[2J\nx\"\n08:00,Ruiz,\n"
  expect_report(log, "", CommandResult { exit_code: 1, stdout })
}

test "a bad row stops the check, and is named by its file and line" with scenarios {
  expect_report("time,credit\n08:00,Ruiz\nnoon,Ruiz\n", "", CommandResult {
    exit_code: 2,
    stderr: "credit-splitter: log.csv: line 3: "
      + "the time \"noon\" must be like 14:05, 14:05:30 or 2027-01-07 14:05\n",
  })
}

test "a missing file or a bad option exits with 2" with scenarios {
  scenarios.run(main, autostart: false, files: [("catalog.csv", station)], () => {
    expect run_command("catalog.csv x")
      == CommandResult { exit_code: 2, stderr: "credit-splitter: x: no such file or folder\n" }
    bad_window = run_command("catalog.csv x --window soon")
    expect bad_window.exit_code == 2 and bad_window.stderr.contains(window.hint)
  })
}
