// Runs the real main on a simulated machine. The tests in command/ share these helpers.
import server/scenarios { CommandResult, run_command, write_file }

const station = "artist,window\nAna Ruiz,\nRuiz,\nThe Ruiz Brothers,60\nDJ Kol,2h\n"

pub const ana_and_kol = "artist,window\nAna,90\nKol,30\n"

// Runs the command on this log, and the catalog `listing`.
pub fn expect_report(log: Str, options: Str, expected: CommandResult, listing: Str = station) {
  scenarios.run(main, autostart: false, files: [("catalog.csv", listing)], () => {
    write_file("log.csv", log)
    expect run_command("catalog.csv log.csv {options}") == expected
  })
}

pub fn refusal(message: Str) -> CommandResult {
  CommandResult { exit_code: 2, stderr: "credit-splitter: {message}\n" }
}

pub fn expect_log_refused(log: Str, line: Int, message: Str, options: Str = "") {
  expect_report(log, options, refusal("log.csv: line {line}: {message}"))
}

pub fn expect_catalog_refused(listing: Str, line: Int, message: Str) {
  log = "time,credit\n08:00,Kol\n"
  expect_report(log, "", refusal("catalog.csv: line {line}: {message}"), listing)
}

// ## Failures and their exit codes
test "a bad row stops the check, and is named by its file and line" with scenarios {
  message = `the time "noon" must be like 14:05, 14:05:30 or 2027-01-07 14:05`
  expect_log_refused("time,credit\n08:00,Ruiz\nnoon,Ruiz\n", line: 3, message)
}

test "a bad catalog stops the check, and is named by its file and line" with scenarios {
  scenarios.run(main, autostart: false, files: [("log.csv", "time,credit\n")], () => {
    write_file("c.csv", "artist,window\nRuiz,soon\n")
    expect run_command("c.csv log.csv")
      == refusal("c.csv: line 2: the window \"soon\" {window.hint}")
  })
}

test "a missing file or a bad option exits with 2" with scenarios {
  scenarios.run(main, autostart: false, files: [("catalog.csv", station)], () => {
    expect run_command("catalog.csv x") == refusal("x: no such file or folder")
    bad_window = run_command("catalog.csv x --window soon")
    expect bad_window.exit_code == 2 and bad_window.stderr.contains(window.hint)
  })
}

test "a report that can't be written exits with 3, whether or not it has a breach" with scenarios {
  log = "time,credit\n08:00,Ruiz\n{each("08:10", "12:00")},Ruiz\n"
  scenarios.run(main, autostart: false, files: [("catalog.csv", station)], () => {
    write_file("log.csv", log)
    Stdout.flush.answer_next(:failed(:full))
    ran = run_command("catalog.csv log.csv")
    expect ran.exit_code == 3
    expect ran.stderr
      == "credit-splitter: the report is incomplete: \"standard output\": the disk is full\n"
  })
}
