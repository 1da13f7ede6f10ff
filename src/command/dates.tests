// How the command reads dates, and logs that run past midnight.
import server/scenarios { CommandResult }
import ../main { ana_and_kol, expect_log_refused, expect_report }

// ## Midnight
const overnight = "time,credit\n23:50,Ruiz\n00:10,Ruiz\n"

test "--day-starts finds a breach across midnight" with scenarios {
  stdout = """
    1 separation breach in 2 plays

    20m apart: Ruiz (window 1h30m)
      23:50  Ruiz (line 2)
      00:10  Ruiz (line 3)

    """
  expect_report(overnight, "--day-starts 06:00", CommandResult { exit_code: 1, stdout })
}

test "a log that seems to pass midnight gets a warning" with scenarios {
  expect_report(overnight, "", CommandResult {
    stdout: "0 separation breaches in 2 plays\n",
    stderr: "credit-splitter: log.csv: line 3: warning: "
      + "00:10 is read as over 12 hours from the row above. "
      + "If the log runs past midnight, set or check --day-starts\n",
  })
}

test "a log that seems to pass midnight, newest first, gets a warning" with scenarios {
  log = "time,credit\n00:10,Ana\n23:50,Ana\n"
  stdout = "0 separation breaches in 2 plays\n"
  stderr = "credit-splitter: log.csv: line 3: warning: "
    + "23:50 is read as over 12 hours from the row above. "
    + "If the log runs past midnight, set or check --day-starts\n"
  expect_report(log, "", CommandResult { stdout, stderr }, ana_and_kol)
}

test "a log that seems to keep its date past midnight gets a warning" with scenarios {
  log = "time,credit\n2027-01-07 23:50,Ana\n2027-01-07 00:10,Ana\n"
  stdout = "0 separation breaches in 2 plays\n"
  stderr = "credit-splitter: log.csv: line 3: warning: "
    + "2027-01-07 00:10 is read as over 12 hours from the row above. "
    + "If the log runs past midnight, check the dates\n"
  expect_report(log, "", CommandResult { stdout, stderr }, ana_and_kol)
}

test "a joined date can get the warning, which leaves the report and the exit code alone"
    with scenarios {
  log = "date,time,credit\n2027-01-06,23:55,Ana\n2027-01-07,00:05,Ana\n2027-01-07,23:50,Kol\n"
  stdout = """
    1 separation breach in 3 plays

    10m apart: Ana (window 1h30m)
      2027-01-06 23:55  Ana (line 2)
      2027-01-07 00:05  Ana (line 3)

    """
  stderr = "credit-splitter: log.csv: line 4: warning: "
    + "2027-01-07 23:50 is read as over 12 hours from the row above. "
    + "If the log runs past midnight, check the dates\n"
  expect_report(log, "", CommandResult { exit_code: 1, stdout, stderr }, ana_and_kol)
}

// ## Dates
test "UTC offsets put the plays in order on the night that the clocks go back" with scenarios {
  log = "\u{feff}time\tcredit\r\n"
    + "2027-11-07T01:10:00-05:00\tAna\r\n2027-11-07T01:50:00-04:00\tAna\r\n"
  stdout = """
    1 separation breach in 2 plays

    20m apart: Ana (window 1h30m)
      2027-11-07T01:50:00-04:00  Ana (line 3)
      2027-11-07T01:10:00-05:00  Ana (line 2)

    """
  expect_report(log, "", CommandResult { exit_code: 1, stdout }, ana_and_kol)
}

test "plays that a date column puts on different days aren't a breach" with scenarios {
  log = "date,time,credit\n2027-01-07,08:00,Ana\n2027-01-08,08:10,Ana\n"
  clean = CommandResult { stdout: "0 separation breaches in 2 plays\n" }
  expect_report(log, "", clean, ana_and_kol)
}

test "a date column is joined to the times, and --day-starts then has no effect" with scenarios {
  log = """
    Time;Credit;Date
    06:10;Kol;2027-01-08
    05:50;Kol;2027-01-08
    0:10;Ana;2027-01-08
    23:50;Ana feat. Kol;2027-01-07
    """
  stdout = """
    2 separation breaches in 4 plays

    20m apart: Ana (window 1h30m)
      2027-01-07 23:50  Ana feat. Kol (line 5)
      2027-01-08 0:10  Ana (line 4)

    20m apart: Kol (window 30m)
      2027-01-08 05:50  Kol (line 3)
      2027-01-08 06:10  Kol (line 2)

    """
  options = each("", "--day-starts 06:00")
  expect_report(log, options, CommandResult { exit_code: 1, stdout }, ana_and_kol)
}

test "a date that never changes only labels the broadcast day" with scenarios {
  date = each("01/07/2027", "2027-01-07", "")
  log = "date,time,credit\n{date},23:50,Ana\n{date},00:10,Ana\n"
  stdout = """
    1 separation breach in 2 plays

    20m apart: Ana (window 1h30m)
      23:50  Ana (line 2)
      00:10  Ana (line 3)

    """
  expect_report(log, "--day-starts 06:00", CommandResult { exit_code: 1, stdout }, ana_and_kol)
}

test "dates that differ are refused unless they're all real, and the form is given" with scenarios {
  log = "date,time,credit\n2027-01-07,23:50,Ana\n01/08/2027,00:10,Ana\n2027-01-08,00:20,Kol\n"
  expect_log_refused(log, line: 3, `the date "01/08/2027" must be a real date like 2027-01-07`)
}
