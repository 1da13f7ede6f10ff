// What the command does with --ignore.
import server/scenarios { CommandResult }
import ../main { expect_log_refused, expect_report, refusal }

const with_newsboys = "artist,window\nAna Ruiz,90\nDJ Kol,2h\nNewsboys,60\n"

// ## Which rows are ignored
test "--ignore leaves out a row once, however many texts it fits, and the rest keep their lines"
    with scenarios {
  log = """
    time,credit
    07:00,Station ID
    07:01,News at 7
    07:05,Ana Ruiz feat. DJ Kol
    07:30,Station ID / News headlines
    07:35,Mabel Thorpe
    08:20,DJ Kol
    """
  stdout = """
    1 separation breach in 3 plays (3 rows ignored)

    1h15m apart: DJ Kol (window 2h)
      07:05  Ana Ruiz feat. DJ Kol (line 4)
      08:20  DJ Kol (line 7)

    1 fragment matches no catalog name

    "Mabel Thorpe" (line 6)

    """
  options = `--ignore News --ignore "Station ID"`
  expect_report(log, options, CommandResult { exit_code: 1, stdout }, with_newsboys)
}

test "--credits doesn't show an ignored row, and a title isn't searched" with scenarios {
  log = "time,credit,title\n07:00,NEWS at 7,\n07:05,Newsboys,Shine\n07:10,Ana Ruiz,Good News\n"
  stdout = """
    07:05  Newsboys, "Shine" (line 3)
      Newsboys
    07:10  Ana Ruiz, "Good News" (line 4)
      Ana Ruiz

    0 separation breaches in 2 plays (1 row ignored)

    """
  expect_report(log, "--ignore news --credits", CommandResult { stdout }, with_newsboys)
}

test "a text only fits whole words in order, and no count is given if none fits" with scenarios {
  log = "time,credit\n07:00,ID Station\n07:05,Station Idol\n07:10,Ana Ruiz\n"
  stdout = """
    0 separation breaches in 3 plays

    2 fragments match no catalog name

    "ID Station" (line 2)
    "Station Idol" (line 3)

    """
  expect_report(log, `--ignore "Station ID"`, CommandResult { stdout }, with_newsboys)
}

test "a text fits whatever the case and accents, and every row may be ignored" with scenarios {
  log = "time,credit\n07:00,La MÉTÉO\n07:05,Promo: Summer Jam\n"
  stdout = "0 separation breaches in 0 plays (2 rows ignored)\n"
  expect_report(log, "--ignore Meteo --ignore Promo", CommandResult { stdout }, with_newsboys)
}

test "--ignore spares the artists whose names hold a text" with scenarios {
  listing = "artist\nHuey Lewis & The News\nWeather Report\nTraffic\nAna Ruiz\nGood News\n"
  log = """
    time,credit,title
    07:00,News at 7,
    07:05,Huey Lewis & The News,The Power of Love
    07:10,Weather,
    07:20,Weather Report,Birdland
    07:25,Ana Ruiz,Fuego
    07:35,Huey Lewis & The News,Hip to Be Square
    07:40,Ana Ruiz feat. Good News,Noche
    07:50,Weather Report,Teen Town
    """
  stdout = """
    3 separation breaches in 6 plays (2 rows ignored)

    30m apart: Huey Lewis & The News (window 1h30m)
      07:05  Huey Lewis & The News, "The Power of Love" (line 3)
      07:35  Huey Lewis & The News, "Hip to Be Square" (line 7)

    30m apart: Weather Report (window 1h30m)
      07:20  Weather Report, "Birdland" (line 5)
      07:50  Weather Report, "Teen Town" (line 9)

    15m apart: Ana Ruiz (window 1h30m)
      07:25  Ana Ruiz, "Fuego" (line 6)
      07:40  Ana Ruiz feat. Good News, "Noche" (line 8)

    """
  options = "--ignore News --ignore Weather"
  expect_report(log, options, CommandResult { exit_code: 1, stdout }, listing)
}

test "a row with a text beside a name or an alias is a play, with its members and fragments"
    with scenarios {
  listing = """
    artist,window,aliases,members
    Ana Ruiz,90,Anita,
    Genesis,60,,Phil Collins
    Phil Collins,2h,,
    """
  log = """
    time,credit
    08:00,Anita (Promo Only edit)
    08:05,Promo: Summer Jam
    08:10,Ana Ruiz
    08:20,Promo: Genesis
    09:30,Phil Collins
    """
  stdout = """
    08:00  Anita (Promo Only edit) (line 2)
      Ana Ruiz
    08:10  Ana Ruiz (line 4)
      Ana Ruiz
    08:20  Promo: Genesis (line 5)
      Genesis
      Phil Collins (via Genesis)
    09:30  Phil Collins (line 6)
      Phil Collins

    2 separation breaches in 4 plays (1 row ignored)

    10m apart: Ana Ruiz (window 1h30m)
      08:00  Anita (Promo Only edit) (line 2)
      08:10  Ana Ruiz (line 4)

    1h10m apart: Phil Collins (window 2h, via Genesis)
      08:20  Promo: Genesis (line 5)
      09:30  Phil Collins (line 6)

    2 fragments match no catalog name

    "Promo Only edit" (line 2)
    "Promo" (line 5)

    """
  expect_report(log, "--ignore Promo --credits", CommandResult { exit_code: 1, stdout }, listing)
}

// ## An ignored row is still read
test "an ignored row's date still counts for whether the dates differ" with scenarios {
  log = """
    date,time,credit
    2027-01-07,23:00,Ana Ruiz
    2027-01-07,23:40,Ana Ruiz
    2027-01-08,00:00,News at midnight
    """
  stdout = """
    1 separation breach in 2 plays (1 row ignored)

    40m apart: Ana Ruiz (window 1h30m)
      2027-01-07 23:00  Ana Ruiz (line 2)
      2027-01-07 23:40  Ana Ruiz (line 3)

    """
  expect_report(log, "--ignore News", CommandResult { exit_code: 1, stdout }, with_newsboys)
}

test "an ignored row's time still counts for the warning about midnight" with scenarios {
  log = "time,credit\n23:50,Ana Ruiz\n00:00,News at midnight\n00:05,DJ Kol\n"
  stdout = "0 separation breaches in 2 plays (1 row ignored)\n"
  stderr = "credit-splitter: log.csv: line 3: warning: "
    + "00:00 is read as over 12 hours from the row above. "
    + "If the log runs past midnight, set or check --day-starts\n"
  expect_report(log, "--ignore News", CommandResult { stdout, stderr }, with_newsboys)
}

test "an ignored row with a bad time still stops the check" with scenarios {
  log = "time,credit\n07:00,Ana Ruiz\nsoon,News at 7\n"
  message = `the time "soon" must be like 14:05, 14:05:30 or 2027-01-07 14:05`
  expect_log_refused(log, line: 3, message, "--ignore News")
}

// ## Which texts can be given
test "a text with no letter or digit is refused" with scenarios {
  text = each("***", "", " ", "-", "™", "ʼ", "\u{301}", "\u{200b}")
  log = "time,credit\n07:00,Ana Ruiz\n07:05,***\n"
  refused = refusal("--ignore: must have a letter or a digit (see --help)")
  expect_report(log, "--ignore News --ignore '{text}'", refused, with_newsboys)
}

test "one letter or digit, of any script, is enough for a text" with scenarios {
  text = each("7", "Ж", "٣", "*A*")
  stdout = "0 separation breaches in 1 play (1 row ignored)\n"
  log = "time,credit\n07:00,Ana Ruiz\n07:05,Spot {text}\n"
  expect_report(log, "--ignore '{text}'", CommandResult { stdout }, with_newsboys)
}
