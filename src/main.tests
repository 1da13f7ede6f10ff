// These tests run the real main on a simulated machine.
import server/scenarios { CommandResult, run_command, write_file }
import ./exports { Export }

const station = "artist,window\nAna Ruiz,\nRuiz,\nThe Ruiz Brothers,60\nDJ Kol,2h\n"

const ana_and_kol = "artist,window\nAna,90\nKol,30\n"

// Runs the command on this log, and the catalog `listing`.
pub fn expect_report(log: Str, options: Str, expected: CommandResult, listing: Str = station) {
  scenarios.run(main, autostart: false, files: [("catalog.csv", listing)], () => {
    write_file("log.csv", log)
    expect run_command("catalog.csv log.csv {options}") == expected
  })
}

fn refusal(message: Str) -> CommandResult {
  CommandResult { exit_code: 2, stderr: "credit-splitter: {message}\n" }
}

fn expect_log_refused(log: Str, line: Int, message: Str, options: Str = "") {
  expect_report(log, options, refusal("log.csv: line {line}: {message}"))
}

fn expect_catalog_refused(listing: Str, line: Int, message: Str) {
  log = "time,credit\n08:00,Kol\n"
  expect_report(log, "", refusal("catalog.csv: line {line}: {message}"), listing)
}

test "collaborators are checked, and a name inside a longer one isn't" with scenarios {
  log = """
    time,credit,title
    09:15,DJ KOL x Ana Ruiz,
    08:00,Ana Ruiz feat. The Ruiz Brothers vs. DJ Kol,Fuego
    08:10,Ruiz,Solo
    09:00,The Ruiz Brothers,Hermanos
    """
  stdout = """
    1 separation breach in 4 plays

    1h15m apart: Ana Ruiz (window 1h30m), DJ Kol (window 2h)
      08:00  Ana Ruiz feat. The Ruiz Brothers vs. DJ Kol, "Fuego" (line 3)
      09:15  DJ KOL x Ana Ruiz (line 2)

    """
  expect_report(log, "", CommandResult { exit_code: 1, stdout })
}

test "every breach is printed, in the order that its plays aired" with scenarios {
  log = """
    time,credit
    09:00,DJ Kol
    08:00,Ruiz & DJ Kol
    08:30,Ruiz
    09:20,Ruiz
    """
  stdout = """
    4 separation breaches in 4 plays

    30m apart: Ruiz (window 1h30m)
      08:00  Ruiz & DJ Kol (line 3)
      08:30  Ruiz (line 4)

    1h apart: DJ Kol (window 2h)
      08:00  Ruiz & DJ Kol (line 3)
      09:00  DJ Kol (line 2)

    1h20m apart: Ruiz (window 1h30m)
      08:00  Ruiz & DJ Kol (line 3)
      09:20  Ruiz (line 5)

    50m apart: Ruiz (window 1h30m)
      08:30  Ruiz (line 4)
      09:20  Ruiz (line 5)

    """
  expect_report(log, "", CommandResult { exit_code: 1, stdout })
}

test "a log with no breaches exits with 0" with scenarios {
  clean = CommandResult { stdout: "0 separation breaches in 2 plays\n" }
  expect_report("time,credit\n08:00,Ruiz vs. Ruiz\n08:01,\n", "", clean)
}

test "--window sets the default window" with scenarios {
  clean = CommandResult { stdout: "0 separation breaches in 2 plays\n" }
  expect_report("time,credit\n08:00,Ruiz\n08:45,Ruiz\n", "--window 45", clean)
}

test "a gap of one second under the window is a breach, and one of just the window isn't"
    with scenarios {
  log = """
    time,credit
    08:00,Ana Ruiz feat. The Ruiz Brothers vs. DJ Kol
    08:10,Ruiz
    08:45,Ana Ruiz
    08:54:59,RUIZ
    09:00,The Ruiz Brothers
    """
  stdout = """
    1 separation breach in 5 plays

    44m59s apart: Ruiz (window 45m)
      08:10  Ruiz (line 3)
      08:54:59  RUIZ (line 5)

    """
  expect_report(log, "--window 45", CommandResult { exit_code: 1, stdout })
}

test "a fragment is listed once, with its lines and suggestions, and causes no breach"
    with scenarios {
  log = """
    time,credit
    08:00,Ana Ruis feat. DJ Kol
    08:10,ANA RUIS & Zoe vs. Zoe
    """
  stdout = """
    0 separation breaches in 2 plays

    2 fragments match no catalog name

    "Ana Ruis" (lines 2, 3)
      maybe Ana Ruiz
    "Zoe" (line 3)

    """
  expect_report(log, "", CommandResult { stdout })
}

test "a credit that's only marks is listed whole, and an empty one isn't" with scenarios {
  log = "time,credit\n08:00,+/-\n08:10,-\n08:20,\n08:30,Ana -\n08:40,+/-\n"
  stdout = """
    0 separation breaches in 5 plays

    2 fragments match no catalog name

    "+/-" (lines 2, 6)
    "-" (line 3)

    """
  expect_report(log, "", CommandResult { stdout }, ana_and_kol)
}

// The last two are accents with no letter, so nothing is left of them to compare.
test "a ditto mark is listed, however it's typed" with scenarios {
  log = "time,credit\n08:00,\"\"\"\"\n08:10,”\n08:20,¨\n08:30,\u{2dd}\n"
  stdout = "0 separation breaches in 4 plays\n\n3 fragments match no catalog name\n\n"
    + "\"\"\" (lines 2, 3)\n\"¨\" (line 4)\n\"\u{2dd}\" (line 5)\n"
  expect_report(log, "", CommandResult { stdout }, ana_and_kol)
}

test "every suggestion is printed, with the closest first" with scenarios {
  stdout = """
    0 separation breaches in 1 play

    1 fragment matches no catalog name

    "Ruis" (line 2)
      maybe Ruiz
      maybe Ana Ruiz
      maybe The Ruiz Brothers

    """
  expect_report("time,credit\n08:00,Ruis\n", "", CommandResult { stdout })
}

test "an x cuts a fragment across a dash" with scenarios {
  stdout = """
    0 separation breaches in 2 plays

    3 fragments match no catalog name

    "Ruis" (lines 2, 3)
      maybe Ruiz
      maybe Ana Ruiz
      maybe The Ruiz Brothers
    "The" (line 3)
      maybe The Ruiz Brothers
    "Ecutioners" (line 3)

    """
  log = "time,credit\n08:00,Ruis\n08:10,The X-Ecutioners w/ RUIS\n"
  expect_report(log, "", CommandResult { stdout })
}

test "a name is matched and measured as it's compared, so ß counts as two" with scenarios {
  listing = "artist\nAngelo\nGuns N' Roses\nWeiß Ana\nAna Lopez\n"
  log = "time,credit\n08:00,D'Angelo\n08:10,Guns N’Roses\n08:20,WEISS ANA LOPEZ\n"
  stdout = """
    08:00  D'Angelo (line 2)
      (no catalog name)
    08:10  Guns N’Roses (line 3)
      Guns N' Roses
    08:20  WEISS ANA LOPEZ (line 4)
      Weiß Ana

    0 separation breaches in 3 plays

    2 fragments match no catalog name

    "D'Angelo" (line 2)
      maybe Angelo
    "LOPEZ" (line 4)
      maybe Ana Lopez

    """
  expect_report(log, "--credits", CommandResult { stdout }, listing)
}

test "--credits shows how each credit was split" with scenarios {
  log = """
    time,credit
    08:00,ana ruiz feat. The Ruiz Brothers vs. Ana Ruiz
    07:55,
    """
  stdout = """
    07:55   (line 3)
      (no catalog name)
    08:00  ana ruiz feat. The Ruiz Brothers vs. Ana Ruiz (line 2)
      Ana Ruiz
      The Ruiz Brothers

    0 separation breaches in 2 plays

    """
  expect_report(log, "--credits", CommandResult { stdout })
}

const overnight = "time,credit\n23:50,Ruiz\n00:10,Ruiz\n"

test "a log that seems to pass midnight gets a warning" with scenarios {
  expect_report(overnight, "", CommandResult {
    stdout: "0 separation breaches in 2 plays\n",
    stderr: "credit-splitter: log.csv: line 3: warning: "
      + "00:10 is read as over 12 hours from the row above. "
      + "If the log runs past midnight, set or check --day-starts\n",
  })
}

test "a log that seems to pass midnight, newest first, gets a warning" with scenarios {
  log = "time,credit\n00:10,Ana\n23:50,Ana\n"
  stdout = "0 separation breaches in 2 plays\n"
  stderr = "credit-splitter: log.csv: line 3: warning: "
    + "23:50 is read as over 12 hours from the row above. "
    + "If the log runs past midnight, set or check --day-starts\n"
  expect_report(log, "", CommandResult { stdout, stderr }, ana_and_kol)
}

test "a log that seems to keep its date past midnight gets a warning" with scenarios {
  log = "time,credit\n2027-01-07 23:50,Ana\n2027-01-07 00:10,Ana\n"
  stdout = "0 separation breaches in 2 plays\n"
  stderr = "credit-splitter: log.csv: line 3: warning: "
    + "2027-01-07 00:10 is read as over 12 hours from the row above. "
    + "If the log runs past midnight, check the dates\n"
  expect_report(log, "", CommandResult { stdout, stderr }, ana_and_kol)
}

test "a joined date can get the warning, which leaves the report and the exit code alone"
    with scenarios {
  log = "date,time,credit\n2027-01-06,23:55,Ana\n2027-01-07,00:05,Ana\n2027-01-07,23:50,Kol\n"
  stdout = """
    1 separation breach in 3 plays

    10m apart: Ana (window 1h30m)
      2027-01-06 23:55  Ana (line 2)
      2027-01-07 00:05  Ana (line 3)

    """
  stderr = "credit-splitter: log.csv: line 4: warning: "
    + "2027-01-07 23:50 is read as over 12 hours from the row above. "
    + "If the log runs past midnight, check the dates\n"
  expect_report(log, "", CommandResult { exit_code: 1, stdout, stderr }, ana_and_kol)
}

test "--day-starts finds a breach across midnight" with scenarios {
  stdout = """
    1 separation breach in 2 plays

    20m apart: Ruiz (window 1h30m)
      23:50  Ruiz (line 2)
      00:10  Ruiz (line 3)

    """
  expect_report(overnight, "--day-starts 06:00", CommandResult { exit_code: 1, stdout })
}

test "UTC offsets put the plays in order on the night that the clocks go back" with scenarios {
  log = "\u{feff}time\tcredit\r\n"
    + "2027-11-07T01:10:00-05:00\tAna\r\n2027-11-07T01:50:00-04:00\tAna\r\n"
  stdout = """
    1 separation breach in 2 plays

    20m apart: Ana (window 1h30m)
      2027-11-07T01:50:00-04:00  Ana (line 3)
      2027-11-07T01:10:00-05:00  Ana (line 2)

    """
  expect_report(log, "", CommandResult { exit_code: 1, stdout }, ana_and_kol)
}

test "plays that a date column puts on different days aren't a breach" with scenarios {
  log = "date,time,credit\n2027-01-07,08:00,Ana\n2027-01-08,08:10,Ana\n"
  clean = CommandResult { stdout: "0 separation breaches in 2 plays\n" }
  expect_report(log, "", clean, ana_and_kol)
}

test "a date column is joined to the times, and --day-starts then has no effect" with scenarios {
  log = """
    Time;Credit;Date
    06:10;Kol;2027-01-08
    05:50;Kol;2027-01-08
    0:10;Ana;2027-01-08
    23:50;Ana feat. Kol;2027-01-07
    """
  stdout = """
    2 separation breaches in 4 plays

    20m apart: Ana (window 1h30m)
      2027-01-07 23:50  Ana feat. Kol (line 5)
      2027-01-08 0:10  Ana (line 4)

    20m apart: Kol (window 30m)
      2027-01-08 05:50  Kol (line 3)
      2027-01-08 06:10  Kol (line 2)

    """
  options = each("", "--day-starts 06:00")
  expect_report(log, options, CommandResult { exit_code: 1, stdout }, ana_and_kol)
}

test "a date that never changes only labels the broadcast day" with scenarios {
  date = each("01/07/2027", "2027-01-07", "")
  log = "date,time,credit\n{date},23:50,Ana\n{date},00:10,Ana\n"
  stdout = """
    1 separation breach in 2 plays

    20m apart: Ana (window 1h30m)
      23:50  Ana (line 2)
      00:10  Ana (line 3)

    """
  expect_report(log, "--day-starts 06:00", CommandResult { exit_code: 1, stdout }, ana_and_kol)
}

test "dates that differ are refused unless they're all real, and the form is given" with scenarios {
  log = "date,time,credit\n2027-01-07,23:50,Ana\n01/08/2027,00:10,Ana\n2027-01-08,00:20,Kol\n"
  expect_log_refused(log, line: 3, `the date "01/08/2027" must be a real date like 2027-01-07`)
}

test "a title can't send escapes to the terminal, or add a line" with scenarios {
  stdout = """
    1 separation breach in 2 plays

    0s apart: Ruiz (window 1h30m)
      08:00  Ruiz, "\u{fffd}[2J\u{fffd}x" (line 2)
      08:00  Ruiz (line 4)

    """
  log = "time,credit,title\n08:00,Ruiz,\"\u{1b}[2J\nx\"\n08:00,Ruiz,\n"
  expect_report(log, "", CommandResult { exit_code: 1, stdout })
}

test "a line of only spaces is left out of either file, and still counts as a line" with scenarios {
  log = "time,credit\n08:00,Ana\n   \n08:10,Ana\n"
  stdout = """
    1 separation breach in 2 plays

    10m apart: Ana (window 1h30m)
      08:00  Ana (line 2)
      08:10  Ana (line 4)

    """
  expect_report(log, "", CommandResult { exit_code: 1, stdout }, "artist,window\n \nAna,90\n")
}

test "a bad row stops the check, and is named by its file and line" with scenarios {
  message = `the time "noon" must be like 14:05, 14:05:30 or 2027-01-07 14:05`
  expect_log_refused("time,credit\n08:00,Ruiz\nnoon,Ruiz\n", line: 3, message)
}

test "a missing file or a bad option exits with 2" with scenarios {
  scenarios.run(main, autostart: false, files: [("catalog.csv", station)], () => {
    expect run_command("catalog.csv x") == refusal("x: no such file or folder")
    bad_window = run_command("catalog.csv x --window soon")
    expect bad_window.exit_code == 2 and bad_window.stderr.contains(window.hint)
  })
}

test "a report that can't be written exits with 3, whether or not it has a breach" with scenarios {
  log = "time,credit\n08:00,Ruiz\n{each("08:10", "12:00")},Ruiz\n"
  scenarios.run(main, autostart: false, files: [("catalog.csv", station)], () => {
    write_file("log.csv", log)
    Stdout.flush.answer_next(:failed(:full))
    ran = run_command("catalog.csv log.csv")
    expect ran.exit_code == 3
    expect ran.stderr
      == "credit-splitter: the report is incomplete: \"standard output\": the disk is full\n"
  })
}

test "a bad catalog stops the check, and is named by its file and line" with scenarios {
  scenarios.run(main, autostart: false, files: [("log.csv", "time,credit\n")], () => {
    write_file("c.csv", "artist,window\nRuiz,soon\n")
    expect run_command("c.csv log.csv")
      == refusal("c.csv: line 2: the window \"soon\" {window.hint}")
  })
}

test "an alias counts as its artist, once, under their catalog name" with scenarios {
  listing = """
    artist,aliases
    P!nk,Pink; PINK;
    The Weeknd,"Weeknd, The; Weeknd"
    """
  log = """
    time,credit
    08:00,Pink feat. P!nk
    08:30,"WEEKND, THE"
    09:29,P!nk & Weeknd
    09:40,Pinkish
    """
  stdout = """
    08:00  Pink feat. P!nk (line 2)
      P!nk
    08:30  WEEKND, THE (line 3)
      The Weeknd
    09:29  P!nk & Weeknd (line 4)
      P!nk
      The Weeknd
    09:40  Pinkish (line 5)
      (no catalog name)

    2 separation breaches in 4 plays

    1h29m apart: P!nk (window 1h30m)
      08:00  Pink feat. P!nk (line 2)
      09:29  P!nk & Weeknd (line 4)

    59m apart: The Weeknd (window 1h30m)
      08:30  WEEKND, THE (line 3)
      09:29  P!nk & Weeknd (line 4)

    1 fragment matches no catalog name

    "Pinkish" (line 5)

    """
  expect_report(log, "--credits", CommandResult { exit_code: 1, stdout }, listing)
}

test "an alias competes by its own length, and is searched for suggestions" with scenarios {
  listing = """
    artist,window,aliases
    Ana Ruiz,90,
    RBB,90,Ruiz Brothers Band
    Kanye West,90,Yeezy; Yeezus
    Jay-Z,90,
    """
  log = """
    time,credit
    08:00,Ana Ruiz Brothers Band
    08:10,Ana Ruiz
    08:20,RBB
    08:30,Yeezu
    08:40,-
    """
  stdout = """
    1 separation breach in 5 plays

    20m apart: RBB (window 1h30m)
      08:00  Ana Ruiz Brothers Band (line 2)
      08:20  RBB (line 4)

    3 fragments match no catalog name

    "Ana" (line 2)
      maybe Ana Ruiz
    "Yeezu" (line 5)
      maybe Kanye West
    "-" (line 6)

    """
  expect_report(log, "", CommandResult { exit_code: 1, stdout }, listing)
}

test "a repeated name with another window stops the check" with scenarios {
  listing = "artist,window\nBeyoncé,90\nAna,30\nBEYONCE,60\n"
  expect_catalog_refused(listing, line: 4, `"Beyoncé" is already listed, with a window of 1h30m`)
}

test "a spelling that belongs to two artists stops the check" with scenarios {
  listing = """
    artist,window,aliases
    Sasha Fierce,90,Beyoncé
    Kol,30,
    BEYONCE,90,
    """
  message = `"BEYONCE" can't stand for both "Sasha Fierce" and "BEYONCE"`
  expect_catalog_refused(listing, line: 4, message)
}

test "a catalog with a column headed member stops the check" with scenarios {
  listing = "artist,window,member\nGenesis,90,Phil Collins\nPhil Collins,90,\n"
  expect_catalog_refused(listing, line: 1, `use the heading "members" in place of "member"`)
}

test "a catalog with a column headed alias stops the check" with scenarios {
  listing = each("artist,Alias\nAna Ruiz,Anita\n", "artist,window,alias\nAna Ruiz,90,Anita\n")
  expect_catalog_refused(listing, line: 1, `use the heading "aliases" in place of "alias"`)
}

test "a member that isn't in the catalog stops the check" with scenarios {
  listing = """
    artist,window,members
    Kol,30,
    Genesis,60,Phil Collins; Rutherford
    Phil Collins,2h,
    """
  expect_catalog_refused(listing, line: 3, `the member "Rutherford" isn't in the catalog`)
}

test "a group that's its own member stops the check" with scenarios {
  listing = """
    artist,window,aliases,members
    All Stars,90,,Trio
    Kol,30,,
    Duo,90,The Pair,Kol; Quartet
    Trio,90,,The Pair
    Quartet,90,,Trio
    """
  message = `"Duo" is its own member, directly or through other groups`
  expect_catalog_refused(listing, line: 4, message)
}

test "a play counts for a group's members, and never upward or sideways" with scenarios {
  listing = "artist,members\nPeter Gabriel,\nGenesis,Phil Collins; Peter Gabriel\nPhil Collins,\n"
  log = "time,credit\n08:00,Phil Collins\n08:10,Peter Gabriel\n12:00,Genesis\n"
  stdout = """
    08:00  Phil Collins (line 2)
      Phil Collins
    08:10  Peter Gabriel (line 3)
      Peter Gabriel
    12:00  Genesis (line 4)
      Genesis
      Peter Gabriel (via Genesis)
      Phil Collins (via Genesis)

    0 separation breaches in 3 plays

    """
  expect_report(log, "--credits", CommandResult { stdout }, listing)
}

test "a breach says which group either play has a member via" with scenarios {
  listing = """
    artist,window,aliases,members
    Genesis,60,,Collins; Peter Gabriel
    Phil Collins,2h,Collins,
    Peter Gabriel,30,,
    """
  log = """
    time,credit
    08:00,Genesis
    08:30,Peter Gabriel
    08:45,Phil Collins
    10:44,Genesis
    """
  stdout = """
    2 separation breaches in 4 plays

    45m apart: Phil Collins (window 2h, via Genesis)
      08:00  Genesis (line 2)
      08:45  Phil Collins (line 4)

    1h59m apart: Phil Collins (window 2h, via Genesis)
      08:45  Phil Collins (line 4)
      10:44  Genesis (line 5)

    """
  expect_report(log, "", CommandResult { exit_code: 1, stdout }, listing)
}

test "members keep their own windows, and are left off a line that has their group" with scenarios {
  listing = """
    artist,window,members
    Paul McCartney,2h,
    John Lennon,90,
    The Beatles,60,John Lennon; Paul McCartney
    Wings,0,Paul McCartney
    """
  log = """
    time,credit
    08:00,The Beatles
    08:10,The Beatles
    12:00,The Beatles
    13:00,The Beatles
    14:30,Wings
    15:00,Wings
    """
  stdout = """
    4 separation breaches in 6 plays

    10m apart: The Beatles (window 1h)
      08:00  The Beatles (line 2)
      08:10  The Beatles (line 3)

    1h apart: Paul McCartney (window 2h, via The Beatles), John Lennon (window 1h30m, via The Beatles)
      12:00  The Beatles (line 4)
      13:00  The Beatles (line 5)

    1h30m apart: Paul McCartney (window 2h, via The Beatles and Wings)
      13:00  The Beatles (line 5)
      14:30  Wings (line 6)

    30m apart: Paul McCartney (window 2h, via Wings)
      14:30  Wings (line 6)
      15:00  Wings (line 7)

    """
  expect_report(log, "", CommandResult { exit_code: 1, stdout }, listing)
}

test "a member at any depth is via the credit's leftmost group that has them" with scenarios {
  listing = """
    Artist;Members
    Tom;
    McFly;"Tom; Dougie"
    Busted;James
    McBusted;McFly
    Dougie;
    James;
    MCBUSTED;"Busted; tom; McFly"
    """
  log = """
    time,credit
    08:00,McFly & McBusted feat. Dougie
    08:20,McBusted
    """
  stdout = """
    08:00  McFly & McBusted feat. Dougie (line 2)
      McFly
      McBusted
      Dougie
      Tom (via McFly)
      Busted (via McBusted)
      James (via McBusted)
    08:20  McBusted (line 3)
      McBusted
      Tom (via McBusted)
      McFly (via McBusted)
      Busted (via McBusted)
      Dougie (via McBusted)
      James (via McBusted)

    1 separation breach in 2 plays

    20m apart: McFly (window 1h30m, via McBusted), McBusted (window 1h30m), Dougie (window 1h30m, via McBusted), Tom (window 1h30m, via McFly and McBusted)
      08:00  McFly & McBusted feat. Dougie (line 2)
      08:20  McBusted (line 3)

    """
  expect_report(log, "--credits", CommandResult { exit_code: 1, stdout }, listing)
}

const with_newsboys = "artist,window\nAna Ruiz,90\nDJ Kol,2h\nNewsboys,60\n"

test "--ignore leaves out a row once, however many texts it fits, and the rest keep their lines"
    with scenarios {
  log = """
    time,credit
    07:00,Station ID
    07:01,News at 7
    07:05,Ana Ruiz feat. DJ Kol
    07:30,Station ID / News headlines
    07:35,Mabel Thorpe
    08:20,DJ Kol
    """
  stdout = """
    1 separation breach in 3 plays (3 rows ignored)

    1h15m apart: DJ Kol (window 2h)
      07:05  Ana Ruiz feat. DJ Kol (line 4)
      08:20  DJ Kol (line 7)

    1 fragment matches no catalog name

    "Mabel Thorpe" (line 6)

    """
  options = `--ignore News --ignore "Station ID"`
  expect_report(log, options, CommandResult { exit_code: 1, stdout }, with_newsboys)
}

test "--credits doesn't show an ignored row, and a title isn't searched" with scenarios {
  log = "time,credit,title\n07:00,NEWS at 7,\n07:05,Newsboys,Shine\n07:10,Ana Ruiz,Good News\n"
  stdout = """
    07:05  Newsboys, "Shine" (line 3)
      Newsboys
    07:10  Ana Ruiz, "Good News" (line 4)
      Ana Ruiz

    0 separation breaches in 2 plays (1 row ignored)

    """
  expect_report(log, "--ignore news --credits", CommandResult { stdout }, with_newsboys)
}

test "a text only fits whole words in order, and no count is given if none fits" with scenarios {
  log = "time,credit\n07:00,ID Station\n07:05,Station Idol\n07:10,Ana Ruiz\n"
  stdout = """
    0 separation breaches in 3 plays

    2 fragments match no catalog name

    "ID Station" (line 2)
    "Station Idol" (line 3)

    """
  expect_report(log, `--ignore "Station ID"`, CommandResult { stdout }, with_newsboys)
}

test "a text fits whatever the case and accents, and every row may be ignored" with scenarios {
  log = "time,credit\n07:00,La MÉTÉO\n07:05,Promo: Summer Jam\n"
  stdout = "0 separation breaches in 0 plays (2 rows ignored)\n"
  expect_report(log, "--ignore Meteo --ignore Promo", CommandResult { stdout }, with_newsboys)
}

test "an ignored row's date still counts for whether the dates differ" with scenarios {
  log = """
    date,time,credit
    2027-01-07,23:00,Ana Ruiz
    2027-01-07,23:40,Ana Ruiz
    2027-01-08,00:00,News at midnight
    """
  stdout = """
    1 separation breach in 2 plays (1 row ignored)

    40m apart: Ana Ruiz (window 1h30m)
      2027-01-07 23:00  Ana Ruiz (line 2)
      2027-01-07 23:40  Ana Ruiz (line 3)

    """
  expect_report(log, "--ignore News", CommandResult { exit_code: 1, stdout }, with_newsboys)
}

test "an ignored row's time still counts for the warning about midnight" with scenarios {
  log = "time,credit\n23:50,Ana Ruiz\n00:00,News at midnight\n00:05,DJ Kol\n"
  stdout = "0 separation breaches in 2 plays (1 row ignored)\n"
  stderr = "credit-splitter: log.csv: line 3: warning: "
    + "00:00 is read as over 12 hours from the row above. "
    + "If the log runs past midnight, set or check --day-starts\n"
  expect_report(log, "--ignore News", CommandResult { stdout, stderr }, with_newsboys)
}

test "an ignored row with a bad time still stops the check" with scenarios {
  log = "time,credit\n07:00,Ana Ruiz\nsoon,News at 7\n"
  message = `the time "soon" must be like 14:05, 14:05:30 or 2027-01-07 14:05`
  expect_log_refused(log, line: 3, message, "--ignore News")
}

test "a text with no letter or digit is refused" with scenarios {
  text = each("***", "", " ", "-", "™", "ʼ", "\u{301}", "\u{200b}")
  log = "time,credit\n07:00,Ana Ruiz\n07:05,***\n"
  refused = refusal("--ignore: must have a letter or a digit (see --help)")
  expect_report(log, "--ignore News --ignore '{text}'", refused, with_newsboys)
}

test "one letter or digit, of any script, is enough for a text" with scenarios {
  text = each("7", "Ж", "٣", "*A*")
  stdout = "0 separation breaches in 1 play (1 row ignored)\n"
  log = "time,credit\n07:00,Ana Ruiz\n07:05,Spot {text}\n"
  expect_report(log, "--ignore '{text}'", CommandResult { stdout }, with_newsboys)
}

test "--ignore spares the artists whose names hold a text" with scenarios {
  listing = "artist\nHuey Lewis & The News\nWeather Report\nTraffic\nAna Ruiz\nGood News\n"
  log = """
    time,credit,title
    07:00,News at 7,
    07:05,Huey Lewis & The News,The Power of Love
    07:10,Weather,
    07:20,Weather Report,Birdland
    07:25,Ana Ruiz,Fuego
    07:35,Huey Lewis & The News,Hip to Be Square
    07:40,Ana Ruiz feat. Good News,Noche
    07:50,Weather Report,Teen Town
    """
  stdout = """
    3 separation breaches in 6 plays (2 rows ignored)

    30m apart: Huey Lewis & The News (window 1h30m)
      07:05  Huey Lewis & The News, "The Power of Love" (line 3)
      07:35  Huey Lewis & The News, "Hip to Be Square" (line 7)

    30m apart: Weather Report (window 1h30m)
      07:20  Weather Report, "Birdland" (line 5)
      07:50  Weather Report, "Teen Town" (line 9)

    15m apart: Ana Ruiz (window 1h30m)
      07:25  Ana Ruiz, "Fuego" (line 6)
      07:40  Ana Ruiz feat. Good News, "Noche" (line 8)

    """
  options = "--ignore News --ignore Weather"
  expect_report(log, options, CommandResult { exit_code: 1, stdout }, listing)
}

test "a row with a text beside a name or an alias is a play, with its members and fragments"
    with scenarios {
  listing = """
    artist,window,aliases,members
    Ana Ruiz,90,Anita,
    Genesis,60,,Phil Collins
    Phil Collins,2h,,
    """
  log = """
    time,credit
    08:00,Anita (Promo Only edit)
    08:05,Promo: Summer Jam
    08:10,Ana Ruiz
    08:20,Promo: Genesis
    09:30,Phil Collins
    """
  stdout = """
    08:00  Anita (Promo Only edit) (line 2)
      Ana Ruiz
    08:10  Ana Ruiz (line 4)
      Ana Ruiz
    08:20  Promo: Genesis (line 5)
      Genesis
      Phil Collins (via Genesis)
    09:30  Phil Collins (line 6)
      Phil Collins

    2 separation breaches in 4 plays (1 row ignored)

    10m apart: Ana Ruiz (window 1h30m)
      08:00  Anita (Promo Only edit) (line 2)
      08:10  Ana Ruiz (line 4)

    1h10m apart: Phil Collins (window 2h, via Genesis)
      08:20  Promo: Genesis (line 5)
      09:30  Phil Collins (line 6)

    2 fragments match no catalog name

    "Promo Only edit" (line 2)
    "Promo" (line 5)

    """
  expect_report(log, "--ignore Promo --credits", CommandResult { exit_code: 1, stdout }, listing)
}

// The report of Ana's plays at 08:00 and 08:10, where the first is on this line.
fn anas_breach(line: Int) -> CommandResult {
  stdout = """
    1 separation breach in 2 plays

    10m apart: Ana (window 1h30m)
      08:00  Ana (line {line})
      08:10  Ana (line {line + 1})

    """
  CommandResult { exit_code: 1, stdout }
}

test "commas, quotes, spacing and line breaks in the headings don't hide the separator"
    with scenarios {
  mark = each(";", "\t", "|")
  (headings, row) = each(
    ("time;credit;Composer, lyricist, arranger, publisher", ";Ana;x"),
    ("time; \"credit\"", "; \"Ana\""),
    ("\"time\"; \"credit\"", ";Ana"),
    ("time;credit;\"Cart\nnumber\"", ";Ana;1"),
  )
  log = "{headings}\n08:00{row}\n08:10{row}\n".replace(";", mark)
  expect_report(log, "", anas_breach(2 + headings.count("\n")), ana_and_kol)
}

test "a tab after a comma isn't the separator" with scenarios {
  log = "time,\tcredit\n08:00,Ana\n08:10,\tAna\n"
  expect_report(log, "", anas_breach(2), "artist,\twindow\nAna,90\n")
}

test "a catalog's separator is found as a log's is" with scenarios {
  listing =
    each("artist|window|\"Notes\n(internal)\"\nAna|90|x\n", "\"artist\"; \"window\"\nAna;90\n")
  log = """
    time; "credit"; Composer, lyricist, arranger, publisher
    08:00; "Ana"; x
    08:10; "Ana"; y
    """
  expect_report(log, "", anas_breach(2), listing)
}

test "blank rows above the headings are left out, and still count as lines" with scenarios {
  rows = "time,credit\n08:00,Ana\n08:10,Ana\n"
  expect_report(",\n{rows}", "", anas_breach(3), ana_and_kol)
  expect_report(",\n\n{rows}", "", anas_breach(4), ";;\nartist;window\nAna;90\n")
}

test "a refusal of the headings names their own line" with scenarios {
  above = each("\n\n", ";;;\n\n", "\"\"\n \n", "\"\n\";\n")
  log = "{above}time;artist\n08:00;Ana\n"
  expect_log_refused(log, line: 3, `the first row needs a column named "credit"`)
}

test "columns that aren't used may share a heading, or have none" with scenarios {
  headings = each("time,credit,Notes,Notes", "time, credit, , ", "time,credit,artist,ARTIST")
  log = "{headings}\n08:00,Ana,a,b\n08:10,Ana,a,b\n"
  listing = each("artist, window, , \nAna,90,a,b\n", "artist,window,title,title\nAna,90,a,b\n")
  expect_report(log, "", anas_breach(2), listing)
}

test "a repeated heading that's used stops the check, and is named" with scenarios {
  log = "time,credit,title,Title\n08:00,Ana,Fuego,Noche\n"
  expect_log_refused(log, line: 1, `more than one column is named "title"`)
}

test "what looks like stray quotes stops the check, even in a column that isn't used"
    with scenarios {
  log = each(
    "time|credit|title\n08:00|Ana|\"Heroes\n08:10|Mix 12\"\n",
    "\n\"Cart\nnumber\",time,credit\n1,08:00,Ana\n2,08:10,Ana\n",
  )
  message = "a quoted cell seems to run into the next row, so check this row for a stray quote"
  expect_log_refused(log, line: 2, message)
}

test "a short row is named ahead of a missing column" with scenarios {
  message = "this row needs one cell for each column (a cell with a comma goes in double quotes)"
  expect_log_refused("time,artist\n08:00,Ana\n08:10\n", line: 3, message)
}

test "however the two files are exported, the report only differs in its line numbers" (
  of_catalog: Export,
  of_log: Export,
) with scenarios {
  listing = of_catalog.write([
    ["Artist", "window", "aliases", "members"],
    ["Earth, Wind & Fire", "20", "EWF; E|W|F", "Ana"],
    ["Ana", "2h", "", ""],
  ])
  log = of_log.write([
    ["time", "Credit", "title", "date"],
    ["23:50", "E|W|F; Zoe", "Yes, No; Maybe", "2027-01-07"],
    ["00:20", "Ana", "", "2027-01-08"],
  ])
  line = of_log.first_line()
  stdout = """
    1 separation breach in 2 plays

    30m apart: Ana (window 2h, via Earth, Wind & Fire)
      2027-01-07 23:50  E|W|F; Zoe, "Yes, No; Maybe" (line {line})
      2027-01-08 00:20  Ana (line {line + 1})

    1 fragment matches no catalog name

    "Zoe" (line {line})

    """
  expect_report(log, "", CommandResult { exit_code: 1, stdout }, listing)
}
