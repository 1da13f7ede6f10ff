// What the command reports of breaches, credits and fragments.
import server/scenarios { CommandResult }
import ../main { ana_and_kol, expect_report }

// ## Breaches
test "collaborators are checked, and a name inside a longer one isn't" with scenarios {
  log = """
    time,credit,title
    09:15,DJ KOL x Ana Ruiz,
    08:00,Ana Ruiz feat. The Ruiz Brothers vs. DJ Kol,Fuego
    08:10,Ruiz,Solo
    09:00,The Ruiz Brothers,Hermanos
    """
  stdout = """
    1 separation breach in 4 plays

    1h15m apart: Ana Ruiz (window 1h30m), DJ Kol (window 2h)
      08:00  Ana Ruiz feat. The Ruiz Brothers vs. DJ Kol, "Fuego" (line 3)
      09:15  DJ KOL x Ana Ruiz (line 2)

    """
  expect_report(log, "", CommandResult { exit_code: 1, stdout })
}

test "every breach is printed, in the order that its plays aired" with scenarios {
  log = """
    time,credit
    09:00,DJ Kol
    08:00,Ruiz & DJ Kol
    08:30,Ruiz
    09:20,Ruiz
    """
  stdout = """
    4 separation breaches in 4 plays

    30m apart: Ruiz (window 1h30m)
      08:00  Ruiz & DJ Kol (line 3)
      08:30  Ruiz (line 4)

    1h apart: DJ Kol (window 2h)
      08:00  Ruiz & DJ Kol (line 3)
      09:00  DJ Kol (line 2)

    1h20m apart: Ruiz (window 1h30m)
      08:00  Ruiz & DJ Kol (line 3)
      09:20  Ruiz (line 5)

    50m apart: Ruiz (window 1h30m)
      08:30  Ruiz (line 4)
      09:20  Ruiz (line 5)

    """
  expect_report(log, "", CommandResult { exit_code: 1, stdout })
}

test "a log with no breaches exits with 0" with scenarios {
  clean = CommandResult { stdout: "0 separation breaches in 2 plays\n" }
  expect_report("time,credit\n08:00,Ruiz vs. Ruiz\n08:01,\n", "", clean)
}

test "--window sets the default window" with scenarios {
  clean = CommandResult { stdout: "0 separation breaches in 2 plays\n" }
  expect_report("time,credit\n08:00,Ruiz\n08:45,Ruiz\n", "--window 45", clean)
}

test "a gap of one second under the window is a breach, and one of just the window isn't"
    with scenarios {
  log = """
    time,credit
    08:00,Ana Ruiz feat. The Ruiz Brothers vs. DJ Kol
    08:10,Ruiz
    08:45,Ana Ruiz
    08:54:59,RUIZ
    09:00,The Ruiz Brothers
    """
  stdout = """
    1 separation breach in 5 plays

    44m59s apart: Ruiz (window 45m)
      08:10  Ruiz (line 3)
      08:54:59  RUIZ (line 5)

    """
  expect_report(log, "--window 45", CommandResult { exit_code: 1, stdout })
}

test "a title can't send escapes to the terminal, or add a line" with scenarios {
  stdout = """
    1 separation breach in 2 plays

    0s apart: Ruiz (window 1h30m)
      08:00  Ruiz, "\u{fffd}[2J\u{fffd}x" (line 2)
      08:00  Ruiz (line 4)

    """
  log = "time,credit,title\n08:00,Ruiz,\"\u{1b}[2J\nx\"\n08:00,Ruiz,\n"
  expect_report(log, "", CommandResult { exit_code: 1, stdout })
}

// ## Credits
test "--credits shows how each credit was split" with scenarios {
  log = """
    time,credit
    08:00,ana ruiz feat. The Ruiz Brothers vs. Ana Ruiz
    07:55,
    """
  stdout = """
    07:55   (line 3)
      (no catalog name)
    08:00  ana ruiz feat. The Ruiz Brothers vs. Ana Ruiz (line 2)
      Ana Ruiz
      The Ruiz Brothers

    0 separation breaches in 2 plays

    """
  expect_report(log, "--credits", CommandResult { stdout })
}

test "a name is matched and measured as it's compared, so ß counts as two" with scenarios {
  listing = "artist\nAngelo\nGuns N' Roses\nWeiß Ana\nAna Lopez\n"
  log = "time,credit\n08:00,D'Angelo\n08:10,Guns N’Roses\n08:20,WEISS ANA LOPEZ\n"
  stdout = """
    08:00  D'Angelo (line 2)
      (no catalog name)
    08:10  Guns N’Roses (line 3)
      Guns N' Roses
    08:20  WEISS ANA LOPEZ (line 4)
      Weiß Ana

    0 separation breaches in 3 plays

    2 fragments match no catalog name

    "D'Angelo" (line 2)
      maybe Angelo
    "LOPEZ" (line 4)
      maybe Ana Lopez

    """
  expect_report(log, "--credits", CommandResult { stdout }, listing)
}

// ## Fragments
test "a fragment is listed once, with its lines and suggestions, and causes no breach"
    with scenarios {
  log = """
    time,credit
    08:00,Ana Ruis feat. DJ Kol
    08:10,ANA RUIS & Zoe vs. Zoe
    """
  stdout = """
    0 separation breaches in 2 plays

    2 fragments match no catalog name

    "Ana Ruis" (lines 2, 3)
      maybe Ana Ruiz
    "Zoe" (line 3)

    """
  expect_report(log, "", CommandResult { stdout })
}

test "a credit that's only marks is listed whole, and an empty one isn't" with scenarios {
  log = "time,credit\n08:00,+/-\n08:10,-\n08:20,\n08:30,Ana -\n08:40,+/-\n"
  stdout = """
    0 separation breaches in 5 plays

    2 fragments match no catalog name

    "+/-" (lines 2, 6)
    "-" (line 3)

    """
  expect_report(log, "", CommandResult { stdout }, ana_and_kol)
}

// The last two are accents with no letter, so nothing is left of them to compare.
test "a ditto mark is listed, however it's typed" with scenarios {
  log = "time,credit\n08:00,\"\"\"\"\n08:10,”\n08:20,¨\n08:30,\u{2dd}\n"
  stdout = "0 separation breaches in 4 plays\n\n3 fragments match no catalog name\n\n"
    + "\"\"\" (lines 2, 3)\n\"¨\" (line 4)\n\"\u{2dd}\" (line 5)\n"
  expect_report(log, "", CommandResult { stdout }, ana_and_kol)
}

test "every suggestion is printed, with the closest first" with scenarios {
  stdout = """
    0 separation breaches in 1 play

    1 fragment matches no catalog name

    "Ruis" (line 2)
      maybe Ruiz
      maybe Ana Ruiz
      maybe The Ruiz Brothers

    """
  expect_report("time,credit\n08:00,Ruis\n", "", CommandResult { stdout })
}

test "an x cuts a fragment across a dash" with scenarios {
  stdout = """
    0 separation breaches in 2 plays

    3 fragments match no catalog name

    "Ruis" (lines 2, 3)
      maybe Ruiz
      maybe Ana Ruiz
      maybe The Ruiz Brothers
    "The" (line 3)
      maybe The Ruiz Brothers
    "Ecutioners" (line 3)

    """
  log = "time,credit\n08:00,Ruis\n08:10,The X-Ecutioners w/ RUIS\n"
  expect_report(log, "", CommandResult { stdout })
}
