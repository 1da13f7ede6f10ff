// How the command counts the catalog's aliases and members.
import server/scenarios { CommandResult }
import ../main { expect_catalog_refused, expect_report }

// ## Aliases
test "an alias counts as its artist, once, under their catalog name" with scenarios {
  listing = """
    artist,aliases
    P!nk,Pink; PINK;
    The Weeknd,"Weeknd, The; Weeknd"
    """
  log = """
    time,credit
    08:00,Pink feat. P!nk
    08:30,"WEEKND, THE"
    09:29,P!nk & Weeknd
    09:40,Pinkish
    """
  stdout = """
    08:00  Pink feat. P!nk (line 2)
      P!nk
    08:30  WEEKND, THE (line 3)
      The Weeknd
    09:29  P!nk & Weeknd (line 4)
      P!nk
      The Weeknd
    09:40  Pinkish (line 5)
      (no catalog name)

    2 separation breaches in 4 plays

    1h29m apart: P!nk (window 1h30m)
      08:00  Pink feat. P!nk (line 2)
      09:29  P!nk & Weeknd (line 4)

    59m apart: The Weeknd (window 1h30m)
      08:30  WEEKND, THE (line 3)
      09:29  P!nk & Weeknd (line 4)

    1 fragment matches no catalog name

    "Pinkish" (line 5)

    """
  expect_report(log, "--credits", CommandResult { exit_code: 1, stdout }, listing)
}

test "an alias competes by its own length, and is searched for suggestions" with scenarios {
  listing = """
    artist,window,aliases
    Ana Ruiz,90,
    RBB,90,Ruiz Brothers Band
    Kanye West,90,Yeezy; Yeezus
    Jay-Z,90,
    """
  log = """
    time,credit
    08:00,Ana Ruiz Brothers Band
    08:10,Ana Ruiz
    08:20,RBB
    08:30,Yeezu
    08:40,-
    """
  stdout = """
    1 separation breach in 5 plays

    20m apart: RBB (window 1h30m)
      08:00  Ana Ruiz Brothers Band (line 2)
      08:20  RBB (line 4)

    3 fragments match no catalog name

    "Ana" (line 2)
      maybe Ana Ruiz
    "Yeezu" (line 5)
      maybe Kanye West
    "-" (line 6)

    """
  expect_report(log, "", CommandResult { exit_code: 1, stdout }, listing)
}

// ## Members
test "a play counts for a group's members, and never upward or sideways" with scenarios {
  listing = "artist,members\nPeter Gabriel,\nGenesis,Phil Collins; Peter Gabriel\nPhil Collins,\n"
  log = "time,credit\n08:00,Phil Collins\n08:10,Peter Gabriel\n12:00,Genesis\n"
  stdout = """
    08:00  Phil Collins (line 2)
      Phil Collins
    08:10  Peter Gabriel (line 3)
      Peter Gabriel
    12:00  Genesis (line 4)
      Genesis
      Peter Gabriel (via Genesis)
      Phil Collins (via Genesis)

    0 separation breaches in 3 plays

    """
  expect_report(log, "--credits", CommandResult { stdout }, listing)
}

test "a breach says which group either play has a member via" with scenarios {
  listing = """
    artist,window,aliases,members
    Genesis,60,,Collins; Peter Gabriel
    Phil Collins,2h,Collins,
    Peter Gabriel,30,,
    """
  log = """
    time,credit
    08:00,Genesis
    08:30,Peter Gabriel
    08:45,Phil Collins
    10:44,Genesis
    """
  stdout = """
    2 separation breaches in 4 plays

    45m apart: Phil Collins (window 2h, via Genesis)
      08:00  Genesis (line 2)
      08:45  Phil Collins (line 4)

    1h59m apart: Phil Collins (window 2h, via Genesis)
      08:45  Phil Collins (line 4)
      10:44  Genesis (line 5)

    """
  expect_report(log, "", CommandResult { exit_code: 1, stdout }, listing)
}

test "members keep their own windows, and are left off a line that has their group" with scenarios {
  listing = """
    artist,window,members
    Paul McCartney,2h,
    John Lennon,90,
    The Beatles,60,John Lennon; Paul McCartney
    Wings,0,Paul McCartney
    """
  log = """
    time,credit
    08:00,The Beatles
    08:10,The Beatles
    12:00,The Beatles
    13:00,The Beatles
    14:30,Wings
    15:00,Wings
    """
  stdout = """
    4 separation breaches in 6 plays

    10m apart: The Beatles (window 1h)
      08:00  The Beatles (line 2)
      08:10  The Beatles (line 3)

    1h apart: Paul McCartney (window 2h, via The Beatles), John Lennon (window 1h30m, via The Beatles)
      12:00  The Beatles (line 4)
      13:00  The Beatles (line 5)

    1h30m apart: Paul McCartney (window 2h, via The Beatles and Wings)
      13:00  The Beatles (line 5)
      14:30  Wings (line 6)

    30m apart: Paul McCartney (window 2h, via Wings)
      14:30  Wings (line 6)
      15:00  Wings (line 7)

    """
  expect_report(log, "", CommandResult { exit_code: 1, stdout }, listing)
}

test "a member at any depth is via the credit's leftmost group that has them" with scenarios {
  listing = """
    Artist;Members
    Tom;
    McFly;"Tom; Dougie"
    Busted;James
    McBusted;McFly
    Dougie;
    James;
    MCBUSTED;"Busted; tom; McFly"
    """
  log = """
    time,credit
    08:00,McFly & McBusted feat. Dougie
    08:20,McBusted
    """
  stdout = """
    08:00  McFly & McBusted feat. Dougie (line 2)
      McFly
      McBusted
      Dougie
      Tom (via McFly)
      Busted (via McBusted)
      James (via McBusted)
    08:20  McBusted (line 3)
      McBusted
      Tom (via McBusted)
      McFly (via McBusted)
      Busted (via McBusted)
      Dougie (via McBusted)
      James (via McBusted)

    1 separation breach in 2 plays

    20m apart: McFly (window 1h30m, via McBusted), McBusted (window 1h30m), Dougie (window 1h30m, via McBusted), Tom (window 1h30m, via McFly and McBusted)
      08:00  McFly & McBusted feat. Dougie (line 2)
      08:20  McBusted (line 3)

    """
  expect_report(log, "--credits", CommandResult { exit_code: 1, stdout }, listing)
}

// ## Catalogs that are refused
test "a repeated name with another window stops the check" with scenarios {
  listing = "artist,window\nBeyoncé,90\nAna,30\nBEYONCE,60\n"
  expect_catalog_refused(listing, line: 4, `"Beyoncé" is already listed, with a window of 1h30m`)
}

test "a spelling that belongs to two artists stops the check" with scenarios {
  listing = """
    artist,window,aliases
    Sasha Fierce,90,Beyoncé
    Kol,30,
    BEYONCE,90,
    """
  message = `"BEYONCE" can't stand for both "Sasha Fierce" and "BEYONCE"`
  expect_catalog_refused(listing, line: 4, message)
}

test "a catalog with a column headed member stops the check" with scenarios {
  listing = "artist,window,member\nGenesis,90,Phil Collins\nPhil Collins,90,\n"
  expect_catalog_refused(listing, line: 1, `use the heading "members" in place of "member"`)
}

test "a catalog with a column headed alias stops the check" with scenarios {
  listing = each("artist,Alias\nAna Ruiz,Anita\n", "artist,window,alias\nAna Ruiz,90,Anita\n")
  expect_catalog_refused(listing, line: 1, `use the heading "aliases" in place of "alias"`)
}

test "a member that isn't in the catalog stops the check" with scenarios {
  listing = """
    artist,window,members
    Kol,30,
    Genesis,60,Phil Collins; Rutherford
    Phil Collins,2h,
    """
  expect_catalog_refused(listing, line: 3, `the member "Rutherford" isn't in the catalog`)
}

test "a group that's its own member stops the check" with scenarios {
  listing = """
    artist,window,aliases,members
    All Stars,90,,Trio
    Kol,30,,
    Duo,90,The Pair,Kol; Quartet
    Trio,90,,The Pair
    Quartet,90,,Trio
    """
  message = `"Duo" is its own member, directly or through other groups`
  expect_catalog_refused(listing, line: 4, message)
}
