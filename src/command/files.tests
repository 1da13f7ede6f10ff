// How the command reads the two files, however they were exported.
import server/scenarios { CommandResult }
import ../exports { Export }
import ../main { ana_and_kol, expect_log_refused, expect_report }

// The report of Ana's plays at 08:00 and 08:10, where the first is on this line.
fn anas_breach(line: Int) -> CommandResult {
  stdout = """
    1 separation breach in 2 plays

    10m apart: Ana (window 1h30m)
      08:00  Ana (line {line})
      08:10  Ana (line {line + 1})

    """
  CommandResult { exit_code: 1, stdout }
}

// ## Separators
test "commas, quotes, spacing and line breaks in the headings don't hide the separator"
    with scenarios {
  mark = each(";", "\t", "|")
  (headings, row) = each(
    ("time;credit;Composer, lyricist, arranger, publisher", ";Ana;x"),
    ("time; \"credit\"", "; \"Ana\""),
    ("\"time\"; \"credit\"", ";Ana"),
    ("time;credit;\"Cart\nnumber\"", ";Ana;1"),
  )
  log = "{headings}\n08:00{row}\n08:10{row}\n".replace(";", mark)
  expect_report(log, "", anas_breach(2 + headings.count("\n")), ana_and_kol)
}

test "a tab after a comma isn't the separator" with scenarios {
  log = "time,\tcredit\n08:00,Ana\n08:10,\tAna\n"
  expect_report(log, "", anas_breach(2), "artist,\twindow\nAna,90\n")
}

test "a catalog's separator is found as a log's is" with scenarios {
  listing =
    each("artist|window|\"Notes\n(internal)\"\nAna|90|x\n", "\"artist\"; \"window\"\nAna;90\n")
  log = """
    time; "credit"; Composer, lyricist, arranger, publisher
    08:00; "Ana"; x
    08:10; "Ana"; y
    """
  expect_report(log, "", anas_breach(2), listing)
}

// ## Blank rows and unused columns
test "a line of only spaces is left out of either file, and still counts as a line" with scenarios {
  log = "time,credit\n08:00,Ana\n   \n08:10,Ana\n"
  stdout = """
    1 separation breach in 2 plays

    10m apart: Ana (window 1h30m)
      08:00  Ana (line 2)
      08:10  Ana (line 4)

    """
  expect_report(log, "", CommandResult { exit_code: 1, stdout }, "artist,window\n \nAna,90\n")
}

test "blank rows above the headings are left out, and still count as lines" with scenarios {
  rows = "time,credit\n08:00,Ana\n08:10,Ana\n"
  expect_report(",\n{rows}", "", anas_breach(3), ana_and_kol)
  expect_report(",\n\n{rows}", "", anas_breach(4), ";;\nartist;window\nAna;90\n")
}

test "columns that aren't used may share a heading, or have none" with scenarios {
  headings = each("time,credit,Notes,Notes", "time, credit, , ", "time,credit,artist,ARTIST")
  log = "{headings}\n08:00,Ana,a,b\n08:10,Ana,a,b\n"
  listing = each("artist, window, , \nAna,90,a,b\n", "artist,window,title,title\nAna,90,a,b\n")
  expect_report(log, "", anas_breach(2), listing)
}

test "however the two files are exported, the report only differs in its line numbers" (
  of_catalog: Export,
  of_log: Export,
) with scenarios {
  listing = of_catalog.write([
    ["Artist", "window", "aliases", "members"],
    ["Earth, Wind & Fire", "20", "EWF; E|W|F", "Ana"],
    ["Ana", "2h", "", ""],
  ])
  log = of_log.write([
    ["time", "Credit", "title", "date"],
    ["23:50", "E|W|F; Zoe", "Yes, No; Maybe", "2027-01-07"],
    ["00:20", "Ana", "", "2027-01-08"],
  ])
  line = of_log.first_line()
  stdout = """
    1 separation breach in 2 plays

    30m apart: Ana (window 2h, via Earth, Wind & Fire)
      2027-01-07 23:50  E|W|F; Zoe, "Yes, No; Maybe" (line {line})
      2027-01-08 00:20  Ana (line {line + 1})

    1 fragment matches no catalog name

    "Zoe" (line {line})

    """
  expect_report(log, "", CommandResult { exit_code: 1, stdout }, listing)
}

// ## Files that are refused
test "a refusal of the headings names their own line" with scenarios {
  above = each("\n\n", ";;;\n\n", "\"\"\n \n", "\"\n\";\n")
  log = "{above}time;artist\n08:00;Ana\n"
  expect_log_refused(log, line: 3, `the first row needs a column named "credit"`)
}

test "a repeated heading that's used stops the check, and is named" with scenarios {
  log = "time,credit,title,Title\n08:00,Ana,Fuego,Noche\n"
  expect_log_refused(log, line: 1, `more than one column is named "title"`)
}

test "what looks like stray quotes stops the check, even in a column that isn't used"
    with scenarios {
  log = each(
    "time|credit|title\n08:00|Ana|\"Heroes\n08:10|Mix 12\"\n",
    "\n\"Cart\nnumber\",time,credit\n1,08:00,Ana\n2,08:10,Ana\n",
  )
  message = "a quoted cell seems to run into the next row, so check this row for a stray quote"
  expect_log_refused(log, line: 2, message)
}

test "a short row is named ahead of a missing column" with scenarios {
  message = "this row needs one cell for each column (a cell with a comma goes in double quotes)"
  expect_log_refused("time,artist\n08:00,Ana\n08:10\n", line: 3, message)
}
