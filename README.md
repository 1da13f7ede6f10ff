# Credit Splitter

Finds a radio station's catalog artists inside credits such as "Ana Ruiz feat. The Ruiz Brothers
vs. DJ Kol", and reports every pair of plays that air one of them too close together. What matches
no catalog name is listed, with the closest names.

## Running it
Build it with `stet release -o out/credit-splitter`. Then:

    $ out/credit-splitter examples/catalog.csv examples/log.csv
    1 separation breach in 5 plays

    1h15m apart: DJ Kol (window 2h)
      08:00  Ana Ruiz feat. The Ruiz Brothers vs. DJ Kol, "Fuego" (line 2)
      09:15  DJ KOL x Ana Ruis, "Noche" (line 6)

    1 fragment matches no catalog name

    "Ana Ruis" (line 6)
      maybe Ana Ruiz

Both files are CSV in UTF-8, with headings in the first row that isn't blank.
- **The catalog** has the columns `artist`, `window` and, if you like, `aliases` and `members`. It
  can leave out `window` if it has no column but those. A window is a number of minutes, or a length
  such as `1h30m`.
- **The log** has `time`, `credit` and, if you like, `date` and `title`. Its rows can be in any order.
  Times are like `14:05`, `14:05:30`, `2027-01-07 14:05` or `2027-01-07T14:05:00-05:00`. On a night
  when the clocks change, use the last of those forms.

These headings can be in any case, and a file that repeats one of its own is refused. So is a catalog
with a column headed `member` or `alias`, whose lists would otherwise be lost. Any other heading is
ignored, even a misspelled one, and such columns may share a heading or have none.

Cells can be separated by commas, semicolons, tabs or bars. If just one of the four gives the headings
the columns that the file needs (`time` and `credit`, or `artist`), that's the separator. If several
do, or none, it's guessed from the first line of the headings, as the one that splits it into the most
cells. A line that none splits is read with commas.

The `date` column is ignored if the times have dates of their own. Otherwise:
- If its cells differ, each is joined to its row's time, and the report prints both. They must all be
  real dates like `2027-01-07`, or the log is refused. `--day-starts` has no effect.
- If they're all the same text, in any form, they only label the broadcast day. The log is read as
  one with no dates, and `--day-starts` applies.

A cell that begins with a quote has to be quoted as a whole, with its own quotes doubled. So
`"Weird Al" Yankovic` is refused, and is written like this:

    08:00,"""Weird Al"" Yankovic"

| Option | What it does |
|-|-|
| `--window 60` | Sets the window of artists that have none in the catalog. The default is 90 minutes. |
| `--day-starts 06:00` | For a log with no dates that runs past midnight: earlier times are on the next day. |
| `--credits` | First lists every play, with the artists that were found in its credit, and their members. |
| `--ignore News` | Leaves out each row whose credit holds this text and names no catalog artist. It may be given several times. |

It exits with 0 if there's no breach, 1 if there is, 2 for a bad file or option, and 3 if the report
couldn't be written. A closed pipe, as after `| head`, ends it quietly with 141. A fragment never
counts as an artist, so read that list even after a 0.

It warns once about midnight, at the first row that's read as over 12 hours from the row above,
earlier or later, where both have no date or the same date. Set or check `--day-starts` if there are
no dates, and otherwise check the dates. The warning changes neither the report nor the exit code.

## Aliases and members
Each of these cells is a list, with semicolons between its entries.

    artist,window,aliases,members
    The Weeknd,2h,"Weeknd, The; Weeknd",
    Genesis,,,Phil Collins; Peter Gabriel
    Phil Collins,,,
    Peter Gabriel,,,

An **alias** is another spelling. It counts as its artist, who is printed by catalog name.

A **member** is a catalog artist, given by name or alias, and may be a group too. A play counts for
the artists that its credit names, and for their members at every depth, each with their own window.
So Genesis next to Phil Collins is a breach:

    45m apart: Phil Collins (window 1h30m, via Genesis)

It never counts upward or sideways, so Phil Collins next to Peter Gabriel isn't one. Genesis twice in
ten minutes only lists Genesis, though `--credits` shows every member.

A catalog is refused if one spelling belongs to two artists, if a member isn't in it, or if a group
is its own member at any depth.

## Leaving out talk
    $ out/credit-splitter catalog.csv log.csv --ignore News --ignore "Station ID"
    1 separation breach in 5 plays (3 rows ignored)

A row is ignored if its credit holds any of the texts, and names no catalog artist by name or alias. A
text is compared as a name is: as whole words in order, whatever the case and accents. So `News` fits
"NEWS at 7", and not "Newsboys". The title isn't searched. A text with no letter or digit is refused.

An ignored row isn't a play, so it isn't shown by `--credits` and gives no fragments. Any other row is
a play like the rest, with its members and fragments, so `--ignore` never changes which breaches are
reported. If the catalog has them, "Huey Lewis & The News" counts despite `--ignore News`, and "Promo:
Genesis" is a play of Genesis despite `--ignore Promo`.

The whole log is still read. An ignored row with a bad time gets it refused, and its time and date
count for the warning about midnight, and for whether the `date` cells differ.

## Limits
- An entry of `aliases` or `members` can't hold a semicolon, even in quotes. To make a member of an
  artist whose name has one, give them an alias without it.
- In a file whose cells are separated by semicolons, a list of several entries goes in quotes.
- Times are on the 24-hour clock. `2:05 PM` is refused, and `2:05` is five past two in the morning.
- A date is a calendar date, unless it's only a label. A play at 00:10 needs the new day's date, even
  if it's part of the evening's broadcast. `--day-starts` never moves a time that has a date.
- The warning about midnight is only a guess. A log that's sparse or out of order can get it for no
  reason, and one that passes midnight with no step of over 12 hours doesn't get it.

## What's proved and what's tested
The proofs cover runs that finish. They don't rule out a crash, or the refusal of a good file.

They also don't show that a log which passes has no breach. That depends on three jobs that are only
tested, and that the rules below take on trust:
- **Reading:** turning a file into rows and cells, with their headings and line numbers, and telling
  what a date, a time, a window or an option means. That includes choosing the separator, noticing a
  row that stray quotes have swallowed, and cutting a list at its semicolons.
- **Comparing text:** cutting it into characters, telling which are letters, apostrophes, spaces or
  invisible, and ignoring case, accents and the style of punctuation.
- **Searching:** finding every place where a name, an alias or an `--ignore` text occurs in a credit.

| Step | Proved | Only tested |
|-|-|-|
| The log | Its headings are the first row that isn't blank. No later row is skipped, unless all its cells are blank. Each keeps its own time, credit and title. Its date is joined to its time exactly when the `date` cells differ and no time has a date of its own. | Which logs are refused, and the warning about midnight. |
| The catalog | It has each row's artist, with that row's window or else the default, and nobody else. An artist has just the aliases and members that their rows list. No spelling stands for two artists. | Which catalogs are refused, such as one with a column headed `member` or a group that's its own member, and at which line. |
| Words | A name or a credit is cut into whole words and single marks, never inside a word. None is lost, except an accent with no letter. | |
| Names | The names and aliases that count in a credit start and end on word boundaries. They never overlap, so a name inside a longer one isn't counted again. A name that was found only loses to an overlapping one that has more characters, or as many and starts no later. Spaces aren't counted, and a name is measured as it's compared, so ß counts as two. | |
| Ignored rows | Each row of the log is counted once, either as a play or as ignored. A row is only ignored if its credit holds one of the texts as whole words, so none is without `--ignore`. A row in which a name or an alias was found is never ignored. Any other row in which a text was found always is. | Which texts are refused, and that the list of breaches is the same with and without `--ignore`. |
| Plays | A play counts for the artists that were matched in its credit and for their members at every depth, once each, and for nobody else. A member who wasn't matched is "via" a matched group that has them. | The order of a play's artists, and that the "via" group is the credit's leftmost. |
| Breaches | A breach is found exactly when two plays count for the same artist and start closer together than that artist's window. Each pair is found once, with every such artist. | |
| Fragments | When a credit is split, whatever is in no matched name goes into a fragment, except joining words, such as feat and x, and a few marks. No part of a matched name does. A play that has no artist has its line in the list of fragments, unless its credit has nothing visible. | That every fragment reaches that list, even an unknown guest beside a known artist. Which words and marks are left out, and that a joining word needs a name on each side. The suggestions. |
| The result | Every row that was read is checked, and the report is made from that check. The exit code is only 0 or 1 once the report has been written, and is then 0 exactly when no breach was found. If writing fails, it's 3. | What the report says: that it prints every breach and the right counts, and which members it leaves off. The exit code 2. |

**Checked on every run:** each match that the search finds is compared with its catalog name or
`--ignore` text, and the program crashes if they differ. The proofs about names and ignored rows rely
on that check to rule out a false match.

The tests compare the program with slow, plain models on generated input. Those cover matching names,
counting typos, the members of groups, which aliases and members are refused, the breaches, and the
whole report and its exit code, with and without `--ignore`. Others draw a file's separator, spacing,
quotes, unused columns and blank top rows, and check that only its line numbers change. Scripts run
100,000 names against 40,000 plays and 5,000 texts against 80,000 rows, try 100,000 groups inside one
another and 100,000 unused columns, and write the report to a full disk.
