# Credit Splitter

Finds a radio station's catalog artists inside credits such as "Ana Ruiz feat. The Ruiz Brothers
vs. DJ Kol", and reports every pair of plays that air one of them too close together. What matches
no catalog name is listed, with the closest names.

## Running it
Build it with `stet release -o out/credit-splitter`. Then:

    $ out/credit-splitter examples/catalog.csv examples/log.csv
    1 separation breach in 5 plays

    1h15m apart: DJ Kol (window 2h)
      08:00  Ana Ruiz feat. The Ruiz Brothers vs. DJ Kol, "Fuego" (line 2)
      09:15  DJ KOL x Ana Ruis, "Noche" (line 6)

    1 fragment matches no catalog name

    "Ana Ruis" (line 6)
      maybe Ana Ruiz

Both files are CSV in UTF-8, with headings in the first row.
- **The catalog** has the columns `artist`, `window` and, if you like, `aliases` and `members`. It
  can leave out `window` if it has no column but those. A window is a number of minutes, or a length
  such as `1h30m`.
- **The log** has `time`, `credit` and, if you like, `date` and `title`. Its rows can be in any order.
  Times are like `14:05`, `14:05:30`, `2027-01-07 14:05` or `2027-01-07T14:05:00-05:00`. On a night
  when the clocks change, use the last of those forms.

The `date` column is ignored if the times have dates of their own. Otherwise:
- If its cells differ, each is joined to its row's time, and the report prints both. They must all be
  real dates like `2027-01-07`, or the log is refused. `--day-starts` has no effect.
- If they're all the same text, in any form, they only label the broadcast day. The log is read as
  one with no dates, and `--day-starts` applies.

A cell that begins with a quote has to be quoted as a whole, with its own quotes doubled. So
`"Weird Al" Yankovic` is refused, and is written like this:

    08:00,"""Weird Al"" Yankovic"

| Option | What it does |
|-|-|
| `--window 60` | Sets the window of artists that have none in the catalog. The default is 90 minutes. |
| `--day-starts 06:00` | For a log with no dates that runs past midnight: earlier times are on the next day. |
| `--credits` | First lists every play, with the artists that were found in its credit, and their members. |
| `--ignore News` | Leaves out each row whose credit holds this text. It may be given several times. |

It exits with 0 if there's no breach, 1 if there is, 2 for a bad file or option, and 3 if the report
couldn't be written. A closed pipe, as after `| head`, ends it quietly with 141. A fragment never
counts as an artist, so read that list even after a 0.

It warns once about midnight, at the first row that's read as over 12 hours from the row above,
earlier or later, where both have no date or the same date. Set or check `--day-starts` if there are
no dates, and otherwise check the dates. The warning changes neither the report nor the exit code.

## Aliases and members
Each of these cells is a list, with semicolons between its entries.

    artist,window,aliases,members
    The Weeknd,2h,"Weeknd, The; Weeknd",
    Genesis,,,Phil Collins; Peter Gabriel
    Phil Collins,,,
    Peter Gabriel,,,

An **alias** is another spelling. It counts as its artist, who is printed by catalog name.

A **member** is a catalog artist, given by name or alias, and may be a group too. A play counts for
the artists that its credit names, and for their members at every depth, each with their own window.
So Genesis next to Phil Collins is a breach:

    45m apart: Phil Collins (window 1h30m, via Genesis)

It never counts upward or sideways, so Phil Collins next to Peter Gabriel isn't one. Genesis twice in
ten minutes only lists Genesis, though `--credits` shows every member.

A catalog is refused if one spelling belongs to two artists, if a member isn't in it, or if a group
is its own member at any depth.

## Leaving out talk
    $ out/credit-splitter catalog.csv log.csv --ignore News --ignore "Station ID"
    1 separation breach in 5 plays (3 rows ignored)

A row is ignored if its credit holds any of the texts. A text is compared as a name is: as whole words
in order, whatever the case and accents. So `News` fits "NEWS at 7", and not "Newsboys". The title
isn't searched. A text with no letter or digit is refused.

An ignored row isn't a play, so it's in no breach, isn't shown by `--credits` and gives no fragments.
That's so even if it names an artist: `News` also leaves out "Huey Lewis and the News". Use a longer
text, such as `"News at"`, to spare them.

The whole log is still read. An ignored row with a bad time gets it refused, and its time and date
count for the warning about midnight, and for whether the `date` cells differ.

## Limits
- An entry of `aliases` or `members` can't hold a semicolon, even in quotes. To make a member of an
  artist whose name has one, give them an alias without it.
- In a file whose cells are separated by semicolons, a list of several entries goes in quotes.
- Times are on the 24-hour clock. `2:05 PM` is refused, and `2:05` is five past two in the morning.
- A date is a calendar date, unless it's only a label. A play at 00:10 needs the new day's date, even
  if it's part of the evening's broadcast. `--day-starts` never moves a time that has a date.
- The warning about midnight is only a guess. A log that's sparse or out of order can get it for no
  reason, and one that passes midnight with no step of over 12 hours doesn't get it.

## What's proved and what's tested
The proofs cover runs that finish. They don't rule out a crash, or the refusal of a good file.

| Step | Proved | Only tested |
|-|-|-|
| Reading the files | Unless a file is refused, no CSV record below its headings is skipped, except one whose cells are all blank. Each row of the log keeps its own time, credit and title. Its date is joined to its time just if the `date` cells differ and no time has a date of its own. Each row of the catalog has its artist listed, with that row's window or else the default, and nobody else is listed. | Getting its text from the disk, telling where lines end and which are only spaces, guessing the separator, accepting stray quotes, and noticing a row that they've swallowed. Reading headings, line numbers, whether a time has a date, and what a date, a time or a window means. Which files are refused. |
| Aliases and members | Unless the catalog is refused, an artist's spellings are just their name and the aliases on their rows, and no spelling stands for two artists. A group's own members are just the artists that the entries on its rows stand for. | Cutting a cell into entries. Which catalogs are refused, as for a group that's its own member, and at which line. |
| Words | A name or a credit is cut into whole words and single marks, never inside a word. None is lost, unless nothing is left of it once accents are ignored. | Which characters are letters, apostrophes, spaces or invisible. Ignoring case, accents and typography. |
| Names | The names and aliases that count in a credit start and end on word boundaries, and never overlap, so a name inside a longer one isn't counted again. A name that the search found is only passed over for an overlapping one that's longer, or as long and starts no later. Length is the name's number of characters, without spaces. | That the search finds every place where a name occurs. |
| Ignored rows | Each row of the log is counted once, either as a play or as ignored. A row is only ignored if its credit holds one of the texts as whole words, so none is without `--ignore`. A row in which the search found a text is never a play. | That the search finds every text that a credit holds. Which texts are refused. |
| Plays | Each row that isn't ignored becomes one play, which counts for the artists whose spellings were matched in its own credit, and for their members at every depth, once each, and no others. A member who wasn't matched is via a matched group that has them. | The order of a play's artists, and that the group is the credit's leftmost. |
| Breaches | A breach is found exactly when two of those plays count for the same artist and start closer together than that artist's window. Each pair is found once, with every such artist. | |
| Fragments | Every word or mark of a credit that's in no matched name is in a fragment, except for joining words, such as feat and x, and a few marks. No part of a matched name is in one. Each play whose credit has anything visible has an artist, or has its line under a listed fragment. | Which words and marks those are, which characters are visible, and that a joining word is only left out between two names. That each fragment of the log is listed under its own text, and the suggestions. |
| The result | The check is given all the rows that were read and the `--ignore` texts, and the report is given its result. A check only exits with 0 or 1 after the report has been written, and with 0 just if it found no breach. If writing fails, it exits with 3. | What the report says, including which members a breach leaves off. The options, the warning about midnight, and the exit code 2. |

**Checked on every run:** each match that the search reports on whole words is compared with its
catalog name or `--ignore` text, and the program crashes if they differ. The proofs about names and
ignored rows rely on that check to know that the words at that place are the ones that were sought.

The matching, the count of typos, the members of groups, the refusal of aliases and members, the
path from the files to the breaches, and the whole printed report with its exit code are also
compared with slow, plain models on generated input, the report with and without `--ignore`. Scripts
run 100,000 names against 40,000 plays and 5,000 texts against 80,000 rows, try 100,000 groups
inside one another, and write the report to a full disk.
