# Credit Splitter

A radio station has rules that keep one artist from airing too often, such as not twice within ninety
minutes. A credit like "Ana Ruiz feat. The Ruiz Brothers vs. DJ Kol" hides its artists from those
rules.

Credit Splitter is a command for the station's music director. It finds the catalog's artists inside
each credit of a play log, and reports every *breach*. That's a pair of plays that share an artist and
start closer together than that artist's *window*.

## Checking a log
You need two CSV files. The catalog lists the artists and their windows.

    $ cat examples/catalog.csv
    artist,window
    Ana Ruiz,90
    Ruiz,
    The Ruiz Brothers,60
    DJ Kol,2h
    "Earth, Wind & Fire",

The log says what was played, and when.

    $ cat examples/log.csv
    time,credit,title
    08:00,Ana Ruiz feat. The Ruiz Brothers vs. DJ Kol,Fuego
    08:10,Ruiz,Solo
    08:40,"Earth, Wind & Fire",September
    09:00,The Ruiz Brothers,Hermanos
    09:15,DJ KOL x Ana Ruis,Noche

In this folder, build the program with `stet release -o out/credit-splitter`. Then give it both files.

    $ out/credit-splitter examples/catalog.csv examples/log.csv
    1 separation breach in 5 plays

    1h15m apart: DJ Kol (window 2h)
      08:00  Ana Ruiz feat. The Ruiz Brothers vs. DJ Kol, "Fuego" (line 2)
      09:15  DJ KOL x Ana Ruis, "Noche" (line 6)

    1 fragment matches no catalog name

    "Ana Ruis" (line 6)
      maybe Ana Ruiz

Names are matched as whole words, whatever their case and accents. The longest name wins, so the first
credit doesn't count for Ruiz. A *fragment* is a part of a credit that matches no name, and is listed
with the closest names. It never counts as an artist, so read that list even if there's no breach.

| Option | What it does |
|-|-|
| `--window 60` | Sets the window of artists that have none in the catalog. The default is 90 minutes. |
| `--day-starts 06:00` | Puts earlier times on the next day, in a log with no dates that runs past midnight. |
| `--credits` | First lists every play, with the artists that were found in its credit, and their members. |
| `--ignore News` | Leaves out each row whose credit holds this text and names no catalog artist. It may be given several times. |

The command exits with 0 if there's no breach, 1 if there is, 2 for a bad file or option, and 3 if the
report couldn't be written. A closed pipe, as after `| head`, ends it quietly with 141.

## Aliases and members
The catalog can give other spellings of an artist, and the members of a group. Each of these cells is
a list, with semicolons between its items.

    $ cat examples/groups_catalog.csv
    artist,window,aliases,members
    The Weeknd,2h,Weeknd; Abel Tesfaye,
    Genesis,,,Phil Collins; Peter Gabriel
    Phil Collins,,,
    Peter Gabriel,,,

An *alias* counts as its artist, who is printed by catalog name. A *member* is a catalog artist, given
by name or alias, and may be a group too. A play counts for the artists that its credit names, and for
their members at every depth, each with their own window.

    $ out/credit-splitter examples/groups_catalog.csv examples/groups_log.csv
    2 separation breaches in 5 plays

    45m apart: Phil Collins (window 1h30m, via Genesis)
      08:00  Genesis (line 2)
      08:45  Phil Collins (line 4)

    1h40m apart: The Weeknd (window 2h)
      08:20  Abel Tesfaye (line 3)
      10:00  The Weeknd (line 6)

A play never counts upward or sideways, so Phil Collins next to Peter Gabriel isn't a breach. Genesis
twice in ten minutes only lists Genesis, though `--credits` shows every member.

A catalog is refused if one spelling belongs to two artists, if a member isn't in it, or if a group
is its own member at any depth.

## Leaving out talk
A log may have rows for news and promos, which would fill the list of fragments.

    $ cat examples/talk_log.csv
    time,credit
    07:00,Station ID
    07:01,NEWS at 7
    07:05,Ana Ruiz feat. DJ Kol
    07:30,News headlines
    08:20,DJ Kol

Give `--ignore` a text for each kind of row.

    $ out/credit-splitter examples/catalog.csv examples/talk_log.csv --ignore News --ignore "Station ID"
    1 separation breach in 2 plays (3 rows ignored)

    1h15m apart: DJ Kol (window 2h)
      07:05  Ana Ruiz feat. DJ Kol (line 4)
      08:20  DJ Kol (line 6)

A row is ignored if its credit holds any of the texts, and names no catalog artist by name or alias. A
text is compared as a name is, so `News` fits "NEWS at 7", and not "Newsboys". The title isn't
searched. A text with no letter or digit is refused.

An ignored row isn't a play, so it isn't shown by `--credits` and gives no fragments. Any other row is
a play like the rest, with its members and fragments, so `--ignore` never changes which breaches are
reported. If the catalog has them, "Huey Lewis & The News" counts despite `--ignore News`, and "Promo:
Genesis" is a play of Genesis despite `--ignore Promo`.

The whole log is still read. An ignored row with a bad time gets it refused, and its time and date
count for the warning about midnight, and for whether the `date` cells differ.

## The files in detail
### Columns
Both files are in UTF-8, and have their headings in the first row that isn't blank.
- The catalog has the columns `artist`, `window` and, if you like, `aliases` and `members`. It can
  leave out `window` if it has no column but those. A window is a number of minutes, or a length such
  as `1h30m`.
- The log has `time`, `credit` and, if you like, `date` and `title`. Its rows can be in any order.

These headings can be in any case. A file that repeats one of its own is refused, even a `date` that
would be ignored. So is a catalog with a column headed `member` or `alias`, whose lists would otherwise
be lost. Any other heading is ignored, even a misspelled one, and such columns may share a heading or
have none.

### Separators and quotes
Cells can be separated by commas, semicolons, tabs or bars. If just one of the four gives the headings
the columns that the file needs (`time` and `credit`, or `artist`), that's the separator. If several
do, or none, it's guessed from the first line of the headings, as the one that splits it into the most
cells. A line that none splits is read with commas. The guess can be wrong: `window,artist` with a tab
after its comma is split at the tab, and that catalog is refused.

A cell that begins with a quote has to be quoted as a whole, with its own quotes doubled. So
`"Weird Al" Yankovic` is refused, and has to be written as `"""Weird Al"" Yankovic"`.

### Times and dates
Times are like `14:05`, `14:05:30`, `2027-01-07 14:05` or `2027-01-07T14:05:00-05:00`. On a night when
the clocks change, use the last of those forms.

The `date` column is ignored if the times have dates of their own. Otherwise, it's read in one of two
ways.
- If its cells differ, each is joined to its row's time, and the report prints both. They must all be
  real dates like `2027-01-07`, or the log is refused. `--day-starts` has no effect.
- If they're all the same text, in any form, they only label the broadcast day. The log is read as
  one with no dates, and `--day-starts` applies.

The command warns once about midnight, at the first row that's read as over 12 hours from the row
above, earlier or later, where both have no date or the same date. Set or check `--day-starts` if there
are no dates, and otherwise check the dates. The warning changes neither the report nor the exit code.

## Limits
- A guest who's only in the title, as in "Fuego (feat. Ana Ruiz)", isn't seen.
- A band named like a common word is found wherever that word is, as Live is in "Elton John (Live)".
- A `date` column is taken for the day of airing, even if it holds release dates.
- A date is a calendar date, unless it's only a label. A play at 00:10 needs the new day's date, even
  if it's part of the evening's broadcast. `--day-starts` never moves a time that has a date.
- Times are on the 24-hour clock. `2:05 PM` is refused, and `2:05` is five past two in the morning.
- The warning about midnight is only a guess. A log that's sparse or out of order can get it for no
  reason, and one that passes midnight with no step of over 12 hours doesn't get it.
- A heading with a line break may be refused unless it's the last, since it looks like a stray quote.
- An item of `aliases` or `members` can't hold a semicolon, even in quotes. To make a member of an
  artist whose name has one, give them an alias without it.
- In a file whose cells are separated by semicolons, a list of several items goes in quotes.

NOTES.md has the finer rules, such as where fragments are cut and which line a refusal names.

## What's proved and what's tested
It's proved that, among the artists who were found, no breach is missed or made up. That doesn't show
that a log which passes has no breach, since reading the files and searching the credits are only
tested. The proofs cover runs that finish, and don't rule out a crash or the refusal of a good file.

`stet prove` checks the proofs, and `stet test --scripts` runs the tests.

### What's proved
| Step | Rule |
|-|-|
| **The log** | Its headings are the first row that isn't blank. |
| | No later row is skipped, unless all its cells are blank. |
| | Each row keeps its own time, credit and title. |
| | A date is joined to its time exactly when the `date` cells differ and no time has its own. |
| **The catalog** | It has each row's artist, with that row's window or else the default, and nobody else. |
| | An artist has just the aliases and members that their rows list. |
| | No spelling stands for two artists. |
| **Words** | A name or a credit is cut into whole words and single marks, never inside a word. |
| | None is lost, except an accent with no letter. |
| **Names** | The names and aliases that count in a credit start and end on word boundaries. |
| | They never overlap, so a name inside a longer one isn't counted again. |
| | A name that was found only loses to an overlapping one that's longer, or as long and no later. |
| | A name is measured as it's compared, without its spaces, so ß counts as two characters. |
| **Ignored rows** | Each row of the log is counted once, either as a play or as ignored. |
| | A row is only ignored if its credit holds an `--ignore` text as whole words. |
| | A row in which a name or an alias was found is never ignored. |
| | Any other row in which a text was found is always ignored. |
| **Plays** | A play counts once for each matched artist and their members at every depth, and for nobody else. |
| | A member who wasn't matched is "via" a matched group that has them. |
| **Breaches** | Two plays are a breach exactly when they share an artist and start closer than that artist's window. |
| | Each pair is found once, with every such artist. |
| **Fragments** | Whatever is in no matched name goes into a fragment, except joining words, such as feat, and a few marks. |
| | No part of a matched name goes into a fragment. |
| | A play with no artist has its line in the list of fragments, unless its credit has nothing visible. |
| **The result** | Every row that was read is checked, and the report is made from that check. |
| | The exit code is only 0 or 1 once the report is written, and is then 0 exactly when no breach was found. |
| | If writing the report fails, the exit code is 3. |

One rule is checked on every run. Each match that the search finds is compared with its catalog name or
`--ignore` text, and the program crashes if they differ. The proofs about names and ignored rows rely
on that check to rule out a false match.

### What's only tested
The proofs take three jobs on trust.
- **Reading** turns a file into rows and cells, with their headings and line numbers, and tells what a
  date, a time, a window or an option means. It includes choosing the separator, noticing a row that
  stray quotes have swallowed, and cutting a list at its semicolons.
- **Comparing text** cuts it into characters, tells which are letters, apostrophes, spaces or
  invisible, and ignores case, accents and the style of punctuation.
- **Searching** finds every place where a name, an alias or an `--ignore` text occurs in a credit.

Only the tests check these things, too.
- They check which logs, catalogs and texts are refused, at which line, and that the exit code is
  then 2. They check the warning about midnight.
- They check that the breaches are the same with and without `--ignore`.
- They check the order of a play's artists, and that the "via" group is the credit's leftmost.
- They check that every fragment reaches the list, even an unknown guest beside a known artist, and
  what's suggested for it. They check which words and marks are left out, and that a joining word needs
  a name on each side.
- They check that the report prints every breach and the right counts, and which members it leaves off.

The tests compare the program with slow, plain models on generated input. Those cover matching names,
counting typos, the members of groups, which aliases and members are refused, the breaches, and the
whole report and its exit code, with and without `--ignore`. Others draw a file's separator, spacing,
quotes, unused columns and blank top rows, and check that only its line numbers change.

Scripts run 100,000 names against 40,000 plays and 5,000 texts against 80,000 rows. They also try
100,000 groups inside one another and 100,000 unused columns, write the report to a full disk, and run
the examples on this page.
