# Credit Splitter

Finds a radio station's catalog artists inside credits such as "Ana Ruiz feat. The Ruiz Brothers
vs. DJ Kol", and reports every pair of plays that air one of them too close together. What matches
no catalog name is listed, with the closest names.

## Running it
Build it with `stet release -o out/credit-splitter`. Then:

    $ out/credit-splitter examples/catalog.csv examples/log.csv
    1 separation breach in 5 plays

    1h15m apart: DJ Kol (window 2h)
      08:00  Ana Ruiz feat. The Ruiz Brothers vs. DJ Kol, "Fuego" (line 2)
      09:15  DJ KOL x Ana Ruis, "Noche" (line 6)

    1 fragment matches no catalog name

    "Ana Ruis" (line 6)
      maybe Ana Ruiz

Both files are CSV in UTF-8, with headings in the first row.
- **The catalog** has the columns `artist` and `window`, or just `artist`. A window is a number of
  minutes, or a length such as `1h30m`.
- **The log** has `time`, `credit` and, if you like, `title`. Its rows can be in any order. Times
  are like `14:05`, `14:05:30`, `2027-01-07 14:05` or `2027-01-07T14:05:00-05:00`. On a night when
  the clocks change, use the last of those.

| Option | What it does |
|-|-|
| `--window 60` | Sets the window of artists that have none in the catalog. The default is 90 minutes. |
| `--day-starts 06:00` | For a log with no dates that runs past midnight: earlier times are on the next day. |
| `--credits` | First lists every play, with the artists that were found in its credit. |

It exits with 0 if there's no breach, 1 if there is, 2 for a bad file or option, and 3 if the report
couldn't be written. A fragment never counts as an artist, so read that list even after a 0.

## What's proved and what's tested
**Proved:**
- Of the places where catalog names were found in a credit, those that count never overlap, so a
  name inside a longer matched name isn't counted again. One is only passed over for an overlapping
  name that's at least as long.
- Given each play's start and artists, a breach is found exactly when two plays share an artist and
  start closer together than that artist's window. Each pair is found once, with every such artist.

**Only tested:** finding and measuring the names in a credit, including that they start and end on
word boundaries; reading the files, times and windows; giving each play the artists that were
matched; the fragments and suggestions; and the printed report. The matching, the count of typos,
and the whole path from the files to the breaches are also compared with slow, plain models on
generated input. One script runs 100,000 names against 40,000 plays.
