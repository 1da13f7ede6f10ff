# Notes

## Rules that must always hold
1. The names that are matched in one credit never overlap, so a name that lies inside a longer
   matched name isn't counted again.
2. Each matched name starts and ends on a word boundary.
3. No collaborator stays hidden: a name or an alias in any row's credit is only passed over for an
   overlapping one that's longer, or as long and earlier. Each goes by its own length, which is its
   number of characters without spaces. It's measured as it's compared, so ß counts as two.
4. A breach is reported exactly when two plays count for the same artist and start closer together
   than that artist's window, counting their dates. Each such pair is reported once.
5. A part of a play's credit that matches no catalog name is listed, unless it only joins names. Every
   play with anything visible in its credit gives an artist or a listed fragment.
6. Every row of the log is counted once, either as a play or as ignored. A row that can't be read
   stops the check, even if it would have been ignored.
7. A play counts once for each artist that its credit names, in any spelling, and for their members
   at every depth, and for nobody else.
8. One spelling never stands for two artists.
9. A row is only ignored if its credit holds an `--ignore` text and names no catalog artist, by name
   or alias. So that option never changes which breaches are reported, and without it every row is a
   play.
10. A file's separator, its unused columns and any blank rows above its headings change nothing in
    the report but line numbers. The refusals for stray quotes outrank this rule. So do README.md's
    rules for guessing between several separators, and for when a catalog needs `window`.

## Other rules

### Names, aliases and `--ignore` texts
- A word is a run of letters and digits, and an apostrophe inside it is part of it. So "Angelo" isn't
  found in "D'Angelo", nor "News" in "News's", but "Jay" is found in "Jay-Z" if the catalog has no
  "Jay-Z".
- Punctuation counts, so "Jay Z" isn't "Jay-Z", and "and" isn't "&". Spacing around punctuation, the
  style of quotes (even single or double), dashes and ellipses, and invisible characters make no
  difference. So "Guns N'Roses" is "Guns N' Roses".
- When a name loses to a longer one, the words that are left over can still match a shorter name.
- A catalog name is matched even if it's also a joining word. With the band X in the catalog,
  "Ana x Kol" credits X too.
- The letter or digit that an `--ignore` text needs can be of any script, and goes by how the text is
  written, so `™` is refused. A text whose only letters are dropped like accents, as the Arabic tatweel
  is, is compared without them, and fits no row if nothing is left.

### The catalog
- A name that the catalog repeats, even in another case or with other accents, is one artist, with the
  aliases and members of all its rows. If its windows differ, the catalog is refused, as is one with
  no artists.
- A window of 0 exempts an artist, but not a group's members.
- An item of `aliases` or `members` with nothing visible in it is skipped. So is an alias that's only
  an accent, such as `¨`, since no credit could match it. Such a member is refused.
- A refusal over aliases or members doesn't depend on what the log names. It gives the name and a line:
  - for a spelling that belongs to two artists, the later of the two rows. Repeating an artist's own
    name, alias or member is harmless.
  - for a member who isn't in the catalog, the row that lists them.
  - for a group that's its own member, the earliest row of all such groups. Reaching one member by two
    routes is fine.

### The log
- A play may have an empty credit.
- A log that mixes times with and without a date, or with and without a UTC offset, is refused. A
  `date` column doesn't make up for the times that lack one.
- A time with a UTC offset and no date, such as `08:00:00-05:00`, is only read if a date is joined
  to it.
- The warning about midnight measures a gap as the check does, after `--day-starts` and any UTC
  offsets. It compares dates as they're written, and not in UTC.

### Both files
- Lines can end with LF, CR LF or CR, in any mix.
- Blank rows are left out, and later lines keep their numbers.
  - A line of only spaces, of any kind, or tabs is blank. Inside a quoted cell, it's part of that cell.
  - So is a row whose cells are all blank. Its cells go by the file's separator, so `,` isn't blank in
    a file of semicolons. Above the headings it can have any number of cells, and below them it needs
    one for each column.
  - A row that only has something in an unused column isn't blank, so it's refused for its missing
    time or artist.
- A refusal of the headings gives their own line.
- A quoted cell can have line breaks, unless it looks as if stray quotes have swallowed a row. So a
  file is refused if two lines of one row, or of the headings, each have as many separators as the
  headings' first line. A log is also refused if such a cell has a time that stands alone between
  separators or line breaks.

### The report
- A play's artists are those that its credit names, left to right, and then the rest in the order of
  their first catalog rows. Each of the rest is "via" the credit's leftmost artist that has them as a
  member, at any depth.
- A breach lists its artists in the earlier play's order. It names the group that either play has one
  via, the earlier play's first, and the same group only once. A member is left off if both plays
  have them via the same group, and that group is on the line.
- Fragments are cut at `, ; & + × / | ( ) [ ]`. They're also cut at feat, featuring, ft, vs, versus,
  and, with, meets, pres, presents, w/, f/ and x, if there's a name on each side. Of two such words
  in a row, the second is taken for a name. Periods, ellipses, dashes, colons and quotes at a
  fragment's ends are dropped. Only those five can stand between an x and its two names, so "Lil Nas X
  & Zoe" keeps its X, but "The X-Ecutioners" is listed as "The" and "Ecutioners".
- A credit that gives no artist and no other fragment, such as `+/-` or `-`, is listed whole. Spaces,
  control characters and invisible ones list nothing. An accent with no letter counts as visible.
- A fragment is listed once, with each line that has it, and up to three artists as suggestions. First
  come those with a name, an alias or a word of one that's within one typo for every three characters.
  Then come those that it could be short for. Each is given once, by catalog name. There are none if
  nothing is that close, or if the fragment, as it's written, has no letter or digit of any script, as
  with `™`.
- Control characters in names and titles are printed as U+FFFD.
