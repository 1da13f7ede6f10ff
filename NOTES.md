# Notes

## Open questions
- Should a line break be allowed in an earlier heading? `time;credit;"Cart` / `number"` is read, but
  `time;"Cart` / `number";credit` is refused for a stray quote, with any separator. That goes against
  rule 10, but the refusals for stray quotes were asked to stay, and they protect rule 6.
- If several separators give the needed columns, should the guess prefer one that also gives `window`?
  The catalog `window,artist` with a tab after its comma fits both, the tab is guessed, and it's
  refused. That follows the rule in README.md.
- Should ß count as one character in a name's length? It counts as the two of "ss", so "Weiß Ana Lopez"
  credits Weiß Ana over Ana Lopez. That goes against rule 3, but mending it would change the answer for
  files that are read today.

## Rules that must always hold
1. The names that are matched in one credit never overlap, so a name that lies inside a longer
   matched name isn't counted again.
2. Each matched name starts and ends on a word boundary.
3. No collaborator stays hidden: a catalog name in any row's credit is only passed over for an
   overlapping name that's at least as long.
4. A breach is reported exactly when two plays count for the same artist and start closer together
   than that artist's window, counting their dates. Each such pair is reported once.
5. A part of a play's credit that matches no catalog name is listed, unless it only joins names. That
   covers every credit that names an artist. Every play with anything visible in its credit gives an
   artist or a listed fragment.
6. Every row of the log is counted once, either as a play or as ignored. A row that names a catalog
   artist, by name or alias, is never skipped, so `--ignore` never changes which breaches are reported.
   A row that can't be read stops the check, even if it would have been ignored.
7. A play counts for just the artists that its credit names, in any spelling, and for their members
   at every depth.
8. One spelling never stands for two artists.
9. A row whose credit holds none of the `--ignore` texts is never ignored. So without that option,
   every row is a play.
10. A file's separator, its unused columns and any blank rows above its headings change nothing in
    the report but line numbers.

## Other rules
- Of two names that overlap, the longer wins wherever it starts, and then the earlier. So "Ana Ruiz
  Brothers Band" credits "Ruiz Brothers Band" and not "Ana Ruiz". The words that are left over can
  still match a shorter name. A name's length is its number of characters, not counting spaces.
- Case and accents don't tell artists apart: "BEYONCE" is "Beyoncé". A catalog therefore can't hold
  two artists whose names differ only in that way.
- A word is a run of letters and digits, and an apostrophe inside it is part of it. So "Angelo" isn't
  found in "D'Angelo", nor "Ruiz" in "Ruiz's", but "Jay" is found in "Jay-Z" if the catalog has no
  "Jay-Z".
- Punctuation is part of a name, so "Jay Z" isn't "Jay-Z", and "and" isn't "&". Spacing around
  punctuation, the style of quotes (even single or double), dashes and ellipses, and invisible
  characters make no difference. So "Guns N'Roses" is "Guns N' Roses".
- A catalog name is matched even if it's also a joining word. With the band X in the catalog,
  "Ana x Kol" credits X too.
- An alias is matched by all the rules for names, and competes by its own length.
- An artist who's named twice in one credit counts once, however it spells them.
- A window of 0 exempts an artist, but not a group's members.
- A name that the catalog repeats is one artist, with the aliases and members of all its rows. If its
  windows differ, the catalog is refused, as is one with no artists.
- An entry of `aliases` or `members` with nothing visible in it is empty. An alias that's only an
  accent, such as `¨`, is skipped too, since no credit could match it. Such a member is refused.
- A catalog is refused, whatever the log names, with the name and a line:
  - if one spelling belongs to two artists, at the later of the two rows. Repeating an artist's own
    name, alias or member is harmless.
  - if a member isn't in the catalog, at the row that lists it.
  - if a group is its own member at any depth, at the earliest row of all such groups. Reaching one
    member by two routes is fine.
- A play's artists are those that its credit names, left to right, and then the rest in the order of
  their first catalog rows. Each of the rest is "via" the credit's leftmost artist that has them as a
  member, at any depth.
- A breach lists its artists in the earlier play's order. It names the group that either play has one
  via, the earlier play's first, and the same group only once. A member is left off if both plays
  have them via the same group, and that group is on the line.
- An `--ignore` text has the words and punctuation that a name would. So `News` fits "News-Talk" and
  not "News's", and `Station ID` doesn't fit "Station-ID".
- An `--ignore` text needs a letter or digit, of any script, as it's written. So `™` is refused.
  One whose only letters are dropped like accents, as the Arabic tatweel is, is compared without them,
  and fits no row if nothing is left.
- A log's `date` heading can't be repeated, even if the times have dates of their own.
- Empty rows are left out, and a play may have an empty credit. A row that only has something in an
  unused column isn't empty, so it's refused for its missing time or artist.
- A line of only spaces, of any kind, or tabs is an empty row, even above the headings. Later lines
  keep their numbers. Inside a quoted cell, it's part of that cell.
- Above the headings, a row whose cells are all blank is left out, however many it has. Its cells go
  by the file's separator, so `,` isn't blank in a file of semicolons. Below them, it needs one cell
  for each column. A refusal of the headings gives their own line.
- Lines can end with LF, CR LF or CR, in any mix.
- A cell that only begins with a quoted part, as `"Weird Al" Yankovic` does, gets its file refused.
- A quoted cell can have line breaks, unless it looks as if stray quotes have swallowed a row. So a
  file is refused if two lines of one row, or of the headings, each have as many separators as the
  headings' first line. A log is also refused if such a cell has a time that stands alone between
  separators or line breaks.
- A log that mixes times with and without a date, or with and without a UTC offset, is refused. A
  `date` column doesn't make up for the times that lack one.
- A time with a UTC offset and no date, such as `08:00:00-05:00`, is only read if a date is joined
  to it.
- The warning about midnight measures a gap as the check does, after `--day-starts` and any UTC
  offsets. It compares dates as they're written, and not in UTC.
- Fragments are cut at `, ; & + × / | ( ) [ ]`. They're also cut at feat, featuring, ft, vs, versus,
  and, with, meets, pres, presents, w/, f/ and x, if there's a name on each side. Of two such words
  in a row, the second is taken for a name. An x has to be right beside both names. Periods,
  ellipses, dashes, colons and quotes at a fragment's ends are dropped.
- A credit that gives no artist and no other fragment, such as `+/-` or `-`, is listed whole. Spaces,
  control characters and invisible ones list nothing. An accent with no letter counts as visible.
- A fragment is listed once, with each line that has it, and up to three suggestions. First come the
  names, or words of names, that are within one typo for every three characters. Then come names
  that it could be short for. If nothing is that close, there are no suggestions.
- Suggestions search aliases too, but give the artist's name, once. So the three are three artists.
- A fragment with no letter or digit, of any script, gets no suggestions. That goes by how it's
  written, so `™` has none.
- Control characters in names and titles are printed as U+FFFD.
