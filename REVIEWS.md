# Reviews

## 2027-01-07, at 1b05d8b
Two bugs, both of which refuse a good file. I found no crash, and no report that breaks a written
rule.

### Bugs, worst first
Both use the catalog `artist,window` / `Ana,90`, where `/` starts a new line.

**1. A heading with a line break gets a file refused, unless commas separate its cells.** A
spreadsheet writes this for a heading that's typed on two lines:

    time;credit;"Cart
    number"
    08:00;Ana;1
    08:10;Ana;2

- Right answer: `1 separation breach in 2 plays` and exit 1, as the same log gives with commas.
  NOTES.md allows semicolons, ignores other columns, and allows a line break in a quoted cell unless
  two lines of the headings each have as many separators as the first. Here the second has none.
- What it did: exit 2, with `line 1: the first row needs a column named "time"`, which the file has.
- Tabs and bars do the same. So does the catalog `artist;window;"Notes` / `(internal)"` / `Ana;90;x`,
  which is said to need a column named "artist".

**2. A heading with several commas can get a file refused, if something else separates its cells.**

    time;credit;Composer, lyricist, arranger, publisher
    08:00;Ana;x
    08:10;Ana;y

- Right answer: `1 separation breach in 2 plays` and exit 1, as it gives without `, publisher`.
  NOTES.md allows semicolons and ignores other columns, and every row has three cells.
- What it did: exit 2, with `line 2: this row needs one cell for each column`, though that row has.
- The headings `time|credit|Writers (last,first,middle)` do the same.

### For the owner to decide
Each follows README.md or NOTES.md, and I saw each one. These miss a breach, and exit with 0 and no
warning or fragment:
1. `--ignore News` drops two plays of "Huey Lewis and the News" a minute apart, though the band is in
   the catalog. Only `(2 rows ignored)` shows it, and nothing lists which rows those were. NOTES.md
   already asks about this.
2. A catalog headed `artist,window,member`, without the s, loses every member, so Genesis next to
   Phil Collins passes. A misspelled `window` is refused, but this isn't.
3. A log that's sorted by the clock hides midnight: Ana at 00:10 and 23:50, with other rows at 08:00
   and 16:00 between them, passes without `--day-starts`.
4. On a 12-hour clock, Ana at `12:50` and then `1:10` passes, even with PM in a column of its own.
5. On the night when the clocks go forward, Ana at `2027-03-14 01:50` and `03:25` passes, though
   those are 35 minutes apart.
6. Two stray quotes can swallow a catalog row that leaves off its last cell. With the headings
   `artist,window,members,notes`, and rows for Ana and G above, the rows `Kol,30,,"big` / `G,,Ana"`
   lose G's member, so G next to Ana passes.

These mislead in other ways:

7. README.md's own alias `Weeknd, The` can hide a collaborator. In "The Weeknd, The Roots" it's the
   longest match, so the catalog's The Roots isn't counted, and their play a minute later passes with
   exit 0. "The" and "Roots" are listed as fragments.
8. Japanese credits often have no spaces, so "椎名林檎と宇多田ヒカル" counts for neither artist, and
   "椎名林檎feat.宇多田ヒカル" only for the second. What's missed is listed as a fragment.
9. Plays on different days are reported as 10m apart if their dates are headed `air date`, or if the
   times carry a spreadsheet's dummy date (`1899-12-30 08:00`) beside a real `date` column.
10. An unknown guest who's named like a joining word or mark isn't listed, as in "Ana & +/-" and
    "Kol, Versus, Bob".

### What I tried
- 3,000 random catalogs and logs against a separate model in Python, with overlapping names, aliases,
  nested groups, `--ignore`, midnight, and each separator and line end. The breaches, counts and exit
  codes all agreed. Another 4,000 with odd characters and damaged quotes gave no crash.
- 17,000 spellings of Unicode letters in another case or without accents. The 225 that didn't match
  are rare letters, such as phonetic ones and Greek with an iota below, and are listed as fragments.
- Odd times, windows and `--ignore` texts; repeated, blank and quoted headings; empty, cut-short,
  doubled and non-UTF-8 files; a pipe as input; and a full or closed output.
- Speed, with 100,000 names: 130,000 known plays took 2 s, or 17 s with `--window 30d`. Each distinct
  fragment adds about 13 ms, so a day's log of only unknown artists took 5 s, and a week's 33 s.
