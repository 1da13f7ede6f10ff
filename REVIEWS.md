# Reviews

## 2027-01-07, at 1b05d8b
Two bugs, both of which refuse a good file. I found no crash, and no report that breaks a written
rule.

### Bugs, worst first
Both use the catalog `artist,window` / `Ana,90`, where `/` starts a new line.

**1. A heading with a line break gets a file refused, unless commas separate its cells.** A
spreadsheet writes this for a heading that's typed on two lines:

    time;credit;"Cart
    number"
    08:00;Ana;1
    08:10;Ana;2

- Right answer: `1 separation breach in 2 plays` and exit 1, as the same log gives with commas.
  NOTES.md allows semicolons, ignores other columns, and allows a line break in a quoted cell unless
  two lines of the headings each have as many separators as the first. Here the second has none.
- What it did: exit 2, with `line 1: the first row needs a column named "time"`, which the file has.
- Tabs and bars do the same. So does the catalog `artist;window;"Notes` / `(internal)"` / `Ana;90;x`,
  which is said to need a column named "artist".

**2. A heading with several commas can get a file refused, if something else separates its cells.**

    time;credit;Composer, lyricist, arranger, publisher
    08:00;Ana;x
    08:10;Ana;y

- Right answer: `1 separation breach in 2 plays` and exit 1, as it gives without `, publisher`.
  NOTES.md allows semicolons and ignores other columns, and every row has three cells.
- What it did: exit 2, with `line 2: this row needs one cell for each column`, though that row has.
- The headings `time|credit|Writers (last,first,middle)` do the same.

### For the owner to decide
Each follows README.md or NOTES.md, and I saw each one. These miss a breach, and exit with 0 and no
warning or fragment:
1. `--ignore News` drops two plays of "Huey Lewis and the News" a minute apart, though the band is in
   the catalog. Only `(2 rows ignored)` shows it, and nothing lists which rows those were. NOTES.md
   already asks about this.
2. A catalog headed `artist,window,member`, without the s, loses every member, so Genesis next to
   Phil Collins passes. A misspelled `window` is refused, but this isn't.
3. A log that's sorted by the clock hides midnight: Ana at 00:10 and 23:50, with other rows at 08:00
   and 16:00 between them, passes without `--day-starts`.
4. On a 12-hour clock, Ana at `12:50` and then `1:10` passes, even with PM in a column of its own.
5. On the night when the clocks go forward, Ana at `2027-03-14 01:50` and `03:25` passes, though
   those are 35 minutes apart.
6. Two stray quotes can swallow a catalog row that leaves off its last cell. With the headings
   `artist,window,members,notes`, and rows for Ana and G above, the rows `Kol,30,,"big` / `G,,Ana"`
   lose G's member, so G next to Ana passes.

These mislead in other ways:

7. README.md's own alias `Weeknd, The` can hide a collaborator. In "The Weeknd, The Roots" it's the
   longest match, so the catalog's The Roots isn't counted, and their play a minute later passes with
   exit 0. "The" and "Roots" are listed as fragments.
8. Japanese credits often have no spaces, so "椎名林檎と宇多田ヒカル" counts for neither artist, and
   "椎名林檎feat.宇多田ヒカル" only for the second. What's missed is listed as a fragment.
9. Plays on different days are reported as 10m apart if their dates are headed `air date`, or if the
   times carry a spreadsheet's dummy date (`1899-12-30 08:00`) beside a real `date` column.
10. An unknown guest who's named like a joining word or mark isn't listed, as in "Ana & +/-" and
    "Kol, Versus, Bob".

### What I tried
- 3,000 random catalogs and logs against a separate model in Python, with overlapping names, aliases,
  nested groups, `--ignore`, midnight, and each separator and line end. The breaches, counts and exit
  codes all agreed. Another 4,000 with odd characters and damaged quotes gave no crash.
- 17,000 spellings of Unicode letters in another case or without accents. The 225 that didn't match
  are rare letters, such as phonetic ones and Greek with an iota below, and are listed as fragments.
- Odd times, windows and `--ignore` texts; repeated, blank and quoted headings; empty, cut-short,
  doubled and non-UTF-8 files; a pipe as input; and a full or closed output.
- Speed, with 100,000 names: 130,000 known plays took 2 s, or 17 s with `--window 30d`. Each distinct
  fragment adds about 13 ms, so a day's log of only unknown artists took 5 s, and a week's 33 s.

## 2027-01-07, a second review, at 43d5394
Six bugs, none of them grave. One misses a breach in a rare case, three refuse a good file, and two
give a misleading fragment or line number. I found no crash. The code hasn't changed since the review
above, so its two bugs still stand.

### Bugs, worst first
The catalog is `artist,window` / `Ana,90` unless another is given, and `/` starts a new line.

**1. A name with ß can beat a longer name, and hide a breach.** The catalog is `artist` / `Weiß Ana` /
`Ana Lopez`, and the log is:

    time,credit
    08:00,Weiß Ana Lopez
    08:10,Ana Lopez

- Right answer: a breach for Ana Lopez and exit 1, as it gives with `Weis` for `Weiß` in both files.
  NOTES.md says that a name's length is its number of characters, which is 7 against 8, and its rule 3
  only passes over a name for one that's at least as long. README.md calls that proved.
- What it did: `0 separation breaches in 2 plays` and exit 0, with "Lopez" as a fragment.
- It takes two names that overlap and are nearly as long as each other, so it'll be rare.

**2. An empty row above the headings gets a file refused, unless tabs separate its cells.** A
spreadsheet writes this if its top row is blank:

    ,
    time,credit
    08:00,Ana
    08:10,Ana

- Right answer: `1 separation breach in 2 plays` and exit 1. NOTES.md says that empty rows are left
  out. That's the answer with the same row below the headings, with tabs for the commas, or with an
  empty line in its place.
- What it did: exit 2, with `line 1: the first row needs a column named "time"`.
- Semicolons and bars do the same, and so does a catalog.

**3. Spacing in the headings can get a file refused, though the same spacing is fine in its rows.**
The right answer for each is `1 separation breach in 2 plays` and exit 1, and each exits with 2.
- `time; "credit"` / `08:00; "Ana"` / `08:10; "Ana"` is said to need a column named "time". It's read
  with commas for the semicolons, or without the quotes in the heading. Bars and tabs are refused too.
- With the headings `"time"; "credit"`, it says `there's text after a cell's closing quote`, as it
  does for a catalog headed `"artist"; "window"`.
- `time,credit` with a tab after the comma is said to need a column named "time". A tab after each
  comma of the other rows is fine.

**4. Columns that aren't used can get a file refused.**

    time,credit,Notes,Notes
    08:00,Ana,a,b
    08:10,Ana,a,b

- Right answer: `1 separation breach in 2 plays` and exit 1, since NOTES.md says that other columns are
  ignored. If the owner wants this refused, NOTES.md should say so.
- What it did: exit 2, with `line 1: two columns have the same name`, and it doesn't say which.
- The headings `time, credit, , ` are refused in the same words, though neither of the last two has a
  name, and `time,credit,,` is read.

**5. An X that's part of a hyphenated name is dropped from its fragment.** The log is `time,credit` /
`08:00,The X-Ecutioners`.
- Right answer: the one fragment "The X-Ecutioners". NOTES.md only cuts at an x that's right beside
  both names, and lists whatever doesn't just join names.
- What it did: it listed "The" and "Ecutioners". Likewise "DJ X-Ray" gives "DJ" and "Ray".

**6. A missing column is always said to be on line 1.** The log is two empty lines, and then
`time,artist` / `08:00,Ana`.
- Right answer: the refusal names line 3, as it does for a repeated heading there. NOTES.md says that
  the lines after an empty one keep their numbers.
- What it did: `line 1: the first row needs a column named "credit"`.

### For the owner to decide
Each follows README.md or NOTES.md, and I saw each one. These miss a breach, and exit with 0 and no
warning or fragment:
1. A log whose `credit` cells are all empty passes, as when the names are under `artist` beside it.
2. A `date` column that has each song's release date is taken for the day it aired. So Ana at 08:00
   (2019-03-01) and 08:10 (2024-06-07) passes. So does a mistyped year, as in `2026-01-07 08:10` among
   rows of 2027.
3. Under `time,credit,title`, the row `08:00,Kol, Ana` has Ana as its title, so her next play passes.
   It does so too if the third heading is blank.
4. A guest who's only in the title, as in "Fuego (feat. Ana)", isn't counted. README.md says that the
   title isn't searched only where it describes `--ignore`.
5. If the catalog has "Simon & Garfunkel", "Simon" and "Garfunkel", and no members, then "Simon and
   Garfunkel" counts for the two singers and not the duo. It passes next to "Simon & Garfunkel".
6. `--ignore Promo` drops the song credited to "Ana (Promo Only edit)". The open question in NOTES.md
   only covers a text that's inside a catalog name.

These mislead in other ways:

7. Aliases with commas or line breaks between them, as in `"Annie, Anita"`, are taken for one alias.
   "Annie" is then only a fragment, and her breach is missed.
8. "Ana x X Ambassadors" lists the fragments "x" and "Ambassadors". Two rules in NOTES.md meet here,
   and the one about two joining words in a row would give "X Ambassadors".
9. A first heading with a line break, as in `"Cart` / `number",time,credit`, is refused for a stray
   quote, even with commas.

### What I tried
- The parts of the report that the first review's model left out. In 2,000 random cases, a model in
  Python agreed on every line of `--credits` and of the breaches, with their order, ties and "via"
  groups. It also agreed on the fragments and their lines, the suggestions for typos, and the line of
  the warning about midnight. The logs had date columns, mixed UTC offsets and `--day-starts`.
- Names that should stay apart, such as those that differ by a vowel sign, tone mark or voicing mark
  in Hindi, Tamil, Thai and Japanese. Of 19 pairs, only U2 and U², and علي and على, were taken as one.
- Spaces, quotes and empty rows in and around the headings; the years 1 and 9999; terminal escapes;
  repeated and misplaced options; a link, a folder, swapped files, a file name that isn't UTF-8, the
  report piped back in, and a full or closed standard error.
- Speed: a million names took 6 s and 1.7 GB, and a credit of 5,000 names took 0.2 s. With 100,000
  Cyrillic names, each distinct fragment costs about 55 ms, four times the first review's figure.
