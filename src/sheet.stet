// Reads the CSV files that a spreadsheet or a playout system exports, with columns found by name.
part stray_quotes

import csv
import system
import unicode

// Something in an input file that its author has to mend.
pub data Mistake { line: Size, message: Text }

// The cells are as they're written, since even a line break at a cell's end can show a stray quote.
pub type Row { pub readonly line: Size, cells: List<Text> }
pub data Sheet { heading_line: Size, headings: List<Text>, rows: List<Row> }

// A column that a kind of file uses. Any others are ignored, and may share a heading. `mistaken` is
// a heading that's refused, with the advice to use this one. Both are in lower case.
pub data Column { heading: Text, presence: Presence = :optional, mistaken: Text? = none }

// `needed_beside_unused` is for a column that may only be left out if the file has no unused one,
// since that could be its heading misspelled.
pub type Presence = needed | needed_beside_unused | optional

const separators: List<csv.Separator> = [',', ';', '\t', '|']
const leniency = csv.Leniency { quotes: :allow_bare, trim_around_quotes: true }

// A file's rows as they're written. If every row is blank, `headings` has no cells.
data Table { above: List<Row>, headings: Row, below: List<Row> }

// Whether the table has each record as one row, and its headings are the first that isn't blank.
spec fn Table.is_made_of(self, records: [List<List<u8>>]) -> Bool {
  (every row in @above { is_blank(row) })
    and if is_blank(@headings) {
      @headings.cells.is_empty() and @below.is_empty() and are_rows_of(@above, records)
    } else {
      are_rows_of(@above + [@headings] + @below, records)
    }
}

spec fn are_rows_of(rows: [Row], records: [List<List<u8>>]) -> Bool {
  csv.has_same_cells(rows.map(row => row.cells), records)
}

spec fn unread_records(reader: csv.Reader) -> List<List<List<u8>>> {
  csv.table_of(reader.remaining(), reader.separator_byte())
}

spec fn has_needed(headings: [Text], columns: [Column]) -> Bool {
  every column in columns {
    if column.presence is :needed { headings.has(column.heading) }
  }
}

// The headings are the first row that holds anything, and are put in lower case. Rows that hold
// nothing are left out.
pub fn parse(text: Str, columns: [Column]) -> Sheet {
  spec chosen = separator_of(with_plain_lines(text), columns)

  claim if succeeds {
    checked_table(as_strict_csv(with_plain_lines(text), chosen), chosen, columns) returns raw
      and result.headings == names_in(raw.headings)
      and result.rows == raw.below.filter(row => not is_blank(row))
  }

  claim if succeeds { has_needed(result.headings, columns) }

  plain = with_plain_lines(text)
  separator = separator_of(plain, columns)
  raw = checked_table(as_strict_csv(plain, separator), separator, columns)
  Sheet {
    heading_line: raw.headings.line,
    headings: names_in(raw.headings),
    rows: raw.below.filter(row => not is_blank(row)),
  }
}

// Each step can refuse the file, so one with several faults gets the refusal that comes first here.
fn checked_table(strict: Str, separator: csv.Separator, columns: [Column]) -> Table {
  claim if succeeds {
    result.is_made_of(csv.table_of(csv.without_bom(strict, true), separator))
  }

  var reader = csv.reader(strict, separator)
  (above, headings) = read_to_headings(edit reader)
  refuse_mistaken_headings(headings, columns)
  refuse_repeated_headings(headings, columns)
  below = read_rows(edit reader, width: headings.cells.size)
  refuse_merged_rows(headings, below, separator)
  refuse_missing_columns(headings, columns)
  Table { above, headings, below }
}

// What the row has under this heading.
pub spec fn Sheet.cell(self, row: Row, name: Str) -> Str? {
  unicode.trim(try row.cells.get(try @headings.find_where(heading => heading == name)))
}

// Returns none if the file leaves the column out. `parse` has refused it if that column is needed.
pub fn Sheet.position_of(self, column: Column) -> Size? {
  claim (result is not none) == @headings.has(column.heading)
  claim if result is some(at) {
    @headings.get(at) == column.heading and not @headings[..at].has(column.heading)
  }

  @headings.find_where(heading => heading == column.heading)
}

// Returns the cell without the spaces around it. A column that's left out reads as empty.
pub fn Row.text_at(self, position: Size?) -> Str {
  if position is some(at) { unicode.trim(@cells[at]) } else { "" }
}

pub fn Sheet.mistake(self, message: Str) -> Mistake { Mistake { line: @heading_line, message } }

pub fn Row.mistake(self, message: Str) -> Mistake { Mistake { line: @line, message } }

// Only the headings say what the separator is, since names are full of commas and semicolons.
fn separator_of(plain: Str, columns: [Column]) -> csv.Separator {
  trials = separators.filter_map(separator => (separator, try trial_headings(plain, separator)))
  needed = columns.filter(column => column.presence is :needed)
  fitting = trials.filter(((_, headings)) => {
    needed.all(column => names_in(headings).has(column.heading))
  })

  if fitting is [(only, _)] { return only }

  // This skips the rows that are blank with any separator. Other blank rows show which it is.
  top = trials.map(((_, headings)) => headings.line).min() else 1
  (first_line, _) = unicode.trim(from_line(plain, top)).cut('\n')
  csv.guess_separator(first_line)
}

// Returns the headings that this separator would give, or none if there are none or their quotes
// are wrong. It goes a line at a time, since `read_to_headings` needs the whole file made strict
// first.
fn trial_headings(plain: Str, separator: csv.Separator) -> Row? {
  options = csv.Options { separator, leniency, max_row_bytes: system.no_limit }
  var reader = csv.line_reader_with(options)
  for line in plain.split('\n') {
    match reader.add_line(line) {
      :row => {
        row = Row { line: reader.line, cells: reader.row }
        if not is_blank(row) { return row }
      }
      :need_input => {}
      :invalid(_) => return none
    }
  }

  none
}

// Returns the text from the start of this line on. The first line is 1.
fn from_line(plain: Str, line: Size) -> Str {
  var start = 0
  for _ in 1..line { start += plain[start..].find_or_end('\n') + 1 }

  plain[start..]
}

fn names_in(headings: Row) -> List<Text> {
  headings.cells.map(heading => unicode.trim(heading).lower_ascii())
}

fn as_strict_csv(plain: Str, separator: csv.Separator) -> Text {
  with_blank_lines_emptied(csv.repair(plain, separator, leniency))
}

// The reader skips an empty line, but takes one of spaces for a row that's too short. In strict
// CSV, a line is inside a cell if an odd number of quotes come before it.
fn with_blank_lines_emptied(strict: Str) -> Text {
  var lines = strict.split('\n').list(), is_in_cell = false
  for edit line in lines {
    if not is_in_cell and unicode.trim(line).is_empty() { line = "" }
    if line.count("\"") % 2 == 1 { is_in_cell = not is_in_cell }
  }

  lines.join("\n")
}

// Drops any byte-order mark, and ends each line with LF. A line may have ended with CR, with CR LF,
// or with the CR CR LF that Python writes on Windows.
fn with_plain_lines(text: Str) -> Text {
  text.trim_prefix("\u{feff}").replace("\r\r\n", "\n").replace("\r\n", "\n").replace("\r", "\n")
}

// Returns the blank rows above the headings, and the headings. Wrong quotes are refused.
fn read_to_headings(edit reader: csv.Reader) -> (List<Row>, Row) {
  proved require not reader.is_exact()
  spec records = unread_records(old reader)

  claim not reader.is_exact()
  claim if succeeds {
    every row in result.0 { is_blank(row) }
  }

  claim if succeeds and is_blank(result.1) {
    result.1.cells.is_empty() and are_rows_of(result.0, records) and unread_records(reader) == []
  }

  claim if succeeds and not is_blank(result.1) {
    result.0.size < records.size
      and are_rows_of(result.0 + [result.1], records[..result.0.size + 1])
      and unread_records(reader) == records[result.0.size + 1..]
  }

  var above = List<Row>()
  while next_row(edit reader) is some(row) {
    invariant above.size <= records.size and unread_records(reader) == records[above.size..]
    invariant are_rows_of(above, records[..above.size])

    if not is_blank(row) { return (above, row) }
    above.push(row)
  }

  (above, Row { line: 1, cells: [] })
}

// Returns the rest of the rows. The first that has wrong quotes, or not `width` cells, is refused.
fn read_rows(edit reader: csv.Reader, width: Size) -> List<Row> {
  proved require not reader.is_exact()
  spec records = unread_records(old reader)

  claim if succeeds { are_rows_of(result, records) }

  // A row is then refused at its first extra cell, whatever the quotes after that.
  reader.max_cells = width
  var rows = List<Row>()
  while next_row(edit reader) is some(row) {
    invariant rows.size <= records.size and unread_records(reader) == records[rows.size..]
    invariant are_rows_of(rows, records[..rows.size])

    if row.cells.size != width { fail row.mistake(explain(:wrong_cell_count)) }
    rows.push(row)
  }

  rows
}

fn next_row(edit reader: csv.Reader) -> Row? {
  has_row = reader.next() catch e { fail Mistake { line: e.line, message: explain(e.kind) } }
  if has_row { Row { line: reader.line, cells: reader.row } } else { none }
}

fn refuse_mistaken_headings(headings: Row, columns: [Column]) {
  names = names_in(headings)
  advice = columns.filter_map(column => {
    wrong = try column.mistaken
    if names.has(wrong) { "\"{column.heading}\" in place of \"{wrong}\"" } else { none }
  })

  if not advice.is_empty() {
    fail headings.mistake("use the heading {advice.join(", and ")}")
  }
}

fn refuse_repeated_headings(headings: Row, columns: [Column]) {
  names = names_in(headings)
  for column in columns {
    if names.count(name => name == column.heading) > 1 {
      fail headings.mistake("more than one column is named \"{column.heading}\"")
    }
  }
}

fn refuse_missing_columns(headings: Row, columns: [Column]) {
  claim if succeeds { has_needed(names_in(headings), columns) }
  claim if fails {
    any column in columns {
      column.presence is not :optional and not names_in(headings).has(column.heading)
    }
  }

  names = names_in(headings)
  has_unused = names.any(name => not columns.any(column => column.heading == name))
  for column in columns {
    is_needed = match column.presence {
      :needed => true
      :needed_beside_unused => has_unused
      :optional => false
    }

    if is_needed and not names.has(column.heading) {
      fail headings.mistake("the first row needs a column named \"{column.heading}\"")
    }
  }
}

fn is_blank(row: Row) -> Bool {
  claim result == every cell in row.cells { unicode.trim(cell) == "" }

  row.cells.all(cell => unicode.trim(cell).is_empty())
}

fn explain(kind: csv.ErrorKind) -> Text {
  if kind is :wrong_cell_count | :too_many_cells {
    return "this row needs one cell for each column (a cell with a comma goes in double quotes)"
  }

  "{kind.message()}"
}
