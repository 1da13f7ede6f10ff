// Reads the CSV files that a spreadsheet or a playout system exports, with columns found by name.
import csv
import system
import unicode

// Something in an input file that its author has to mend.
pub data Mistake { line: Size, message: Text }

// `multiline_cells` repeats the cells that had a line break before they were trimmed.
pub data Row { line: Size, cells: List<Text>, multiline_cells: List<Text> = [] }
pub data Sheet { heading_line: Size, columns: List<Text>, rows: List<Row> }

// The headings that a kind of file uses, in lower case. Any others are ignored, and may be
// repeated. But each of `mistaken` has one that's refused, and then the one to use in its place.
pub data Layout { needed: List<Text>, optional: List<Text> = [], mistaken: List<(Text, Text)> = [] }

pub const stray_quote_message =
  "a quoted cell seems to run into the next row, so check this row for a stray quote"

const separators: List<csv.Separator> = [',', ';', '\t', '|']
const leniency = csv.Leniency { quotes: :allow_bare, trim_around_quotes: true }

// The headings are the first row that holds anything, and are put in lower case. Cells are trimmed,
// and rows that hold nothing are left out.
pub fn parse(text: Str, layout: Layout) -> Sheet {
  spec chosen = separator_of(text, layout)

  claim if succeeds {
    read_table(as_strict_csv(text, chosen), chosen, layout) returns raw
      and if raw.find_where(row => not is_blank(row)) is some(top) {
        result.columns == column_names(raw[top])
          and result.rows
            == raw[top + 1..].filter(row => not is_blank(row)).map(row => trimmed(row))
      } else {
        result.columns.is_empty() and result.rows.is_empty()
      }
  }

  separator = separator_of(text, layout)
  raw = read_table(as_strict_csv(text, separator), separator, layout)
  top = raw.find_where(row => not is_blank(row))
    else return Sheet { heading_line: 1, columns: [], rows: [] }
  if first_merged_row(raw[top..], separator) is some(row) { fail row.mistake(stray_quote_message) }

  Sheet {
    heading_line: raw[top].line,
    columns: column_names(raw[top]),
    rows: raw[top + 1..].filter(row => not is_blank(row)).map(row => trimmed(row)),
  }
}

pub fn Sheet.column(self, name: Str) -> Size {
  claim succeeds == @columns.has(name)
  claim if succeeds { @columns.find_where(column => column == name) == result }

  @columns.find_where(column => column == name)
    else fail @mistake("the first row needs a column named \"{name}\"")
}

// What the row has under this heading.
pub spec fn Sheet.cell(self, row: Row, name: Str) -> Text? {
  row.cells.get(try @columns.find_where(column => column == name))
}

pub fn Sheet.mistake(self, message: Str) -> Mistake { Mistake { line: @heading_line, message } }

pub fn Row.mistake(self, message: Str) -> Mistake { Mistake { line: @line, message } }

// Only the headings say what the separator is, since names are full of commas and semicolons.
fn separator_of(text: Str, layout: Layout) -> csv.Separator {
  plain = with_plain_lines(text)
  readings = separators.filter_map(separator => (separator, try headings_of(plain, separator)))
  fitting = readings.filter(((_, headings)) => {
    layout.needed.all(name => column_names(headings).has(name))
  })

  if fitting is [(only, _)] { return only }

  // This skips the rows that are blank with any separator. Other blank rows show which it is.
  top = readings.map(((_, headings)) => headings.line).min() else 1
  (first_line, _) = unicode.trim(plain.split('\n').list()[top - 1..].join("\n")).cut('\n')
  csv.guess_separator(first_line)
}

// Reads no further than the headings. Returns none if, with this separator, there are none or their
// quotes are wrong.
fn headings_of(plain: Str, separator: csv.Separator) -> Row? {
  options = csv.Options { separator, leniency, max_row_bytes: system.no_limit }
  var reader = csv.line_reader_with(options)
  for line in plain.split('\n') {
    match reader.add_line(line) {
      :row => {
        row = Row { line: reader.line, cells: reader.row }
        if not is_blank(row) { return row }
      }
      :need_input => {}
      :invalid(_) => return none
    }
  }

  none
}

fn column_names(headings: Row) -> List<Text> {
  headings.cells.map(heading => unicode.trim(heading).lower_ascii())
}

fn as_strict_csv(text: Str, separator: csv.Separator) -> Text {
  with_blank_lines_emptied(csv.repair(with_plain_lines(text), separator, leniency))
}

// The reader skips an empty line, but takes one of spaces for a row that's too short. In strict
// CSV, a line is inside a cell if an odd number of quotes come before it.
fn with_blank_lines_emptied(strict: Str) -> Text {
  var lines = strict.split('\n').list(), is_in_cell = false
  for edit line in lines {
    if not is_in_cell and unicode.trim(line).is_empty() { line = "" }
    if line.count("\"") % 2 == 1 { is_in_cell = not is_in_cell }
  }

  lines.join("\n")
}

// Drops any byte-order mark, and ends each line with LF. A line may have ended with CR, with CR LF,
// or with the CR CR LF that Python writes on Windows.
fn with_plain_lines(text: Str) -> Text {
  text.trim_prefix("\u{feff}").replace("\r\r\n", "\n").replace("\r\n", "\n").replace("\r", "\n")
}

// Returns the rows as they're written, including the headings and those whose cells are all blank.
fn read_table(text: Str, separator: csv.Separator, layout: Layout) -> List<Row> {
  spec records = csv.table_of(csv.without_bom(text, true), separator)

  // Each record becomes one row, with the same cells.
  claim if succeeds { csv.has_same_cells(result.map(row => row.cells), records) }

  var reader = csv.reader(text, separator), rows = List<Row>(), width: Size? = none
  while reader.next() catch e { fail Mistake { line: e.line, message: explain(e.kind) } } {
    invariant rows.size <= records.size
      and csv.table_of(reader.remaining(), separator) == records[rows.size..]
    invariant csv.has_same_cells(rows.map(row => row.cells), records[..rows.size])

    row = Row { line: reader.line, cells: reader.row }
    if width is some(needed) {
      if row.cells.size != needed { fail row.mistake(explain(:wrong_cell_count)) }
    } else if not is_blank(row) {
      check_headings(row, layout)
      width = row.cells.size
      reader.max_cells = row.cells.size
    }

    rows.push(row)
  }

  rows
}

fn check_headings(headings: Row, layout: Layout) {
  names = column_names(headings)
  advice = layout.mistaken
    .filter(((wrong, _)) => names.has(wrong))
    .map(((wrong, right)) => "\"{right}\" in place of \"{wrong}\"")
  if not advice.is_empty() {
    fail headings.mistake("use the heading {advice.join(", and ")}")
  }

  for used in layout.needed + layout.optional {
    if names.count(name => name == used) > 1 {
      fail headings.mistake("more than one column is named \"{used}\"")
    }
  }
}

// Two stray quotes, as in `"Heroes` and a later `Mix 12"`, make one valid cell of all that's
// between them. This finds a row in which more than one line has enough separators to be a row.
// The first of `rows` has the headings.
fn first_merged_row(rows: [Row], separator: csv.Separator) -> read Row? {
  mark = "{Char(separator)}"
  var per_row: Int? = none
  for row in rows {
    record = row.cells.join(mark)
    counts = record.lines().filter(line => not line.is_blank()).map(line => line.count(mark))

    // Headings that have merged with a row may have too many cells, but their first line won't.
    needed = per_row else min(row.cells.size - 1, counts.first() else 0)
    per_row = needed
    if counts.count(count => count >= needed) > 1 { return row }
  }

  none
}

fn is_blank(row: Row) -> Bool {
  claim result == every cell in row.cells { unicode.trim(cell) == "" }

  row.cells.all(cell => unicode.trim(cell).is_empty())
}

fn trimmed(row: Row) -> Row {
  claim result.line == row.line and result.cells.size == row.cells.size
  claim every i in 0..row.cells.size { result.cells[i] == unicode.trim(row.cells[i]) }

  Row {
    line: row.line,
    cells: row.cells.map(cell => copy unicode.trim(cell)),
    multiline_cells: row.cells.filter(cell => cell.has('\n')),
  }
}

fn explain(kind: csv.ErrorKind) -> Text {
  if kind is :wrong_cell_count | :too_many_cells {
    return "this row needs one cell for each column (a cell with a comma goes in double quotes)"
  }

  "{kind.message()}"
}
