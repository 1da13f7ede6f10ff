// Reads the CSV files that a spreadsheet or a playout system exports, with columns found by name.
import csv
import unicode

// Something in an input file that its author has to mend.
pub data Mistake { line: Size, message: Text }

// `multiline_cells` repeats the cells that had a line break before they were trimmed.
pub data Row { line: Size, cells: List<Text>, multiline_cells: List<Text> = [] }
pub data Sheet { columns: List<Text>, rows: List<Row> }

const leniency = csv.Leniency { quotes: :allow_bare, trim_around_quotes: true, allow_lone_cr: true }

// Headings are put in lower case, cells are trimmed, and rows that hold nothing are left out.
pub fn parse(text: Str) -> Sheet {
  read_rows(text) catch e { fail Mistake { line: e.line, message: explain(e.kind) } }
}

pub fn Sheet.column(self, name: Str) -> Size {
  @columns.find_where(column => column == name)
    else fail Mistake { line: 1, message: "the first row needs a column named \"{name}\"" }
}

pub fn Row.mistake(self, message: Str) -> Mistake { Mistake { line: @line, message } }

fn read_rows(text: Str) -> Sheet {
  // Only the headings say what the separator is, since names are full of commas and semicolons.
  (headings, _) = text.trim_start().cut('\n')
  separator = csv.guess_separator(headings)
  repaired = csv.repair(text, separator, leniency)
  var reader = csv.named_reader(repaired, separator), rows = List<Row>()
  reader.rename_columns(name => unicode.trim(name).lower_ascii())
  while reader.next() {
    cells = reader.row.map(cell => copy unicode.trim(cell))
    if cells.all(cell => cell.is_empty()) { continue }
    multiline_cells = reader.row.filter(cell => cell.has('\n') or cell.has('\r'))
    rows.push(Row { line: reader.line, cells, multiline_cells })
  }

  Sheet { columns: reader.names, rows }
}

fn explain(kind: csv.ErrorKind) -> Text {
  if kind is :wrong_cell_count {
    return "this row needs one cell for each column (a cell with a comma goes in double quotes)"
  }

  "{kind.message()}"
}
