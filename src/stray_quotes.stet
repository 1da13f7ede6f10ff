// Two stray quotes, as in `"Heroes` and a later `Mix 12"`, make one valid cell of all that's
// between them, and so swallow a row. A file is refused if it shows either of two signs of that.
part of sheet

const stray_quote_message =
  "a quoted cell seems to run into the next row, so check this row for a stray quote"

const cell_ends = ascii_set_where(byte => byte == '\n' or separators.any(mark => mark == byte))

// The first sign is a row in which more than one line has enough separators to be a row.
fn refuse_merged_rows(headings: Row, below: [Row], separator: csv.Separator) {
  // Headings that have merged with a row may have too many cells, but their first line won't.
  per_row = min(headings.cells.size - 1, separators_by_line(headings, separator).first() else 0)
  if is_merged(headings, separator, per_row) { fail headings.mistake(stray_quote_message) }
  for row in below {
    if is_merged(row, separator, per_row) { fail row.mistake(stray_quote_message) }
  }
}

fn is_merged(row: Row, separator: csv.Separator, per_row: Int) -> Bool {
  separators_by_line(row, separator).count(count => count >= per_row) > 1
}

// Counts the separators on each of the row's lines that isn't blank, even those inside a cell.
fn separators_by_line(row: Row, separator: csv.Separator) -> List<Size> {
  mark = "{Char(separator)}"
  record = row.cells.join(mark)
  record.lines().filter(line => not line.is_blank()).map(line => line.count(mark))
}

// The first sign misses a swallowed row that's short of cells. The second is a cell with a line
// break, in which something that every row has, such as a time, stands alone. Only the caller knows
// what that is, so `parse` doesn't look for it.
pub fn Row.refuse_swallowed_row(self, is_sign_of_row: fn(Str) -> Bool) {
  for cell in @cells {
    if cell.has('\n') and cell.split_in(cell_ends).any(piece => is_sign_of_row(piece.trim())) {
      fail @mistake(stray_quote_message)
    }
  }
}
