// Writes a table in the many ways that spreadsheets and playout systems export one.

table Separator | mark: Str {
  comma         | ","
  semicolon     | ";"
  tab           | "\t"
  bar           | "|"
}

// What follows each separator.
table Spacing | text: Str {
  tight       | ""
  space       | " "
  tab         | "\t"
}

// A column that neither file uses.
table Unused | heading: Str                              | cell: Str {
  plain      | "Notes"                                   | "x"
  same_again | "NOTES"                                   | "y"
  unnamed    | ""                                        | "z"
  commas     | "Composer, lyricist, arranger, publisher" | "a, b"
  semicolons | "Intro;outro;hook;fade;ramp;cue"          | "1;2"
  tabs       | "a\tb\tc\td\te\tf"                        | "a\tb"
  bars       | "a|b|c|d|e|f"                             | "|"
  quotes     | "7\" or 12\""                             | "12\""
}

table BlankCell | cell: Str {
  empty         | ""
  spaces        | " \u{a0}"
  two_lines     | "\n"
}

// `above` has the rows above the headings. Each of `unused` is put in at its position, counted
// round the row.
pub data Export {
  separator: Separator,
  spacing: Spacing,
  quotes_every_cell: Bool,
  above: List<List<BlankCell>>,
  unused: List<(Unused, u8)>,
  has_two_line_heading: Bool,
}

// Returns the line that the first row below the headings is on.
pub fn Export.first_line(self) -> Int {
  @heading_line() + if @has_two_line_heading { 2 } else { 1 }
}

pub fn Export.heading_line(self) -> Int { @blank_rows().count("\n") + 1 }

fn Export.blank_rows(self) -> Text {
  @above.map(row => @line_of(row.map(blank => copy blank.cell))).join("")
}

// The first of `rows` has the headings.
pub fn Export.write(self, rows: [List<Text>]) -> Text {
  var text = @blank_rows()
  for at, row in rows {
    var cells = copy row
    for (column, position) in @unused {
      cells.insert(
        Int(position) % (cells.size + 1),
        if at == 0 { column.heading } else { column.cell },
      )
    }

    // It goes last, since a line break further left can look like the work of stray quotes.
    if @has_two_line_heading {
      cells.push(if at == 0 { "Cart\nnumber" } else { "1" })
    }

    text.add(@line_of(cells))
  }

  text
}

fn Export.line_of(self, cells: [Text]) -> Text {
  mark = @separator.mark
  spacing = if @spacing.text == mark { "" } else { @spacing.text }
  written = cells.map(cell => {
    if @quotes_every_cell or cell.contains(mark) or cell.has('\n') {
      "\"{cell.replace("\"", "\"\"")}\""
    } else {
      copy cell
    }
  })

  written.join("{mark}{spacing}") + "\n"
}
