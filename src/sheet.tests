fn needed(heading: Str) -> Column { Column { heading, presence: :needed } }

fn sheet_of(text: Str) -> Sheet { parse(text, [needed("a")]) }

fn Row.texts(self) -> List<Text> { List.filled_by(@cells.size, at => copy @text_at(at)) }

test "commas, semicolons, tabs and bars can each separate the cells" {
  separator = each(",", ";", "\t", "|")
  read = parse("\u{feff} Time{separator}CREDIT\r\n08:00{separator} Ana \r\n", [])
  expect read.heading_line == 1 and read.headings == ["time", "credit"]
  expect read.rows.map(row => (row.line, row.texts())) == [(2, ["08:00", "Ana"])]
}

test "quotes protect a comma, and a quote inside a cell is just text" {
  expect sheet_of("a,b\n12\" Mix, \"Earth, Wind & Fire\"\n").rows[0].texts()
    == ["12\" Mix", "Earth, Wind & Fire"]
}

test "a cell that begins with a quote is refused, unless it's quoted as a whole" {
  expect sheet_of("a,b\n1,\"Weird Al\" Yankovic\n") fails Mistake { line: 2, .. }
  expect sheet_of("a,b\n1,\"\"\"Weird Al\"\" Yankovic\"\n").rows[0].texts()
    == ["1", "\"Weird Al\" Yankovic"]
}

test "a semicolon in a name isn't taken for the separator" {
  expect parse("artist\nA;B\nC;D\n", []).rows.map(row => row.texts()[0]) == ["A;B", "C;D"]
}

test "the separator is guessed if several give the headings that are needed, or none does" {
  expect sheet_of("a;b;c,a\n").headings == ["a", "b", "c,a"]
  expect sheet_of("a;b,c,a\n").headings == ["a;b", "c", "a"]
  expect separator_of("b;c;d,e\n", [needed("a")]) == ';'
  expect separator_of("b;c,d,e\n", [needed("a")]) == ','
}

test "a separator has to give every heading that's needed" {
  expect parse("a;b;c,a,x,y,z\n", [needed("a"), needed("b")]).headings == ["a", "b", "c,a,x,y,z"]
}

test "headings that have swallowed a row are refused, with any separator" {
  text = "a;b;\"c\n1;2;3\"\n".replace(";", each(",", ";", "\t", "|"))
  expect sheet_of(text) fails Mistake { line: 1, message: stray_quote_message }
}

test "empty rows are left out, but still count as lines" {
  expect sheet_of("a,b\n\n,\n1,2\n").rows == [Row { line: 4, cells: ["1", "2"] }]
}

test "a blank row may have any number of cells, but only above the headings" {
  expect sheet_of(",,,\n\"\"\na,b\n1,2\n").rows == [Row { line: 4, cells: ["1", "2"] }]
  expect sheet_of("a,b\n,,,\n1,2\n") fails Mistake { line: 2, .. }
  expect parse(",\n,,\n", []) == parse("", [])
}

test "tabs can have spaces and quoted cells after them, even under a blank row of two lines" {
  text = "{each("", "\"\n\"\n")}a\t \"b\tc\"\t d\n1\t \"2\t3\"\t 4\n"
  expect sheet_of(text).rows.map(row => row.texts()) == [["1", "2\t3", "4"]]
}

test "a blank row above the headings neither hides a merged row nor makes one up" {
  expect sheet_of(",,,,,\na,b\n1,\"2\n3,4\"\n") fails Mistake {
    line: 3,
    message: stray_quote_message,
  }

  expect sheet_of(",\na,b,c\n1,2,\"3\n3, 3\"\n").rows.size == 1
}

test "a damaged row is refused with its line" {
  expect sheet_of("a,b\n1,2\n{each("1", "1,2,3", "1,\"2")}\n") fails Mistake { line: 3, .. }
}

test "a column is found by its heading" {
  sheet = sheet_of("a,b\n")
  expect sheet.position_of(Column { heading: "b" }) == 1
  expect sheet.position_of(Column { heading: "c" }) is none
}

test "a file is refused if it lacks a column that's needed" {
  expect parse("a,b\n", [needed("a"), needed("c")]) fails Mistake { line: 1, .. }
  expect sheet_of("") fails Mistake { line: 1, .. }
}

// How a cell may be typed by someone who isn't thinking of CSV.
type Typed = plain | opening_quote | closing_quote | ditto
type Width = Int where 1 <= it <= 3
type Grid = List<[Typed; 3]> where 1 <= it.size <= 5

fn Typed.text(self, word: Str) -> Text {
  match self {
    :plain => word
    :opening_quote => "\"{word}"
    :closing_quote => "{word}\""
    :ditto => "\""
  }
}

test "whatever its stray quotes, a file is refused or has no two lines in one row" (
  grid: Grid,
  width: Width,
) {
  separator = each(",", "\t")
  var text = ""
  for line, cells in grid {
    typed = List.filled_by(width, column => cells[column].text("<{line}>{column}"))
    text.add("{typed.join(separator)}\n")
  }

  read = parse(text, []) catch Mistake(_) { return }
  for cells in [read.headings] + read.rows.map(row => row.texts()) {
    has_line = List.filled_by(grid.size, line => cells.any(cell => cell.contains("<{line}>")))
    expect has_line.count(has => has) <= 1
  }
}

test "a heading or a cell can have a line break, if just one of its row's lines could be a row" {
  read = sheet_of("a,b,\"c\nd\"\n1,\"2\n2\",3\n1,2,\"3, 3\n3, 3\"\n")
  expect read.headings == ["a", "b", "c\nd"]
  expect read.rows.map(row => row.texts()) == [["1", "2\n2", "3"], ["1", "2", "3, 3\n3, 3"]]
  expect sheet_of("a\n\"1\n\"\n").rows.map(row => row.texts()) == [["1"]]
}

test "a separator in a quoted heading, or headings that took in every row, hide no merged row" {
  expect sheet_of("a,\"b, c\"\n1,\"2\n3,4\"\n") fails Mistake { line: 2, .. }
  expect sheet_of("a,b,\"c\n1\",2,3\n") fails Mistake { line: 1, .. }
}

table LineEnd | text: Str {
  lf          | "\n"
  cr          | "\r"
  cr_lf       | "\r\n"
  cr_cr_lf    | "\r\r\n"
}

test "any mix of line ends gives the same rows, on the same lines" (
  above: LineEnd?,
  after_headings: LineEnd,
  ends: List<LineEnd>,
) {
  (headings, typed, cells) = each(("a", "1;2", ["1;2"][..]), ("a;b", "1,2,3;4", ["1,2,3", "4"][..]))
  text = "{each("", "\u{feff}")}{above?.text else ""}{headings}{after_headings.text}"
    + ends.map(end => "{typed}{end.text}").join("")
  first_line = if above is none { 2 } else { 3 }
  expect sheet_of(text).rows
    == List.filled_by(ends.size, at => Row { line: first_line + at, cells: cells.map(c => copy c) })
}

table BlankLine | text: Str {
  empty         | ""
  spaces        | "   "
  tab           | " \t"
  no_break      | "\u{a0}\u{3000}"
}

fn lines_of(blanks: [BlankLine]) -> Text { blanks.map(blank => "{blank.text}\n").join("") }

test "blank lines change only the line numbers, wherever they are, and stay if they're in a cell" (
  above: List<BlankLine>,
  between: List<BlankLine>,
  inside: List<BlankLine>,
  last: BlankLine,
) {
  mark = each(",", ";", "\t")
  cell = "\"Hi\"\n{lines_of(inside)}"
  text = "{lines_of(above)}a{mark}b{mark}c\n"
    + "1{mark}12\" Mix{mark}3\n{lines_of(between)}"
    + "4{mark}5{mark}\"{cell.replace("\"", "\"\"")}6\"\n{last.text}"

  read = sheet_of(text)
  expect read.headings == ["a", "b", "c"]
  expect read.rows.map(row => row.texts()) == [["1", "12\" Mix", "3"], ["4", "5", "{cell}6"]]
  expect read.rows.map(row => row.line) == [above.size + 2, above.size + between.size + 3]
}
