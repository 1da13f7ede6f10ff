// The log of what was played, and when.
import time { TimeOfDay }
import ./sheet { Row, Sheet }

// `time` is as the log writes it. `start` is only for comparing with other entries of the same log,
// since it may have a made-up date or time zone.
pub data Entry { line: Size, time: Text, start: Moment, credit: Text, title: Text }

// Times can only be compared if they're written in the same style.
table Style | description: Str {
  clock     | "no date"
  dated     | "a date but no UTC offset"
  zoned     | "a UTC offset"
}

spec fn is_entry_of(entry: Entry, row: Row, log: Sheet, day_starts: TimeOfDay) -> Bool {
  entry.line == row.line
    and log.cell(row, "time") == entry.time
    and log.cell(row, "credit") == entry.credit
    and entry.title == (log.cell(row, "title") else "")
    and parse_start(entry.time, day_starts) is some((_, start))
    and entry.start == start
}

// Returns the entries in the order of their rows. A time with no date that's earlier than
// `day_starts` is taken to be after midnight.
pub fn parse(text: Str, day_starts: TimeOfDay) -> List<Entry> {
  // Unless the whole log is refused, each row becomes one entry. None is skipped.
  claim if succeeds {
    sheet.parse(text) returns read
      and result.size == read.rows.size
      and every i in 0..result.size { is_entry_of(result[i], read.rows[i], read, day_starts) }
  }

  log = sheet.parse(text)
  time_column = log.column("time")
  credit_column = log.column("credit")
  title_column = log.columns.find_where(column => column == "title")

  var entries = List<Entry>(), earlier_style: Style? = none
  for at, row in log.rows {
    invariant entries.size == at

    if row.multiline_cells.any(cell => holds_another_row(cell, day_starts)) {
      fail row.mistake(sheet.stray_quote_message)
    }

    written = row.cells[time_column]
    (style, start) = parse_start(written, day_starts) else fail row.mistake(
      "the time \"{written}\" must be like 14:05, 14:05:30 or 2027-01-07 14:05"
    )
    if earlier_style is some(earlier) and earlier != style {
      fail row.mistake(
        "this time has {style.description}, and those above have {earlier.description}"
      )
    }

    earlier_style = style
    title = if title_column is some(column) { row.cells[column] } else { "" }
    entries.push(Entry {
      line: row.line,
      time: written,
      start,
      credit: row.cells[credit_column],
      title,
    })
  }

  entries
}

// Returns the first entry with no date whose time is more than 12 hours before the one above it.
// The log has probably passed midnight there, though it may just be out of order.
pub fn suspected_midnight(entries: [Entry]) -> Entry? {
  for at in 1..entries.size {
    entry = entries[at]
    has_no_date = parse_clock(entry.time) is not none
    if has_no_date and entries[at - 1].start - entry.start > 12h { return entry }
  }

  none
}

const cell_ends = ascii_set(",;\t|\n")

// The sheet only notices a row that stray quotes have swallowed if it has all its cells. A shorter
// one still leaves its time in the cell.
fn holds_another_row(cell: Str, day_starts: TimeOfDay) -> Bool {
  cell.split_in(cell_ends).any(piece => parse_start(piece.trim(), day_starts) is not none)
}

fn parse_start(text: Str, day_starts: TimeOfDay) -> (Style, Moment)? {
  if parse_clock(text) is some(clock) {
    is_next_day = clock.ms_since_midnight() < day_starts.ms_since_midnight()
    midnight = Moment.epoch() + if is_next_day { 24h } else { 0s }
    return (:clock, midnight + Duration.from_ms(clock.ms_since_midnight()))
  }

  if time.parse(text) is some(moment) { return (:zoned, moment) }
  (date, clock) = text.cut(if text.has('T') { 'T' } else { ' ' })
  (:dated, (try time.Date.parse(date)).at(try parse_clock(try clock)))
}

// Spreadsheets drop the zero from 08:05.
fn parse_clock(text: Str) -> TimeOfDay? {
  TimeOfDay.parse(if text.find(':') == 1 { "0{text}" } else { text })
}
