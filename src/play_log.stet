// The log of what was played, and when.
import time { Date, TimeOfDay }
import ./sheet { Column, Row, Sheet }

// `time` is as the log writes it, after any date that's joined to it. `start` is only for comparing
// with other entries of the same log, since it may have a made-up date or time zone.
pub data Entry { line: Size, time: Text, start: Moment, credit: Text, title: Text }

const time_column = Column { heading: "time", presence: :needed }
const credit_column = Column { heading: "credit", presence: :needed }
const date_column = Column { heading: "date" }
const title_column = Column { heading: "title" }
const columns: List<Column> = [time_column, credit_column, date_column, title_column]

// Times can only be compared if they're written in the same style.
table Style | description: Str {
  clock     | "no date"
  dated     | "a date but no UTC offset"
  zoned     | "a UTC offset"
}

// Whether the times have no dates of their own, and the `date` cells aren't all the same.
spec fn has_separate_dates(log: Sheet) -> Bool {
  (every row in log.rows {
    log.cell(row, "time") is some(cell) and date_of(cell) is none
  }) and any row in log.rows { log.cell(row, "date") != log.cell(log.rows[0], "date") }
}

spec fn is_time_of(written: Text, row: Row, log: Sheet) -> Bool {
  log.cell(row, "time") is some(cell)
    and if has_separate_dates(log) {
      log.cell(row, "date") is some(date)
        and Date.parse(date) is not none
        and written.bytes == date.bytes + [' '] + cell.bytes
    } else {
      written == cell
    }
}

spec fn is_entry_of(entry: Entry, row: Row, log: Sheet, day_starts: TimeOfDay) -> Bool {
  entry.line == row.line
    and is_time_of(entry.time, row, log)
    and log.cell(row, "credit") == entry.credit
    and entry.title == (log.cell(row, "title") else "")
    and parse_start(entry.time, day_starts) is some((_, start))
    and entry.start == start
}

// Returns the entries in the order of their rows. A time with no date that's earlier than
// `day_starts` is taken to be after midnight.
pub fn parse(text: Str, day_starts: TimeOfDay) -> List<Entry> {
  // Unless the whole log is refused, each row becomes one entry. None is skipped.
  claim if succeeds {
    sheet.parse(text, columns) returns read
      and result.size == read.rows.size
      and every i in 0..result.size { is_entry_of(result[i], read.rows[i], read, day_starts) }
  }

  log = sheet.parse(text, columns)
  time_at = log.position_of(time_column)
  credit_at = log.position_of(credit_column)
  title_at = log.position_of(title_column)
  date_at = position_of_separate_dates(log)

  var entries = List<Entry>(), earlier_style: Style? = none
  for at, row in log.rows {
    invariant entries.size == at
    invariant every i in 0..at { is_entry_of(entries[i], log.rows[i], log, day_starts) }

    prefix = date_prefix(row, date_at)
    row.refuse_swallowed_row(piece => is_a_time(piece, prefix, day_starts))

    written = prefix + row.text_at(time_at)
    (style, start) = parse_start(written, day_starts) else fail row.mistake(
      "the time \"{row.text_at(time_at)}\" must be like 14:05, 14:05:30 or 2027-01-07 14:05"
    )
    if earlier_style is some(earlier) and earlier != style {
      fail row.mistake(
        "this time has {style.description}, and those above have {earlier.description}"
      )
    }

    earlier_style = style
    entries.push(Entry {
      line: row.line,
      time: written,
      start,
      credit: row.text_at(credit_at),
      title: row.text_at(title_at),
    })
  }

  entries
}

// Returns none if the times have dates of their own, or if the `date` cells are all the same. They
// then only label the broadcast day, which may run past midnight.
fn position_of_separate_dates(log: Sheet) -> Size? {
  date_at = try log.position_of(date_column)
  time_at = log.position_of(time_column)
  has_own_dates = log.rows.any(row => date_of(row.text_at(time_at)) is not none)
  is_label = log.rows.all(row => row.text_at(date_at) == log.rows[0].text_at(date_at))
  if has_own_dates or is_label { none } else { date_at }
}

// Returns what goes before the row's time: its date and a space, or nothing.
fn date_prefix(row: Row, date_at: Size?) -> Text {
  if date_at is none { return "" }
  date = row.text_at(date_at)
  if Date.parse(date) is none {
    fail row.mistake("the date \"{date}\" must be a real date like 2027-01-07")
  }

  date + " "
}

// Returns the date that a time is written with, whatever its UTC offset.
pub fn date_of(written: Str) -> Date? { Date.parse(written.first_bytes("2027-01-07".size)) }

// Returns the first entry that's over 12 hours from the one above it, where both have the same date
// or neither has one. The log may have passed midnight there, or may just be sparse or out of
// order.
pub fn suspected_midnight(entries: [Entry]) -> Entry? {
  for at in 1..entries.size {
    above = entries[at - 1]
    entry = entries[at]
    is_far = entry.start - above.start > 12h or above.start - entry.start > 12h
    if is_far and date_of(entry.time) == date_of(above.time) { return entry }
  }

  none
}

// A time with a UTC offset and no date is only a time after `prefix`.
fn is_a_time(text: Str, prefix: Str, day_starts: TimeOfDay) -> Bool {
  parse_start(text, day_starts) is not none or parse_start("{prefix}{text}", day_starts) is not none
}

fn parse_start(text: Str, day_starts: TimeOfDay) -> (Style, Moment)? {
  if parse_clock(text) is some(clock) {
    is_next_day = clock.ms_since_midnight() < day_starts.ms_since_midnight()
    midnight = Moment.epoch() + if is_next_day { 24h } else { 0s }
    return (:clock, midnight + Duration.from_ms(clock.ms_since_midnight()))
  }

  if time.parse(text) is some(moment) { return (:zoned, moment) }
  (date, clock) = text.cut(if text.has('T') { 'T' } else { ' ' })
  (:dated, (try Date.parse(date)).at(try parse_clock(try clock)))
}

// Spreadsheets drop the zero from 08:05.
fn parse_clock(text: Str) -> TimeOfDay? {
  TimeOfDay.parse(if text.find(':') == 1 { "0{text}" } else { text })
}
