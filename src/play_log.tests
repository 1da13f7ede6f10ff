import ./exports { Export }
import ./sheet { Mistake }

const midnight = TimeOfDay.from_ms_since_midnight(0)

fn log_of(times: [Str], day_starts: Str = "00:00") -> List<Entry> {
  clock = TimeOfDay.parse(day_starts) else panic("the test gives a time")
  parse("time,credit\n" + times.map(start => "{start},Ana\n").join(""), clock)
}

fn gap(first: Str, second: Str, day_starts: Str = "00:00") -> Duration {
  entries = log_of([first, second], day_starts)
  entries[1].start - entries[0].start
}

test "an entry has its line, time, credit and title, and other columns are ignored" {
  expect parse("Title,cart,Credit,Time\nHola,7,Ana Ruiz,8:05\n", midnight) == [
    Entry {
      line: 2,
      time: "8:05",
      start: Moment.epoch() + 485m,
      credit: "Ana Ruiz",
      title: "Hola",
    },
  ]
  expect parse("time,credit,member,alias\n8:05,Ana,a,b\n", midnight).size == 1
  expect parse("time,artist\n", midnight) fails Mistake { line: 1, .. }
}

test "however a log is exported, it's refused if it repeats a heading that it uses" (
  export: Export,
) {
  name = each("time", "credit", "date", "title")
  headings: List<Text> = ["Time", "credit", "date", "title", name.upper_ascii()]
  log = export.write([headings, ["8:00", "Ana", "", "", ""]])
  expect parse(log, midnight) fails Mistake {
    line: export.heading_line(),
    message: "more than one column is named \"{name}\"",
  }
}

test "times can have seconds, a date, or a UTC offset" {
  expect gap("8:00", "09:29:59") == 90m - 1s
  expect gap("2026-12-31 23:50", "2027-01-01T00:10:00") == 20m
  expect gap("0001-01-01 0:00", "9999-01-01 0:00") > 24h * 365 * 9998

  // The clocks go back between these two.
  expect gap("2026-11-01T01:50:00-04:00", "2026-11-01 01:10:00-05:00") == 20m
}

test "a time before the start of the day is after midnight" {
  expect gap("23:50", "00:10", day_starts: "06:00") == 20m
  expect gap("06:00", "05:59", day_starts: "06:00") == 24h - 1m
  expect gap("00:10", "23:50") == 24h - 20m
}

type SecondOfDay = Int where 0 <= it < 86_400

fn written_clock(seconds: SecondOfDay) -> Text {
  "{seconds / 3600}:{(seconds / 60 % 60).zero_pad(2)}:{(seconds % 60).zero_pad(2)}"
}

test "any two times are as far apart as their distances from the start of the day" (
  first: SecondOfDay,
  second: SecondOfDay,
  day_starts: SecondOfDay,
) {
  seconds = (second - day_starts).floor_mod(86_400) - (first - day_starts).floor_mod(86_400)
  starts = written_clock(day_starts).pad_start(8, '0')
  expect gap(written_clock(first), written_clock(second), starts) == 1s * seconds
}

test "a time that can't be read is refused" {
  bad = each("", "24:00", "8:60", "8", "8:00 PM", "2027-02-30 08:00", "2027-01-07")
  expect log_of([bad]) fails Mistake { line: 2, .. }
}

test "a row that a stray quote has pulled into a cell is refused" {
  log = each(
    "time,credit,title\n8:00,Ana,\"Heroes\n8:10,Ana,Mix 12\"\n",
    "time,credit,title\r8:00,Ana,\"Heroes\r8:10,Ana,Mix 12\"\r",
    "title,time,credit\n\"Heroes,8:00,Ana\nMix 12\",8:10,Ana\n",
    "time;credit;note\r\n2027-01-07 8:00;Ana;\"\r\n2027-01-07 8:10 ;Ana;\"\r\n",
    "credit\ttime\n\"Ana\t8:00\nAna\"\t8:10\n",
    "time,credit,title\n8:00,Ana,\"Heroes\n8:10,Mix 12\"\n",
    "time|credit\n8:00|\"Ana\n8:10|Ana\"\n",
    "date,time,credit\n2027-01-07,08:00:00Z,\"Ana\n08:10:00Z,Ana\"\n2027-01-08,08:00:00Z,Kol\n",
  )
  expect parse(log, midnight) fails Mistake {
    line: 2,
    message: "a quoted cell seems to run into the next row, so check this row for a stray quote",
  }
}

test "a row is refused if it's been pulled into a heading, or has a time that can't be read" {
  in_heading = "time,credit,\"note\n8:00,Ana,Mix 12\"\n8:10,Ana,\n"
  expect parse(in_heading, midnight) fails Mistake { line: 1, .. }
  bad_time = "time,credit,title\n8:00,Ana,\"Heroes\n8.10,Ana,Mix 12\"\n"
  expect parse(bad_time, midnight) fails Mistake { line: 2, .. }
}

test "a cell can have a line break, or a time" {
  title = each("Live\nat 8:10", "8:10", "Intro, 8:10")
  entries = parse("time,credit,title\n8:00,Ana,\"{title}\"\n", midnight)
  expect entries.map(entry => entry.title) == [title]
}

test "a time in another column doesn't count against a cell with a line break" {
  log = "time,credit,length,note\n8:00,Ana,3:45,\"a\nb\"\n"
  expect parse(log, midnight).size == 1
}

test "times in different styles are refused" {
  expect log_of(["2027-01-07 08:00", each("09:00", "2027-01-07T09:00:00Z")]) fails Mistake {
    line: 3,
    ..,
  }
}

// Each row is a date cell and a time cell.
fn dated_log_of(rows: [Str]) -> List<Entry> {
  text = "date,time,credit\n" + rows.map(row => "{row},Ana\n").join("")
  parse(text, midnight)
}

test "of dates that differ, the first that isn't real is refused" {
  bad = each("", "01/08/2027", "2027-1-8", "2027-02-30", "2027-01-08 00:00", "Friday")
  expect dated_log_of(["{bad},8:00", "2027-01-07,8:00"]) fails Mistake { line: 2, .. }
  expect dated_log_of(["2027-01-07,8:00", "{bad},8:00", "x,8:00"]) fails Mistake { line: 3, .. }
}

test "an empty row doesn't make the dates differ" {
  expect dated_log_of([]).is_empty()
  log = "date,time,credit\nThursday,8:00,Ana\n,,\n Thursday ,9:00,Ana\n"
  expect parse(log, midnight).map(entry => entry.time) == ["8:00", "9:00"]
}

test "a date column isn't read if the times have dates of their own" {
  own = each("2027-01-07 8:00", "2027-01-07T08:00:00-05:00")
  expect dated_log_of(["Thursday,{own}", ",{own}"]).map(entry => entry.time) == [own, own]
}

test "a date column doesn't excuse a bad time, or times in different styles" {
  second = each("", "noon", "2027-01-08 8:00", "08:00:00Z")
  expect dated_log_of(["2027-01-07,8:00", "2027-01-08,{second}"]) fails Mistake { line: 3, .. }
}

test "a long step back in a log with no dates looks like midnight" {
  expect suspected_midnight(log_of(["22:00", "23:50", "00:10"]))?.line == 4
  expect suspected_midnight(log_of(["23:50", "00:10"], day_starts: "06:00")) is none
  expect suspected_midnight(log_of(["09:00", "08:00"])) is none
  expect suspected_midnight(log_of([])) is none
}

test "a long step looks like midnight within one date, as it's written, and not between two" {
  expect suspected_midnight(log_of(["2027-01-07 23:50", "2027-01-07 00:10"]))?.line == 3
  expect suspected_midnight(log_of(["2027-01-07 08:00", "2027-01-08 08:10"])) is none
  expect suspected_midnight(dated_log_of(["2027-01-08,23:50", "2027-01-07,0:10"])) is none

  // In UTC, these are on the same date.
  expect suspected_midnight(log_of(["2027-01-07T20:00:00-05:00", "2027-01-08T10:00:00-05:00"]))
    is none
}

test "a step of just over 12 hours looks like midnight, either way, and one of 12 doesn't" {
  expect suspected_midnight(log_of(["08:00", "20:00:01"]))?.line == 3
  expect suspected_midnight(log_of(["08:00", "20:00"])) is none
  expect suspected_midnight(log_of(["20:00:01", "08:00"]))?.line == 3
  expect suspected_midnight(log_of(["20:00", "08:00"])) is none
}

test "only the first long step is named, and it's measured from the row just above" {
  expect suspected_midnight(log_of(["23:00", "01:00", "23:00", "01:00"]))?.line == 3
  expect suspected_midnight(log_of(["23:00", "12:00", "01:00"])) is none
  expect suspected_midnight(log_of(["01:00", "23:00", "01:00"]))?.line == 3
}

type UnderSixHours = Int where 1 <= it < 6 * 3600

test "two plays around a midnight that the log doesn't show are read right, or get a warning" (
  before: UnderSixHours,
  after: UnderSixHours,
  day_starts: SecondOfDay,
  is_newest_first: Bool,
) {
  (date, offset) = each(("", ""), ("2027-01-07 ", ""), ("2027-01-07T", "-05:00"))
  var times = [86_400 - before, after].map(
    second => "{date}{written_clock(second).pad_start(8, '0')}{offset}"
  )
  if is_newest_first { times.reverse() }

  entries = log_of([times[0], times[1]], written_clock(day_starts).pad_start(8, '0'))
  read_gap = max(entries[0].start - entries[1].start, entries[1].start - entries[0].start)
  expect (suspected_midnight(entries) is none) == (read_gap == 1s * (before + after))
}

// Each log has the fault that it's refused for, and one that would be named next.
test "a log with several faults is refused for them in a fixed order" {
  (log, line, start) = each(
    ("time,time,\"a\"b\n", 1, "there's text after"),
    ("title,title,time,time\n8:00\n", 1, "more than one column is named \"time\""),
    ("time,credit\n8:00,Ana,x,\"a\"b\n", 2, "this row needs one cell"),
    ("time,credit\n8:00\n8:10,\"Ana\n", 2, "this row needs one cell"),
    ("time,credit\n8:00,\"Ana\n8:10,Ana\"\n8:20\n", 4, "this row needs one cell"),
    ("time,artist\n8:00,\"Ana\n8:10,Ana\"\n", 2, "a quoted cell"),
    ("clock,artist\n", 1, "the first row needs a column named \"time\""),
    ("time,artist\nnoon,Ana\n", 1, "the first row needs a column named \"credit\""),
    ("time,credit\nnoon,Ana\n8:00,\"Ana\n8:10,Ana\"\n", 3, "a quoted cell"),
    ("date,time,credit\nx,8:00,\"Ana\n8:10\"\ny,8:20,Ana\n", 2, "the date"),
    ("time,credit\nnoon,\"Ana\n8:10\"\n", 2, "a quoted cell"),
    ("time,credit\nnoon,Ana\n8:00,\"Ana\n8:10\"\n", 2, "the time"),
  )
  _ = parse(log, midnight) catch mistake {
    expect (mistake.line, mistake.message.first_bytes(start.size)) == (line, start)
    return
  }

  panic("the log was read")
}
