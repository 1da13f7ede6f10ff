// The command: reads the two files, prints the report and chooses the exit code.
import cli
import io
import system
import time { TimeOfDay }
import ./audit
import ./catalog
import ./play_log
import ./report
import ./sheet
import ./window { Window }
import ./words

type IgnoredText = Text where words.has_letter_or_digit(it), "must have a letter or a digit"

// Finds the catalog's artists in each credit of a play log, and reports the plays that are too
// close together. Exits with 1 if there are any.
data Options {
  // a CSV file with the columns artist, window and, optionally, aliases and members
  catalog: cli.File,
  log: cli.File,  // a CSV file with the columns time, credit and, optionally, title
  window: Window = Window { length: 90m },  // the window of artists that have none in the catalog
  // earlier times with no date are after midnight
  day_starts: TimeOfDay = TimeOfDay { hour: 0, minute: 0, second: 0, ms: 0 },
  credits: Bool,              // first list every play, with the artists found in its credit
  ignore: List<IgnoredText>,  // leave out the rows whose credit holds these words and no artist
}

Options is cli.Cli {
  catalog as "CATALOG",
  log as "LOG",
  window as "--window MINUTES",
  day_starts as "--day-starts HH:MM",
  ignore as "--ignore TEXT"
}

// Each case holds the message for the user.
type Failure = bad_input(Text) | write_failed(Text)

fn load<T: Owned>(file: cli.File, parse: fn(Str) -> T fails sheet.Mistake) -> T {
  text = io.read_text(file.path()) catch e { fail Failure.bad_input("{e.unquoted()}") }
  parse(text) catch e {
    fail Failure.bad_input("{file.text()}: line {e.line}: {e.message}")
  }
}

// Returns whether the log has any breach.
fn run(options: Options) -> Bool {
  // The audit is of all that was read, and the report is of that audit.
  claim before audit.run(checked_against, checked_entries, texts) {
    (last catalog.parse returned parsed and identical(parsed, checked_against))
      and last play_log.parse returned logged
      and logged == checked_entries
      and texts == options.ignore
  }

  claim before report.write(reported, _, _) {
    last audit.run returned audited and identical(audited, reported)
  }

  station = load(options.catalog, text => catalog.parse(text, options.window))
  entries = load(options.log, text => play_log.parse(text, options.day_starts))
  if play_log.suspected_midnight(entries) is some(entry) {
    has_date = play_log.date_of(entry.time) is not none
    advice = if has_date { "check the dates" } else { "set or check --day-starts" }
    print_message(
      "{options.log.text()}: line {entry.line}: warning: "
        + "{entry.time} is read as over 12 hours from the row above. "
        + "If the log runs past midnight, {advice}"
    )
  }

  checked = audit.run(station, entries, options.ignore) catch too_many {
    fail Failure.bad_input(match too_many {
      :names => "{options.catalog.text()}: there are too many names to search for"
      :texts => "--ignore: there are too many texts to search for"
    })
  }

  io.with_stdout(add => report.write(checked, options.credits, add)) catch e {
    fail Failure.write_failed("the report is incomplete: {e.text()}")
  }

  not checked.breaches.is_empty()
}

fn print_message(message: Str) { Log.line("credit-splitter: {system.unquoted_line(message)}") }

fn main() -> u8 {
  // The codes 0 and 1 are verdicts, and are only given after the whole report has been written.
  claim if cli.report never called and result <= 1 {
    (io.with_stdout returned _)
      and (report.write returned _)
      and last audit.run returned audited
      and (result == 0) == audited.breaches.is_empty()
  }

  claim if io.with_stdout failed _ { result == 3 }

  options = cli.read<Options>("credit-splitter") catch e { return cli.report(e) }
  has_breaches = run(options) catch failure {
    :bad_input(message) | :write_failed(message) = failure
    print_message(message)
    return if failure is :bad_input(_) { 2 } else { 3 }
  }

  if has_breaches { 1 } else { 0 }
}
