// Words an audit for the music director.
import io
import printf
import ./audit { Audit, Unmatched }
import ./play_log { Entry }
import ./window

pub fn write(checked: Audit, shows_credits: Bool, add: fn([u8]) fails io.Error) {
  // Names and titles come from other people's files, and could hold terminal escapes.
  write_sections(checked, shows_credits, line => add("{printf.replace_control_chars(line)}\n"))
}

fn write_sections(checked: Audit, shows_credits: Bool, print: fn(Str) fails io.Error) {
  if shows_credits {
    write_credits(checked, print)
    print("")
  }

  write_breaches(checked, print)
  if not checked.unmatched.is_empty() {
    print("")
    write_unmatched(checked.unmatched, print)
  }
}

fn write_credits(checked: Audit, print: fn(Str) fails io.Error) {
  for play in checked.plays {
    print(describe(play.entry))
    for artist, via in play.artists {
      note = if via is some(group) { " (via {checked.roster[group].name})" } else { "" }
      print("  {checked.roster[artist].name}{note}")
    }

    if play.artists.is_empty() { print("  (no catalog name)") }
  }
}

fn write_breaches(checked: Audit, print: fn(Str) fails io.Error) {
  count = checked.breaches.size.with_noun("separation breach", "separation breaches")
  print("{count} in {checked.plays.size.with_noun("play", "plays")}")
  for breach in checked.breaches {
    first = checked.plays[breach.first].entry
    second = checked.plays[breach.second].entry
    artists = breach.artists.map(
      artist => "{checked.roster[artist].name} (window {checked.roster[artist].window})"
    )
    print("")
    print("{window.format_length(second.start - first.start)} apart: {artists.join(", ")}")
    print("  {describe(first)}")
    print("  {describe(second)}")
  }
}

fn write_unmatched(unmatched: [Unmatched], print: fn(Str) fails io.Error) {
  print("{unmatched.size.with_noun("fragment matches", "fragments match")} no catalog name")
  print("")
  for fragment in unmatched {
    label = if fragment.lines.size == 1 { "line" } else { "lines" }
    print("\"{fragment.text}\" ({label} {fragment.lines.map(line => "{line}").join(", ")})")
    for name in fragment.closest_names { print("  maybe {name}") }
  }
}

fn describe(entry: Entry) -> Text {
  title = if entry.title.is_empty() { "" } else { ", \"{entry.title}\"" }
  "{entry.time}  {entry.credit}{title} (line {entry.line})"
}
