// Words an audit for the music director.
import io
import printf
import ./audit { Audit }
import ./catalog { Artist }
import ./play_log { Entry }
import ./separation { Play }
import ./unmatched { Unmatched }
import ./window

pub fn write(checked: Audit, shows_credits: Bool, add: fn([u8]) fails io.Error) {
  // Names and titles come from other people's files, and could hold terminal escapes.
  write_sections(checked, shows_credits, line => add("{printf.replace_control_chars(line)}\n"))
}

fn write_sections(checked: Audit, shows_credits: Bool, print: fn(Str) fails io.Error) {
  if shows_credits {
    write_credits(checked, print)
    print("")
  }

  write_breaches(checked, print)
  if not checked.unmatched.is_empty() {
    print("")
    write_unmatched(checked.unmatched, print)
  }
}

fn write_credits(checked: Audit, print: fn(Str) fails io.Error) {
  for play in checked.plays {
    print(describe(play.entry))
    for artist, via in play.artists {
      note = if via is some(group) { " (via {checked.roster[group].name})" } else { "" }
      print("  {checked.roster[artist].name}{note}")
    }

    if play.artists.is_empty() { print("  (no catalog name)") }
  }
}

fn write_breaches(checked: Audit, print: fn(Str) fails io.Error) {
  count = checked.breaches.size.with_noun("separation breach", "separation breaches")
  ignored = checked.ignored.size
  note = if ignored == 0 { "" } else { " ({ignored.with_noun("row", "rows")} ignored)" }
  print("{count} in {checked.plays.size.with_noun("play", "plays")}{note}")
  for breach in checked.breaches {
    first = checked.plays[breach.first]
    second = checked.plays[breach.second]
    gap = window.format_length(second.entry.start - first.entry.start)
    artists = worth_listing(breach.artists, first, second)
      .map(artist => describe_shared(artist, first, second, checked.roster))
    print("")
    print("{gap} apart: {artists.join(", ")}")
    print("  {describe(first.entry)}")
    print("  {describe(second.entry)}")
  }
}

// Leaves out each member whom both plays have via the same group, if that group is listed.
fn worth_listing(artists: [Size], first: Play, second: Play) -> List<Size> {
  // A play only has members via a group that it names, so a large group needn't all be searched.
  named = artists.filter(artist => first.artists[artist] is none)
  artists.filter(artist => {
    group = first.artists[artist] else return true
    second.artists[artist] != group or not named.has(group)
  })
}

fn describe_shared(artist: Size, first: Play, second: Play, roster: [Artist]) -> Text {
  var groups = List<Text>()
  for via in [first.artists[artist], second.artists[artist]] {
    if via is some(group) { groups.push_unique(roster[group].name) }
  }

  note = if groups.is_empty() { "" } else { ", via {groups.join(" and ")}" }
  "{roster[artist].name} (window {roster[artist].window}{note})"
}

fn write_unmatched(unmatched: [Unmatched], print: fn(Str) fails io.Error) {
  print("{unmatched.size.with_noun("fragment matches", "fragments match")} no catalog name")
  print("")
  for fragment in unmatched {
    label = if fragment.lines.size == 1 { "line" } else { "lines" }
    print("\"{fragment.text}\" ({label} {fragment.lines.map(line => "{line}").join(", ")})")
    for name in fragment.closest_names { print("  maybe {name}") }
  }
}

fn describe(entry: Entry) -> Text {
  title = if entry.title.is_empty() { "" } else { ", \"{entry.title}\"" }
  "{entry.time}  {entry.credit}{title} (line {entry.line})"
}
