import time

// How far apart two plays of one artist have to start. A window of zero never causes a breach.
pub data Window { length: Duration } where length >= 0s

pub const hint = "must be a number of minutes, such as 90, or a length such as 1h30m"

pub Window is Shown {
  fn text(self) -> Text { format_length(@length) }
}

pub Window is FromText {
  misfit = hint

  fn read(text: Str) -> Window? {
    is_minutes = text.bytes.all(byte => byte.is_digit())
    length = try time.parse_duration(if is_minutes { "{text}m" } else { text })
    if length < 0s { none } else { Window { length } }
  }
}

// Writes a length without the units that are zero, as in 1h30m.
pub fn format_length(length: Duration) -> Text {
  require length >= 0s

  hours = length / 1h
  minutes = length / 1m % 60
  rest = length - length.round_down(1m)
  var text = ""
  if hours > 0 { text.add("{hours}h") }
  if minutes > 0 { text.add("{minutes}m") }
  if rest > 0s or text.is_empty() { text.add("{rest}") }
  text
}
