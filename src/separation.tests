import ./window { Window }

const roster: List<Artist> = [
  Artist { name: "Ana", window: Window { length: 90m } },
  Artist { name: "Kol", window: Window { length: 30m } },
  Artist { name: "Jingle", window: Window { length: 0s } },
]

const ana: Size = 0
const kol: Size = 1
const jingle: Size = 2

fn entry_at(time: Duration) -> Entry {
  Entry { line: 0, time: "", start: Moment.epoch() + time, credit: "", title: "" }
}

// Each play is given by its time since midnight, and its artists.
fn breaches_in(schedule: [(Duration, List<Size>)]) -> List<Text> {
  plays = schedule.map(((time, artists)) => Play {
    entry: entry_at(time),
    artists: Map.of(artists, artist => (artist, none)),
  })

  find_breaches(plays.sorted_by(play => play.entry.start), roster).map(
    breach => "{breach.first}-{breach.second} {breach.artists.map(artist => roster[artist].name).join("+")}"
  )
}

test "a gap of exactly the window is allowed, and anything less isn't" {
  expect breaches_in([(0s, [ana]), (90m, [ana])]).is_empty()
  expect breaches_in([(0s, [ana]), (90m - 1ms, [ana])]) == ["0-1 Ana"]
}

test "every pair is reported, and not just neighbors" {
  expect breaches_in([(0s, [ana]), (10m, [ana]), (20m, [kol]), (30m, [ana])])
    == ["0-1 Ana", "0-3 Ana", "1-3 Ana"]
}

test "each shared artist is judged by their own window" {
  expect breaches_in([(0s, [kol, ana]), (20m, [ana, kol])]) == ["0-1 Kol+Ana"]
  expect breaches_in([(0s, [kol, ana]), (40m, [ana, kol])]) == ["0-1 Ana"]
  expect breaches_in([(0s, [kol, ana]), (40m, [kol])]).is_empty()
}

test "plays that start together are a breach, unless the window is zero" {
  expect breaches_in([(1h, [ana]), (1h, [ana])]) == ["0-1 Ana"]
  expect breaches_in([(1h, [jingle]), (1h, [jingle])]).is_empty()
}

test "plays with no artists breach nothing, and hide nothing" {
  expect breaches_in([]).is_empty()
  expect breaches_in([(0s, []), (1m, [ana]), (2m, []), (3m, [ana])]) == ["1-3 Ana"]
}
