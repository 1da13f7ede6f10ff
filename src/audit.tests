import time { TimeOfDay }
import ./play_log
import ./sheet { Mistake }
import ./window { Window }

fn audit_of(catalog_text: Str, log_text: Str) -> Audit {
  station = catalog.parse(catalog_text, Window { length: 90m })
  run(station, play_log.parse(log_text, TimeOfDay.from_ms_since_midnight(0)))
}

const catalog_csv = "artist,window\nRuiz,30\nAna Ruiz,\nThe Ruiz Brothers,2h\nDJ Kol,0\n"

// `minutes` is the window that `catalog_csv` gives. Ruizito isn't in the catalog.
table Act  | listed: Str         | credited: Str       | minutes: Int {
  ruiz     | "Ruiz"              | "RUÍZ"              | 30
  ana      | "Ana Ruiz"          | "ana  ruiz"         | 90
  brothers | "The Ruiz Brothers" | "The Ruiz Brothers" | 120
  kol      | "DJ Kol"            | "(DJ Kol)"          | 0
  stranger | ""                  | "Ruizito"           | 0
}

// Plays start on the half hour, so that many gaps are exactly a window.
type Slot = Int where 0 <= it <= 6
data Spin { slot: Slot, acts: List<Act> }

fn log_csv(spins: [Spin]) -> Text {
  var text = "time,credit\n"
  for spin in spins {
    credit = spin.acts.map(act => act.credited).join(" feat. ")
    text.add("{spin.slot / 2}:{(spin.slot % 2 * 30).zero_pad(2)},{credit}\n")
  }

  text
}

test "from the files to the breaches, a log in any order agrees with trying every pair" (
  spins: List<Spin>,
) {
  var expected = List<(Int, Int, Text)>()
  for i, a in spins {
    for j in i + 1..spins.size {
      for act in Act.all {
        is_shared = a.acts.has(act) and spins[j].acts.has(act)
        if is_shared and (a.slot - spins[j].slot).abs() * 30 < act.minutes {
          expected.push((i + 2, j + 2, act.listed))
        }
      }
    }
  }

  checked = audit_of(catalog_csv, log_csv(spins))
  var reported = List<(Int, Int, Text)>()
  for breach in checked.breaches {
    a = checked.plays[breach.first].entry.line
    b = checked.plays[breach.second].entry.line
    for artist in breach.artists { reported.push((min(a, b), max(a, b), artist.name)) }
  }

  expect reported.sorted() == expected.sorted()
}

test "a damaged file is checked or refused, and never panics" (
  position: u16,
  new: Char,
  is_catalog: Bool,
) {
  log = "time,credit,title\n"
    + "2027-01-07 8:00,\"Ana Ruiz, Zoë x D'Kol\",Hola\n"
    + "2027-01-07T08:10:05,Ruiz,\n"
  var chars = if is_catalog { catalog_csv.char_list() } else { log.char_list() }
  chars[Int(position) % chars.size] = new
  damaged = chars.map(c => "{c}").join("")
  _ = (if is_catalog {
    audit_of(damaged, log)
  } else {
    audit_of(catalog_csv, damaged)
  }) catch Mistake(_) {
    return
  }
}
