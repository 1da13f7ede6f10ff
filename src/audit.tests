import time { TimeOfDay }
import ./play_log
import ./sheet { Mistake }
import ./slots { Slot, slot_minutes, time_of }
import ./window { Window }

fn audit_of(
  catalog_text: Str,
  log_text: Str,
  day_starts: Duration = 0s,
  ignore: [Text] = [],
) -> Audit {
  station = catalog.parse(catalog_text, Window { length: 90m })
  run(station, play_log.parse(log_text, TimeOfDay.from_ms_since_midnight(day_starts.ms())), ignore)
}

const catalog_csv = "artist,window\nRuiz,30\nAna Ruiz,\nThe Ruiz Brothers,2h\nDJ Kol,0\n"

// How `catalog_csv` lists an artist, how a credit writes them, and their window. Ruizito isn't in
// the catalog.
table Billing | listed: Str         | credited: Str       | minutes: Int {
  ruiz        | "Ruiz"              | "RUÍZ"              | 30
  ana         | "Ana Ruiz"          | "ana  ruiz"         | 90
  brothers    | "The Ruiz Brothers" | "The Ruiz Brothers" | 120
  kol         | "DJ Kol"            | "(DJ Kol)"          | 0
  stranger    | ""                  | "Ruizito"           | 0
}

data LogRow { slot: Slot, billings: List<Billing> }

fn log_csv(rows: [LogRow]) -> Text {
  var text = "time,credit\n"
  for row in rows {
    credit = row.billings.map(billing => billing.credited).join(" feat. ")
    text.add("{time_of(row.slot)},{credit}\n")
  }

  text
}

test "from the files to the breaches, a log in any order agrees with trying every pair" (
  rows: List<LogRow>,
) {
  var expected = List<(Int, Int, Text)>()
  for i, a in rows {
    for j in i + 1..rows.size {
      for billing in Billing.all {
        is_shared = a.billings.has(billing) and rows[j].billings.has(billing)
        if is_shared and (a.slot - rows[j].slot).abs() * slot_minutes < billing.minutes {
          expected.push((i + 2, j + 2, billing.listed))
        }
      }
    }
  }

  checked = audit_of(catalog_csv, log_csv(rows))
  var reported = List<(Int, Int, Text)>()
  for breach in checked.breaches {
    a = checked.plays[breach.first].entry.line
    b = checked.plays[breach.second].entry.line
    for artist in breach.artists {
      reported.push((min(a, b), max(a, b), checked.roster[artist].name))
    }
  }

  expect reported.sorted() == expected.sorted()
}

// Ana airs within two hours of the midnight that ends one of these days.
const days: List<Text> = ["2027-12-30", "2027-12-31", "2028-01-01", "2028-01-02"]
type Night = Int where 0 <= it <= 2
type HalfHours = Int where -4 <= it <= 4
data Airing { night: Night, past_midnight: HalfHours }

fn Airing.minute(self) -> Int { (@night + 1) * 1440 + @past_midnight * 30 }

// Where a log writes its dates. The column may also be there, and be wrong, when it's not needed.
type DatePlace = date_column | date_column_and_offsets | own_dates | own_dates_and_wrong_column

fn Airing.row(self, place: DatePlace) -> Text {
  date = days[@minute() / 1440]
  clock = "{(@minute() / 60 % 24).zero_pad(2)}:{(@minute() % 60).zero_pad(2)}"
  match place {
    :date_column => "{date},{clock},Ana Ruiz\n"
    :date_column_and_offsets => "{date},{clock}:00-05:00,Ana Ruiz\n"
    :own_dates => ",{date} {clock},Ana Ruiz\n"
    :own_dates_and_wrong_column => "{days[@night]},{date}T{clock},Ana Ruiz\n"
  }
}

test "wherever a log of several days has its dates, its breaches go by the real gaps" (
  drawn: List<Airing>,
  place: DatePlace,
) {
  airings = drawn + [Airing { night: 0, past_midnight: -4 }, Airing { night: 2, past_midnight: 4 }]
  var expected = List<(Int, Int)>()
  for i, a in airings {
    for j in i + 1..airings.size {
      if (a.minute() - airings[j].minute()).abs() < 90 { expected.push((i + 2, j + 2)) }
    }
  }

  log = "date,time,credit\n" + airings.map(airing => airing.row(place)).join("")
  checked = audit_of(catalog_csv, log, day_starts: each(0h, 1h))
  var reported = List<(Int, Int)>()
  for breach in checked.breaches {
    a = checked.plays[breach.first].entry.line
    b = checked.plays[breach.second].entry.line
    reported.push((min(a, b), max(a, b)))
  }

  expect reported.sorted() == expected
}

const visible_bits: List<Text> = [
  "Ruiz",
  "Zoe",
  "feat",
  "x",
  "w",
  ",",
  "&",
  "+",
  "/",
  "(",
  "]",
  ".",
  "…",
  "-",
  "—",
  ":",
  "\"",
  "'",
  "¨",
  "\u{301}",
]

const unseen_bits: List<Text> = [" ", "\t", "\u{a0}", "\u{ad}", "\u{200b}", "\u{200d}", "\u{1b}"]
type Bits = List<u8> where it.size <= 4

test "a credit gives an artist or a listed fragment just if it has anything visible" (
  credits: List<Bits>,
) {
  bits = visible_bits + unseen_bits
  drawn = credits.map(picks => picks.map(pick => bits[Int(pick) % bits.size]))
  rows = drawn.map(parts => "8:00,\"{parts.join("").replace("\"", "\"\"")}\"\n")
  checked = audit_of(catalog_csv, "time,credit\n" + rows.join(""))

  expect checked.plays.size == drawn.size
  for play in checked.plays {
    parts = drawn[play.entry.line - 2]
    is_listed = checked.unmatched.any(fragment => fragment.lines.has(play.entry.line))
    is_visible = parts.any(part => visible_bits.has(part))
    expect (parts, is_listed or not play.artists.is_empty()) == (parts, is_visible)
  }
}

fn suggested_for(credit: Str) -> List<Text> {
  listing = "artist\nJay-Z\nGuns N' Roses\nP!nk\n!!!\nTM Network\nBlink-182\nКино\nBand ٣\n"
  [fragment] = audit_of(listing, "time,credit\n8:00,{credit}\n").unmatched
    else panic("the credit has one fragment")
  fragment.closest_names
}

test "a fragment with no letter or digit gets no suggestions" {
  expect suggested_for(each("-", "”", "ʼ", "!!", "Jay-Z & !", "¨", "\u{301}", "™")).is_empty()
}

test "a letter or a digit of any script is enough for suggestions" {
  expect suggested_for("-Z") == ["Jay-Z"]
  expect suggested_for("182") == ["Blink-182"]
  expect suggested_for("Кина") == ["Кино"]
  expect suggested_for("٣") == ["Band ٣"]
}

fn gets_ignored(credit: Str, texts: [Text], listing: Str = catalog_csv) -> Bool {
  audit_of(listing, "time,credit\n8:00,{credit}\n", ignore: texts).plays.is_empty()
}

test "a text has the words and punctuation that a name would" {
  expect gets_ignored(each("News-Talk", "(news)", "'News'", "ＮＥＷＳ"), ["News"])
  expect not gets_ignored(each("News's", "D'News", "News7", ""), ["News"])
  expect not gets_ignored(each("Station-ID", "StationID", "Station 5 ID"), ["Station ID"])
  expect gets_ignored("Rock’n’Talk  Hour", ["Rock 'n' Talk hour"])
}

test "a text may be given twice, or lie inside another" {
  expect gets_ignored(each("News", "News at 7"), ["News at 7", "NEWS", "News"])
}

// Unicode counts the Arabic tatweel as a letter, but it's dropped like an accent.
test "a text that leaves nothing to compare fits no row" {
  expect not gets_ignored(each("", "Ana Ruiz", "Zoe", "\u{640}"), ["\u{640}"])
}

test "a row that holds a text is only ignored if it names no artist, even one who's exempt" {
  listing = "artist,window\nAna Ruiz,0\nHuey Lewis and the News,90\n"
  expect not gets_ignored(each("News with Ana Ruiz", "Huey Lewis and the News"), ["News"], listing)
  expect gets_ignored(each("News with Ana", "Huey Lewis & the News"), ["News"], listing)
}

// Some of these words make names, aliases and groups, alone or side by side, and some make nothing.
const talk_words: List<Text> = ["Good", "News", "Promo", "Ana", "Anita", "Duo", "&", "at"]
const talk_catalog = "artist,aliases,members\nGood News,,\nAna,Anita,\nDuo,,Ana; Good News\n"
type Hour = Int where 0 <= it <= 6
type TalkWord = Int where 0 <= it <= 7
type Phrase = List<TalkWord> where 1 <= it.size <= 3

fn phrase_text(phrase: [TalkWord]) -> Text { phrase.map(word => talk_words[word]).join(" ") }

fn breach_lines(checked: Audit) -> List<(Size, Size, List<Size>)> {
  checked.breaches.map(breach => {
    (
      checked.plays[breach.first].entry.line,
      checked.plays[breach.second].entry.line,
      breach.artists,
    )
  })
}

test "whatever the texts to ignore, the breaches are the same as with none" (
  rows: List<(Hour, Phrase)>,
  texts: List<Phrase>,
) {
  log = "time,credit\n" + rows.map(((hour, credit)) => "{hour}:00,{phrase_text(credit)}\n").join("")
  expect breach_lines(audit_of(talk_catalog, log, ignore: texts.map(text => phrase_text(text))))
    == breach_lines(audit_of(talk_catalog, log))
}

test "a damaged file is checked or refused, and never panics" (
  position: u16,
  new: Char,
  is_catalog: Bool,
) {
  log = "time,credit,title\n"
    + "2027-01-07 8:00,\"Ana Ruiz, Zoë x D'Kol\",Hola\n"
    + "2027-01-07T08:10:05,Ruiz,\n"
  var chars = if is_catalog { catalog_csv.char_list() } else { log.char_list() }
  chars[Int(position) % chars.size] = new
  damaged = chars.map(c => "{c}").join("")
  _ = (if is_catalog {
    audit_of(damaged, log)
  } else {
    audit_of(catalog_csv, damaged)
  }) catch Mistake(_) {
    return
  }
}
