import ./exports { Export }
import ./sheet { Mistake }

fn windows(text: Str) -> List<Text> {
  parse(text, Window { length: 90m }).artists.map(artist => "{artist.name}={artist.window}")
}

test "an artist has the window in its row, or else the default" {
  expect windows("genre,Artist,Window\npop,Ana Ruiz,45\n,DJ Kol,\n,Ruiz,0\n")
    == ["Ana Ruiz=45m", "DJ Kol=1h30m", "Ruiz=0s"]
}

test "a catalog can be just names" {
  expect windows("artist\nAna Ruiz\n!!!\n") == ["Ana Ruiz=1h30m", "!!!=1h30m"]
}

test "a misspelled window column is refused" {
  expect windows("artist,widnow\nAna Ruiz,45\n") fails Mistake {
    line: 1,
    message: "the first row needs a column named \"window\"",
  }
}

test "a repeated name is one artist, as long as the windows agree" {
  expect windows("artist,window\nBeyoncé,90\nBEYONCE,\n") == ["Beyoncé=1h30m"]
  expect windows("artist,window\nBeyoncé,90\nBEYONCE,60\n") fails Mistake {
    line: 3,
    message: "\"Beyoncé\" is already listed, with a window of 1h30m",
  }
}

test "a row needs a name, and a window that can be read" {
  row = each(",90", "\u{200b},90", "Ruiz,-1", "Earth, Wind & Fire")
  expect windows("artist,window\nAna,90\n{row}\n") fails Mistake { line: 3, .. }
}

test "a catalog with no artists is refused" {
  expect windows(each("", "artist\n", "Ana Ruiz\nDJ Kol\n")) fails Mistake { line: 1, .. }
}

test "an artist that stray quotes have pulled into a cell isn't lost" {
  listing = each(
    "artist,window,genre\nZoe,90,\"\nKol,90,\"\n",
    "artist,window\n\"Weird Al,90\nKol,90\nMix 12\",90\n",
    "artist\n\"Weird Al\nKol\nMix 12\"\n",
  )
  expect windows(listing) fails Mistake { line: 2, .. }
}

test "a CR by itself ends a line, and doesn't join two names" {
  expect windows("artist\nAna\rKol\n") == ["Ana=1h30m", "Kol=1h30m"]
}

test "only the headings say what the separator is, whatever comes before and after them" {
  expect windows("artist\rA;B\rC;D\rKol\r") == ["A;B=1h30m", "C;D=1h30m", "Kol=1h30m"]
  expect windows("\u{feff}\nartist;window\nKol;45\n") == ["Kol=45m"]
}

fn spellings(text: Str) -> List<Text> {
  station = parse(text, Window { length: 90m })
  List.filled_by(
    station.keys.size,
    at => "{station.keys[at]}={station.artists[station.owners[at]].name}",
  )
}

test "aliases are cut at semicolons and trimmed, and empty ones are skipped" {
  expect spellings("Aliases,Artist\n\"; Weeknd, The ;;\u{a0};\u{200b};¨;Abel\",Weeknd\n,Kol\n")
    == ["weeknd=Weeknd", "weeknd , the=Weeknd", "abel=Weeknd", "kol=Kol"]
}

test "a repeated artist has the aliases of all its rows, and may repeat its own spellings" {
  expect spellings("artist,aliases\nAna,ANA; Anita\nKol,\nAná,Annie; anita; Annie\n")
    == ["ana=Ana", "anita=Ana", "kol=Kol", "annie=Ana"]
}

test "a spelling that belongs to two artists is refused, at the later row" {
  (rows, message) = each(
    ("Ana,Bé\nKol,\nBE,", `"BE" can't stand for both "Ana" and "BE"`),
    ("Bé,\nKol,\nAna,BE", `"BE" can't stand for both "Bé" and "Ana"`),
    ("Ana,Bé\nKol,\nZoe,Z; BE", `"BE" can't stand for both "Ana" and "Zoe"`),
    ("Ana,\nKol,Bé\nAna,BE", `"BE" can't stand for both "Kol" and "Ana"`),
  )
  expect spellings("artist,aliases\n{rows}\nMax,\n") fails Mistake { line: 4, message }
}

test "with aliases, any other column still needs a window column beside it" {
  expect windows("artist,aliases\nAna,Anita\n") == ["Ana=1h30m"]
  expect windows("artist,aliases,widnow\nAna,Anita,45\n") fails Mistake { line: 1, .. }
}

fn members(rows: Str) -> List<List<Size>> {
  parse("artist,aliases,members\n{rows}\n", Window { length: 90m }).members
}

test "a member is given by name or alias, on any of the group's rows, and may come later" {
  expect members("Duo,,; ANITA ;\u{200b};\nAna,Anita,\nKol,,\nDUO,,kol") == [[1, 2], [], []]
}

test "a member may be repeated, or reached by two routes" {
  expect members("All,,Duo; Trio; Duo\nDuo,,Ana\nTrio,,Ana\nAna,,") == [[1, 2, 1], [3], [3], []]
}

test "a member that isn't in the catalog is refused, at the row that lists it" {
  member = each("Zoe", "Ana Ruiz", "Ana & Duo", "¨")
  message = "the member \"{member}\" isn't in the catalog"
  expect members("Duo,,Ana\nAna,,\nDuo,,Ana; {member}") fails Mistake { line: 4, message }
}

test "a group that's its own member is refused, at the first row of any such group" {
  rows = each(
    "Ana,,\nDuo,,Duo",
    "Ana,,\nDuo,Pair,Ana; Pair",
    "Ana,,Trio\nDuo,,\nTrio,,Duo\nDUO,,Trio",
    "Ana,,Trio\nDuo,,Duo\nTrio,,Trio",
  )
  expect members(rows) fails Mistake {
    line: 3,
    message: "\"Duo\" is its own member, directly or through other groups",
  }
}

// Artists are named from the first four, and aliases from the last three, so that some clash.
const few_names: List<Text> = ["Ana", "Kol", "Duo", "Trio", "Pair", "Zoe"]
type Name = Int where 0 <= it <= 3
type Alias = Int where 3 <= it <= 5
type Member = Int where 0 <= it <= 4
data Listing { name: Name, alias: Alias?, member: Member? }
type Listings = List<Listing> where 1 <= it.size <= 7

fn Listing.spells(self, spelling: Int?) -> Bool {
  spelling is some(wanted) and (@name == wanted or @alias == wanted)
}

fn is_member_within(rows: [Listing], group: Name, wanted: Name, depth: Int) -> Bool {
  depth > 0
    and rows.any(
      row => row.name == group and rows.any(other => {
        other.spells(row.member)
          and (other.name == wanted or is_member_within(rows, other.name, wanted, depth - 1))
      })
    )
}

// Returns the position of the row that the catalog is refused at.
fn model_refusal(rows: [Listing]) -> Size? {
  for at, row in rows {
    others = rows[..at].filter(other => other.name != row.name)
    if others.any(other => other.spells(row.name) or other.spells(row.alias)) { return at }
  }

  rows.find_where(row => row.member is not none and not rows.any(other => other.spells(row.member)))
    else rows.find_where(row => is_member_within(rows, row.name, row.name, depth: 4))
}

fn cell_of(spelling: Int?) -> Text { few_names[spelling else return ""].upper_ascii() }

test "a catalog is refused just when a slow model says, and at the same line" (rows: Listings) {
  text =
    rows.map(row => "{few_names[row.name]},{cell_of(row.alias)},{cell_of(row.member)}").join("\n")
  if model_refusal(rows) is some(at) {
    expect members(text) fails Mistake { line: at + 2, .. }
  } else {
    expect members(text).size == Set.of(rows.map(row => row.name)).size
  }
}

// The tab also gives a column named artist, and then wins the guess.
test "a catalog is refused, and not misread, if the wrong one of two separators is guessed" {
  expect windows("window,\tartist\n45,\tAna\n") fails Mistake {
    line: 1,
    message: "the first row needs a column named \"window\"",
  }
}

test "however a catalog is exported, it's refused if it repeats a heading that it uses" (
  export: Export,
) {
  name = each("artist", "window", "aliases", "members")
  headings: List<Text> = ["Artist", "window", name.upper_ascii(), "aliases", "members"]
  expect windows(export.write([headings, ["Ana", "", "", "", ""]])) fails Mistake {
    line: export.heading_line(),
    message: "more than one column is named \"{name}\"",
  }
}

test "a catalog with any unused column needs a window column, even if that has no heading" {
  expect windows("artist,{each("notes,notes", ",", " , ")}\nAna,a,b\n") fails Mistake {
    line: 1,
    message: "the first row needs a column named \"window\"",
  }
}

test "however a catalog is exported, a refusal names the line that's wrong" (export: Export) {
  expect windows(export.write([["artist", "window"]])) fails Mistake {
    line: export.heading_line(),
    message: "no artists follow the headings",
  }

  expect windows(export.write([["artist", "widnow"], ["Ana", "45"]])) fails Mistake {
    line: export.heading_line(),
    ..,
  }

  expect windows(export.write([["artist", "window"], ["Ana", "soon"]])) fails Mistake {
    line: export.first_line(),
    ..,
  }

  expect windows(export.write([["artist", "window"], ["Ana", "45", "extra"]])) fails Mistake {
    line: export.first_line(),
    ..,
  }
}

// What else a catalog may have, good or bad: its other headings, and their cells in the first row.
table Rest       | headings: [Str]                  | cells: [Str] {
  with_window    | ["artist", "window"]             | ["Duo", "90"]
  without_window | ["artist"]                       | ["Duo"]
  with_plurals   | ["artist", "members", "aliases"] | ["Duo", "", ""]
  repeated       | ["artist", "artist"]             | ["Duo", "Duo"]
  short_row      | ["artist", "window"]             | ["Duo"]
}

test "a list under a singular heading is never lost: the catalog is refused, and told the plural" (
  export: Export,
  rest: Rest,
  capitals: [Bool; 6],
) {
  (singular, plural) = each(("member", "members"), ("alias", "aliases"))
  typed = List.filled_by(singular.size, at => {
    letter = singular[at..at + 1]
    if capitals[at] { letter.upper_ascii() } else { copy letter }
  })

  listing = export.write([
    rest.headings.map(heading => copy heading) + [typed.join("")],
    rest.cells.map(cell => copy cell) + ["Ana"],
  ])
  message = "use the heading \"{plural}\" in place of \"{singular}\""
  expect windows(listing) fails Mistake { line: export.heading_line(), message }
}

test "a catalog with both singular headings is told both plurals, even if it has no artist" {
  message = `use the heading "aliases" in place of "alias", and "members" in place of "member"`
  expect windows("{each("artist", "name")},member,alias\nAna,,\n") fails Mistake {
    line: 1,
    message,
  }
}

test "no other spelling of a heading is guessed at" {
  heading = each("membres", "member of", "band member", "aliass", "aka")
  expect spellings("artist,window,{heading}\nAna,90,Kol\n") == ["ana=Ana"]
}

// Each catalog has the fault that it's refused for, and one that would be named next.
test "a catalog with several faults is refused for them in a fixed order" {
  (listing, line, start) = each(
    ("name,genre\n", 1, "the first row needs a column named \"artist\""),
    ("artist,genre\n\"Ana,x\nKol\",y\n", 2, "a quoted cell"),
    ("artist,genre\n", 1, "the first row needs a column named \"window\""),
    ("artist,window\n,soon\n", 2, "the artist's name"),
    ("artist,window,aliases\nAna,,\nKol,,Ana\nZoe,soon,\n", 4, "the window"),
    ("artist,aliases,members\nAna,,Zoe\nKol,Ana,\n", 3, "\"Ana\" can't stand for both"),
    ("artist,members\nDuo,Duo\nAna,Zoe\n", 3, "the member"),
  )
  _ = windows(listing) catch mistake {
    expect (mistake.line, mistake.message.first_bytes(start.size)) == (line, start)
    return
  }

  panic("the catalog was read")
}
