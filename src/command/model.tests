// Compares the whole report and the exit code with a slow, plain model, on generated logs.
import server/scenarios { CommandResult }
import ../main { expect_report }
import ../slots { Slot, slot_minutes, time_of }

const station_with_groups = """
  artist,window,aliases,members
  Ana Ruiz,,,
  All Stars,0,,Los Tres; Ruiz
  Ruiz,,,
  The Ruiz Brothers,60,,Kolman; Ruiz
  DJ Kol,2h,Kolman,
  Los Tres,30,,The Ruiz Brothers
  LOS TRES,30,El Trio,Ana Ruiz
  """

// What a credit can name. The first six are the artists of `station_with_groups`, in its order, and
// have `minutes` as their window. The next two are aliases.
table Act  | name: Str           | minutes: Int | suggested: [Str] {
  ana      | "Ana Ruiz"          | 90           | []
  stars    | "All Stars"         | 0            | []
  ruiz     | "Ruiz"              | 90           | []
  brothers | "The Ruiz Brothers" | 60           | []
  kol      | "DJ Kol"            | 120          | []
  tres     | "Los Tres"          | 30           | []
  kolman   | "Kolman"            | 0            | []
  trio     | "El Trio"           | 0            | []
  typo     | "Ruis"              | 0            | ["Ruiz", "Ana Ruiz", "The Ruiz Brothers"]
  misheard | "Colman"            | 0            | ["DJ Kol"]
  stranger | "Zoe"               | 0            | []
}

fn Act.is_listed(self) -> Bool { self is not :typo | :misheard | :stranger }

fn Act.artist(self) -> Act {
  match self {
    :kolman => :kol
    :trio => :tres
    else => self
  }
}

// At any depth.
fn Act.has_member(self, member: Act) -> Bool {
  match self {
    :brothers => member is :kol | :ruiz
    :tres => member is :ana | :brothers | :kol | :ruiz
    :stars => member is :tres | :ana | :brothers | :kol | :ruiz
    else => false
  }
}

// How the report writes a length of each number of slots.
const lengths: List<Text> = ["0s", "30m", "1h", "1h30m", "2h"]

data Spin { slot: Slot, acts: List<Act> }
type Spins = List<Spin> where it.size <= 12

fn Spin.credit(self) -> Text { @acts.map(act => act.name).join(" feat. ") }

fn describe_row(spins: [Spin], row: Int) -> Text {
  "{time_of(spins[row].slot)}  {spins[row].credit()} (line {row + 2})"
}

// Each act once, in the order that it's first named.
fn distinct(acts: [Act]) -> List<Act> { Set.of(acts).keys() }

fn Spin.named(self) -> List<Act> {
  distinct(@acts.filter(act => act.is_listed()).map(act => act.artist()))
}

fn Spin.via(self, act: Act) -> Act? {
  if @named().has(act) { return none }
  @named().filter(group => group.has_member(act)).first()
}

fn Spin.artists(self) -> List<Act> { @named() + Act.all.filter(act => @via(act) is not none) }

// What --ignore can be given. The last three fit no credit.
table Ignored  | text: Str {
  fragment     | "ZOE"
  inside_names | "ruiz"
  across_acts  | "Kol feat. Ana"
  across_typos | "Ruis feat. Colman"
  part_of_word | "Rui"
  out_of_order | "Kol DJ"
  with_a_gap   | "Zoe Ruis"
}

fn Spin.holds(self, ignored: Ignored) -> Bool {
  " {@credit()} ".lower_ascii().contains(" {ignored.text} ".lower_ascii())
}

// The rows that are plays, in the log's order.
fn played_rows(spins: [Spin], texts: [Ignored]) -> List<Int> {
  List
    .filled_by(spins.size, row => Int(row))
    .filter(
      row => not spins[row].named().is_empty() or not texts.any(text => spins[row].holds(text))
    )
}

fn rows_as_aired(spins: [Spin], played: [Int]) -> List<Int> {
  played.sorted_by(row => (Int(spins[row].slot), row))
}

fn model_credits(spins: [Spin], played: [Int]) -> Text {
  var text = ""
  for row in rows_as_aired(spins, played) {
    listed = spins[row].artists()
    text.add("{describe_row(spins, row)}\n")
    for act in listed {
      text.add("  {act.name}")
      if spins[row].via(act) is some(group) { text.add(" (via {group.name})") }
      text.add("\n")
    }

    if listed.is_empty() { text.add("  (no catalog name)\n") }
  }

  text + "\n"
}

// Returns none if the artist is left off the line of a breach that has `shared`.
fn model_artist(act: Act, earlier: Spin, later: Spin, shared: [Act]) -> Text? {
  start = "{act.name} (window {lengths[act.minutes / slot_minutes]}"
  match (earlier.via(act), later.via(act)) {
    (none, none) => "{start})"
    (some(a), some(b)) if a != b => "{start}, via {a.name} and {b.name})"
    (some(group), some(_)) if shared.has(group) => none
    (some(group), _) | (_, some(group)) => "{start}, via {group.name})"
  }
}

// Tries every pair of plays, and returns a paragraph for each breach.
fn model_breaches(spins: [Spin], played: [Int]) -> List<Text> {
  rows = rows_as_aired(spins, played)
  var paragraphs = List<Text>()
  for at, first in rows {
    for second in rows[at + 1..] {
      gap = spins[second].slot - spins[first].slot
      shared = spins[first].artists()
        .filter(act => spins[second].artists().has(act) and gap * slot_minutes < act.minutes)
      if shared.is_empty() { continue }
      too_soon = shared.filter_map(act => model_artist(act, spins[first], spins[second], shared))
      paragraphs.push(
        "\n{lengths[gap]} apart: {too_soon.join(", ")}\n"
          + "  {describe_row(spins, first)}\n  {describe_row(spins, second)}\n"
      )
    }
  }

  paragraphs
}

fn model_fragments(spins: [Spin], played: [Int]) -> Text {
  unknown = distinct(played.flat_map(row => spins[row].acts)).filter(act => not act.is_listed())
  if unknown.is_empty() { return "" }
  var text = "\n{unknown.size.with_noun("fragment matches", "fragments match")} no catalog name\n\n"
  for act in unknown {
    var lines = List<Text>()
    for row in played {
      if spins[row].acts.has(act) { lines.push("{row + 2}") }
    }

    text.add(
      "\"{act.name}\" ({if lines.size == 1 { "line" } else { "lines" }} {lines.join(", ")})\n"
    )
    for name in act.suggested { text.add("  maybe {name}\n") }
  }

  text
}

fn expect_model(spins: [Spin], shows_credits: Bool, texts: [Ignored]) {
  played = played_rows(spins, texts)
  ignored = spins.size - played.size
  breaches = model_breaches(spins, played)
  stdout = (if shows_credits { model_credits(spins, played) } else { "" })
    + "{breaches.size.with_noun("separation breach", "separation breaches")} "
    + "in {played.size.with_noun("play", "plays")}"
    + (if ignored > 0 { " ({ignored.with_noun("row", "rows")} ignored)\n" } else { "\n" })
    + breaches.join("")
    + model_fragments(spins, played)

  expect_report(
    "time,credit\n" + spins.map(spin => "{time_of(spin.slot)},{spin.credit()}\n").join(""),
    texts.map(each => "--ignore '{each.text}' ").join("")
      + if shows_credits { "--credits" } else { "" },
    CommandResult { exit_code: if breaches.is_empty() { 0 } else { 1 }, stdout },
    station_with_groups,
  )
}

test "the whole report and the exit code agree with a plain model" (
  spins: Spins,
  shows_credits: Bool,
) with scenarios {
  expect_model(spins, shows_credits, [])
}

type Texts = List<Ignored> where 1 <= it.size <= 3

test "the report agrees with the model when rows are ignored, too" (
  spins: Spins,
  shows_credits: Bool,
  texts: Texts,
) with scenarios {
  expect_model(spins, shows_credits, texts)
}
