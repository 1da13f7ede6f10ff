// Lists the fragments of a whole log, each once, with its lines and suggestions.
import ./catalog { Catalog }
import ./fragments { Fragment }
import ./suggestions { Suggester }
import ./words

// A fragment that matches no catalog name, as it was first written, and the log's lines that have
// it.
pub data Unmatched { text: Text, lines: List<Size> = [], closest_names: List<Text> }

pub type Gatherer { station: read Catalog, suggester: Suggester, by_key: Map<Text, Unmatched> }

pub spec fn has_line(listed: [Unmatched], line: Size) -> Bool {
  any fragment in listed { fragment.lines.has(line) }
}

pub fn Gatherer.new(station: Catalog) -> Gatherer {
  Gatherer { station, suggester: Suggester.new(station.keys, station.owners), by_key: Map() }
}

// Returns the fragments in the order that they were first added.
pub fn Gatherer.listed(self) -> List<Unmatched> { @by_key.values() }

// Adds the fragments of the credit on this line.
pub fn Gatherer.add(edit self, unknown: [Fragment], line: Size) {
  claim unknown.is_empty() or has_line(@listed(), line)
  claim every other: Size {
    if has_line((old self).listed(), other) { has_line(@listed(), other) }
  }

  for done, fragment in unknown {
    invariant done == 0 or has_line(@listed(), line)

    edit kept = @by_key.get_or_insert_by(fragment.key, () => Unmatched {
      text: fragment.text,
      closest_names: closest_names(fragment, @suggester, @station),
    })

    if kept.lines.last() != line { kept.lines.push(line) }
  }
}

fn closest_names(fragment: Fragment, suggester: Suggester, station: Catalog) -> List<Text> {
  if not words.has_letter_or_digit(fragment.text) { return [] }
  suggester.closest(fragment.key).map(artist => station.artists[artist].name)
}
