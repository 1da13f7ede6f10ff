// Checks a play log against a catalog.
import ./catalog { Artist, Catalog }
import ./fragments
import ./mentions { Finder }
import ./play_log { Entry }
import ./separation { Breach, Play }
import ./suggestions { Suggester }
import ./words

// A fragment that matches no catalog name, as it was first written, and the log's lines that have
// it.
pub data Unmatched { text: Text, lines: List<Size> = [], closest_names: List<Text> }

// The plays are in the order that they aired.
pub data Audit { plays: List<Play>, breaches: List<Breach>, unmatched: List<Unmatched> }

pub data CatalogTooLarge {}

pub fn run(station: Catalog, entries: [Entry]) -> Audit {
  finder = Finder.new(station.keys) else fail CatalogTooLarge {}
  suggester = Suggester.new(station.keys)
  var plays = List<Play>(), unmatched = Map<Text, Unmatched>()
  for entry in entries {
    tokens = words.tokenize(entry.credit)
    found = finder.find(tokens)
    var artists = List<Artist>()
    for mention in found { artists.push_unique(station.artists[mention.artist]) }
    plays.push(Play { entry, artists })

    for fragment in fragments.find(entry.credit, tokens, found) {
      edit listed = unmatched.get_or_insert_by(fragment.key, () => Unmatched {
        text: fragment.text,
        closest_names: suggester.closest(fragment.key).map(artist => station.artists[artist].name),
      })

      if listed.lines.last() != entry.line { listed.lines.push(entry.line) }
    }
  }

  plays.sort_by(play => play.entry.start)
  breaches = separation.find_breaches(plays)
  Audit { plays, breaches, unmatched: unmatched.values() }
}
