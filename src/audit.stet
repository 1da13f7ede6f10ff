// Checks a play log against a catalog.
import ./catalog { Artist, Catalog }
import ./mentions { Finder }
import ./play_log { Entry }
import ./separation { Breach, Play }
import ./words

// The plays are in the order that they aired.
pub data Audit { plays: List<Play>, breaches: List<Breach> }

pub data CatalogTooLarge {}

pub fn run(station: Catalog, entries: [Entry]) -> Audit {
  finder = Finder.new(station.keys) else fail CatalogTooLarge {}
  var plays = List<Play>()
  for entry in entries {
    var artists = List<Artist>()
    for mention in finder.find(words.tokenize(entry.credit)) {
      artists.push_unique(station.artists[mention.artist])
    }

    plays.push(Play { entry, artists })
  }

  plays.sort_by(play => play.entry.start)
  breaches = separation.find_breaches(plays)
  Audit { plays, breaches }
}
