// Checks a play log against a catalog.
import ./catalog { Artist, Catalog }
import ./fragments { Fragment }
import ./groups
import ./mentions { Finder, Mention }
import ./play_log { Entry }
import ./separation { Breach, Play }
import ./suggestions { Suggester }
import ./words { Token }

// A fragment that matches no catalog name, as it was first written, and the log's lines that have
// it.
pub data Unmatched { text: Text, lines: List<Size> = [], closest_names: List<Text> }

// The plays are in the order that they aired. They and the breaches give each artist as a position
// in `roster`, which has the catalog's artists.
pub data Audit {
  roster: List<Artist>,
  plays: List<Play>,
  breaches: List<Breach>,
  unmatched: List<Unmatched>,
}

pub data CatalogTooLarge {}

spec fn is_mention_of(mention: Mention, artist: Size, station: Catalog) -> Bool {
  station.owners.get(mention.spelling) == artist
}

// Whether the play counts for the artist of each mention as one that's named, and nobody else so.
spec fn names_just(play: Play, found: [Mention], station: Catalog) -> Bool {
  (every mention in found {
    any artist, via in play.artists { via is none and is_mention_of(mention, artist, station) }
  })
    and every artist, via in play.artists {
      via is not none or found.any(mention => is_mention_of(mention, artist, station))
    }
}

// Whether some run of whole words and marks is the artist's name, or an alias of theirs.
spec fn is_named_in(tokens: [Token], artist: Size, station: Catalog) -> Bool {
  any mention: Mention {
    is_mention_of(mention, artist, station) and mentions.is_genuine(mention, tokens, station.keys)
  }
}

// Whether the play has an artist or a listed fragment, or else has nothing to see in its credit.
spec fn is_accounted_for(play: Play, unmatched: [Unmatched]) -> Bool {
  not words.has_anything_visible(play.entry.credit)
    or not play.artists.is_empty()
    or any listed in unmatched { listed.lines.has(play.entry.line) }
}

// Returns the artist of each mention, once, from left to right.
fn artists_of(found: [Mention], station: Catalog) -> List<Size> {
  var artists = List<Size>()
  for mention in found { artists.push_unique(station.owners[mention.spelling]) }

  artists
}

fn closest_names(fragment: Fragment, suggester: Suggester, station: Catalog) -> List<Text> {
  if not words.has_letter_or_digit(fragment.text) { return [] }
  suggester.closest(fragment.key).map(artist => station.artists[artist].name)
}

pub fn run(station: Catalog, entries: [Entry]) -> Audit {
  claim fails == (Finder.new(station.keys) is none)

  // Each entry becomes one play.
  claim if succeeds {
    is_permutation(result.plays.map(play => play.entry), entries)
  }

  // A play names just the artists that were matched in its own credit.
  claim if succeeds and Finder.new(station.keys) is some(names) {
    every play in result.plays {
      names_just(play, names.find(words.tokenize(play.entry.credit)), station)
    }
  }

  // Nobody is counted for a play whose credit doesn't name them, or the group that they're via.
  claim if succeeds {
    every play in result.plays {
      every artist, via in play.artists {
        is_named_in(words.tokenize(play.entry.credit), via else artist, station)
      }
    }
  }

  // No credit passes without a word.
  claim if succeeds {
    every play in result.plays { is_accounted_for(play, result.unmatched) }
  }

  // The breaches are those of these plays: none is false, missed or repeated.
  claim if succeeds {
    separation.are_breaches_of(result.breaches, result.plays, station.artists)
  }

  claim if succeeds { result.roster == station.artists }

  finder = Finder.new(station.keys) else fail CatalogTooLarge {}
  suggester = Suggester.new(station.keys, station.owners)
  var plays = List<Play>(), unmatched = Map<Text, Unmatched>()
  for at, entry in entries {
    tokens = words.tokenize(entry.credit)
    found = finder.find(tokens)
    plays.push(Play { entry, artists: groups.lineup(artists_of(found, station), station.members) })

    for done, fragment in fragments.find(entry.credit, tokens, found) {
      invariant every play in plays[..at] { is_accounted_for(play, unmatched.values()) }
      invariant done == 0 or is_accounted_for(plays[at], unmatched.values())

      edit listed = unmatched.get_or_insert_by(fragment.key, () => Unmatched {
        text: fragment.text,
        closest_names: closest_names(fragment, suggester, station),
      })

      if listed.lines.last() != entry.line { listed.lines.push(entry.line) }
    }
  }

  plays.sort_by(play => play.entry.start)
  breaches = separation.find_breaches(plays, station.artists)
  Audit { roster: station.artists, plays, breaches, unmatched: unmatched.values() }
}
