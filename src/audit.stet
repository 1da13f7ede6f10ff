// Checks a play log against a catalog.
import ./catalog { Artist, Catalog }
import ./fragments
import ./groups
import ./mentions { Finder, Mention }
import ./play_log { Entry }
import ./separation { Breach, Play }
import ./unmatched { Gatherer, Unmatched, has_line }
import ./words { Token }

// The plays are in the order that they aired. They and the breaches give each artist as a position
// in `roster`, which has the catalog's artists. `ignored` has the log's other entries.
pub data Audit {
  roster: List<Artist>,
  plays: List<Play>,
  ignored: List<Entry>,
  breaches: List<Breach>,
  unmatched: List<Unmatched>,
}

// What there was too much of to search for.
pub type TooMany = names | texts

spec fn is_mention_of(mention: Mention, artist: Size, station: Catalog) -> Bool {
  station.owners.get(mention.spelling) == artist
}

// Whether `artists` has the artist of each mention, once, and nobody else.
spec fn are_artists_of(artists: [Size], found: [Mention], station: Catalog) -> Bool {
  found.all(mention => artists.any(artist => is_mention_of(mention, artist, station)))
    and artists.all(artist => found.any(mention => is_mention_of(mention, artist, station)))
    and every i in 0..artists.size { not artists[..i].has(artists[i]) }
}

spec fn counts_for_just(play: Play, found: [Mention], station: Catalog) -> Bool {
  named = artists_of(found, station)
  are_artists_of(named, found, station)
    and groups.is_lineup_of(play.artists, named, station.members)
}

// Whether some run of whole words and marks is the artist's name, or an alias of theirs.
spec fn is_named_in(tokens: [Token], artist: Size, station: Catalog) -> Bool {
  any mention: Mention {
    is_mention_of(mention, artist, station) and mentions.is_genuine(mention, tokens, station.keys)
  }
}

spec fn is_backed_by_credit(play: Play, station: Catalog) -> Bool {
  every artist, via in play.artists {
    is_named_in(words.tokenize(play.entry.credit), via else artist, station)
  }
}

// Whether some run of the credit's whole words and marks is one of the texts.
spec fn holds_any(credit: Str, texts: [Text]) -> Bool {
  any mention: Mention {
    mentions.is_genuine(mention, words.tokenize(credit), keys_of(texts))
  }
}

// Whether the play has an artist or a listed fragment, or else has nothing to see in its credit.
spec fn is_accounted_for(play: Play, listed: [Unmatched]) -> Bool {
  not words.has_anything_visible(play.entry.credit)
    or not play.artists.is_empty()
    or has_line(listed, play.entry.line)
}

// `found` has the names that were found in the credit.
fn is_ignored(tokens: [Token], found: [Mention], text_finder: Finder) -> Bool {
  claim result == (found.is_empty() and not text_finder.find(tokens).is_empty())

  // Most runs have no texts. The search would then find nothing, but would still take time.
  if text_finder.keys.is_empty() { return false }

  found.is_empty() and not text_finder.find(tokens).is_empty()
}

fn play_of(entry: Entry, found: [Mention], station: Catalog) -> Play {
  claim result.entry == entry and counts_for_just(result, found, station)
  claim found.is_empty() or not result.artists.is_empty()

  Play { entry, artists: groups.lineup(artists_of(found, station), station.members) }
}

fn artists_of(found: [Mention], station: Catalog) -> List<Size> {
  claim are_artists_of(result, found, station)

  var artists = List<Size>()
  for mention in found { artists.push_unique(station.owners[mention.spelling]) }

  artists
}

fn keys_of(texts: [Text]) -> List<Text> {
  claim result.size == texts.size
  claim every at, text in texts { result[at] == words.name_key(text) }

  texts.map(text => words.name_key(text))
}

// An entry is ignored if its credit holds any of `ignored_texts`, and names no artist.
pub fn run(station: Catalog, entries: [Entry], ignored_texts: [Text]) -> Audit {
  claim fails == (Finder.new(station.keys) is none or Finder.new(keys_of(ignored_texts)) is none)

  // Each entry is counted once, either as a play or as ignored.
  claim if succeeds {
    is_permutation(result.plays.map(play => play.entry) + result.ignored, entries)
  }

  // An entry whose credit holds none of the texts is never ignored, so with no texts none is.
  claim if succeeds {
    every entry in result.ignored { holds_any(entry.credit, ignored_texts) }
  }

  // An entry in which an artist can be found is never ignored, so no text can hide a breach.
  claim if succeeds and Finder.new(station.keys) is some(name_finder) {
    every entry in result.ignored { name_finder.find(words.tokenize(entry.credit)).is_empty() }
  }

  // A play only has a text that the search can find if it has an artist too.
  claim if succeeds and Finder.new(keys_of(ignored_texts)) is some(text_finder) {
    every play in result.plays {
      not play.artists.is_empty() or text_finder.find(words.tokenize(play.entry.credit)).is_empty()
    }
  }

  // A play has just the artists that were matched in its own credit, and their members.
  claim if succeeds and Finder.new(station.keys) is some(name_finder) {
    every play in result.plays {
      counts_for_just(play, name_finder.find(words.tokenize(play.entry.credit)), station)
    }
  }

  // Nobody is counted for a play whose credit doesn't name them, or the group that they're via.
  claim if succeeds {
    every play in result.plays { is_backed_by_credit(play, station) }
  }

  // No credit passes without a word.
  claim if succeeds {
    every play in result.plays { is_accounted_for(play, result.unmatched) }
  }

  // The breaches are those of these plays: none is false, missed or repeated.
  claim if succeeds {
    separation.are_breaches_of(result.breaches, result.plays, station.artists)
  }

  claim if succeeds { result.roster == station.artists }

  name_finder = Finder.new(station.keys) else fail TooMany.names
  text_finder = Finder.new(keys_of(ignored_texts)) else fail TooMany.texts

  // There's just one pass, since a credit's tokens are slow to make again and large to keep.
  var ignored = List<Entry>(), plays = List<Play>(), gatherer = Gatherer.new(station)
  for at, entry in entries {
    invariant is_permutation(plays.map(play => play.entry) + ignored, entries[..at])
    invariant every done in ignored { holds_any(done.credit, ignored_texts) }
    invariant every done in ignored { name_finder.find(words.tokenize(done.credit)).is_empty() }
    invariant every play in plays {
      not play.artists.is_empty() or text_finder.find(words.tokenize(play.entry.credit)).is_empty()
    }

    invariant every play in plays {
      counts_for_just(play, name_finder.find(words.tokenize(play.entry.credit)), station)
    }

    invariant every play in plays { is_backed_by_credit(play, station) }
    invariant every play in plays { is_accounted_for(play, gatherer.listed()) }

    tokens = words.tokenize(entry.credit)
    found = name_finder.find(tokens)
    if is_ignored(tokens, found, text_finder) {
      prove mentions.is_genuine(text_finder.find(tokens)[0], tokens, keys_of(ignored_texts))
      ignored.push(entry)
    } else {
      plays.push(play_of(entry, found, station))
      gatherer.add(fragments.find(entry.credit, tokens, found), entry.line)
    }
  }

  plays.sort_by(play => play.entry.start)
  breaches = separation.find_breaches(plays, station.artists)
  Audit { roster: station.artists, plays, ignored, breaches, unmatched: gatherer.listed() }
}
