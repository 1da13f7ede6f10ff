// The separation rule: which plays of an artist are too close together.
import ./catalog { Artist }
import ./play_log { Entry }

pub data Play { entry: Entry, artists: List<Artist> }

// `first` and `second` are positions in the list of plays. `artists` has those that the two plays
// share, and whose window they break.
pub data Breach { first: Size, second: Size, artists: List<Artist> }

spec fn is_too_close(a: Play, b: Play, artist: Artist) -> Bool {
  a.artists.has(artist)
    and b.artists.has(artist)
    and a.entry.start - b.entry.start < artist.window.length
    and b.entry.start - a.entry.start < artist.window.length
}

spec fn is_real(breach: Breach, plays: [Play]) -> Bool {
  breach.first < breach.second < plays.size
    and not breach.artists.is_empty()
    and every artist in breach.artists {
      is_too_close(plays[breach.first], plays[breach.second], artist)
    }
}

spec fn is_reported(breaches: [Breach], first: Int, second: Int, artist: Artist) -> Bool {
  any breach in breaches {
    breach.first == first and breach.second == second and breach.artists.has(artist)
  }
}

spec fn covers_pair(breaches: [Breach], plays: [Play], first: Int, second: Int) -> Bool {
  0 <= first < second < plays.size and every artist in plays[first].artists {
    if is_too_close(plays[first], plays[second], artist) {
      is_reported(breaches, first, second, artist)
    }
  }
}

spec fn comes_before(a: Breach, b: Breach) -> Bool {
  a.first < b.first or (a.first == b.first and a.second < b.second)
}

// The three claims of `find_breaches`, for callers to pass on.
pub spec fn are_breaches_of(breaches: [Breach], plays: [Play]) -> Bool {
  (every breach in breaches { is_real(breach, plays) })
    and (every first in 0..plays.size {
      every second in first + 1..plays.size { covers_pair(breaches, plays, first, second) }
    })
    and every i in 0..breaches.size {
      every j in 0..i { comes_before(breaches[j], breaches[i]) }
    }
}

pub fn find_breaches(plays: [Play]) -> List<Breach> {
  proved require every i in 0..plays.size {
    every j in 0..i { plays[j].entry.start <= plays[i].entry.start }
  }

  // There are no false alarms.
  claim every breach in result { is_real(breach, plays) }

  // No breach is missed, for any artist of any pair.
  claim every first in 0..plays.size {
    every second in first + 1..plays.size { covers_pair(result, plays, first, second) }
  }

  // No pair is reported twice.
  claim every i in 0..result.size {
    every j in 0..i { comes_before(result[j], result[i]) }
  }

  var breaches = List<Breach>()
  for first, play in plays {
    invariant every breach in breaches { breach.first < first }

    for second in first + 1..plays.size {
      gap = plays[second].entry.start - play.entry.start

      // Later plays are further off still.
      if play.artists.all(artist => gap >= artist.window.length) { break }

      artists = play.artists.filter(
        artist => gap < artist.window.length and plays[second].artists.has(artist)
      )
      if not artists.is_empty() { breaches.push(Breach { first, second, artists }) }
    }
  }

  breaches
}
