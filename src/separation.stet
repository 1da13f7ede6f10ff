// The separation rule: which plays of an artist are too close together.
import ./catalog { Artist }
import ./play_log { Entry }

// `artists` has all whom the play counts for, by their positions in the catalog. Each has the group
// that they count via, or none if the credit names them.
pub data Play { entry: Entry, artists: Map<Size, Size?> }

// `first` and `second` are positions in the list of plays. `artists` has those that the two plays
// share, and whose window they break.
pub data Breach { first: Size, second: Size, artists: List<Size> }

spec fn is_too_close(a: Play, b: Play, artist: Size, roster: [Artist]) -> Bool {
  a.artists.has(artist)
    and b.artists.has(artist)
    and artist < roster.size
    and a.entry.start - b.entry.start < roster[artist].window.length
    and b.entry.start - a.entry.start < roster[artist].window.length
}

spec fn is_real(breach: Breach, plays: [Play], roster: [Artist]) -> Bool {
  breach.first < breach.second < plays.size
    and not breach.artists.is_empty()
    and every artist in breach.artists {
      is_too_close(plays[breach.first], plays[breach.second], artist, roster)
    }
}

spec fn is_reported(breaches: [Breach], first: Int, second: Int, artist: Size) -> Bool {
  any breach in breaches {
    breach.first == first and breach.second == second and breach.artists.has(artist)
  }
}

spec fn covers_pair(
  breaches: [Breach],
  plays: [Play],
  roster: [Artist],
  first: Int,
  second: Int,
) -> Bool {
  0 <= first < second < plays.size and every artist, _ in plays[first].artists {
    if is_too_close(plays[first], plays[second], artist, roster) {
      is_reported(breaches, first, second, artist)
    }
  }
}

spec fn comes_before(a: Breach, b: Breach) -> Bool {
  a.first < b.first or (a.first == b.first and a.second < b.second)
}

// The three claims of `find_breaches`, for callers to pass on.
pub spec fn are_breaches_of(breaches: [Breach], plays: [Play], roster: [Artist]) -> Bool {
  (every breach in breaches { is_real(breach, plays, roster) })
    and (every first in 0..plays.size {
      every second in first + 1..plays.size { covers_pair(breaches, plays, roster, first, second) }
    })
    and every i in 0..breaches.size {
      every j in 0..i { comes_before(breaches[j], breaches[i]) }
    }
}

// `roster` has the catalog's artists.
pub fn find_breaches(plays: [Play], roster: [Artist]) -> List<Breach> {
  proved require every i in 0..plays.size {
    every j in 0..i { plays[j].entry.start <= plays[i].entry.start }
  }

  // There are no false alarms.
  claim every breach in result { is_real(breach, plays, roster) }

  // No breach is missed, for any artist of any pair.
  claim every first in 0..plays.size {
    every second in first + 1..plays.size { covers_pair(result, plays, roster, first, second) }
  }

  // No pair is reported twice.
  claim every i in 0..result.size {
    every j in 0..i { comes_before(result[j], result[i]) }
  }

  var breaches = List<Breach>()
  for first, play in plays {
    counted = play.artists.keys()
    for second in first + 1..plays.size {
      gap = plays[second].entry.start - play.entry.start

      // Later plays are further off still.
      if counted.all(artist => gap >= roster[artist].window.length) { break }

      artists = counted.filter(
        artist => gap < roster[artist].window.length and plays[second].artists.has(artist)
      )
      if not artists.is_empty() { breaches.push(Breach { first, second, artists }) }
    }
  }

  breaches
}
