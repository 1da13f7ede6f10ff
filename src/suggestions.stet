// Suggests the catalog names that a fragment may have meant.
import extra/fuzzy

const max_suggestions = 3

// What a fragment may be a typo for: a name or an alias without its spaces, or one word of it.
// `artist` is a position in the catalog.
data Candidate { letters: List<Char>, mask: u64, artist: Size, is_whole_name: Bool }

fn Candidate.new(key: Str, artist: Size, is_whole_name: Bool) -> Candidate {
  letters = letters_of(key)
  Candidate { letters, mask: letter_mask(letters), artist, is_whole_name }
}

pub type Suggester { keys: List<Text>, owners: List<Size>, candidates: List<Candidate> }

// `keys[i]` is a name or an alias of the artist `owners[i]`.
pub fn Suggester.new(keys: [Text], owners: [Size]) -> Suggester {
  require keys.size == owners.size

  var candidates = List<Candidate>()
  for at, key in keys {
    artist = owners[at]
    candidates.push(Candidate(key, artist, is_whole_name: true))
    if not key.has(' ') { continue }

    // A shorter name may have claimed the rest, as Ruiz does in "The Ruiz Brothres".
    for word in key.words() {
      candidates.push(Candidate(word, artist, is_whole_name: false))
    }
  }

  Suggester { keys, owners, candidates }
}

// Returns positions in the catalog, with the closest name first. Fuzzy matching finds names that
// were shortened, but it needs every letter in order, so typos have a search of their own.
pub fn Suggester.closest(self, key: Str) -> List<Size> {
  var artists = List<Size>()
  for artist in @misspelled_as(key) + @shortened_as(key) {
    if artists.size == max_suggestions { break }
    artists.push_unique(artist)
  }

  artists
}

// Allows one typo for every three characters, and puts the names that need the fewest first.
fn Suggester.misspelled_as(self, key: Str) -> List<Size> {
  letters = letters_of(key)
  mask = letter_mask(letters)
  limit = letters.size / 3
  var near = List<(Int, Bool, Size)>()
  for candidate in @candidates {
    if least_typos(mask, candidate.mask) > limit { continue }
    if count_typos(letters, candidate.letters, limit) is some(typos) {
      near.push((typos, not candidate.is_whole_name, candidate.artist))
    }
  }

  near.sorted().map(((_, _, artist)) => artist)
}

// Letters that are merely scattered through a name, as "zoe" is through "the ruiz brothers", don't
// make it close. So each word also has to begin as one of the name's words does.
fn Suggester.shortened_as(self, key: Str) -> List<Size> {
  wanted = initials_of(key)
  fuzzy.query(key)
    .best_match_indexes(@keys, @keys.size)
    .filter(at => initials_of(@keys[at]).has_all(wanted))
    .map(at => @owners[at])
}

fn initials_of(key: Str) -> Set<Char> { Set.of(key.words().map(word => word.char_list()[0])) }

fn letters_of(key: Str) -> List<Char> { key.char_list().filter(c => c != ' ') }

// Has a bit for each letter that occurs. Different letters may share a bit.
fn letter_mask(letters: [Char]) -> u64 {
  var mask: u64 = 0
  for letter in letters { mask |= u64(1) << (Int(letter) % 64) }
  mask
}

// Each letter that one side lacks takes a typo, which rules out most of a large catalog cheaply.
fn least_typos(a: u64, b: u64) -> Int { max((a & ~b).count_ones(), (b & ~a).count_ones()) }

// Returns how many characters have to be added, dropped, changed or swapped with a neighbor to turn
// `a` into `b`, or none if that's more than `limit`.
fn count_typos(a: [Char], b: [Char], limit: Size) -> Int? {
  if (a.size - b.size).abs() > limit { return none }

  // `row[j]` is the count for `a[..i]` and `b[..j]`, and the other two are for `i - 1` and `i - 2`.
  var row = List.filled_by(b.size + 1, j => Int(j))
  var previous = copy row, before_previous = copy row
  for i in 1..=a.size {
    swap(edit before_previous, edit previous)
    swap(edit previous, edit row)
    row[0] = i
    for j in 1..=b.size {
      change = if a[i - 1] == b[j - 1] { 0 } else { 1 }
      row[j] = min(previous[j - 1] + change, min(previous[j], row[j - 1]) + 1)
      if i > 1 and j > 1 and a[i - 1] == b[j - 2] and a[i - 2] == b[j - 1] {
        row[j] = min(row[j], before_previous[j - 2] + 1)
      }
    }

    if row.all(typos => typos > limit) { return none }
  }

  if row[b.size] <= limit { row[b.size] } else { none }
}
