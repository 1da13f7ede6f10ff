// Finds names in a credit. The audit has one finder for the catalog's names and aliases, and
// another for the `--ignore` texts. Both are matched by the same rules, so "name" here means any of
// them.
import extra/multi_search
import ./words { Token }

// A name that covers the tokens `start..end` of a credit. `spelling` is its position in the
// finder's keys, and `length` is how many characters its key has, not counting spaces.
pub data Mention { start: Size, end: Size, spelling: Size, length: Size } where start < end

pub type Finder { searcher: multi_search.Searcher, pub readonly keys: [Text] }

// `keys` has what each name is compared by. Returns none if there are too many for the searcher's
// tables.
pub fn Finder.new(keys: [Text]) -> Finder? {
  claim if result is some(finder) { finder.keys == keys }

  needles = keys.map(key => padded(key))
  searcher =
    try multi_search.compile(needles.map(needle => needle.bytes), :overlapping, ignore_case: false)
  Finder { searcher, keys }
}

// Whether the mention's tokens are exactly its spelling, and its length is that spelling's.
pub spec fn is_genuine(mention: Mention, tokens: [Token], keys: [Text]) -> Bool {
  mention.end <= tokens.size
    and mention.spelling < keys.size
    and words.is_key_of(keys[mention.spelling], tokens[mention.start..mention.end])
    and mention.length == utf8_chars(keys[mention.spelling]).count(c => c != ' ')
}

// Returns the names that count, from left to right.
pub fn Finder.find(self, tokens: [Token]) -> List<Mention> {
  claim every mention in result { is_genuine(mention, tokens, @keys) }
  claim every i in 0..result.size {
    every j in 0..i { result[j].end <= result[i].start }
  }

  claim every mention in @occurrences(tokens) { is_kept_or_beaten(mention, result) }

  keep_longest(@occurrences(tokens))
}

// With a space on each side of every token, a name isn't found in the middle of a run of letters.
fn padded(key: Str) -> Text { " {key} " }

// Returns every place where a name occurs, including those that overlap. The searcher's own
// `:longest` won't do, since it takes a short name over a longer one that starts later.
fn Finder.occurrences(self, tokens: [Token]) -> List<Mention> {
  claim every mention in result { is_genuine(mention, tokens, @keys) }

  // This has the offset of the space before each token, and of the one after the last.
  var spaces: List<Int> = [0]
  for at, token in tokens { spaces.push(spaces[at] + token.key.size + 1) }

  var found = List<Mention>()
  @searcher.each_end(padded(words.key_of(tokens)).bytes, (end, spelling) => {
    invariant every mention in found { is_genuine(mention, tokens, @keys) }

    // Any other space is inside a token, as those around the apostrophe of D'Angelo are.
    if position_in(spaces, end - @searcher.needle_size(spelling)) is some(first)
        and position_in(spaces, end - 1) is some(past_last) {
      found.push(@checked_mention(tokens, start: first, end: past_last, spelling))
    }
  })

  found
}

fn position_in(sorted: [Int], wanted: Int) -> Size? {
  at = sorted.partition_point(each => each < wanted)
  if sorted.get(at) == wanted { at } else { none }
}

// Nothing is proved about the searcher's overlapping matches, so each is compared with the name.
fn Finder.checked_mention(
  self,
  tokens: [Token],
  start: Size,
  end: Size,
  spelling: Size,
) -> Mention {
  claim is_genuine(result, tokens, @keys)

  key = @keys[spelling]
  if words.key_of(tokens[start..end]) != key { panic("the searcher only finds whole names") }
  Mention { start, end, spelling, length: key.char_list().count(c => c != ' ') }
}

spec fn are_apart(a: Mention, b: Mention) -> Bool { a.end <= b.start or b.end <= a.start }

spec fn is_kept_or_beaten(mention: Mention, kept: [Mention]) -> Bool {
  kept.has(mention) or any winner in kept {
    not are_apart(winner, mention)
      and (winner.length > mention.length
        or (winner.length == mention.length and winner.start <= mention.start))
  }
}

// Of names that overlap, keeps the longest, or the earliest of those that are as long.
fn keep_longest(found: [Mention]) -> List<Mention> {
  claim every mention in result { found.has(mention) }

  // No word counts toward two names, so a name inside a longer one isn't counted again.
  claim every i in 0..result.size {
    every j in 0..i { are_apart(result[i], result[j]) }
  }

  claim every i in 0..result.size {
    every j in 0..i { result[j].start <= result[i].start }
  }

  // A name is only left out for one that overlaps it, and is longer, or as long and no later.
  claim every mention in found { is_kept_or_beaten(mention, result) }

  longest_first = found.sorted_by(each => (-each.length, each.start))
  var kept = List<Mention>()
  for at, mention in longest_first {
    invariant every winner in kept { longest_first[..at].has(winner) }
    invariant every done in longest_first[..at] { is_kept_or_beaten(done, kept) }

    if kept.all(other => other.end <= mention.start or mention.end <= other.start) {
      kept.push(mention)
    }
  }

  kept.sorted_by(mention => mention.start)
}
