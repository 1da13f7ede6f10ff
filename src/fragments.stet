// Finds the parts of a credit that no catalog name accounts for.
import ./mentions { Mention }
import ./words { Token }

// `text` is as the credit writes it, and `key` is what it's compared by.
pub data Fragment { text: Text, key: Text }

const joining_words: List<Text> = [
  "feat", "featuring", "ft", "vs", "versus", "and", "with", "meets", "pres", "presents",
]

const joining_marks: List<Text> = [",", ";", "&", "+", "×", "/", "|", "(", ")", "[", "]"]

// These belong to a fragment only if they're inside it, as in Jay-Z.
const inner_marks: List<Text> = [".", "-", ":", "'", "\""]

pub fn find(credit: Str, tokens: [Token], found: [Mention]) -> List<Fragment> {
  var is_explained = List.filled_by(tokens.size, at => joins_names(tokens, at))
  for mention in found {
    for at in mention.start..mention.end { is_explained[at] = true }
  }

  var fragments = List<Fragment>(), start = 0
  for end in 0..=tokens.size {
    if end < tokens.size and not is_explained[end] { continue }
    if trimmed_fragment(credit, tokens[start..end]) is some(fragment) { fragments.push(fragment) }
    start = end + 1
  }

  fragments
}

fn joins_names(tokens: [Token], at: Size) -> Bool {
  key = tokens[at].key
  if joining_marks.has(key) { return true }

  // A credit's first word has nothing to join, as in "And One".
  if at == 0 { return false }
  if joining_words.has(key) { return true }

  next = tokens.get(at + 1) else return false
  match key {
    "w" | "f" => next.key == "/"
    // With no name after it, this is a name or the end of one, as in "Lil Nas X feat. Ana".
    "x" => not joining_marks.has(next.key) and not joining_words.has(next.key)
    else => false
  }
}

fn trimmed_fragment(credit: Str, run: [Token]) -> Fragment? {
  first = try run.find_where(token => not inner_marks.has(token.key))
  last = try run.find_last_where(token => not inner_marks.has(token.key))
  Fragment {
    text: credit[run[first].start..run[last].end],
    key: words.key_of(run[first..last + 1]),
  }
}
