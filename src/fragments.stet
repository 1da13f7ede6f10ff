// Finds the parts of a credit that no catalog name accounts for.
import ./mentions { Mention }
import ./words { Token }

// `text` is as the credit writes it, and `key` is what it's compared by.
pub data Fragment { text: Text, key: Text }

const joining_words: List<Text> = [
  "feat", "featuring", "ft", "vs", "versus", "and", "with", "meets", "pres", "presents",
]

const joining_marks: List<Text> = [",", ";", "&", "+", "×", "/", "|", "(", ")", "[", "]"]

// These belong to a fragment only if they're inside it, as in Jay-Z.
const inner_marks: List<Text> = [".", "-", ":", "'", "\""]

pub fn find(credit: Str, tokens: [Token], found: [Mention]) -> List<Fragment> {
  is_explained = explained_tokens(tokens, found)
  var fragments = List<Fragment>(), start = 0
  for end in 0..=tokens.size {
    if end < tokens.size and not is_explained[end] { continue }
    if trimmed_fragment(credit, tokens[start..end]) is some(fragment) { fragments.push(fragment) }
    start = end + 1
  }

  fragments
}

// Says of each token whether it's part of a matched name, or only joins names.
fn explained_tokens(tokens: [Token], found: [Mention]) -> List<Bool> {
  var is_explained = List.filled(tokens.size, false), name_follows = false
  for at in reverse 0..tokens.size {
    is_matched = found.any(mention => mention.start <= at < mention.end)
    is_joiner = not is_matched and joins_names(tokens, at, name_follows)
    is_explained[at] = is_matched or is_joiner
    if is_matched or not inner_marks.has(tokens[at].key) { name_follows = not is_joiner }
  }

  is_explained
}

fn joins_names(tokens: [Token], at: Size, name_follows: Bool) -> Bool {
  key = tokens[at].key
  if joining_marks.has(key) { return true }

  // A credit's first word has nothing to join, as in "And One".
  if tokens[..at].all(token => inner_marks.has(token.key)) { return false }
  match key {
    "w" | "f" => tokens.get(at + 1)?.key == "/"
    // With no name after it, this is a name or the end of one, as in "Lil Nas X feat. Ana".
    "x" => name_follows
    else => joining_words.has(key)
  }
}

fn trimmed_fragment(credit: Str, run: [Token]) -> Fragment? {
  first = try run.find_where(token => not inner_marks.has(token.key))
  last = try run.find_last_where(token => not inner_marks.has(token.key))
  Fragment {
    text: credit[run[first].start..run[last].end],
    key: words.key_of(run[first..last + 1]),
  }
}
