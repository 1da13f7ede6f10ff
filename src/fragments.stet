// Finds the parts of a credit that no catalog name accounts for.
import ./mentions { Mention }
import ./words { Token }

// Covers the tokens `start..end` of a credit. `text` is as the credit writes it, and `key` is what
// it's compared by.
pub data Fragment { start: Size, end: Size, text: Text, key: Text }

const joining_words: List<Text> = [
  "feat", "featuring", "ft", "vs", "versus", "and", "with", "meets", "pres", "presents",
]

const joining_marks: List<Text> = [",", ";", "&", "+", "×", "/", "|", "(", ")", "[", "]"]

// These belong to a fragment only if they're inside it, as in Jay-Z. Every quote has the key `'`.
const inner_marks: List<Text> = [".", ". . .", "-", ":", "'"]

spec fn is_matched(found: [Mention], at: Int) -> Bool {
  any mention in found { mention.start <= at < mention.end }
}

// Whether a fragment could leave this token out, somewhere in some credit.
spec fn may_be_dropped(key: Text) -> Bool {
  joining_words.has(key)
    or joining_marks.has(key)
    or inner_marks.has(key)
    or key == "w"
    or key == "f"
    or key == "x"
}

spec fn has_token(fragments: [Fragment], at: Int) -> Bool {
  any fragment in fragments { fragment.start <= at < fragment.end }
}

spec fn is_quoted_from(fragment: Fragment, credit: Str, tokens: [Token]) -> Bool {
  fragment.start < fragment.end <= tokens.size
    and credit.bytes.slice(tokens[fragment.start].start, tokens[fragment.end - 1].end)
      == fragment.text.bytes
}

pub fn find(credit: Str, tokens: [Token], found: [Mention]) -> List<Fragment> {
  claim every fragment in result { is_quoted_from(fragment, credit, tokens) }

  // Whatever matches no name is listed, unless it's one of the joining words or marks.
  claim every at in 0..tokens.size {
    is_matched(found, at) or may_be_dropped(tokens[at].key) or has_token(result, at)
  }

  // No part of a matched name is listed.
  claim every at in 0..tokens.size { not (is_matched(found, at) and has_token(result, at)) }

  is_explained = explained_tokens(tokens, found)
  var fragments = List<Fragment>(), start = 0
  for end in 0..=tokens.size {
    invariant every at in start..end { at < tokens.size and not is_explained[at] }
    invariant every at in 0..min(start, tokens.size) {
      is_explained[at] or inner_marks.has(tokens[at].key) or has_token(fragments, at)
    }

    if end < tokens.size and not is_explained[end] { continue }
    if trimmed_fragment(credit, tokens, start, end) is some(fragment) { fragments.push(fragment) }
    start = end + 1
  }

  fragments
}

// Says of each token whether it's part of a matched name, or only joins names.
fn explained_tokens(tokens: [Token], found: [Mention]) -> List<Bool> {
  claim result.size == tokens.size
  claim every at in 0..tokens.size {
    if is_matched(found, at) {
      result[at]
    } else {
      not result[at] or may_be_dropped(tokens[at].key)
    }
  }

  var is_explained = List.filled(tokens.size, false), name_follows = false
  for at in reverse 0..tokens.size {
    is_name = found.any(mention => mention.start <= at < mention.end)
    is_joiner = not is_name and joins_names(tokens, at, name_follows)
    is_explained[at] = is_name or is_joiner
    if is_name or not inner_marks.has(tokens[at].key) { name_follows = not is_joiner }
  }

  is_explained
}

fn joins_names(tokens: [Token], at: Size, name_follows: Bool) -> Bool {
  key = tokens[at].key
  if joining_marks.has(key) { return true }

  // A credit's first word has nothing to join, as in "And One".
  if tokens[..at].all(token => inner_marks.has(token.key)) { return false }
  match key {
    "w" | "f" => tokens.get(at + 1)?.key == "/"
    // With no name after it, this is a name or the end of one, as in "Lil Nas X feat. Ana".
    "x" => name_follows
    else => joining_words.has(key)
  }
}

fn trimmed_fragment(credit: Str, tokens: [Token], start: Size, end: Size) -> Fragment? {
  claim if result is some(fragment) {
    start <= fragment.start and fragment.end <= end and is_quoted_from(fragment, credit, tokens)
  }

  claim every at in start..end {
    inner_marks.has(tokens[at].key)
      or (result is some(fragment) and fragment.start <= at < fragment.end)
  }

  run = tokens[start..end]
  first = try run.find_where(token => not inner_marks.has(token.key))
  last = try run.find_last_where(token => not inner_marks.has(token.key))
  Fragment {
    start: start + first,
    end: start + last + 1,
    text: credit[run[first].start..run[last].end],
    key: words.key_of(run[first..last + 1]),
  }
}
