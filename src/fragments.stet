// Finds the parts of a credit that no catalog name accounts for.
import ./mentions { Mention }
import ./words { Token }

// Covers the tokens `start..end` of a credit. `text` is as the credit writes it, and `key` is what
// it's compared by.
pub data Fragment { start: Size, end: Size, text: Text, key: Text }

const joining_words: List<Text> = [
  "feat", "featuring", "ft", "vs", "versus", "and", "with", "meets", "pres", "presents",
]

const joining_marks: List<Text> = [",", ";", "&", "+", "×", "/", "|", "(", ")", "[", "]"]

// These belong to a fragment only if they're inside it, as in Jay-Z. Every quote has the key `'`.
const inner_marks: List<Text> = [".", ". . .", "-", ":", "'"]

spec fn is_matched(found: [Mention], at: Int) -> Bool {
  any mention in found { mention.start <= at < mention.end }
}

// Whether a fragment could leave this token out, somewhere in some credit.
spec fn may_be_dropped(key: Text) -> Bool {
  joining_words.has(key)
    or joining_marks.has(key)
    or inner_marks.has(key)
    or key == "w"
    or key == "f"
    or key == "x"
}

spec fn has_token(fragments: [Fragment], at: Int) -> Bool {
  any fragment in fragments { fragment.start <= at < fragment.end }
}

spec fn is_quoted_from(fragment: Fragment, credit: Str, tokens: [Token]) -> Bool {
  fragment.start < fragment.end <= tokens.size
    and credit.bytes.slice(tokens[fragment.start].start, tokens[fragment.end - 1].end)
      == fragment.text.bytes
}

pub fn find(credit: Str, tokens: [Token], found: [Mention]) -> List<Fragment> {
  claim every fragment in result {
    is_quoted_from(fragment, credit, tokens)
      or (found.is_empty() and result.size == 1 and fragment.text == credit)
  }

  // No credit vanishes.
  claim if words.has_anything_visible(credit) { not (found.is_empty() and result.is_empty()) }

  // Whatever matches no name is listed, unless it's one of the joining words or marks.
  claim every at in 0..tokens.size {
    is_matched(found, at) or may_be_dropped(tokens[at].key) or has_token(result, at)
  }

  // No part of a matched name is listed.
  claim every at in 0..tokens.size { not (is_matched(found, at) and has_token(result, at)) }

  is_explained = explained_tokens(tokens, found)
  var fragments = List<Fragment>(), start = 0
  for end in 0..=tokens.size {
    invariant every at in start..end { at < tokens.size and not is_explained[at] }
    invariant every at in 0..min(start, tokens.size) {
      is_explained[at] or inner_marks.has(tokens[at].key) or has_token(fragments, at)
    }

    if end < tokens.size and not is_explained[end] { continue }
    if trimmed_fragment(credit, tokens, start, end) is some(fragment) { fragments.push(fragment) }
    start = end + 1
  }

  if found.is_empty() and fragments.is_empty() and words.has_anything_visible(credit) {
    return [whole_fragment(credit, tokens)]
  }

  fragments
}

// Accents with no letter, such as the ditto mark ¨, give no tokens. They're compared as they're
// written, since an empty key would be close to every name.
fn whole_fragment(credit: Str, tokens: [Token]) -> Fragment {
  key = if tokens.is_empty() { copy credit } else { words.key_of(tokens) }
  Fragment { start: 0, end: tokens.size, text: credit, key }
}

// Says of each token whether it's part of a matched name, or only joins names.
fn explained_tokens(tokens: [Token], found: [Mention]) -> List<Bool> {
  claim result.size == tokens.size
  claim every at in 0..tokens.size {
    if is_matched(found, at) {
      result[at]
    } else {
      not result[at] or may_be_dropped(tokens[at].key)
    }
  }

  var roles = List.filled_by(tokens.size, at => role_of(tokens, found, at))

  // A joining word needs a name on each side. Without one, it's a name itself, or part of one.
  var after = Side.no_name
  for at in reverse 0..tokens.size {
    if roles[at] is :joining_word and not can_join(tokens[at], after) { roles[at] = :unknown }
    after = after.beyond(roles[at])
  }

  // Of two in a row, the second is a name, as in "Ana feat. Versus & Kol".
  var before = Side.no_name
  for at in 0..tokens.size {
    invariant every i in 0..tokens.size { is_sound(roles[i], tokens, found, i) }

    if roles[at] is :joining_word and not can_join(tokens[at], before) { roles[at] = :unknown }
    before = if roles[at] is :joining_word { :no_name } else { before.beyond(roles[at]) }
  }

  roles.map(role => role is :matched | :joining_mark | :joining_word)
}

type Role = matched | unknown | joining_word | joining_mark | inner_mark

spec fn is_sound(role: Role, tokens: [Token], found: [Mention], at: Int) -> Bool {
  (role is :matched) == is_matched(found, at)
    and if role is :joining_word | :joining_mark { may_be_dropped(tokens[at].key) }
}

fn role_of(tokens: [Token], found: [Mention], at: Size) -> Role {
  claim is_sound(result, tokens, found, at)

  key = tokens[at].key
  if found.any(mention => mention.start <= at < mention.end) { return :matched }
  if joining_marks.has(key) { return :joining_mark }
  if inner_marks.has(key) { return :inner_mark }
  is_abbreviation = (key == "w" or key == "f") and tokens.get(at + 1)?.key == "/"
  if is_abbreviation or key == "x" or joining_words.has(key) { :joining_word } else { :unknown }
}

// What lies on one side of a token.
type Side = no_name | name_past_joiners | name

// Returns what the next token sees, when it looks past one that has this role.
fn Side.beyond(self, role: Role) -> Side {
  match role {
    :matched | :unknown => :name
    :joining_word | :joining_mark if self is :name => :name_past_joiners
    else => self
  }
}

// Only inner marks can stand between an x and its names. So it cuts "The X-Ecutioners", and neither
// of those in "Lil Nas X & X Ambassadors" does.
fn can_join(word: Token, side: Side) -> Bool {
  if word.key == "x" { side is :name } else { side is not :no_name }
}

fn trimmed_fragment(credit: Str, tokens: [Token], start: Size, end: Size) -> Fragment? {
  claim if result is some(fragment) {
    start <= fragment.start and fragment.end <= end and is_quoted_from(fragment, credit, tokens)
  }

  claim every at in start..end {
    inner_marks.has(tokens[at].key)
      or (result is some(fragment) and fragment.start <= at < fragment.end)
  }

  run = tokens[start..end]
  first = try run.find_where(token => not inner_marks.has(token.key))
  last = try run.find_last_where(token => not inner_marks.has(token.key))
  Fragment {
    start: start + first,
    end: start + last + 1,
    text: credit[run[first].start..run[last].end],
    key: words.key_of(run[first..last + 1]),
  }
}
