// Cuts a name or a credit into tokens: its words, and each punctuation mark or symbol. Names are
// matched as whole tokens, which is what keeps a match on word boundaries.
import text_search
import unicode

// `start` and `end` are byte offsets in the text as it was written. `key` is what tokens are
// compared by. It's never empty, and never has a space in it.
pub data Token { start: Size, end: Size, key: Text }

type Kind = letter | apostrophe | symbol | space | invisible

// A character as a person sees it, together with its accents.
data Glyph { start: Size, end: Size, kind: Kind }

pub fn tokenize(text: Str) -> List<Token> {
  glyphs = visible_glyphs(text)
  var tokens = List<Token>(), at = 0
  while at < glyphs.size {
    first = glyphs[at]
    is_word = first.kind is :letter
    at += 1
    if first.kind is :space { continue }
    while is_word and continues_word(glyphs[at..]) { at += 1 }

    end = glyphs[at - 1].end
    key = comparison_key(text[first.start..end])

    // Nothing is left of an accent that has no letter under it.
    if not key.is_empty() { tokens.push(Token { start: first.start, end, key }) }
  }

  tokens
}

// Two texts have the same key if they differ only in case, accents, spacing, or the style of their
// quotes and dashes.
pub fn key_of(tokens: [Token]) -> Text { tokens.map(token => token.key).join(" ") }

// An apostrophe between letters is part of the word, as in D'Angelo.
fn continues_word(rest: [Glyph]) -> Bool {
  match rest {
    [next, ..] if next.kind is :letter => true
    [next, after, ..] => next.kind is :apostrophe and after.kind is :letter
    else => false
  }
}

fn visible_glyphs(text: Str) -> List<Glyph> {
  var glyphs = List<Glyph>(), start = 0
  for grapheme in unicode.graphemes(text) {
    end = start + grapheme.size
    kind = kind_of(grapheme.char_list()[0])
    if kind is not :invisible { glyphs.push(Glyph { start, end, kind }) }
    start = end
  }

  glyphs
}

fn kind_of(c: Char) -> Kind {
  if unicode.is_default_ignorable(c) { return :invisible }
  if plain_punctuation(c) == '\'' { return :apostrophe }
  if c.is_space() or unicode.category(c) is :control { return :space }
  if unicode.is_punctuation_or_symbol(c) { :symbol } else { :letter }
}

fn comparison_key(token: Str) -> Text {
  var plain = ""
  for c in token.chars {
    if not unicode.is_default_ignorable(c) { plain.push_char(plain_punctuation(c)) }
  }

  // NFKC turns full-width letters into ordinary ones, but it also puts spaces in a few symbols.
  text_search.fold(unicode.fold_full(unicode.nfkc(plain))).replace(" ", "")
}

fn plain_punctuation(c: Char) -> Char {
  match c {
    '‘' | '’' | 'ʻ' | 'ʼ' | '`' | '´' | '′' | '＇' => '\''
    '“' | '”' | '„' => '"'
    else => if unicode.category(c) is :dash_punctuation { '-' } else { c }
  }
}
