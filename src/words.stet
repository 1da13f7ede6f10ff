// Cuts a name or a credit into tokens: its words, and each punctuation mark or symbol. Names are
// matched as whole tokens, which is what keeps a match on word boundaries.
import text_search
import unicode

// `start` and `end` are byte offsets in the text as it was written. `key` is what tokens are
// compared by. It's never empty, and only has spaces between its parts, as in `d ' angelo`.
pub data Token { start: Size, end: Size, key: Text }

type Kind = letter | apostrophe | symbol | space | invisible

// A character as a person sees it, together with its accents.
data Glyph { start: Size, end: Size, kind: Kind }

spec fn is_letter_at(glyphs: [Glyph], at: Int) -> Bool {
  0 <= at < glyphs.size and glyphs[at].kind is :letter
}

// A word is a run of letters and digits, with any apostrophes inside it.
spec fn is_in_word(glyphs: [Glyph], at: Int) -> Bool {
  is_letter_at(glyphs, at)
    or (is_letter_at(glyphs, at - 1)
      and is_letter_at(glyphs, at + 1)
      and glyphs[at].kind is :apostrophe)
}

// Whether a cut just before `glyphs[at]` leaves every word whole.
spec fn is_boundary(glyphs: [Glyph], at: Int) -> Bool {
  not (is_in_word(glyphs, at - 1) and is_in_word(glyphs, at))
}

// Whether `glyphs[from..to]` has a boundary at each end, and none inside.
spec fn is_word_or_mark(glyphs: [Glyph], from: Int, to: Int) -> Bool {
  0 <= from < to <= glyphs.size
    and glyphs[from].kind is not :space
    and is_boundary(glyphs, from)
    and is_boundary(glyphs, to)
    and every at in from + 1..to { not is_boundary(glyphs, at) }
}

spec fn is_whole(token: Token, glyphs: [Glyph]) -> Bool {
  any from in 0..glyphs.size {
    any to in from + 1..=glyphs.size {
      is_word_or_mark(glyphs, from, to)
        and token.start == glyphs[from].start
        and token.end == glyphs[to - 1].end
    }
  }
}

// Whether each word or mark that starts in `glyphs[..count]` is one of the tokens, if it has a key.
spec fn has_every_word(tokens: [Token], text: Str, glyphs: [Glyph], count: Int) -> Bool {
  every from in 0..count {
    every to in from + 1..=glyphs.size {
      if is_word_or_mark(glyphs, from, to)
          and token_at(text, glyphs[from].start, glyphs[to - 1].end) is some(token) {
        tokens.has(token)
      }
    }
  }
}

pub fn tokenize(text: Str) -> List<Token> {
  spec seen = visible_glyphs(text)

  // Each token is one whole word or one mark, so it starts and ends on a word boundary.
  claim every token in result {
    is_whole(token, seen) and token_at(text, token.start, token.end) == token
  }

  claim has_every_word(result, text, seen, seen.size)
  claim every i in 1..result.size { result[i - 1].end <= result[i].start }

  glyphs = visible_glyphs(text)
  var tokens = List<Token>(), at = 0
  while at < glyphs.size {
    // Each step takes a whole word, a mark or a space, so the next one starts on a boundary too.
    invariant is_boundary(glyphs, at)
    invariant every token in tokens {
      is_whole(token, glyphs) and token_at(text, token.start, token.end) == token
    }

    invariant has_every_word(tokens, text, glyphs, at)
    invariant every token in tokens { at > 0 and token.end <= glyphs[at - 1].end }

    from = at
    if glyphs[from].kind is :space {
      at += 1
      continue
    }

    at = end_of_token(glyphs, from)
    if token_at(text, glyphs[from].start, glyphs[at - 1].end) is some(token) { tokens.push(token) }
  }

  tokens
}

// Returns where the word or mark that starts at `from` ends.
fn end_of_token(glyphs: [Glyph], from: Size) -> Size {
  proved require from < glyphs.size
    and glyphs[from].kind is not :space
    and is_boundary(glyphs, from)
  claim is_word_or_mark(glyphs, from, result)

  var at = from + 1
  if glyphs[from].kind is not :letter { return at }
  while continues_word(glyphs[at..]) { at += 1 }

  at
}

// Returns none for an accent that has no letter under it, since nothing is left of that.
fn token_at(text: Str, start: Size, end: Size) -> Token? {
  claim if result is some(token) {
    token.start == start and token.end == end and token.key == comparison_key(text[start..end])
  }

  claim (result is none) == comparison_key(text[start..end]).is_empty()

  key = comparison_key(text[start..end])
  if key.is_empty() { none } else { Token { start, end, key } }
}

// Two texts have the same key if they differ only in case, accents, spacing, or the style of their
// quotes and dashes.
pub fn key_of(tokens: [Token]) -> Text {
  claim is_key_of(result, tokens)

  tokens.map(token => token.key).join(" ")
}

pub fn name_key(name: Str) -> Text { key_of(tokenize(name)) }

pub spec fn is_key_of(key: Str, tokens: [Token]) -> Bool {
  key == tokens.map(token => token.key).join(" ")
}

// This goes by characters and not tokens, since an accent with no letter can be seen too.
pub fn has_anything_visible(text: Str) -> Bool {
  text.char_list().any(c => kind_of(c) is not :space | :invisible)
}

// An accent is neither, and nor is an apostrophe, though Unicode counts some of those as letters.
pub fn has_letter_or_digit(text: Str) -> Bool {
  text.char_list().any(c => kind_of(c) is :letter and (unicode.is_letter(c) or is_numeral(c)))
}

fn is_numeral(c: Char) -> Bool {
  unicode.category(c) is :decimal_number | :letter_number | :other_number
}

// An apostrophe between letters is part of the word, as in D'Angelo.
fn continues_word(rest: [Glyph]) -> Bool {
  match rest {
    [next, ..] if next.kind is :letter => true
    [next, after, ..] => next.kind is :apostrophe and after.kind is :letter
    else => false
  }
}

fn visible_glyphs(text: Str) -> List<Glyph> {
  claim every i in 0..result.size {
    every j in 0..i { result[j].end <= result[i].start }
  }

  claim every glyph in result { glyph.start < glyph.end }

  var glyphs = List<Glyph>(), start = 0
  for grapheme in unicode.graphemes(text) {
    end = start + grapheme.size
    kind = kind_of(grapheme.char_list()[0])
    if kind is not :invisible { glyphs.push(Glyph { start, end, kind }) }
    start = end
  }

  glyphs
}

fn kind_of(c: Char) -> Kind {
  if unicode.is_default_ignorable(c) { return :invisible }
  if apostrophes.has(c) { return :apostrophe }
  if c.is_space() or unicode.category(c) is :control { return :space }
  if unicode.is_punctuation_or_symbol(c) { :symbol } else { :letter }
}

// Each mark is set off by spaces, so that N'Roses has the key of N' Roses, and … that of ". . .".
fn comparison_key(token: Str) -> Text {
  var plain = ""
  for c in token.chars {
    if not unicode.is_default_ignorable(c) { plain.push_char(plain_punctuation(c)) }
  }

  // NFKC turns full-width letters into ordinary ones, and spells out some marks.
  var spaced = ""
  for c in text_search.fold(unicode.fold_full(unicode.nfkc(plain))).chars {
    if kind_of(c) is :letter { spaced.push_char(c) } else { spaced.add(" {plain_punctuation(c)} ") }
  }

  spaced.words().list().join(" ")
}

const apostrophes = "'‘’‛ʻʼʽʹ`´′＇\u{ff40}".char_list()

const other_quotes =
  "\"“”„\u{201f}⹂\u{2033}\u{ff02}‚«»‹›「」『』｢｣\u{301d}\u{301e}\u{301f}﹁﹂﹃﹄".char_list()

fn plain_punctuation(c: Char) -> Char {
  if apostrophes.has(c) or other_quotes.has(c) { return '\'' }
  if c == '⁓' or unicode.category(c) is :dash_punctuation { '-' } else { c }
}
