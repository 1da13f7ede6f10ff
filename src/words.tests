fn pieces(text: Str) -> List<Text> {
  tokenize(text).map(token => copy text[token.start..token.end])
}

test "a text is cut into words and single marks" {
  expect pieces("Ana Ruiz feat.DJ  Kol") == ["Ana", "Ruiz", "feat", ".", "DJ", "Kol"]
  expect pieces("AC/DC & Jay-Z") == ["AC", "/", "DC", "&", "Jay", "-", "Z"]
  expect pieces("!!! U2") == ["!", "!", "!", "U2"]
  expect pieces(" \t\u{a0}").is_empty()
}

test "letters of any alphabet, and their accents, stay in their word" {
  expect pieces("Björk×Кино") == ["Björk", "×", "Кино"]
  expect pieces("Bjo\u{308}rk 椎名林檎 किशोर") == ["Bjo\u{308}rk", "椎名林檎", "किशोर"]
}

test "an apostrophe is part of a word only between letters" {
  expect pieces("D’Angelo") == ["D’Angelo"]
  expect pieces("Guns N' Roses") == ["Guns", "N", "'", "Roses"]
  expect pieces("'Kol'") == ["'", "Kol", "'"]
}

test "every style of apostrophe keeps a word whole, and has the same key" {
  mark = each("'", "‘", "’", "ʻ", "ʼ", "`", "´", "′", "＇", "‛", "ʽ", "ʹ", "\u{ff40}")
  expect pieces("D{mark}Angelo") == ["D{mark}Angelo"]
  expect name_key("{mark}D{mark}Angelo") == "' d ' angelo"
}

test "of the ASCII characters, only letters, digits and apostrophes keep a word whole" {
  for byte in 0..128 {
    c = Char(u8(byte))
    is_inner = c is 'a'..='z' | 'A'..='Z' | '0'..='9' | '\'' | '`'
    is_gap = byte <= 32 or byte == 127
    expect tokenize("a{c}b").size == if is_inner { 1 } else if is_gap { 2 } else { 3 }
  }
}

test "keys ignore case, accents, spacing and typography" {
  expect name_key("  BEYONCÉ ") == "beyonce"
  expect name_key("Beyonce\u{301}") == "beyonce"
  expect name_key("Simon&Garfunkel") == name_key("simon  &\u{a0}garfunkel")
  expect name_key("D’Angelo–“Jay”") == name_key(`D'Angelo-"Jay"`)
  expect name_key("ＤＪ Straße") == "dj strasse"
  expect name_key("\u{200e}Ru\u{ad}iz\u{200b}") == "ruiz"
  expect name_key("\u{301}") == ""
}

// Unicode's own lists say what a quote, a dash or a punctuation mark is.
fn chars_with(property: Str) -> List<Char> {
  ranges = unicode.property_ranges(property) else panic("the test names a property")
  var chars = List<Char>()
  for at in 0..ranges.size by 2 {
    for code in ranges[at]..=ranges[at + 1] {
      chars.push(Char.of(u32(code)) else panic("the test's properties have no surrogates"))
    }
  }

  chars
}

test "all quotes have one key, and so do all dashes" {
  (property, plain) = each(("Quotation_Mark", "\""), ("Dash", "-"))
  for mark in chars_with(property) { expect (mark, name_key("{mark}")) == (mark, name_key(plain)) }
}

test "no punctuation mark is changed by the spaces around it, or by being spelled out" {
  for mark in chars_with("Punctuation") {
    spaced = name_key("a {mark} b")
    for text in ["a{mark}b", "a{mark} b", "a {mark}b", spaced] { expect name_key(text) == spaced }
  }
}

test "keys keep punctuation, and the breaks between words" {
  expect name_key("Ana, Ruiz") != name_key("Ana Ruiz")
  expect name_key("AnaRuiz") != name_key("Ana Ruiz")
}

test "the tokens of any text are in order, with keys that have no spare spaces" (text: Text) {
  var previous_end = 0
  for token in tokenize(text) {
    expect previous_end <= token.start < token.end <= text.size
    expect not token.key.is_empty() and token.key == token.key.words().list().join(" ")
    previous_end = token.end
  }
}
