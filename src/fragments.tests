fn fragments_of(credit: Str) -> List<Text> {
  finder = mentions.Finder.new(["ana ruiz", "dj kol", "simon & garfunkel", "and also"])
    else panic("the catalog is small")
  tokens = words.tokenize(credit)
  find(credit, tokens, finder.find(tokens)).map(fragment => fragment.text)
}

test "what only joins names isn't a fragment" {
  joiner = each(" feat. ", " (Ft. ", " VS ", " x ", " w/ ", ", and ", " & ", " - ", "/")
  expect fragments_of("Ana Ruiz{joiner}DJ Kol").is_empty()
  expect fragments_of(each("", "Simon & Garfunkel")).is_empty()
}

// The next tests write out the lists in NOTES.md, so that a change to the code's own lists shows.
test "each joining word cuts a fragment, unless it's the first word or part of a longer one" {
  word = each("feat", "featuring", "ft", "vs", "versus", "and", "with", "meets", "pres", "presents")
  expect fragments_of("Zoe {word} Max") == ["Zoe", "Max"]
  expect fragments_of("Zoe {word.upper_ascii()}. Max") == ["Zoe", "Max"]
  expect fragments_of("Ana Ruiz {word} DJ Kol").is_empty()
  expect fragments_of("{word} Max") == ["{word} Max"]
  expect fragments_of("Zoe {word}o Max") == ["Zoe {word}o Max"]
}

test "w and f cut a fragment only before a slash" {
  letter = each("w", "f", "W", "F")
  expect fragments_of("Zoe {letter}/ Max") == ["Zoe", "Max"]
  expect fragments_of("Zoe {letter} Max") == ["Zoe {letter} Max"]
  expect fragments_of("Zoe {letter}") == ["Zoe {letter}"]
}

test "the joining marks cut a fragment, the inner ones are dropped at its ends, and others stay" {
  for mark in `!"#$%&'()*+,-./:;<=>?@[\]^_{|}~×`.chars {
    inside = fragments_of("Zoe {mark} Max")
    around = fragments_of("{mark}Zoe{mark}")
    if ",;&+×/|()[]".char_list().has(mark) {
      expect inside == ["Zoe", "Max"] and around == ["Zoe"]
    } else if `.-:'"`.char_list().has(mark) {
      expect inside == ["Zoe {mark} Max"] and around == ["Zoe"]
    } else {
      expect inside == ["Zoe {mark} Max"] and around == ["{mark}Zoe{mark}"]
    }
  }
}

test "each unknown name is a fragment, as it was written" {
  expect fragments_of("Zoë  Park feat. Ana Ruiz, Jay-Z & \"Big Al\" (DJ Kol Remix)")
    == ["Zoë  Park", "Jay-Z", "Big Al", "Remix"]
}

test "a name that's only symbols is a fragment" {
  expect fragments_of("Ana Ruiz feat. !!!") == ["!!!"]
}

test "a credit that gives nothing else is a fragment, marks and all" {
  credit = each("-", "+/-", "( … )", "\"-\"", "\u{301}")
  expect fragments_of(credit) == [credit]
  expect fragments_of("Ana Ruiz {credit}").is_empty()
  expect fragments_of("Zoe, {credit}") == ["Zoe"]
}

test "a joining word that has nothing to join is part of a name" {
  expect fragments_of("And One") == ["And One"]
  expect fragments_of("Lil Nas X feat. Andrew W.K.") == ["Lil Nas X", "Andrew W.K"]
  expect fragments_of(each("X", "Ana Ruiz (feat. X)", "Ana Ruiz, X, DJ Kol")) == ["X"]
}

test "a quote or a period isn't a name for a joining word to join" {
  expect fragments_of(each(`Ana Ruiz feat. "X"`, "Ana Ruiz feat. X.")) == ["X"]
  expect fragments_of(`"Lil Nas X" feat. Ana Ruiz`) == ["Lil Nas X"]
  expect fragments_of("…And Zoe…") == ["And Zoe"]
  expect fragments_of("“With Honor”") == ["With Honor"]
}

test "an x cuts only if a name follows it" {
  expect fragments_of("Lil Nas X {each("w/", "f/", "x", "&")} Ana Ruiz") == ["Lil Nas X"]
  expect fragments_of("Ana Ruiz x X x DJ Kol") == ["X"]
  expect fragments_of(`Zoe x "Max"`) == ["Zoe", "Max"]
  expect fragments_of("Zoe x And Also") == ["Zoe"]
}

test "an x cuts across a period, an ellipsis, a dash, a colon or a quote" {
  mark = each(".", "…", "-", ":", "\"")
  expect fragments_of(each("Zoe X{mark}Max", "Zoe{mark}X Max")) == ["Zoe", "Max"]
}

test "a name that looks like a joining word is listed, even if it isn't the credit's first" {
  expect fragments_of(each("Ana Ruiz feat. Versus", "Ana Ruiz vs. Versus & DJ Kol")) == ["Versus"]
  expect fragments_of("Ana Ruiz (feat. With Confidence)") == ["With Confidence"]
  expect fragments_of("Ana Ruiz {each("feat.", "&")} X Ambassadors") == ["X Ambassadors"]
  expect fragments_of("Ana Ruiz feat. X DJ Kol") == ["X"]
}

table Piece  | text: Str {
  known      | "Ana Ruiz"
  half_known | "Kol"
  unknown    | "Zoe"
  feat       | "feat."
  comma      | ","
  dash       | "-"
}

test "every unknown word is listed once, and no known name is" (pieces: List<Piece>) {
  listed = fragments_of(pieces.map(piece => piece.text).join(" ")).join(" ")
  expect listed.count("Zoe") == pieces.count(piece => piece is :unknown)
  expect listed.count("Kol") == pieces.count(piece => piece is :half_known)
  expect not listed.contains("Ana") and not listed.contains("Ruiz")
}

table Part | text: Str {
  known    | "Ana Ruiz"
  unknown  | "Zoe"
  versus   | "Versus"
  x        | "x"
  w        | "w"
  slash    | "/"
  period   | "."
}

test "a word is only left out if it stands between two that are matched or listed" (
  parts: List<Part>,
) {
  credit = parts.map(part => part.text).join(" ")
  tokens = words.tokenize(credit)
  finder = mentions.Finder.new(["ana ruiz"]) else panic("the catalog is small")
  found = finder.find(tokens)
  listed = find(credit, tokens, found)

  // This has a letter for each word, k if it's kept and d if it's dropped.
  var fates = ""
  for at, token in tokens {
    if token.key == "/" or token.key == "." { continue }
    is_kept = found.any(name => name.start <= at < name.end)
      or listed.any(fragment => fragment.start <= at < fragment.end)
    fates.add(if is_kept { "k" } else { "d" })
  }

  expect not "d{fates}d".contains("dd") or fates.is_empty()
}
