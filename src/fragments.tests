fn fragments_of(credit: Str) -> List<Text> {
  finder = mentions.Finder.new(["ana ruiz", "dj kol", "simon & garfunkel"])
    else panic("the catalog is small")
  tokens = words.tokenize(credit)
  find(credit, tokens, finder.find(tokens)).map(fragment => fragment.text)
}

test "what only joins names isn't a fragment" {
  joiner = each(" feat. ", " (Ft. ", " VS ", " x ", " w/ ", ", and ", " & ", " - ", "/")
  expect fragments_of("Ana Ruiz{joiner}DJ Kol").is_empty()
  expect fragments_of(each("", "-", "Simon & Garfunkel")).is_empty()
}

test "each unknown name is a fragment, as it was written" {
  expect fragments_of("Zoë  Park feat. Ana Ruiz, Jay-Z & \"Big Al\" (DJ Kol Remix)")
    == ["Zoë  Park", "Jay-Z", "Big Al", "Remix"]
}

test "a name that's only symbols is a fragment" {
  expect fragments_of("Ana Ruiz feat. !!!") == ["!!!"]
}

test "a joining word that has nothing to join is part of a name" {
  expect fragments_of("And One") == ["And One"]
  expect fragments_of("Lil Nas X feat. Andrew W.K.") == ["Lil Nas X", "Andrew W.K"]
  expect fragments_of(each("X", "Ana Ruiz (feat. X)", "Ana Ruiz, X, DJ Kol")) == ["X"]
}

table Piece  | text: Str {
  known      | "Ana Ruiz"
  half_known | "Kol"
  unknown    | "Zoe"
  feat       | "feat."
  comma      | ","
  dash       | "-"
}

test "every unknown word is listed once, and no known name is" (pieces: List<Piece>) {
  listed = fragments_of(pieces.map(piece => piece.text).join(" ")).join(" ")
  expect listed.count("Zoe") == pieces.count(piece => piece is :unknown)
  expect listed.count("Kol") == pieces.count(piece => piece is :half_known)
  expect not listed.contains("Ana") and not listed.contains("Ruiz")
}
