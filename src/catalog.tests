fn windows(text: Str) -> List<Text> {
  parse(text, Window { length: 90m }).artists.map(artist => "{artist.name}={artist.window}")
}

test "an artist has the window in its row, or else the default" {
  expect windows("genre,Artist,Window\npop,Ana Ruiz,45\n,DJ Kol,\n,Ruiz,0\n")
    == ["Ana Ruiz=45m", "DJ Kol=1h30m", "Ruiz=0s"]
}

test "a catalog can be just names" {
  expect windows("artist\nAna Ruiz\n!!!\n") == ["Ana Ruiz=1h30m", "!!!=1h30m"]
}

test "a misspelled window column is refused" {
  expect windows("artist,widnow\nAna Ruiz,45\n") fails Mistake {
    line: 1,
    message: "the first row needs a column named \"window\"",
  }
}

test "a repeated name is one artist, as long as the windows agree" {
  expect windows("artist,window\nBeyoncé,90\nBEYONCE,\n") == ["Beyoncé=1h30m"]
  expect windows("artist,window\nBeyoncé,90\nBEYONCE,60\n") fails Mistake {
    line: 3,
    message: "\"Beyoncé\" is already listed, with a window of 1h30m",
  }
}

test "a row needs a name, and a window that can be read" {
  row = each(",90", "\u{200b},90", "Ruiz,-1", "Earth, Wind & Fire")
  expect windows("artist,window\nAna,90\n{row}\n") fails Mistake { line: 3, .. }
}

test "a catalog with no artists is refused" {
  expect windows(each("", "artist\n", "Ana Ruiz\nDJ Kol\n")) fails Mistake { line: 1, .. }
}

test "an artist that stray quotes have pulled into a cell isn't lost" {
  listing = each(
    "artist,window,genre\nZoe,90,\"\nKol,90,\"\n",
    "artist,window\n\"Weird Al,90\nKol,90\nMix 12\",90\n",
    "artist\n\"Weird Al\nKol\nMix 12\"\n",
  )
  expect windows(listing) fails Mistake { line: 2, .. }
}

test "a CR by itself ends a line, and doesn't join two names" {
  expect windows("artist\nAna\rKol\n") == ["Ana=1h30m", "Kol=1h30m"]
}

test "only the headings say what the separator is, whatever comes before and after them" {
  expect windows("artist\rA;B\rC;D\rKol\r") == ["A;B=1h30m", "C;D=1h30m", "Kol=1h30m"]
  expect windows("\u{feff}\nartist;window\nKol;45\n") == ["Kol=45m"]
}
