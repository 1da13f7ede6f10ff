// The station's artists, each with a separation window.
import ./sheet { Mistake, Row, Sheet }
import ./window { Window }
import ./words

pub data Artist { name: Text, window: Window }

// `keys[i]` is what `artists[i]` is compared by. No key is empty, and no two are the same.
pub type Catalog { pub readonly artists: List<Artist>, pub readonly keys: List<Text> }
  where artists.size == keys.size

// Whether the row has this key's name, and gives it this window.
spec fn lists(listing: Sheet, row: Row, key: Text, length: Window, default_window: Window) -> Bool {
  listing.cell(row, "artist") is some(name)
    and words.name_key(name) == key
    and if listing.cell(row, "window") is some(cell) and cell != "" {
      Window.read(cell) == length
    } else {
      length == default_window
    }
}

// An artist whose row gives no window gets `default_window`.
pub fn parse(text: Str, default_window: Window) -> Catalog {
  // Unless the whole catalog is refused, each row's artist is in it, with that row's window.
  claim if succeeds {
    sheet.parse(text) returns read and every row in read.rows {
      any i in 0..result.keys.size {
        lists(read, row, result.keys[i], result.artists[i].window, default_window)
      }
    }
  }

  claim if succeeds {
    sheet.parse(text) returns read and every artist in result.artists {
      any row in read.rows { read.cell(row, "artist") == artist.name }
    }
  }

  claim if succeeds {
    every i in 0..result.keys.size {
      result.keys[i] == words.name_key(result.artists[i].name)
        and result.keys[i] != ""
        and not result.keys[..i].has(result.keys[i])
    }
  }

  listing = sheet.parse(text)
  name_column = listing.column("artist")

  // If any other column could be ignored, a misspelled heading would lose every window unnoticed.
  window_column: Size? = if listing.columns.size > 1 { listing.column("window") } else { none }

  var by_key = Map<Text, Artist>()
  for at, row in listing.rows {
    invariant every done in listing.rows[..at] {
      any key, artist in by_key { lists(listing, done, key, artist.window, default_window) }
    }

    invariant every key, artist in by_key {
      key == words.name_key(artist.name)
        and key != ""
        and any source in listing.rows { listing.cell(source, "artist") == artist.name }
    }

    name = row.cells[name_column]
    key = words.name_key(name)
    if key.is_empty() { fail row.mistake("the artist's name is missing") }

    artist = Artist { name, window: own_window(row, window_column) else default_window }
    listed = by_key.get_or_insert(key, artist)
    if listed.window != artist.window {
      fail row.mistake("\"{listed.name}\" is already listed, with a window of {listed.window}")
    }
  }

  // With no artists, every log would pass.
  if by_key.is_empty() {
    fail Mistake { line: 1, message: "no artists follow the headings" }
  }

  Catalog { artists: by_key.values(), keys: by_key.keys() }
}

fn own_window(row: Row, column: Size?) -> Window? {
  cell = row.cells[try column]
  if cell.is_empty() { return none }
  Window.read(cell) else fail row.mistake("the window \"{cell}\" {window.hint}")
}
