// The station's artists, each with a separation window.
import ./sheet { Mistake, Row }
import ./window { Window }
import ./words

pub data Artist { name: Text, window: Window }

// `keys[i]` is what `artists[i]` is compared by. No key is empty, and no two are the same.
pub type Catalog { pub readonly artists: List<Artist>, pub readonly keys: List<Text> }
  where artists.size == keys.size

// An artist whose row gives no window gets `default_window`.
pub fn parse(text: Str, default_window: Window) -> Catalog {
  listing = sheet.parse(text)
  name_column = listing.column("artist")

  // If any other column could be ignored, a misspelled heading would lose every window unnoticed.
  window_column: Size? = if listing.columns.size > 1 { listing.column("window") } else { none }

  var by_key = Map<Text, Artist>()
  for row in listing.rows {
    name = row.cells[name_column]
    key = words.key_of(words.tokenize(name))
    if key.is_empty() { fail row.mistake("the artist's name is missing") }

    artist = Artist { name, window: own_window(row, window_column) else default_window }
    listed = by_key.get_or_insert(key, artist)
    if listed.window != artist.window {
      fail row.mistake("\"{listed.name}\" is already listed, with a window of {listed.window}")
    }
  }

  // With no artists, every log would pass.
  if by_key.is_empty() {
    fail Mistake { line: 1, message: "no artists follow the headings" }
  }

  Catalog { artists: by_key.values(), keys: by_key.keys() }
}

fn own_window(row: Row, column: Size?) -> Window? {
  cell = row.cells[try column]
  if cell.is_empty() { return none }
  Window.read(cell) else fail row.mistake("the window \"{cell}\" {window.hint}")
}
