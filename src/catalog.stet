// The station's artists, each with a separation window, and any other spellings and members.
part proofs/catalog

import unicode
import ./groups
import ./sheet { Column, Row, Sheet }
import ./window { Window }
import ./words

pub data Artist { name: Text, window: Window }

// Other modules know an artist by their position in `artists`, which is the order of their first
// rows. `keys` has what each name and alias is compared by, and `keys[i]` stands for the artist
// `owners[i]`. No key is empty, and no two are the same. `members[i]` has the members that the rows
// of `artists[i]` list.
pub type Catalog {
  pub readonly artists: List<Artist>,
  pub readonly keys: List<Text>,
  pub readonly owners: List<Size>,
  pub readonly members: List<List<Size>>,
} where keys.size == owners.size and members.size == artists.size

const artist_column = Column { heading: "artist", presence: :needed }
const window_column = Column { heading: "window", presence: :needed_beside_unused }
const aliases_column = Column { heading: "aliases", mistaken: "alias" }
const members_column = Column { heading: "members", mistaken: "member" }
const columns: List<Column> = [artist_column, window_column, aliases_column, members_column]

// Whether the row has this key's name, and gives it this window.
spec fn gives_window(
  listing: Sheet,
  row: Row,
  key: Text,
  its_window: Window,
  default_window: Window,
) -> Bool {
  listing.cell(row, "artist") is some(name)
    and words.name_key(name) == key
    and if listing.cell(row, "window") is some(cell) and cell != "" {
      Window.read(cell) == its_window
    } else {
      its_window == default_window
    }
}

spec fn is_row_of(listing: Sheet, row: Row, artist: Artist) -> Bool {
  listing.cell(row, "artist") is some(name) and words.name_key(name) == words.name_key(artist.name)
}

spec fn row_has(listing: Sheet, row: Row, heading: Str, key: Text) -> Bool {
  listing.cell(row, heading) is some(cell)
    and any item in items_in(cell) { words.name_key(item) == key }
}

// Whether one of the artist's rows has an item with this key under the heading.
spec fn has_item(listing: Sheet, artist: Artist, heading: Str, key: Text) -> Bool {
  any row in listing.rows {
    is_row_of(listing, row, artist) and row_has(listing, row, heading, key)
  }
}

spec fn Catalog.stands_for(self, key: Text, artist: Int) -> Bool {
  any i in 0..@keys.size { @keys[i] == key and @owners[i] == artist }
}

// Whether each artist's spellings are just their name and their aliases.
spec fn Catalog.has_spellings_of(self, listing: Sheet) -> Bool {
  opaque

  (every at, artist in @artists {
    @stands_for(words.name_key(artist.name), at) and every key: Text {
      if key != "" and has_item(listing, artist, "aliases", key) { @stands_for(key, at) }
    }
  })
    and every i, key in @keys {
      @artists.get(@owners[i]) is some(artist)
        and (key == words.name_key(artist.name) or has_item(listing, artist, "aliases", key))
    }
}

spec fn Catalog.is_listed_member(self, member: Size, group: Artist, listing: Sheet) -> Bool {
  opaque

  any key: Text {
    has_item(listing, group, "members", key) and @stands_for(key, member)
  }
}

// Whether each artist's members are just those whom the items on their rows stand for.
spec fn Catalog.has_members_of(self, listing: Sheet) -> Bool {
  opaque

  (every at, group in @artists {
    every key: Text {
      if has_item(listing, group, "members", key) {
        any member in @members[at] { @stands_for(key, member) }
      }
    }
  })
    and every at, group in @artists {
      every member in @members[at] { @is_listed_member(member, group, listing) }
    }
}

// An artist whose row gives no window gets `default_window`.
pub fn parse(text: Str, default_window: Window) -> Catalog {
  // Unless the whole catalog is refused, each row's artist is in it, with that row's window.
  claim if succeeds {
    sheet.parse(text, columns) returns read and every row in read.rows {
      any artist in result.artists {
        gives_window(read, row, words.name_key(artist.name), artist.window, default_window)
      }
    }
  }

  claim if succeeds {
    sheet.parse(text, columns) returns read and every artist in result.artists {
      any row in read.rows { read.cell(row, "artist") == artist.name }
    }
  }

  claim if succeeds {
    sheet.parse(text, columns) returns read and result.has_spellings_of(read)
  }

  claim if succeeds {
    sheet.parse(text, columns) returns read and result.has_members_of(read)
  }

  // One spelling never stands for two artists.
  claim if succeeds {
    every i in 0..result.keys.size {
      result.keys[i] != "" and not result.keys[..i].has(result.keys[i])
    }
  }

  listing = sheet.parse(text, columns)
  (by_key, row_artists) = read_artists(listing, default_window)
  owners = read_spellings(listing, row_artists, by_key)
  members = read_members(listing, row_artists, owners, by_key.size)
  refuse_own_members(members, listing, row_artists, by_key)

  station = Catalog {
    artists: by_key.values(),
    keys: owners.keys(),
    owners: owners.values(),
    members,
  }

  proof spellings_follow_rows(station, listing, row_artists, by_key, owners)
  proof members_follow_rows(station, listing, row_artists, owners)
  station
}

// Returns the artists by the keys of their names, and the position among them of each row's artist.
fn read_artists(listing: Sheet, default_window: Window) -> (Map<Text, Artist>, List<Size>) {
  proved require listing.headings.has("artist")

  claim if succeeds { are_row_artists(result.1, listing, result.0.values()) }
  claim if succeeds {
    every row in listing.rows {
      any key, artist in result.0 {
        gives_window(listing, row, key, artist.window, default_window)
      }
    }
  }

  claim if succeeds {
    every key, artist in result.0 {
      key == words.name_key(artist.name)
        and key != ""
        and any row in listing.rows { listing.cell(row, "artist") == artist.name }
    }
  }

  name_at = listing.position_of(artist_column)
  window_at = listing.position_of(window_column)

  var by_key = Map<Text, Artist>(), row_artists = List<Size>()
  for at, row in listing.rows {
    invariant every done in listing.rows[..at] {
      any key, artist in by_key {
        gives_window(listing, done, key, artist.window, default_window)
      }
    }

    invariant row_artists.size == at and every done in 0..at {
      row_artists[done] < by_key.size
        and words.name_key(listing.rows[done].text_at(name_at)) == by_key.key_at(row_artists[done])
    }

    invariant every key, artist in by_key {
      key == words.name_key(artist.name)
        and key != ""
        and any source in listing.rows { listing.cell(source, "artist") == artist.name }
    }

    name = row.text_at(name_at)
    key = words.name_key(name)
    if key.is_empty() { fail row.mistake("the artist's name is missing") }

    artist = Artist { name, window: own_window(row, window_at) else default_window }
    position = by_key.position_or_insert(key, artist)
    row_artists.push(position)
    listed = by_key.value_at(position)
    if listed.window != artist.window {
      fail row.mistake("\"{listed.name}\" is already listed, with a window of {listed.window}")
    }
  }

  // With no artists, every log would pass.
  if by_key.is_empty() { fail listing.mistake("no artists follow the headings") }

  (by_key, row_artists)
}

// Returns the artist that each name and alias stands for, by its key. `row_artists` has the
// position in `by_key` of each row's artist.
fn read_spellings(
  listing: Sheet,
  row_artists: [Size],
  by_key: Map<Text, Artist>,
) -> Map<Text, Size> {
  claim if succeeds {
    has_spellings_up_to(result, listing.rows.size, listing, row_artists, by_key)
  }

  claim if succeeds {
    every key, owner in result { is_spelling_of(key, owner, listing, row_artists, by_key) }
  }

  aliases_at = listing.position_of(aliases_column)
  var owners = Map<Text, Size>()
  for at, row in listing.rows {
    artist = row_artists[at]
    name = by_key.value_at(artist).name
    aliases = items_in(row.text_at(aliases_at))
    keys = [copy by_key.key_at(artist)] + aliases.map(alias => words.name_key(alias))
    for i, key in keys {
      invariant has_spellings_up_to(owners, at, listing, row_artists, by_key)
      invariant every done in keys[..i] { done == "" or owners.get(done) == artist }

      if key.is_empty() { continue }  // It's only an accent, which no credit could match.

      owner = owners.get_or_insert(key, artist)
      if owner != artist {
        spelling = if i == 0 { name } else { aliases[i - 1] }
        fail row.mistake(
          "\"{spelling}\" can't stand for both \"{by_key.value_at(owner).name}\" and \"{name}\""
        )
      }
    }
  }

  owners
}

// Returns the members that are listed for each artist.
fn read_members(
  listing: Sheet,
  row_artists: [Size],
  owners: Map<Text, Size>,
  artist_count: Size,
) -> List<List<Size>> {
  claim if succeeds {
    result.size == artist_count
      and has_members_up_to(result, listing.rows.size, listing, row_artists, owners)
      and has_only_listed(result, listing, row_artists, owners)
  }

  members_at = listing.position_of(members_column)
  var members = List.filled(artist_count, List<Size>())
  for at, row in listing.rows {
    spellings = items_in(row.text_at(members_at))
    for i, spelling in spellings {
      invariant has_only_listed(members, listing, row_artists, owners)
      invariant every done in spellings[..i] {
        is_member(words.name_key(done), at, members, row_artists, owners)
      }

      member = owners.get(words.name_key(spelling))
        else fail row.mistake("the member \"{spelling}\" isn't in the catalog")
      members[row_artists[at]].push(member)
    }
  }

  members
}

fn refuse_own_members(
  members: [List<Size>],
  listing: Sheet,
  row_artists: [Size],
  by_key: Map<Text, Artist>,
) {
  group = groups.first_own_member(members) else return
  first_row = row_artists.find(group) else panic("every artist has a row")
  fail listing.rows[first_row].mistake(
    "\"{by_key.value_at(group).name}\" is its own member, directly or through other groups"
  )
}

// Returns the items of a cell that holds a list.
fn items_in(cell: Str) -> List<Text> {
  if cell.is_empty() { return [] }  // Most cells are, and this saves splitting them.

  cell.split(';')
    .map(item => copy unicode.trim(item))
    .filter(item => words.has_anything_visible(item))
}

fn own_window(row: Row, window_at: Size?) -> Window? {
  cell = row.text_at(window_at)
  if cell.is_empty() { return none }
  Window.read(cell) else fail row.mistake("the window \"{cell}\" {window.hint}")
}
