// The catalog is read a row at a time, but its claims are about artists. This connects the two.
part of catalog

// Whether `row_artists` has the position in `artists` of each row's artist.
spec fn are_row_artists(row_artists: [Size], listing: Sheet, artists: [Artist]) -> Bool {
  row_artists.size == listing.rows.size and every at, row in listing.rows {
    row_artists[at] < artists.size
      and every i, artist in artists { is_row_of(listing, row, artist) == (row_artists[at] == i) }
  }
}

// Whether this is the key of the name on row `at`, or of one of its aliases.
spec fn is_on_row(
  key: Text,
  at: Int,
  listing: Sheet,
  row_artists: [Size],
  by_key: Map<Text, Artist>,
) -> Bool {
  opaque

  0 <= at < listing.rows.size
    and at < row_artists.size
    and row_artists[at] < by_key.size
    and (key == by_key.key_at(row_artists[at])
      or row_has(listing, listing.rows[at], "aliases", key))
}

spec fn is_spelling_of(
  key: Text,
  owner: Size,
  listing: Sheet,
  row_artists: [Size],
  by_key: Map<Text, Artist>,
) -> Bool {
  key != "" and any at in 0..row_artists.size {
    row_artists[at] == owner and is_on_row(key, at, listing, row_artists, by_key)
  }
}

// Whether each spelling on the first `count` rows stands for its row's artist.
spec fn has_spellings_up_to(
  owners: Map<Text, Size>,
  count: Int,
  listing: Sheet,
  row_artists: [Size],
  by_key: Map<Text, Artist>,
) -> Bool {
  count <= row_artists.size and every at in 0..count {
    every key: Text {
      if key != "" and is_on_row(key, at, listing, row_artists, by_key) {
        owners.get(key) == row_artists[at]
      }
    }
  }
}

// Whether the key stands for a member of the artist on row `at`.
spec fn is_member(
  key: Text,
  at: Int,
  members: [List<Size>],
  row_artists: [Size],
  owners: Map<Text, Size>,
) -> Bool {
  row_artists.get(at) is some(group)
    and group < members.size
    and owners.get(key) is some(member)
    and members[group].has(member)
}

// Whether each member on the first `count` rows has been given to its row's artist.
spec fn has_members_up_to(
  members: [List<Size>],
  count: Int,
  listing: Sheet,
  row_artists: [Size],
  owners: Map<Text, Size>,
) -> Bool {
  count <= listing.rows.size and every at in 0..count {
    every key: Text {
      if row_has(listing, listing.rows[at], "members", key) {
        is_member(key, at, members, row_artists, owners)
      }
    }
  }
}

// Whether each member is listed on one of their group's rows.
spec fn has_only_listed(
  members: [List<Size>],
  listing: Sheet,
  row_artists: [Size],
  owners: Map<Text, Size>,
) -> Bool {
  every group, listed in members {
    every member in listed {
      any at, row in listing.rows {
        row_artists.get(at) == group and any key: Text {
          row_has(listing, row, "members", key) and owners.get(key) == member
        }
      }
    }
  }
}

proof fn stands_for_owner(station: Catalog, owners: Map<Text, Size>) {
  require station.keys == owners.keys(), station.owners == owners.values()
  claim every key: Text {
    every artist: Size {
      station.stands_for(key, artist) == (owners.get(key) == artist)
    }
  }
}

proof fn items_by_row(listing: Sheet, row_artists: [Size], artists: [Artist], heading: Str) {
  require are_row_artists(row_artists, listing, artists)
  claim every at, row in listing.rows {
    every key: Text {
      if row_has(listing, row, heading, key) {
        has_item(listing, artists[row_artists[at]], heading, key)
      }
    }
  }

  claim every i, artist in artists {
    every key: Text {
      if has_item(listing, artist, heading, key) {
        any at, row in listing.rows { row_artists[at] == i and row_has(listing, row, heading, key) }
      }
    }
  }
}

proof fn spellings_follow_rows(
  station: Catalog,
  listing: Sheet,
  row_artists: [Size],
  by_key: Map<Text, Artist>,
  owners: Map<Text, Size>,
) {
  require station.artists == by_key.values(),
    station.keys == owners.keys(),
    station.owners == owners.values()
  require are_row_artists(row_artists, listing, station.artists)
  require every i, artist in station.artists {
    by_key.key_at(i) == words.name_key(artist.name) and by_key.key_at(i) != ""
  }

  require every i in 0..station.artists.size {
    any at in 0..row_artists.size { row_artists[at] == i }
  }

  require has_spellings_up_to(owners, listing.rows.size, listing, row_artists, by_key)
  require every key, owner in owners { is_spelling_of(key, owner, listing, row_artists, by_key) }
  claim station.has_spellings_of(listing)

  stands_for_owner(station, owners)
  prove every at, artist in station.artists { owners.get(words.name_key(artist.name)) == at }
  prove every i, key in station.keys {
    is_spelling_of(key, station.owners[i], listing, row_artists, by_key)
  }
}

proof fn members_follow_rows(
  station: Catalog,
  listing: Sheet,
  row_artists: [Size],
  owners: Map<Text, Size>,
) {
  require station.keys == owners.keys(), station.owners == owners.values()
  require are_row_artists(row_artists, listing, station.artists)
  require has_members_up_to(station.members, listing.rows.size, listing, row_artists, owners)
  require has_only_listed(station.members, listing, row_artists, owners)
  claim station.has_members_of(listing)

  stands_for_owner(station, owners)
  items_by_row(listing, row_artists, station.artists, "members")
  prove every at, group in station.artists {
    every key: Text {
      if has_item(listing, group, "members", key) {
        owners.get(key) is some(member)
          and station.members[at].has(member)
          and station.stands_for(key, member)
      }
    }
  }

  prove every at, group in station.artists {
    every member in station.members[at] {
      any key: Text {
        has_item(listing, group, "members", key) and owners.get(key) == member
      }
    }
  }

  prove every at, group in station.artists {
    every member in station.members[at] {
      every key: Text {
        if has_item(listing, group, "members", key) and owners.get(key) == member {
          station.stands_for(key, member)
        }
      }
    }
  }

  prove every at, group in station.artists {
    every member in station.members[at] { station.is_listed_member(member, group, listing) }
  }
}
