type Act = Size where it < 6

// Each link is a group and one of its members.
type Links = List<(Act, Act)> where it.size <= 10

fn members_from(links: Links) -> List<List<Size>> {
  var members = List.filled(6, List<Size>())
  for (group, member) in links { members[group].push(member) }
  members
}

// Says whether each artist has each other one as a member, at any depth, by Warshall's algorithm.
fn slow_membership(links: Links) -> List<List<Bool>> {
  var has = List.filled(6, List.filled(6, false))
  for (group, member) in links { has[group][member] = true }
  for between in 0..6 {
    for group in 0..6 {
      for member in 0..6 {
        if has[group][between] and has[between][member] { has[group][member] = true }
      }
    }
  }

  has
}

test "the first group that's its own member is the one that a slow search finds" (links: Links) {
  has = slow_membership(links)
  is_own_member = List.filled_by(6, group => has[group][group])
  expect first_own_member(members_from(links)) == is_own_member.find(true)
}

test "a play's artists, their order and their groups are those that a slow search finds" (
  links: Links,
  named: List<Act>,
) {
  has = slow_membership(links)
  var expected = List<(Size, Size?)>()
  for artist in named { expected.push_unique((artist, none)) }
  for artist in 0..6 {
    if not named.has(artist) and named.first_where(group => has[group][artist]) is some(via) {
      expected.push((artist, via))
    }
  }

  expect lineup(named, members_from(links)).into_list() == expected
}
