// Who is in a group, at every depth. An artist is a position in the catalog, and `members[artist]`
// has the members that are listed for them.
import graph

// Returns the first group that's its own member, at any depth.
pub fn first_own_member(members: [List<Size>]) -> Size? {
  graph.Graph
    .of(members, (edges, listed) => {
      for member in listed { edges.add(member) }
    })
    .cycles()
    .find_where(cycle => cycle is not none)
}

// Returns all whom a play counts for, each with the group that it has them via. First come the
// artists that its credit names, who have none, and then the rest in the catalog's order.
pub fn lineup(named: [Size], members: [List<Size>]) -> Map<Size, Size?> {
  var vias = Map<Size, Size>()
  for group in named {
    for member in all_members(group, members) { _ = vias.get_or_insert(member, group) }
  }

  var artists = Map<Size, Size?>()
  for artist in named { artists[artist] = none }
  for member in vias.keys().sorted() {
    if not artists.has(member) { artists[member] = vias[member] }
  }

  artists
}

// This is worked out for each play, since all the groups' answers together could be far larger than
// the catalog.
fn all_members(group: Size, members: [List<Size>]) -> List<Size> {
  graph.reachable(members[group], artist => members[artist]).keys()
}
