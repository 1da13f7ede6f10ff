// Who is in a group, at every depth. An artist is a position in the catalog, and `members[artist]`
// has the members that are listed for them.
import graph

// Returns the first group that's its own member, at any depth.
pub fn first_own_member(members: [List<Size>]) -> Size? {
  graph.Graph
    .of(members, (edges, listed) => {
      for member in listed { edges.add(member) }
    })
    .cycles()
    .find_where(cycle => cycle is not none)
}
