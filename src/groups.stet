// Who is in a group, at every depth. An artist is a position in the catalog, and `members[artist]`
// has the members that are listed for them.
import graph

spec fn is_listed(members: [List<Size>], group: Int, member: Size) -> Bool {
  0 <= group < members.size and members[group].has(member)
}

// Whether a chain of at most `depth` listings leads from the group to the member.
spec fn is_within(members: [List<Size>], group: Size, member: Size, depth: Int) -> Bool {
  decreases depth

  depth > 0
    and (is_listed(members, group, member) or any between: Size {
      is_listed(members, between, member) and is_within(members, group, between, depth - 1)
    })
}

spec data Depth { levels: Int }

// Whether the group has this member, at any depth.
spec fn has_member(members: [List<Size>], group: Size, member: Size) -> Bool {
  opaque

  any depth: Depth { is_within(members, group, member, depth.levels) }
}

// Whether `group` is the leftmost of `named` that has this member.
spec fn is_via(group: Size, member: Size, named: [Size], members: [List<Size>]) -> Bool {
  has_member(members, group, member) and any at in 0..named.size {
    named[at] == group and every left in 0..at { not has_member(members, named[left], member) }
  }
}

// Whether `artists` has just those who are named and their members, each with the right group.
pub spec fn is_lineup_of(artists: Map<Size, Size?>, named: [Size], members: [List<Size>]) -> Bool {
  (every group in named {
    artists.has(group) and every member: Size {
      if has_member(members, group, member) { artists.has(member) }
    }
  })
    and every artist, via in artists {
      (via is none) == named.has(artist)
        and if via is some(group) { is_via(group, artist, named, members) }
    }
}

// Returns the first group that's its own member, at any depth.
pub fn first_own_member(members: [List<Size>]) -> Size? {
  listings = graph.Graph.of(members, (edges, listed) => {
    for member in listed { edges.add(member) }
  })

  listings.cycles().find_where(cycle => cycle is not none)
}

// Returns all whom a play counts for, each with the group that it has them via. First come the
// artists that its credit names, who have none, and then the rest in the catalog's order.
pub fn lineup(named: [Size], members: [List<Size>]) -> Map<Size, Size?> {
  claim is_lineup_of(result, named, members)

  vias = leftmost_groups(named, members)
  var artists = Map<Size, Size?>()
  for at, artist in named {
    invariant every done in named[..at] { artists.has(done) }

    artists[artist] = none
  }

  in_order = vias.keys().sorted()
  for at, member in in_order {
    invariant every done in named { artists.has(done) }
    invariant every done in in_order[..at] { artists.has(done) }
    invariant every artist, via in artists {
      (via is none) == named.has(artist) and if via is some(group) { vias.get(artist) == group }
    }

    if not artists.has(member) { artists[member] = vias[member] }
  }

  artists
}

// Returns each member of those who are named, with the leftmost of them that has that member.
fn leftmost_groups(named: [Size], members: [List<Size>]) -> Map<Size, Size> {
  claim every member, group in result { is_via(group, member, named, members) }
  claim every group in named {
    every member: Size {
      if has_member(members, group, member) { result.has(member) }
    }
  }

  var vias = Map<Size, Size>()
  for at, group in named {
    invariant every left in 0..at {
      every member: Size {
        if has_member(members, named[left], member) { vias.has(member) }
      }
    }

    found = all_members(group, members)
    for member in found {
      if not vias.has(member) { vias[member] = group }
    }
  }

  vias
}

// This is worked out for each play, since all the groups' answers together could be far larger than
// the catalog.
fn all_members(group: Size, members: [List<Size>]) -> List<Size> {
  claim every member in result { has_member(members, group, member) }
  claim every member: Size {
    if has_member(members, group, member) { result.has(member) }
  }

  var found = Set<Size>(), pending: List<Size> = [group]
  while pending.pop() is some(next) {
    invariant every each in found { has_member(members, group, each) }
    invariant every each in pending { each == group or found.has(each) }
    invariant every each: Size {
      if each == group or found.has(each) { pending.has(each) or has_listed(found, members, each) }
    }

    for at, member in members[next] {
      invariant next == group or found.has(next)
      invariant every each in found { has_member(members, group, each) }
      invariant every each in pending { each == group or found.has(each) }
      invariant every done in members[next][..at] { found.has(done) }
      invariant every each: Size {
        if each == group or found.has(each) {
          each == next or pending.has(each) or has_listed(found, members, each)
        }
      }

      proof passes_down(members, group, next, member)
      if found.add(member) { pending.push(member) }
    }
  }

  prove every depth: Depth {
    every member: Size {
      if is_within(members, group, member, depth.levels) { found.has(member) }
    }
  } by {
    finds_every_level(members, group, found, depth.levels)
  }

  found.keys()
}

// Whether `found` has all the members that are listed for the group.
spec fn has_listed(found: Set<Size>, members: [List<Size>], group: Size) -> Bool {
  every member: Size {
    if is_listed(members, group, member) { found.has(member) }
  }
}

proof fn is_member_by(members: [List<Size>], group: Size, member: Size, depth: Depth) {
  require is_within(members, group, member, depth.levels)
  claim has_member(members, group, member)
}

proof fn passes_down(members: [List<Size>], group: Size, between: Size, member: Size) {
  require between == group or has_member(members, group, between)
  require is_listed(members, between, member)
  claim has_member(members, group, member)

  if between == group { is_member_by(members, group, member, Depth { levels: 1 }) }
  prove every depth: Depth {
    if is_within(members, group, between, depth.levels) { has_member(members, group, member) }
  } by {
    is_member_by(members, group, member, Depth { levels: depth.levels + 1 })
  }
}

proof fn finds_every_level(members: [List<Size>], group: Size, found: Set<Size>, depth: Int) {
  require has_listed(found, members, group)
  require every between in found { has_listed(found, members, between) }
  claim every member: Size {
    if is_within(members, group, member, depth) { found.has(member) }
  }

  decreases depth

  if depth > 0 { finds_every_level(members, group, found, depth - 1) }
}
