// Which forest patches are linked to each other.
import ./grid { Cell }
import ./landscape { Patch }
import ./movement { Range, Woods, can_travel }

// A patch's position in its landscape's list.
pub type PatchId = Size

// Patches that are all linked. A patch that's alone is a group by itself. The leader is the first
// of them, and the routes that are drawn go to it.
pub data Group { leader: PatchId, members: List<PatchId> }

pub fn Group.is_linked(self) -> Bool { @members.size > 1 }

pub fn Group.pairs(self) -> Int { @members.size * (@members.size - 1) / 2 }

pub fn Group.hectares(self, patches: [Patch]) -> Int { @members.sum(id => patches[id].cells.size) }

// Whether the animal can get from the heart of one patch to the heart of another.
pub spec fn are_linked(woods: Woods, patches: [Patch], a: Int, b: Int) -> Bool {
  0 <= a < patches.size
    and 0 <= b < patches.size
    and (a == b or can_travel(woods, patches[a].heart, patches[b].heart))
}

pub spec fn share_a_group(groups: [Group], a: PatchId, b: PatchId) -> Bool {
  any group in groups { group.members.has(a) and group.members.has(b) }
}

pub spec fn has_new_link(before: Woods, after: Woods, patches: [Patch]) -> Bool {
  any a: PatchId {
    any b: PatchId {
      are_linked(after, patches, a, b) and not are_linked(before, patches, a, b)
    }
  }
}

// It lists each patch that's linked to its leader once, in order, and no others.
pub spec fn is_whole_group(woods: Woods, patches: [Patch], group: Group) -> Bool {
  group.leader < patches.size
    and (every id: PatchId {
      group.members.has(id) == are_linked(woods, patches, id, group.leader)
    })
    and every i in 1..group.members.size { group.members[i - 1] < group.members[i] }
}

pub fn groups(woods: Woods, patches: [Patch]) -> List<Group> {
  claim every group in result { is_whole_group(woods, patches, group) }
  claim every id in 0..patches.size { result.any(group => group.members.has(id)) }
  claim every a: PatchId {
    every b: PatchId {
      share_a_group(result, a, b) == are_linked(woods, patches, a, b)
    }
  }

  // No patch is in two groups.
  claim every later in 0..result.size {
    every earlier in 0..later {
      every id in result[later].members { not result[earlier].members.has(id) }
    }
  }

  proof links_are_mutual_and_join_up(woods, patches)
  var found = List<Group>()
  for id in 0..patches.size {
    if not found.any(group => group.members.has(id)) { found.push(group_of(woods, patches, id)) }
  }

  found
}

pub proof fn links_are_mutual_and_join_up(woods: Woods, patches: [Patch]) {
  claim every a: Int {
    every b: Int {
      if are_linked(woods, patches, a, b) { are_linked(woods, patches, b, a) }
    }
  } by {
    if a != b {
      movement.travel_goes_both_ways(woods, patches[a].heart, patches[b].heart)
    }
  }

  claim every a: Int {
    every b: Int {
      every c: Int {
        if are_linked(woods, patches, a, b) and are_linked(woods, patches, b, c) {
          are_linked(woods, patches, a, c)
        }
      }
    }
  } by {
    if a != b and b != c {
      movement.travel_joins_up(woods, patches[a].heart, patches[b].heart, patches[c].heart)
    }
  }
}

fn group_of(woods: Woods, patches: [Patch], leader: PatchId) -> Group {
  require leader < patches.size
  claim result.leader == leader and is_whole_group(woods, patches, result)

  range = Range(woods, patches[leader].heart)
  var members = List<PatchId>()
  for id, patch in patches {
    if id == leader or range.route_from(patch.heart) is not none { members.push(id) }
  }

  Group { leader, members }
}

// A route from each of a linked group's patches to its leader, through woodland wherever it can.
pub fn routes(woods: Woods, patches: [Patch], group: Group) -> List<List<Cell>> {
  claim if is_whole_group(woods, patches, group) and group.is_linked() {
    result.size == group.members.size and every i, id in group.members {
      movement.is_route(woods, result[i], patches[id].heart, patches[group.leader].heart)
    }
  }

  range = Range.by_narrowest_gaps(woods, patches[group.leader].heart)
  prove if is_whole_group(woods, patches, group) and group.is_linked() {
    every id in group.members { can_travel(woods, patches[id].heart, range.home) }
  } by {
    prove group.members.has(group.members[0]) and group.members.has(group.members[1])
    prove woods.is_wooded[range.home]
    movement.a_route_is_a_way(
      woods,
      movement.Journey { stops: [range.home] },
      range.home,
      range.home,
    )
  }

  group.members.filter_map(id => range.route_from(patches[id].heart))
}

// Whether some two patches share one of these groups, and didn't share a former one.
pub fn joins_any(groups: [Group], former: [Group]) -> Bool {
  claim result == any a: PatchId {
    any b: PatchId {
      share_a_group(groups, a, b) and not share_a_group(former, a, b)
    }
  }

  groups.any(group => {
    group.members.any(
      a => group.members.any(
        b => not former.any(other => other.members.has(a) and other.members.has(b))
      )
    )
  })
}

// The number of patches in the largest group, or 0 if no two are linked.
pub fn most_linked(groups: [Group]) -> Int {
  claim every group in groups { group.members.size <= max(result, 1) }
  claim result == 0 or (result > 1 and any group in groups { group.members.size == result })

  groups.filter(group => group.is_linked()).map(group => group.members.size).max() else 0
}

pub fn group_with(groups: [Group], patch: PatchId) -> read Group {
  claim groups.has(result) and result.members.has(patch)

  groups.first_where(group => group.members.has(patch)) else panic("each patch is in a group")
}
