// Which forest patches are linked to each other.
import ./grid { Cell }
import ./landscape { Patch }
import ./movement { Range, Woods, can_travel }

// A patch's position in its landscape's list.
pub type PatchId = Size

// Patches that are all linked. A patch that's alone is a group by itself. The leader is the first
// of them, and the routes that are drawn go to it.
pub data Group { leader: PatchId, members: List<PatchId> }

pub fn Group.is_linked(self) -> Bool { @members.size > 1 }

pub fn Group.pairs(self) -> Int { @members.size * (@members.size - 1) / 2 }

pub fn Group.hectares(self, patches: [Patch]) -> Int { @members.sum(id => patches[id].cells.size) }

spec fn is_whole_group(woods: Woods, patches: [Patch], group: Group) -> Bool {
  group.leader < patches.size and every id: PatchId {
    group.members.has(id)
      == (id < patches.size
        and (id == group.leader
          or can_travel(woods, patches[id].heart, patches[group.leader].heart)))
  }
}

pub fn groups(woods: Woods, patches: [Patch]) -> List<Group> {
  claim every group in result { is_whole_group(woods, patches, group) }
  claim every id in 0..patches.size { result.any(group => group.members.has(id)) }

  var found = List<Group>()
  for id in 0..patches.size {
    if not found.any(group => group.members.has(id)) { found.push(group_of(woods, patches, id)) }
  }

  found
}

fn group_of(woods: Woods, patches: [Patch], leader: PatchId) -> Group {
  require leader < patches.size
  claim result.leader == leader and is_whole_group(woods, patches, result)

  range = Range(woods, patches[leader].heart)
  var members = List<PatchId>()
  for id, patch in patches {
    if id == leader or range.route_from(patch.heart) is not none { members.push(id) }
  }

  Group { leader, members }
}

// A route from each of a group's patches to its leader.
pub fn routes(woods: Woods, patches: [Patch], group: Group) -> List<List<Cell>> {
  range = Range(woods, patches[group.leader].heart)
  group.members.filter_map(id => range.route_from(patches[id].heart))
}

// The number of patches in the largest group, or 0 if no two are linked.
pub fn most_linked(groups: [Group]) -> Int {
  groups.filter(group => group.is_linked()).map(group => group.members.size).max() else 0
}

pub fn group_with(groups: [Group], patch: PatchId) -> read Group {
  groups.first_where(group => group.members.has(patch)) else panic("each patch is in a group")
}
