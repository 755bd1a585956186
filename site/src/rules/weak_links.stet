// Links that depend on a single planted cell. weak_forest.stet has those of old forest.
import ./grid { Cell }
import ./landscape { Patch }
import ./links { Group, PatchId, are_linked }
import ./movement { Range, Woods, can_travel }

// If any one of `cells` fails, a group falls into `pieces`, and this many pairs of patches are
// parted.
pub data WeakLink { cells: List<Cell>, pieces: List<Group>, lost_pairs: Int }

// Cells that would break a group in the same way are listed together. Those that would part the
// most pairs come first, and then those that would cut off the most forest.
pub fn weak_links(woods: Woods, patches: [Patch], planted: [Cell]) -> List<WeakLink> {
  claim every cell: Cell {
    lists(result, cell) == (planted.has(cell) and parts_two_patches(woods, patches, cell))
  }

  claim every i in 1..result.size { result[i - 1].lost_pairs >= result[i].lost_pairs }

  var found = List<WeakLink>()
  groups = links.groups(woods, patches)
  for at, group in groups {
    invariant every cell: Cell {
      lists(found, cell)
        == (planted.has(cell)
          and any i in 0..at { is_split(without(woods, cell), patches, groups[i]) })
    }

    spec before = found
    weak = weak_cells_of(woods, patches, group, planted)
    for done, cell in weak {
      invariant every other: Cell {
        lists(found, other) == (lists(before, other) or weak[..done].has(other))
      }

      pieces =
        links.groups(without(woods, cell), patches).filter(piece => group.members.has(piece.leader))
      record(edit found, cell, group, pieces)
    }
  }

  prove every cell: Cell {
    parts_two_patches(woods, patches, cell)
      == any group in groups { is_split(without(woods, cell), patches, group) }
  }

  found.sort_by(
    link => (-link.lost_pairs, -link.cut_off(patches).sum(piece => piece.hectares(patches)))
  )
  found
}

spec fn lists(found: [WeakLink], cell: Cell) -> Bool {
  any link in found { link.cells.has(cell) }
}

// Some two patches are linked, and wouldn't be without this cell.
spec fn parts_two_patches(woods: Woods, patches: [Patch], lost: Cell) -> Bool {
  any a: PatchId {
    any b: PatchId {
      are_linked(woods, patches, a, b) and not are_linked(without(woods, lost), patches, a, b)
    }
  }
}

spec fn is_split(woods: Woods, patches: [Patch], group: Group) -> Bool {
  any a in group.members {
    any b in group.members { not are_linked(woods, patches, a, b) }
  }
}

// Adds a cell to the entry for these pieces, or else begins one.
fn record(edit found: List<WeakLink>, cell: Cell, group: Group, take pieces: List<Group>) {
  claim every other: Cell {
    lists(found, other) == (other == cell or lists(old found, other))
  }

  if found.find_where(link => link.pieces == pieces) is some(known) {
    found[known].cells.push(cell)
  } else {
    lost_pairs = group.pairs() - pieces.sum(piece => piece.pairs())
    found.push(WeakLink { cells: [cell], pieces, lost_pairs })
  }
}

// The planted cells whose loss would split a group.
fn weak_cells_of(woods: Woods, patches: [Patch], group: Group, planted: [Cell]) -> List<Cell> {
  proved require links.is_whole_group(woods, patches, group)
  claim every cell: Cell {
    result.has(cell) == (planted.has(cell) and is_split(without(woods, cell), patches, group))
  }

  if not group.is_linked() { return [] }
  range = Range(copy woods, patches[group.leader].heart)
  hearts = group.members.map(id => patches[id].heart)
  prove every cell: Cell {
    is_cut_off(without(woods, cell), hearts, range.home)
      == is_split(without(woods, cell), patches, group)
  } by {
    splitting_cuts_off_from_the_leader(without(woods, cell), patches, group, hearts)
  }

  weak_cells(range, hearts, planted)
}

proof fn splitting_cuts_off_from_the_leader(
  woods: Woods,
  patches: [Patch],
  group: Group,
  hearts: [Cell],
) {
  require group.members.size > 1
    and group.members[0] != group.members[1]
    and group.members.has(group.leader)
  require hearts.size == group.members.size
    and every i, id in group.members { id < patches.size and hearts[i] == patches[id].heart }
  claim is_cut_off(woods, hearts, patches[group.leader].heart) == is_split(woods, patches, group)

  // Patches that can all reach the leader can reach each other, by way of it.
  links.links_are_mutual_and_join_up(woods, patches)
}

// All the pieces but the one with the most forest.
pub fn WeakLink.cut_off(self, patches: [Patch]) -> List<Group> {
  largest = @pieces.max_by(piece => piece.hectares(patches)) else return []
  @pieces.filter(piece => piece != largest)
}

// The planted cells without which the animal couldn't get home from all of `starts`.
fn weak_cells(range: Range, starts: [Cell], planted: [Cell]) -> List<Cell> {
  claim every cell: Cell {
    result.has(cell)
      == (planted.has(cell) and is_cut_off(without(range.woods, cell), starts, range.home))
  }

  routes = starts.map(start => range.route_from(start))
  var found = List<Cell>()
  for cell in planted {
    // Most cells are on none of the known routes, so there's no need to search again without them.
    if routes.all(known => known is some(route) and not route.has(cell)) {
      prove every i, start in starts {
        can_travel(without(range.woods, cell), start, range.home)
      } by {
        if routes[i] is some(route) {
          movement.a_route_is_a_way(
            without(range.woods, cell),
            movement.Journey { stops: route },
            start,
            range.home,
          )
        }
      }

      continue
    }

    after = Range(without(range.woods, cell), range.home)
    if starts.any(start => after.route_from(start) is none) { found.push(cell) }
  }

  found
}

spec fn is_cut_off(woods: Woods, starts: [Cell], home: Cell) -> Bool {
  any start in starts { not can_travel(woods, start, home) }
}

pub fn without(woods: Woods, lost: Cell) -> Woods {
  claim result.widest_gap == woods.widest_gap
  claim every cell: Cell {
    result.is_wooded[cell] == (cell != lost and woods.is_wooded[cell])
  }

  var thinned = woods
  thinned.is_wooded[lost] = false
  thinned
}
