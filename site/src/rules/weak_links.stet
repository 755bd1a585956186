// Links that depend on a single planted cell. Old forest is taken to stay standing.
import ./grid { Cell }
import ./landscape { Patch }
import ./links { Group }
import ./movement { Range, Woods, can_travel }

// If any one of `cells` fails, a group falls into `pieces`, and this many pairs of patches are
// parted.
pub data WeakLink { cells: List<Cell>, pieces: List<Group>, lost_pairs: Int }

// Cells that would break a group in the same way are listed together. Those that would part the
// most pairs come first, and then those that would cut off the most forest.
pub fn weak_links(woods: Woods, patches: [Patch], planted: [Cell]) -> List<WeakLink> {
  var found = List<WeakLink>()
  for group in links.groups(woods, patches) {
    if not group.is_linked() { continue }
    range = Range(copy woods, patches[group.leader].heart)
    for cell in key_cells(range, group.members.map(id => patches[id].heart), planted) {
      pieces =
        links.groups(without(woods, cell), patches).filter(piece => group.members.has(piece.leader))
      if found.find_where(link => link.pieces == pieces) is some(known) {
        found[known].cells.push(cell)
      } else {
        lost_pairs = group.pairs() - pieces.sum(piece => piece.pairs())
        found.push(WeakLink { cells: [cell], pieces, lost_pairs })
      }
    }
  }

  found.sort_by(
    link => (-link.lost_pairs, -link.cut_off(patches).sum(piece => piece.hectares(patches)))
  )
  found
}

// All the pieces but the one with the most forest.
pub fn WeakLink.cut_off(self, patches: [Patch]) -> List<Group> {
  largest = @pieces.max_by(piece => piece.hectares(patches)) else return []
  @pieces.filter(piece => piece != largest)
}

// The planted cells without which the animal couldn't get home from all of `starts`.
fn key_cells(range: Range, starts: [Cell], planted: [Cell]) -> List<Cell> {
  claim every cell: Cell {
    result.has(cell)
      == (planted.has(cell) and is_cut_off(without(range.woods, cell), starts, range.home))
  }

  routes = starts.map(start => range.route_from(start))
  var found = List<Cell>()
  for cell in planted {
    // Most cells are on none of the known routes, so there's no need to search again without them.
    if routes.all(known => known is some(route) and not route.has(cell)) { continue }
    after = Range(without(range.woods, cell), range.home)
    if starts.any(start => after.route_from(start) is none) { found.push(cell) }
  }

  found
}

spec fn is_cut_off(woods: Woods, starts: [Cell], home: Cell) -> Bool {
  any start in starts { not can_travel(woods, start, home) }
}

fn without(woods: Woods, lost: Cell) -> Woods {
  claim result.widest_gap == woods.widest_gap
  claim every cell: Cell {
    result.is_wooded[cell] == (cell != lost and woods.is_wooded[cell])
  }

  var thinned = woods
  thinned.is_wooded[lost] = false
  thinned
}
