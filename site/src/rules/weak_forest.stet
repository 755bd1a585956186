// Links that depend on a single cell of old forest. Losing one may split its remnant or take its
// heart, so here a patch is whatever is left of its cells.
import ./grid { Cell }
import ./landscape { Landscape, Patch }
import ./links { PatchId, are_linked }
import ./movement { Range, Woods, can_travel }
import ./weak_links { without }

pub data WeakForest { cell: Cell, lost_pairs: Int }

// Those that would part the most pairs come first, and then they go by row and column.
pub fn weak_forest(woods: Woods, landscape: Landscape) -> List<WeakForest> {
  patches = landscape.patches
  known = known_links(woods, patches)
  var found = List<WeakForest>()
  for cell in 0..grid.cell_count {
    if landscape.land(cell) != :forest { continue }
    lost_pairs = pairs_parted(woods, patches, known, cell)
    if lost_pairs > 0 { found.push(WeakForest { cell, lost_pairs }) }
  }

  found.sort_by(weak => (-weak.lost_pairs, weak.cell))
  found
}

// Two linked patches, and one of the routes between their hearts.
data Link { from: PatchId, to: PatchId, route: List<Cell> }

// There's one for each pair of linked patches.
fn known_links(woods: Woods, patches: [Patch]) -> List<Link> {
  var known = List<Link>()
  for to in 0..patches.size {
    range = Range(copy woods, patches[to].heart)
    for from in 0..to {
      if range.route_from(patches[from].heart) is some(route) {
        known.push(Link { from, to, route })
      }
    }
  }

  known
}

fn pairs_parted(woods: Woods, patches: [Patch], known: [Link], lost: Cell) -> Int {
  thinned = without(woods, lost)
  var ranges = List<Range>(), parted = 0
  for link in known {
    // Most cells are on no known route, so there's no need to search again without them.
    if not link.route.has(lost) { continue }
    if not can_meet(thinned, patches[link.from], patches[link.to], edit ranges) { parted += 1 }
  }

  parted
}

// `ranges` keeps the searches that have been made, so that no piece of woodland is searched twice.
fn can_meet(woods: Woods, from: Patch, to: Patch, edit ranges: List<Range>) -> Bool {
  for cell in to.cells {
    if woods.is_wooded[cell] and not ranges.any(range => range.has(cell)) {
      ranges.push(Range(woods, cell))
    }
  }

  ranges.any(range => {
    from.cells.any(cell => range.has(cell)) and to.cells.any(cell => range.has(cell))
  })
}
