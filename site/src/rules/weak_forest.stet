// Links that depend on a single cell of old forest. Losing one may split its remnant or take its
// heart, so here a patch is whatever is left of its cells.
import ./grid { Cell }
import ./landscape { Landscape, Patch }
import ./links { PatchId, are_linked }
import ./movement { Range, Woods, can_travel }
import ./weak_links { without }

pub data WeakForest { cell: Cell, lost_pairs: Int }

// Those that would part the most pairs come first, and then they go by row and column.
pub fn weak_forest(woods: Woods, landscape: Landscape) -> List<WeakForest> {
  claim every cell: Cell {
    lists(result, cell)
      == (landscape.land(cell) == :forest and parts_two_patches(woods, landscape.patches, cell))
  }

  claim every i in 1..result.size {
    (earlier, later) = (result[i - 1], result[i])
    earlier.lost_pairs > later.lost_pairs
      or (earlier.lost_pairs == later.lost_pairs and earlier.cell <= later.cell)
  }

  patches = landscape.patches
  known = known_links(woods, patches)
  var found = List<WeakForest>()
  for cell in 0..grid.cell_count {
    invariant every other: Cell {
      lists(found, other)
        == (other < cell
          and landscape.land(other) == :forest
          and parts_two_patches(woods, patches, other))
    }

    if landscape.land(cell) != :forest { continue }
    lost_pairs = pairs_parted(woods, patches, known, cell)
    if lost_pairs > 0 { found.push(WeakForest { cell, lost_pairs }) }
  }

  found.sort_by(weak => (-weak.lost_pairs, weak.cell))
  found
}

spec fn lists(found: [WeakForest], cell: Cell) -> Bool {
  any weak in found { weak.cell == cell }
}

// Some two patches are linked, and without this cell no part of one could be reached from the
// other.
spec fn parts_two_patches(woods: Woods, patches: [Patch], lost: Cell) -> Bool {
  any to in 0..patches.size {
    any from in 0..to {
      are_linked(woods, patches, from, to)
        and not are_joined(without(woods, lost), patches[from], patches[to])
    }
  }
}

spec fn are_joined(woods: Woods, from: Patch, to: Patch) -> Bool {
  any start in from.cells {
    any end in to.cells { can_travel(woods, start, end) }
  }
}

// Two linked patches, and one of the routes between their hearts.
data Link { from: PatchId, to: PatchId, route: List<Cell> }

spec fn is_link(woods: Woods, patches: [Patch], link: Link) -> Bool {
  link.from < link.to < patches.size
    and movement.is_route(woods, link.route, patches[link.from].heart, patches[link.to].heart)
}

spec fn has_link(known: [Link], from: Int, to: Int) -> Bool {
  any link in known { link.from == from and link.to == to }
}

spec fn has_links_among_first(count: Int, woods: Woods, patches: [Patch], known: [Link]) -> Bool {
  every to in 0..count {
    every from in 0..to {
      if are_linked(woods, patches, from, to) { has_link(known, from, to) }
    }
  }
}

// There's one for each pair of linked patches.
fn known_links(woods: Woods, patches: [Patch]) -> List<Link> {
  claim every link in result {
    is_link(woods, patches, link) and are_linked(woods, patches, link.from, link.to)
  }

  claim has_links_among_first(patches.size, woods, patches, result)

  var known = List<Link>()
  for to in 0..patches.size {
    range = Range(copy woods, patches[to].heart)
    for from in 0..to {
      invariant has_links_among_first(to, woods, patches, known)
      invariant every earlier in 0..from {
        if are_linked(woods, patches, earlier, to) { has_link(known, earlier, to) }
      }

      if range.route_from(patches[from].heart) is some(route) {
        known.push(Link { from, to, route })
      }
    }
  }

  known
}

fn pairs_parted(woods: Woods, patches: [Patch], known: [Link], lost: Cell) -> Int {
  proved require every link in known { is_link(woods, patches, link) }
  proved require every patch in patches { patch.cells.has(patch.heart) }
  claim (result > 0) == any link in known {
    not are_joined(without(woods, lost), patches[link.from], patches[link.to])
  }

  thinned = without(woods, lost)
  var ranges = List<Range>(), parted = 0
  for done, link in known {
    invariant parted >= 0
      and (parted > 0) == any i in 0..done {
        not are_joined(thinned, patches[known[i].from], patches[known[i].to])
      }

    // Most cells are on no known route, so there's no need to search again without them.
    if not link.route.has(lost) { continue }

    if not can_meet(thinned, patches[link.from], patches[link.to], edit ranges) { parted += 1 }
  }

  parted
}

// `ranges` keeps the searches that have been made, so that no piece of woodland is searched twice.
fn can_meet(woods: Woods, from: Patch, to: Patch, edit ranges: List<Range>) -> Bool {
  proved require every range in ranges { range.woods == woods }
  claim every range in ranges { range.woods == woods }
  claim result == are_joined(woods, from, to)

  for done, cell in to.cells {
    invariant every range in ranges { range.woods == woods }
    invariant every i in 0..done {
      if woods.is_wooded[to.cells[i]] {
        any range in ranges { can_travel(woods, to.cells[i], range.home) }
      }
    }

    if woods.is_wooded[cell] and not ranges.any(range => range.has(cell)) {
      proof movement.a_route_is_a_way(woods, movement.Journey { stops: [cell] }, cell, cell)
      ranges.push(Range(woods, cell))
    }
  }

  proof ways_home_meet(woods)
  ranges.any(range => {
    from.cells.any(cell => range.has(cell)) and to.cells.any(cell => range.has(cell))
  })
}

// To get to a cell that has a way home is to have a way home.
proof fn ways_home_meet(woods: Woods) {
  claim every home: Cell {
    every start: Cell {
      every end: Cell {
        if can_travel(woods, end, home) {
          can_travel(woods, start, end) == can_travel(woods, start, home)
        }
      }
    }
  } by {
    movement.travel_goes_both_ways(woods, end, home)
    if can_travel(woods, start, end) { movement.travel_joins_up(woods, start, end, home) }

    // And from home, that cell's way can be taken backward.
    if can_travel(woods, start, home) { movement.travel_joins_up(woods, start, home, end) }
  }
}
