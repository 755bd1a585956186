// A slow and plain account of which patches are linked, for tests to compare with. It measures gaps
// in its own way, and starts from whole patches and not from their hearts.
import graph
import random
import ./catalog
import ./generator
import ./grid { Cell }
import ./landscape { Seed }
import ./plan { Plan }

pub type Scatter = Int where 0 <= it <= 250

// A landscape with about this many attempts to plant it at random.
pub fn scattered_plan(seed: Seed, attempts: Scatter) -> Plan {
  var plan = Plan(generator.generate(seed), catalog.starting_catalog(), 10_000_000)
  var rng = random.new(seed + attempts)
  for _ in 0..attempts {
    plan.plant(rng.below(grid.cell_count), rng.below(catalog.mix_count)) catch _ { continue }
  }

  plan
}

// Counts in half cells across, so that a step down also covers half a cell sideways.
fn open_cells_between(a: Cell, b: Cell) -> Int {
  down = (a / 32 - b / 32).abs()
  halves = ((a % 32 * 2 + a / 32 % 2) - (b % 32 * 2 + b / 32 % 2)).abs()
  down + max(0, halves - down) / 2 - 1
}

// The patches that are in each group, in order.
pub fn groups(plan: Plan, wooded: [Cell], widest_gap: Int) -> List<List<Int>> {
  pairs = linked_pairs(plan, wooded, widest_gap)
  ids = List.filled_by(plan.landscape.patches.size, id => id)
  firsts = ids.filter(id => pairs.all(pair => pair.1 != id))
  firsts.map(first => ids.filter(id => id == first or pairs.has((first, id))))
}

// Every pair of patches that's linked, with the lower id first.
pub fn linked_pairs(plan: Plan, wooded: [Cell], widest_gap: Int) -> List<(Int, Int)> {
  var sets = graph.UnionFind.new()
  for i, a in wooded {
    for b in wooded[..i] {
      if open_cells_between(a, b) <= widest_gap { _ = sets.union(a, b) }
    }
  }

  var pairs = List<(Int, Int)>()
  for i, first in plan.landscape.patches {
    for j, second in plan.landscape.patches {
      if i < j and first.cells.any(a => second.cells.any(b => sets.find(a) == sets.find(b))) {
        pairs.push((i, j))
      }
    }
  }

  pairs
}
