// A slow and plain account of which patches are linked, for tests to compare with. It measures gaps
// in its own way, and starts from whole patches and not from their hearts.
import graph
import random
import ./animals { Animal }
import ./catalog
import ./generator
import ./grid { Cell }
import ./landscape { Seed }
import ./plan { Mark, Plan }
import ./species { Year }

pub type Scatter = Int where 0 <= it <= 250

// A landscape with about this many attempts to plant it at random, and a quarter as many to mark
// it.
pub fn scattered_plan(seed: Seed, attempts: Scatter) -> Plan {
  var plan = Plan(generator.generate(seed), catalog.starting_catalog(), [10_000_000; 5])
  var rng = random.new(seed + attempts)
  for _ in 0..attempts {
    plan.plant(rng.below(grid.cell_count), rng.below(catalog.mix_count), rng.below(5)) catch _ {
      continue
    }
  }

  for _ in 0..attempts / 4 {
    plan.mark(rng.below(grid.cell_count), Mark.all[rng.below(2)])
  }

  plan
}

// This lives through the years, and a cell gets older only in those that come after its season.
pub fn wooded_cells(plan: Plan, animal: Animal, year: Year) -> List<Cell> {
  grid.all_cells.filter(cell => {
    planting = plan.plantings[cell] else return plan.landscape.land(cell) == :forest
    var age = 0
    for past in 0..=year {
      if past > planting.season { age += 1 }
    }

    height = plan.catalog.canopy(planting.mix, plan.landscape.altitude(cell), age)
    height >= animal.least_canopy * 100
  })
}

// Counts in half cells across, so that a step down also covers half a cell sideways.
fn open_cells_between(a: Cell, b: Cell) -> Int {
  down = (a / 32 - b / 32).abs()
  halves = ((a % 32 * 2 + a / 32 % 2) - (b % 32 * 2 + b / 32 % 2)).abs()
  down + max(0, halves - down) / 2 - 1
}

// The patches that are in each group, in order.
pub fn groups(plan: Plan, wooded: [Cell], widest_gap: Int) -> List<List<Int>> {
  pairs = linked_pairs(plan, wooded, widest_gap)
  ids = List.filled_by(plan.landscape.patches.size, id => id)
  firsts = ids.filter(id => pairs.all(pair => pair.1 != id))
  firsts.map(first => ids.filter(id => id == first or pairs.has((first, id))))
}

// Puts cells in one set if there's a way between them.
pub fn joined(wooded: [Cell], widest_gap: Int) -> graph.UnionFind {
  var sets = graph.UnionFind.new()
  for i, a in wooded {
    for b in wooded[..i] {
      if open_cells_between(a, b) <= widest_gap { _ = sets.union(a, b) }
    }
  }

  sets
}

// Every pair of patches that's linked, with the lower id first.
pub fn linked_pairs(plan: Plan, wooded: [Cell], widest_gap: Int) -> List<(Int, Int)> {
  var sets = joined(wooded, widest_gap)
  var pairs = List<(Int, Int)>()
  for i, first in plan.landscape.patches {
    for j, second in plan.landscape.patches {
      if i < j and first.cells.any(a => second.cells.any(b => sets.find(a) == sets.find(b))) {
        pairs.push((i, j))
      }
    }
  }

  pairs
}

// The fewest of the `plantable` cells that would link two patches that are apart. From each group,
// this finds all that can be reached by planting no cell, then one, then two, and so on.
pub fn fewest_to_link(plan: Plan, wooded: [Cell], plantable: [Cell], widest_gap: Int) -> Int? {
  patches = plan.landscape.patches
  var fewest: Int? = none
  for group in groups(plan, wooded, widest_gap) {
    own = group.flat_map(id => patches[id].cells)
    others = patches.flat_map(patch => patch.cells).filter(cell => not own.has(cell))
    var woods_left: List<Cell> = wooded, open_left: List<Cell> = plantable, latest = own
    for planted in 0..(fewest else plantable.size + 1) {
      var reached = List<Cell>()
      while not latest.is_empty() {
        reached.extend(latest)
        latest = take_near(edit woods_left, latest, widest_gap)
      }

      if reached.any(cell => others.has(cell)) {
        fewest = planted
        break
      }

      latest = take_near(edit open_left, reached, widest_gap)
    }
  }

  fewest
}

// Takes out the cells that are one hop from some cell of `from`.
fn take_near(edit cells: List<Cell>, from: [Cell], widest_gap: Int) -> List<Cell> {
  near = cells.filter(cell => from.any(other => open_cells_between(cell, other) <= widest_gap))
  cells.retain(cell => not near.has(cell))
  near
}

// What a link asks for. The price matters most, then the cells, and then their years of waiting.
pub data Outlay { price: Int = 0, cells: Int = 0, years: Int = 0 }
pub Outlay is Ordered

pub fn Outlay.plus(self, other: Outlay) -> Outlay {
  Outlay { price: @price + other.price, cells: @cells + other.cells, years: @years + other.years }
}

// The least outlay that links two patches that are apart, by way of the cells in `outlays`. From
// each group, this goes on improving the ways to those cells until none can be improved.
pub fn least_to_link(
  plan: Plan,
  wooded: [Cell],
  outlays: Map<Cell, Outlay>,
  widest_gap: Int,
) -> Outlay? {
  patches = plan.landscape.patches
  var found = List<Outlay>()
  for group in groups(plan, wooded, widest_gap) {
    var improved = group.flat_map(id => patches[id].cells)
    var least = Map.of(improved, cell => (cell, Outlay {}))
    while not improved.is_empty() {
      from = improved.remove(0)
      so_far = least.get(from) else panic("an improved cell has been reached")
      for to, outlay in outlays {
        if open_cells_between(from, to) > widest_gap { continue }
        if least.get(to) is some(known) and known <= so_far.plus(outlay) { continue }
        least[to] = so_far.plus(outlay)
        if not improved.has(to) { improved.push(to) }
      }
    }

    for id, patch in patches {
      if not group.has(id) {
        found.append(patch.cells.filter_map(cell => least.get(cell)))
      }
    }
  }

  found.min()
}
