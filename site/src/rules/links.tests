import ./animals { Animal }
import ./landscape { Seed }
import ./model { Scatter }
import ./samples { church_forest, empty_plan, linked_names, plan_with, quick_pioneers, two_seasons }
import ./species { Year }

test "before anything is planted, only the birds can get between patches" {
  expect linked_names(empty_plan(), :colobus, 30) == []
  expect linked_names(empty_plan(), :bushbuck, 30) == []
  expect linked_names(empty_plan(), :turaco, 0) == ["Mariam Giyorgis Mikael Gabriel Yohannes"]
}

test "a link appears in the year that its trees are tall enough" {
  // At 2,140 m these are 113 cm tall after a year, and 226 cm after two.
  plan = plan_with(quick_pioneers, "K6")
  expect linked_names(plan, :bushbuck, 1) == []
  expect linked_names(plan, :bushbuck, 2) == ["Mariam Mikael"]
}

test "the colobus needs a corridor with no gap, of trees that grow tall" {
  expect linked_names(plan_with(church_forest, "K6"), :colobus, 30) == []
  expect linked_names(plan_with(quick_pioneers, "K6 K7"), :colobus, 30) == []

  // K7 is the slower. At 94% of 52.5 cm a year, it takes 21 years to reach 10 m.
  expect linked_names(plan_with(church_forest, "K6 K7"), :colobus, 20) == []
  expect linked_names(plan_with(church_forest, "K6 K7"), :colobus, 21) == ["Mariam Mikael"]
}

test "a link waits for its latest cell" {
  expect linked_names(two_seasons(), :colobus, 16) == []
  expect linked_names(two_seasons(), :colobus, 17) == ["Mikael Yohannes"]
  expect linked_names(two_seasons(), :bushbuck, 2) == []
  expect linked_names(two_seasons(), :bushbuck, 3) == ["Mikael Yohannes"]
}

test "the groups agree with a plain model" (
  seed: Seed,
  attempts: Scatter,
  animal: Animal,
  year: Year,
) {
  plan = model.scattered_plan(seed, attempts)
  woods = animal.woods(plan, year)
  found = groups(woods, plan.landscape.patches)
  expect found.flat_map(group => group.members).sorted() == List.filled_by<PatchId>(10, id => id)

  var pairs = List<(Int, Int)>()
  for group in found {
    for i, later in group.members {
      for earlier in group.members[..i] { pairs.push((earlier, later)) }
    }
  }

  wooded = model.wooded_cells(plan, animal, year)
  expect pairs.sorted() == model.linked_pairs(plan, wooded, animal.widest_gap)
  expect found.sum(group => group.pairs()) == pairs.size
}

test "routes cross a gap only where no narrower one would do, and never make a loop" (
  seed: Seed,
  attempts: Scatter,
  animal: Animal,
  year: Year,
) {
  set_time_limit(120s)
  plan = model.scattered_plan(seed, attempts)
  (woods, patches) = (animal.woods(plan, year), plan.landscape.patches)
  var hops = Set<(Cell, Cell)>()
  for group in groups(woods, patches) {
    for route in routes(woods, patches, group) {
      for i in 1..route.size { hops.add((route[i - 1], route[i])) }
    }
  }

  // Each hop has to join two pieces that no narrower gap joins, and no other hop either.
  for gap in 1..=animal.widest_gap {
    var pieces = model.joined(model.wooded_cells(plan, animal, year), gap - 1)
    for (from, to) in hops {
      if grid.distance(from, to) - 1 != gap { continue }
      expect pieces.find(from) != pieces.find(to)
      _ = pieces.union(from, to)
    }
  }
}
