import ./animals { Animal }
import ./landscape { Seed }
import ./model { Scatter }
import ./plan { Plan }
import ./samples { church_forest, plan_with, quick_pioneers }

fn mature_links(plan: Plan, animal: Animal) -> List<WeakLink> {
  weak_links(animal.woods(plan, 30), plan.landscape.patches, plan.planted_cells())
}

fn described(planted: Str, animal: Animal) -> List<Text> {
  mix = if animal == :colobus { church_forest } else { quick_pioneers }
  mature_links(plan_with(mix, planted), animal).map(link => {
    "{link.cells.map(grid.name_of).join(" ")}: {link.lost_pairs}"
  })
}

test "every cell of a narrow corridor is weak, but a stray one isn't" {
  expect described("K6 K7 G6", :colobus) == ["K6 K7: 1"]
}

test "a second way round leaves no weak cell" {
  expect described("K6", :bushbuck) == ["K6: 1"]
  expect described("K6 K7", :bushbuck) == []
  expect described("K6 K7 I5 I6 I7", :colobus) == []
}

test "the cell that holds the most pairs together comes first" {
  // The chain is Mariam, Mikael, Giyorgis, Selassie, so its middle parts two from two.
  expect described("K6 M10 Q12", :bushbuck) == ["M10: 4", "K6: 3", "Q12: 3"]
}

test "losing each planted cell in turn gives the same answer" (
  seed: Seed,
  attempts: Scatter,
  animal: Animal,
) {
  plan = model.scattered_plan(seed, attempts)
  wooded = grid.all_cells.filter(cell => animal.can_use(plan, cell, 30))
  pairs = model.linked_pairs(plan, wooded, animal.widest_gap).size
  found = mature_links(plan, animal)
  for cell in plan.planted_cells() {
    lost = pairs
      - model.linked_pairs(plan, wooded.filter(other => other != cell), animal.widest_gap).size
    listed = found.filter(link => link.cells.has(cell)).map(link => link.lost_pairs)
    expect listed == if lost == 0 { [] } else { [lost] }
  }
}

test "each entry has the pieces that the model finds, and the worst come first" (
  seed: Seed,
  attempts: Scatter,
  animal: Animal,
) {
  plan = model.scattered_plan(seed, attempts)
  patches = plan.landscape.patches
  wooded = grid.all_cells.filter(cell => animal.can_use(plan, cell, 30))
  whole = model.groups(plan, wooded, animal.widest_gap)
  found = mature_links(plan, animal)
  var harms = List<(Int, Int)>()
  for i, link in found {
    expect found[..i].all(earlier => earlier.pieces != link.pieces)
    for cell in link.cells {
      after = model.groups(plan, wooded.filter(other => other != cell), animal.widest_gap)
      expect link.pieces.map(piece => piece.members.map(id => Int(id)))
        == after.filter(piece => not whole.has(piece))
    }

    areas = link.pieces.map(piece => piece.members.sum(id => patches[id].cells.size)).sorted()
    expect link.cut_off(patches).map(piece => piece.hectares(patches)).sorted()
      == areas[..areas.size - 1]
    harms.push((link.lost_pairs, areas[..areas.size - 1].sum()))
  }

  expect harms == harms.sorted().reversed()
}
