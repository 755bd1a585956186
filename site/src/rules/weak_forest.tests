import ./animals { Animal }
import ./example { example_plan }
import ./landscape { Seed }
import ./model { Scatter }
import ./plan { Plan }
import ./samples { after_advice, empty_plan, plan_with, valley_shade }
import ./species { Year }

fn described(plan: Plan, animal: Animal, year: Year) -> Text {
  found = weak_forest(animal.woods(plan, year), plan.landscape)
  found.map(weak => "{grid.name_of(weak.cell)}:{weak.lost_pairs}").join(" ")
}

test "the example's weak old forest is listed by its pairs, and then by row and column" {
  expect described(example_plan(), :colobus, 25)
    == "N8:6 J11:4 K14:4 P10:4 R13:4 J10:3 F25:1 G30:1 O22:1"
  expect described(example_plan(), :turaco, 25) == "E12:5 H10:5"
  expect described(example_plan(), :bushbuck, 25) == ""
  expect described(example_plan(), :hornbill, 25) == ""
}

test "old forest is weak from the year that its link opens, which may need no planting" {
  plan = plan_with(valley_shade, "J12 K13")
  expect described(plan, :colobus, 13) == ""
  expect described(plan, :colobus, 14) == "J11:1 K14:1"
  expect described(empty_plan(), :hornbill, 0) == "P10:5 R13:5"
}

type Corridors = Int where 0 <= it <= 9

test "losing each cell of old forest in turn gives the same list" (
  seed: Seed,
  attempts: Scatter,
  corridors: Corridors,
  animal: Animal,
  year: Year,
) {
  set_time_limit(120s)
  plan = after_advice(model.scattered_plan(seed, attempts), animal, corridors)
  wooded = grid.all_cells.filter(cell => animal.can_use(plan, cell, year))
  before = model.linked_pairs(plan, wooded, animal.widest_gap)
  var expected = List<WeakForest>()
  for cell in grid.all_cells.filter(cell => plan.landscape.land(cell) == :forest) {
    after = model.linked_pairs(plan, wooded.filter(other => other != cell), animal.widest_gap)
    if after != before {
      expected.push(WeakForest { cell, lost_pairs: before.size - after.size })
    }
  }

  expect weak_forest(animal.woods(plan, year), plan.landscape)
    == expected.sorted_by(weak => -weak.lost_pairs)
}
