import ./landscape { Seed }
import ./model { Scatter }
import ./samples {
  at, church_forest, empty_plan, highland, plan_with, quick_pioneers, two_seasons, valley_shade,
  with_marks,
}

test "planting is refused on reserved land and in old forest" {
  var plan = empty_plan()
  expect plan.plant(at("M4"), quick_pioneers, 0) fails :reserved(:farm)
  expect plan.plant(at("O5"), quick_pioneers, 0) fails :reserved(:village)
  expect plan.plant(at("S7"), quick_pioneers, 0) fails :reserved(:grazing)
  expect plan.plant(at("K5"), quick_pioneers, 0) fails :already_forest
  expect plan.planted_cells().is_empty()
}

test "planting is allowed up to the very end of a species' range" {
  var plan = empty_plan()
  plan.plant(at("K7"), valley_shade, 0)                                     // At 2,200 m.
  expect plan.plant(at("L6"), valley_shade, 0) fails :out_of_range(:wanza)  // At 2,220 m.
  expect plan.plant(at("K7"), highland, 0) fails :out_of_range(:koso)
  expect plan.plantings[at("K7")]?.mix == valley_shade
}

test "the last seedling can be used, and no more" {
  // A cell of pioneers takes 706 Girar and 445 Bisana, and two take 1,412 and 889.
  var plan = plan_with(quick_pioneers, "K6")
  plan.supplies[0] = 2300
  expect plan.plant(at("K7"), quick_pioneers, 0) fails :too_few_seedlings(0)
  plan.supplies[0] = 2301
  plan.plant(at("K7"), quick_pioneers, 0)
  expect plan.seedlings(0) == 2301
}

test "a plan that's over its supply can be made cheaper, but not dearer" {
  var plan = plan_with(church_forest, "K6 K7")
  plan.supplies[0] = 0
  plan.plant(at("K6"), quick_pioneers, 0)
  expect plan.plant(at("K6"), church_forest, 0) fails :too_few_seedlings(0)
}

test "narrowing a species' range clears just the cells that it no longer suits" {
  var plan = plan_with(quick_pioneers, "K6 K7")  // At 2,140 and 2,200 m.
  plan.plant(at("L7"), church_forest, 0)
  var catalog = plan.catalog
  catalog.profiles[Int(Species.girar)].highest = 2199
  plan.revise(catalog)
  expect plan.planted_cells() == [at("K6"), at("L7")]
}

test "erasing a cell returns its seedlings, and leaves the rest of the plan" {
  var plan = plan_with(quick_pioneers, "K6 K7")
  plan.clear(at("K7"))
  expect plan == plan_with(quick_pioneers, "K6") and plan.seedlings(0) == 706 + 445
}

test "each season's order is rounded up by itself" {
  plan = two_seasons()
  expect all_seasons.map(season => plan.seedlings(season)) == [1259, 0, 0, 1259, 0]
  expect plan.order(3).map(line => line.seedlings) == [800, 236, 223, 0, 0, 0, 0]
  expect plan.total_seedlings() == 2518
  expect plan_with(valley_shade, "J12 K13").total_seedlings() == 2516
}

test "nothing carries over, and one season that's over doesn't stop another" {
  var plan = two_seasons()
  plan.supplies = [60_000, 1150, 1151, 0, 0]
  expect plan.plant(at("J12"), quick_pioneers, 1) fails :too_few_seedlings(1)
  plan.plant(at("J12"), quick_pioneers, 2)
  expect all_seasons.map(season => plan.seedlings(season)) == [0, 0, 1151, 1259, 0]
}

test "the totals are the sums of the seasons' lines" (seed: Seed, attempts: Scatter) {
  plan = model.scattered_plan(seed, attempts)
  lines = all_seasons.flat_map(season => plan.order(season))
  expect plan.total_order().map(total => total.species) == Species.all
  for total in plan.total_order() {
    own = lines.filter(line => line.species == total.species)
    expect total.trees == own.sum(line => line.trees)
    expect total.seedlings == own.sum(line => line.seedlings)
  }

  expect plan.total_seedlings() == lines.sum(line => line.seedlings)
}

test "a marked cell refuses planting in every season, until it's unmarked" {
  var plan = empty_plan()
  for (mark, land) in [(Mark.farm, Land.farm), (Mark.grazing, Land.grazing)] {
    plan.mark(at("J12"), mark)
    plan.clear(at("J12"))
    for season in all_seasons {
      expect plan.plant(at("J12"), valley_shade, season) fails :reserved(land)
    }
  }

  plan.unmark(at("J12"))
  plan.plant(at("J12"), valley_shade, 0)
  expect plan == plan_with(valley_shade, "J12") and plan.seedlings(0) == 1259
}

test "marking and unmarking pass over old forest, and the landscape's own reserved land" {
  var plan = with_marks(empty_plan(), each(Mark.all), "K14 A1 K17 B4")
  expect plan == empty_plan()
  for name in ["K14", "A1", "K17", "B4"] { plan.unmark(at(name)) }
  expect plan == empty_plan()
}

test "marking a planted cell clears it, and unmarking neither plants nor clears one" {
  var plan = with_marks(two_seasons(), :grazing, "K13")
  expect all_seasons.map(season => plan.seedlings(season)) == [1259, 0, 0, 0, 0]
  for name in ["J12", "K13"] { plan.unmark(at(name)) }
  expect plan == plan_with(valley_shade, "J12")
}
