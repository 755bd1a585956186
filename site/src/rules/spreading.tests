import ./example { example_plan }
import ./landscape { Seed }
import ./model { Scatter }
import ./samples { at, church_forest, plan_with, quick_pioneers, valley_shade, with_growth }
import ./species { Species }

fn cells_by_season(plan: Plan) -> List<Text> {
  seasons.all_seasons.map(season => {
    cells = plan.planted_cells().filter(cell => plan.plantings[cell]?.season == season)
    cells.map(grid.name_of).join(" ")
  })
}

test "the example's slowest cells go first" {
  var plan = example_plan()
  plan.supplies = [10_000; 5]
  expect cells_by_season(spread(plan, :colobus))
    == ["F26 F27 F28 F29 L7 M8", "J5 J7 K7 O23 O24 O25 O26", "J6 J12 K6 K13 P11 Q12 R12", "", ""]
  plan.supplies = [5000; 5]
  expect spread(plan, :colobus) fails NoRoom { cells: 5 }
}

test "cells that would never serve go last, and may fill what an earlier season has left" {
  var plan = plan_with(quick_pioneers, "I5 I6", season: 4)
  plan.plant(at("K7"), church_forest, 3)
  plan.supplies = [1151, 1559, 1151, 0, 0]
  expect cells_by_season(spread(plan, :colobus)) == ["I5", "K7", "I6", "", ""]
  plan.supplies = [1559, 1151, 1151, 0, 0]
  expect cells_by_season(spread(plan, :colobus)) == ["K7", "I5", "I6", "", ""]
}

// What these mixes come to in one season, worked out from the shares and losses alone.
fn plain_order(plan: Plan, mixes: [MixId]) -> Int {
  Species.all.sum(kind => {
    shares = mixes.sum(mix => plan.catalog.mixes[mix].share(kind))
    (shares * 1000).ceil_div(100 - plan.catalog.profile(kind).loss)
  })
}

// Each cell's season, or none if it fits nowhere.
fn plain_spread(plan: Plan, animal: Animal) -> Map<Cell, Int?> {
  var years = Map<Cell, Int>()
  for cell, planted in plan.plantings {
    mix = planted?.mix else continue
    years[cell] = 0  // No cell serves at once, so this stands for never.
    for age in reverse 1..=30 {
      height = plan.catalog.canopy(mix, plan.landscape.altitude(cell), age)
      if height >= animal.least_canopy * 100 { years[cell] = age }
    }
  }

  var mixes = List.filled(5, List<MixId>()), placed = Map<Cell, Int?>()
  for wait in reverse 0..=30 {
    for cell, needed in years {
      if needed != wait { continue }
      mix = plan.plantings[cell]?.mix else panic("the cell is planted")
      found =
        [0, 1, 2, 3, 4].first_where(i => plain_order(plan, mixes[i] + [mix]) <= plan.supplies[i])
      if found is some(season) { mixes[season].push(mix) }
      placed[cell] = found
    }
  }

  placed
}

// A season's supply, as a percentage of what the whole plan orders.
type Part = Int where 0 <= it <= 70

test "spreading agrees with a plain model, and doing it again changes nothing" (
  seed: Seed,
  attempts: Scatter,
  animal: Animal,
  parts: [Part; 5],
) {
  set_time_limit(120s)
  var plan = model.scattered_plan(seed, attempts)
  for season, part in parts { plan.supplies[season] = plan.total_seedlings() * part / 100 }
  expected = plain_spread(plan, animal)
  left_over = expected.count((_, season) => season is none)
  scheduled = spread(plan, animal) catch refusal {
    expect refusal.cells == left_over
    return
  }

  for cell, season in expected { expect scheduled.plantings[cell]?.season == season }
  expect left_over == 0 and spread(scheduled, animal) == scheduled
}

test "an animal is set back by a link that it loses, even if it gains another" {
  // At this growth, Valley shade has to be in by season 2 for the colobus.
  var before = with_growth(plan_with(valley_shade, "J12 K13 F11 G11"), :wanza, 40)
  var after = copy before
  for name in ["F11", "G11"] { before.move(at(name), 4) }
  expect animals_set_back(before, after) == []
  after.move(at("K13"), 3)
  expect animals_set_back(before, after) == [:colobus]
}
