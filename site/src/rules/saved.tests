import ./catalog { Mix }
import ./model { Scatter }
import ./samples { at, plan_with, quick_pioneers }
import ./species { Profile }

test "a plan reads back as it was, whatever its supply" (
  seed: Seed,
  attempts: Scatter,
  supply: Supply,
) {
  var original = model.scattered_plan(seed, attempts)
  original.supply = supply
  expect from_json(json.encode(of(original)))?.restore() == original
}

test "a file that breaks a rule isn't read" {
  text = json.encode(of(plan_with(quick_pioneers, "K6")))
  expect from_json(text) is not none
  for (from, to) in [
    ("\"cell\":{at("K6")}", "\"cell\":{at("M4")}"),
    ("\"cell\":{at("K6")}", "\"cell\":704"),
    (`"mix":1`, `"mix":3`),
    (`"loss":25`, `"loss":100`),
    (`"lowest":1500`, `"lowest":4000`),
    ("[0,60,40,", "[0,60,30,"),
  ] {
    expect from_json(text.replace(from, to)) is none
  }
}

test "the dearest plan there can be reads back, with its edited species and mixes" {
  var edited = catalog.starting_catalog()
  for edit profile in edited.profiles {
    profile = Profile { ..profile, lowest: 0, highest: 5000, loss: 99 }
  }

  edited.mixes[3] = Mix { name: "\"ዝግባ\" & co", shares: [1, 2, 3, 4, 5, 6, 79] }
  var original = Plan(generator.generate(landscape.last_seed), edited, plan.largest_supply)
  open = grid.all_cells.filter(cell => original.landscape.land(cell) == :open)
  for cell in open { original.plant(cell, 3) }
  original.supply = 0
  expect original.seedlings() == open.size * 100_000
  expect from_json(json.encode(of(original)))?.restore() == original
}
