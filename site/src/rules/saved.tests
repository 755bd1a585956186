import ./catalog { Mix }
import ./model { Scatter }
import ./samples { at, plan_with, quick_pioneers, saved_text, with_marks }
import ./species { Profile }

test "a plan reads back as it was, whatever its supplies" (
  seed: Seed,
  attempts: Scatter,
  supplies: Supplies,
) {
  var original = model.scattered_plan(seed, attempts)
  original.supplies = supplies
  expect from_json(saved_text(original))?.restore() == original
}

test "a file that breaks a rule isn't read" {
  text = saved_text(plan_with(quick_pioneers, "K6"))
  expect from_json(text) is not none
  for (from, to) in [
    ("\"cell\":{at("K6")}", "\"cell\":{at("M4")}"),
    ("\"cell\":{at("K6")}", "\"cell\":704"),
    (`"mix":1`, `"mix":3`),
    (`"season":0`, `"season":5`),
    (`"season":0`, `"season":-1`),
    ("[15000,", "["),
    ("[15000,", "[0,15000,"),
    ("[15000,", "[100000001,"),
    (`"loss":25`, `"loss":100`),
    (`"lowest":1500`, `"lowest":4000`),
    ("[0,60,40,", "[0,60,30,"),
  ] {
    expect from_json(text.replace(from, to)) is none
  }
}

test "the dearest plan there can be reads back, with its edited species and mixes" {
  var edited = catalog.starting_catalog()
  for edit profile in edited.profiles {
    profile = Profile { ..profile, lowest: 0, highest: 5000, loss: 99 }
  }

  edited.mixes[3] = Mix { name: "\"ዝግባ\" & co", shares: [1, 2, 3, 4, 5, 6, 79] }
  var original = Plan(generator.generate(landscape.last_seed), edited, [plan.largest_supply; 5])
  open = grid.all_cells.filter(cell => original.landscape.land(cell) == :open)
  for cell in open { original.plant(cell, 3, 0) }
  original.supplies[0] = 0
  expect original.seedlings(0) == open.size * 100_000
  expect from_json(saved_text(original))?.restore() == original
}

// This is written out, so that a change to how plans are saved can't change it too.
const kept_file = """
  \{"seed": 1, "supply": 5000, "catalog": \{
    "profiles": [
      \{"lowest": 1500, "highest": 2200, "loss": 25, "growth": 80, "full_height": 18},
      \{"lowest": 1400, "highest": 2700, "loss": 50, "growth": 110, "full_height": 7},
      \{"lowest": 1500, "highest": 2600, "loss": 10, "growth": 130, "full_height": 11},
      \{"lowest": 1900, "highest": 2700, "loss": 40, "growth": 60, "full_height": 30},
      \{"lowest": 1800, "highest": 2900, "loss": 30, "growth": 40, "full_height": 14},
      \{"lowest": 2000, "highest": 3200, "loss": 35, "growth": 55, "full_height": 28},
      \{"lowest": 2450, "highest": 3300, "loss": 30, "growth": 85, "full_height": 18}],
    "mixes": [
      \{"name": "Valley shade", "shares": [60, 20, 20, 0, 0, 0, 0]},
      \{"name": "ግራር", "shares": [0, 60, 40, 0, 0, 0, 0]},
      \{"name": "Church forest", "shares": [0, 0, 0, 40, 30, 30, 0]},
      \{"name": "Highland", "shares": [0, 0, 0, 0, 0, 40, 60]}]},
    "plantings": [\{"cell": 186, "mix": 3}, \{"cell": 325, "mix": 1}]}
  """

test "a file that someone has kept opens with the same cells and the same order" {
  opened = from_json(kept_file)?.restore() else panic("the file is a plan")
  expect opened.planted_cells() == [at("F27"), at("K6")] and opened.supplies == [5000, 0, 0, 0, 0]
  expect opened.catalog.mixes[quick_pioneers].name == "ግራር"
  expect opened.order(0).map(line => line.seedlings) == [0, 1200, 445, 0, 0, 616, 858]
}

test "a file with seasons opens with each in its place" {
  text = kept_file
    .replace(`"supply": 5000`, `"supply": 5000, "later_supplies": [1, 2, 3, 4]`)
    .replace(`"mix": 3`, `"mix": 3, "season": 4`)
  opened = from_json(text)?.restore() else panic("the file is a plan")
  expect opened.supplies == [5000, 1, 2, 3, 4]
  expect opened.plantings.filter_map(planting => planting?.season) == [4, 0]
}

fn with_saved_marks(marks: Str) -> Text {
  kept_file.replace(`"plantings"`, `"marks": [` + marks + `], "plantings"`)
}

test "a file opens with just its marks, and an older one with none" {
  older = from_json(kept_file)?.restore() else panic("the file is a plan")
  expect older.marks.all(mark => mark is none)
  text = with_saved_marks(`{"cell": 170, "mark": "farm"}, {"cell": 202, "mark": "grazing"}`)
  expect from_json(text)?.restore() == with_marks(with_marks(older, :farm, "F11"), :grazing, "G11")
}

test "a file that marks anything but open, unplanted land isn't read" {
  (name, mark, is_read) = each(
    ("J12", "farm", true),
    ("J12", "village", false),
    ("J12", "forest", false),
    ("K14", "farm", false),
    ("B4", "farm", false),
    ("A1", "farm", false),
    ("K17", "grazing", false),
    ("K6", "grazing", false),
  )
  text = with_saved_marks("\{\"cell\": {at(name)}, \"mark\": \"{mark}\"}")
  expect (from_json(text) is not none) == is_read
}
