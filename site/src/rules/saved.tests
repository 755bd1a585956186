import ./model { Scatter }
import ./samples { at, plan_with, quick_pioneers }

test "a plan reads back as it was, whatever its supply" (
  seed: Seed,
  attempts: Scatter,
  supply: Supply,
) {
  var original = model.scattered_plan(seed, attempts)
  original.supply = supply
  expect from_json(json.encode(of(original)))?.restore() == original
}

test "a file that breaks a rule isn't read" {
  text = json.encode(of(plan_with(quick_pioneers, "K6")))
  expect from_json(text) is not none
  for (from, to) in [
    ("\"cell\":{at("K6")}", "\"cell\":{at("M4")}"),
    ("\"cell\":{at("K6")}", "\"cell\":704"),
    (`"mix":1`, `"mix":3`),
    (`"loss":25`, `"loss":100`),
    (`"lowest":1500`, `"lowest":4000`),
    ("[0,60,40,", "[0,60,30,"),
  ] {
    expect from_json(text.replace(from, to)) is none
  }
}
