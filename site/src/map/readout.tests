import test_tabs { css }
import ../driving { open_with, reading }
import ../rules/samples { plan_with, quick_pioneers, two_seasons, with_growth }
import ../rules/species { Species }

with test_tabs

test "the readout describes each kind of cell" {
  tab = open_with(plan_with(quick_pioneers, "K6"))
  expect reading(tab, "K6")
    == "K6 · 2,140 m · Quick pioneers, season 0, 8.6 m tall. The bushbuck can use it from year 2. A link depends on it."
  expect reading(tab, "K5") == "K5 · 2,110 m · Mariam forest, 15 ha"
  expect reading(tab, "M4") == "M4 · 2,160 m · Farm, reserved by villagers"
  expect reading(tab, "F27") == "F27 · 2,700 m · Open land, outside Bisana's range"
  tab.click("Colobus")
  expect reading(tab, "K7")
    == "K7 · 2,200 m · Open land. Quick pioneers in season 0: Too short for the colobus, even in year 30."
}

test "a height is rounded down" {
  tab = open_with(plan_with(quick_pioneers, "K6"))
  tab.type("Year", "2")
  expect reading(tab, "K6").contains("2.2 m tall")  // It's 226 cm.
}

test "a mix that's too slow at the top of its range doesn't promise a year" {
  var plan = plan_with(quick_pioneers, "K6")
  var slower = plan.catalog
  slower.profiles[Int(Species.zigba)].growth = 55
  plan.revise(slower)
  tab = open_with(plan)
  tab.click("Hornbill")

  // Church forest now grows 50.5 cm a year at 2,000 m, but is still under 12 m at 2,700 m.
  expect tab.texts(css(".mix-2 .readiness")) == ["Hornbill: year 24 or later"]
}

test "each mix says how soon it's of use to the chosen animal" {
  tab = open_with(plan_with(quick_pioneers, "K6"))
  tab.click("Colobus")

  // Church forest grows 52.5 cm a year at 2,000 m, and 77% of that at 2,700 m.
  expect tab.texts(css(".mix-2 .readiness")) == ["Colobus: year 20–25"]
  expect tab.texts(css(".mix-1 .readiness")) == ["Too short for colobus"]
}

test "a planted cell's years follow its own season, and open land's follow the chosen one" {
  tab = open_with(two_seasons())
  for button in ["Colobus", "Valley shade", "Season 1"] { tab.click(button) }
  tab.type("Year", "2")
  expect reading(tab, "K13")
    == "K13 · 2,120 m · Valley shade, season 3, still to be planted. The colobus can use it from year 17."
  expect reading(tab, "K6")
    == "K6 · 2,140 m · Open land. Valley shade in season 1: The colobus can use it from year 15."
  tab.type("Year", "4")
  expect reading(tab, "K13").contains("season 3, 0.9 m tall.")
}

test "a mix's years are for the chosen season, which may be too late" {
  tab = open_with(with_growth(two_seasons(), :wanza, 40))
  for button in ["Colobus", "Season 3"] { tab.click(button) }
  expect tab.texts(css(".readiness"))[..3]
    == ["Colobus: year 30 or later", "Too short for colobus", "Colobus: year 23–28"]
  tab.click("Season 4")
  expect tab.texts(css(".mix-0 .readiness")) == ["Too late for colobus"]
}
