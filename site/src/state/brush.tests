// What each tool does to a cell. strokes.tests has the pointers that use them.
import test_tabs { css }
import ../driving {
  cells_drawn, has_message, left, open_empty, open_with, orders, pioneers, set_supply, stored_plan,
  stroke,
}
import ../rules/samples { at, plan_with, quick_pioneers, two_seasons, valley_shade }

with test_tabs

test "a wide brush plants around reserved land, and a wide eraser clears" {
  tab = open_empty()
  tab.click("Wide brush")
  stroke(tab, "L6")
  expect pioneers(tab) == "K6 K7 L5 L6 L7" and has_message(tab, "M6 wasn't planted.")
  tab.click("Erase")
  stroke(tab, "L8")
  expect pioneers(tab) == "K6 K7 L5 L6"
}

test "another mix replaces the first, and shades the land that's out of its range" {
  tab = open_empty()
  stroke(tab, "K6 K7")
  expect not cells_drawn(tab, ".out-of-range").contains("L6")
  tab.click("Valley shade")
  expect cells_drawn(tab, ".out-of-range").contains("L6")
  stroke(tab, "K7")
  expect pioneers(tab) == "K6" and cells_drawn(tab, ".mix-0 .planted") == "K7"
}

test "painting gives a cell the chosen mix and season, whatever it had" {
  tab = open_empty()
  expect tab.attribute("Season 0", "aria-pressed") == "true"
  tab.click("Valley shade")
  stroke(tab, "K6 K7")
  tab.click("Quick pioneers")
  for season in [4, 2] {
    tab.click("Season {season}")
    stroke(tab, "K6 K7")
    expect stored_plan(tab) == plan_with(quick_pioneers, "K6 K7", season: season)
  }
}

test "moving keeps each cell's mix, passes over the rest, and is undone as one step" {
  var before = plan_with(quick_pioneers, "I5")
  before.plant(at("I7"), valley_shade, 3)
  tab = open_with(before)
  for button in ["Move", "Season 2"] { tab.click(button) }
  stroke(tab, "I3 I9")
  var after = plan_with(quick_pioneers, "I5", season: 2)
  after.plant(at("I7"), valley_shade, 2)
  expect stored_plan(tab) == after and tab.count(css(".message")) == 0
  tab.click("Undo")
  expect stored_plan(tab) == before
}

test "a move has to fit the season that it's to, whatever it frees or leaves over" {
  set_time_limit(120s)
  tab = open_with(two_seasons())
  tab.click("Colobus")
  tab.press("m")
  set_supply(tab, 0, 2515)
  stroke(tab, "K13")
  expect has_message(tab, "K13 wasn't moved. There aren't enough seedlings left in season 0.")
  expect orders(tab) == ["1,259", "0", "0", "1,259", "0"]
  set_supply(tab, 0, 2516)
  stroke(tab, "K13")
  expect orders(tab) == ["2,516", "0", "0", "0", "0"]
  expect tab.is_visible(css(`[aria-label="Mikael and Yohannes: linked from year 14"]`))
  set_supply(tab, 0, 1000)
  expect left(tab)[0] == "1,516 over"
  tab.click("Season 1")
  stroke(tab, "K13")
  expect left(tab)[..2] == ["259 over", "13,741"]
}

test "looking plants nothing, and painting finds its cells on a zoomed map" {
  tab = open_empty()
  tab.click("Look")
  stroke(tab, "K6 K7")
  expect pioneers(tab) == ""
  tab.click("Zoom in")
  test_tabs.wait(1s)
  tab.click("Quick pioneers")
  stroke(tab, "M12 M14")
  expect pioneers(tab) == "M12 M13 M14"
}
