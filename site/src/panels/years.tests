import test_tabs { BrowserTab, css, wait }
import ../driving { open_empty, open_with }
import ../rules/samples { at, church_forest, plan_with, quick_pioneers }

with test_tabs

// The pioneers reach 2 m in year 2. The slower mix, at 2,260 m, needs until year 5.
fn open_two_links() -> BrowserTab {
  var plan = plan_with(quick_pioneers, "K6")
  plan.plant(at("M10"), church_forest, 0) catch _ { panic("M10 suits the mix") }
  open_with(plan)
}

test "the map follows the year, and agrees with the chart" {
  tab = open_two_links()

  // A narrow band has room only for its size.
  expect tab.texts(css(".band.linked")) == ["2", "3 linked from year 5 · 38 ha of old forest"]
  expect tab.is_visible(css(`[aria-label="Mariam and Mikael: linked from year 2"]`))
  expect tab.texts(css(".names li"))[..4] == ["Mariam", "Mikael", "Giyorgis", "Gabriel"]
  for (year, linked) in [(1, 0), (2, 2), (4, 2), (5, 3)] {
    tab.type("Year", "{year}")
    expect tab.is_visible("Year {year}") and tab.count(css(".patch.linked")) == linked
  }

  tab.click("Colobus")
  expect tab.count(css(".band.linked")) == 0
}

test "a band lies over its own years and rows, and a press on it goes to that year" {
  tab = open_two_links()
  bands = tab.bounding_boxes(css(".band.linked"))
  chart = tab.bounding_box(css(".chart"))
  expect bands.map(band => (band.y - chart.y, band.height)) == [(0.0, 32.0), (0.0, 48.0)]
  expect bands.map(band => (band.width / chart.width * 31.0).round()) == [3.0, 26.0]
  tab.point_at(css(".chart"), bands[1].x - chart.x + 4.0, 10.0)
  expect tab.is_visible("Year 12")
  tab.pointer_down()
  tab.pointer_up()
  expect tab.is_visible("Year 5")
}

test "the year's marker is drawn behind the words that it meets" {
  tab = open_two_links()
  words = tab.bounding_box(css(".marker ~ .band.current .words"))
  expect words.overlaps(tab.bounding_box(css(".marker:first-child")))
}

test "playing runs from planting to the last year, and can be paused or overruled" {
  tab = open_empty()
  tab.click("Watch it grow")
  expect tab.is_visible("Year 0")
  wait(1300ms)
  tab.click("Pause")
  wait(5s)
  expect tab.is_visible("Year 3")
  tab.click("Watch it grow")
  wait(500ms)
  expect tab.is_visible("Year 4")
  wait(20s)
  expect tab.is_visible("Year 30")
  tab.click("Watch it grow")
  tab.type("Year", "9")
  wait(5s)
  expect tab.is_visible("Year 9")
}
