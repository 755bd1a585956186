import test_tabs { css }
import ../driving { cells_drawn, open_empty, open_with, place_of, stroke }
import ../rules/samples { church_forest, plan_with, quick_pioneers }

with test_tabs

test "key cells are ranked in the list and marked on the map" {
  tab = open_with(plan_with(quick_pioneers, "K6 M10 Q12 U2"))
  expect tab.texts(css("li strong")) == ["M10", "K6", "Q12"]
  expect tab.texts(css(".pairs b")) == ["−4", "−3", "−3"]
  expect tab.is_visible("Losing it cuts off Giyorgis and Selassie")
  expect tab.is_visible("Losing it cuts off Mariam")
  expect cells_drawn(tab, ".key-cells") == "K6 M10 Q12"
  expect tab.texts(css("#surface .rank")) == ["1", "2", "3"]
  for i, name in ["M10", "K6", "Q12"] {
    (x, y) = place_of(name)
    badge = tab.attribute(css("#surface .rank", text: "{i + 1}"), "transform")
    expect badge == "translate({(x + 11.0).to_fixed(0)} {(y - 13.0).to_fixed(0)})"
  }
}

test "a corridor's cells are listed together, from the year that it opens" {
  tab = open_with(plan_with(church_forest, "K6 K7"))
  tab.click("Colobus")
  expect tab.count(css("li strong")) == 0
  tab.type("Year", "21")
  expect tab.texts(css("li strong")) == ["K6, K7"]
  expect tab.is_visible("Losing any one cuts off Mikael")
  expect cells_drawn(tab, ".key-cells") == "K6 K7"
}

test "choosing an entry shows what it would cut off, for as long as it's a weak link" {
  tab = open_with(plan_with(quick_pioneers, "J13"))
  tab.click(css("li button"))
  expect cells_drawn(tab, ".spotlit") == "J13"
  expect cells_drawn(tab, ".cut-off") == "J14 K14 K15 L14"
  tab.click("Turaco")
  expect tab.count(css(".spotlit")) == 0
}

test "planting a second way across clears the warning" {
  tab = open_empty()
  expect tab.has_text(css(".findings"), "No patches are linked yet.")
  stroke(tab, "K6")
  expect cells_drawn(tab, ".key-cells") == "K6"
  stroke(tab, "I6")
  expect cells_drawn(tab, ".key-cells") == ""
  expect tab.is_visible("No link depends on a single planted cell.")
}
