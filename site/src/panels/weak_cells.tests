import test_tabs { css, open_tab }
import ../driving { cells_drawn, open_empty, open_with, place_of, point, stroke }
import ../rules/samples { church_forest, plan_with, quick_pioneers, two_seasons }

with test_tabs

test "weak cells are ranked in the list and outlined on the map" {
  tab = open_with(plan_with(quick_pioneers, "K6 M10 Q12 U2"))
  expect tab.texts(css("li strong")) == ["M10", "K6", "Q12"]
  expect tab.texts(css(".pairs b")) == ["−4", "−3", "−3"]
  expect tab.is_visible("Losing it cuts off Giyorgis and Selassie")
  expect tab.is_visible("Losing it cuts off Mariam")
  expect cells_drawn(tab, ".weak-planted") == "K6 M10 Q12"
  expect tab.texts(css("#surface .rank")) == ["1", "2", "3"]
  for i, (name, right, up) in [("M10", 25.0, 14.0), ("K6", 25.0, 14.0), ("Q12", 25.0, 14.0)] {
    (x, y) = place_of(name)
    badge = tab.attribute(css("#surface .rank", text: "{i + 1}"), "transform")
    expect badge == "translate({(x + right).to_fixed(0)} {(y - up).to_fixed(0)})"
  }
}

test "a corridor's cells are listed together, from the year that it opens" {
  tab = open_with(plan_with(church_forest, "K6 K7"))
  tab.click("Colobus")
  expect tab.count(css("li strong")) == 0
  tab.type("Year", "21")
  expect tab.texts(css("li strong")) == ["K6, K7"]
  expect tab.is_visible("Losing any one cuts off Mikael")
  expect cells_drawn(tab, ".weak-planted") == "K6 K7"
}

test "choosing an entry shows what it would cut off, for as long as it's a weak link" {
  tab = open_with(plan_with(quick_pioneers, "J13"))
  tab.click(css("li button"))
  expect cells_drawn(tab, ".spotlit") == "J13"
  expect cells_drawn(tab, ".cut-off") == "J14 K14 K15 L14"
  tab.click("Turaco")
  expect tab.count(css(".spotlit")) == 0
}

test "planting a second way across clears the warning" {
  tab = open_empty()
  expect tab.has_text(css(".findings"), "No patches are linked yet.")
  stroke(tab, "K6")
  expect cells_drawn(tab, ".weak-planted") == "K6"
  stroke(tab, "I6")
  expect cells_drawn(tab, ".weak-planted") == ""
  expect tab.is_visible("No link depends on a single planted cell.")
}

test "weak old forest is outlined on the map and in its key, and listed below the planted cells" {
  tab = open_tab("/")
  expect tab.texts(css(".old-cells li")) == [
    "N8 −6 pairs", "J11 −4 pairs", "K14 −4 pairs", "P10 −4 pairs", "R13 −4 pairs", "J10 −3 pairs",
    "F25 −1 pair", "G30 −1 pair", "O22 −1 pair",
  ]
  expect cells_drawn(tab, ".weak-old") == "F25 G30 J10 J11 K14 N8 O22 P10 R13"
  expect tab.has_text(css(".legend"), "Old forest to protect")
  planted = tab.texts(css("li strong"))
  expect planted.size == 5 and planted[0] == "L7, M8"
  expect tab.bounding_box(css(".findings ol")).y < tab.bounding_box(css(".old-cells")).y
  tab.click("Turaco")
  expect tab.texts(css(".old-cells li")) == ["E12 −5 pairs", "H10 −5 pairs"]
  expect tab.is_visible("No link depends on a single planted cell.")
  for animal in ["Bushbuck", "Hornbill"] {
    tab.click(animal)
    expect cells_drawn(tab, ".weak-old") == ""
    expect tab.is_visible("No link depends on a single cell of old forest.")
  }
}

test "weak old forest follows the brush and the year, and the readout tells of it" {
  tab = open_empty()
  tab.click("Colobus")
  tab.click("Valley shade")
  tab.type("Year", "14")
  stroke(tab, "J12 K13")
  expect cells_drawn(tab, ".weak-old") == "J11 K14"
  point(tab, "K14")
  expect tab.has_text(css(".readout"), "Yohannes forest, 4 ha. A link depends on this cell.")
  tab.type("Year", "13")
  expect cells_drawn(tab, ".weak-old") == "" and tab.count(css(".old-cells")) == 0
}

test "weak cells and the chart wait for the link's later season" {
  tab = open_with(two_seasons())
  expect tab.is_visible(css(`[aria-label="Mikael and Yohannes: linked from year 3"]`))
  tab.click("Colobus")
  expect tab.is_visible(css(`[aria-label="Mikael and Yohannes: linked from year 17"]`))
  for (year, planted, old_forest) in [(16, "", ""), (17, "J12 K13", "J11 K14")] {
    tab.type("Year", "{year}")
    expect cells_drawn(tab, ".weak-planted") == planted
    expect cells_drawn(tab, ".weak-old") == old_forest
  }
}
