import test_tabs { BrowserTab, css }
import ../driving { cells_drawn, open_empty, open_with, stroke }
import ../map/hexes
import ../rules/samples { at, church_forest, plan_with, quick_pioneers }

with test_tabs

fn linked_on_map(tab: BrowserTab) -> Text { tab.texts(css(".patch.linked")).join(" ") }

test "each animal has its own links, on the map and in its score" {
  tab = open_with(plan_with(quick_pioneers, "K6 M10"))
  expect linked_on_map(tab) == "Mariam Giyorgis Mikael"

  // Both birds have five patches in the west. The hornbill also reaches Selassie.
  expect tab.texts(css(".score")) == ["0/10", "3/10", "5/10", "6/10"]
  tab.click("Colobus")
  expect linked_on_map(tab) == "" and tab.count(css(".traveler")) == 0
  tab.type("Year", "1")
  expect tab.texts(css(".score")) == ["0/10", "0/10", "5/10", "6/10"]
}

test "each animal's needs are stated" {
  expect open_empty().texts(css(".animals small")) == [
    "No gaps · 10 m trees",
    "100 m gaps · 2 m trees",
    "200 m gaps · 6 m trees",
    "300 m gaps · 12 m trees",
  ]
}

test "a patch's name lies on its heart, in its group's color" {
  tab = open_with(plan_with(quick_pioneers, "K6 Q12"))
  for (name, heart, group) in [("Mikael", "I9", 0), ("Selassie", "T14", 1)] {
    center = hexes.center(at(heart))
    expect tab.attribute(css(".patch.group-{group}", text: name), "transform")
      == "translate({center.x} {center.y})"
  }
}

test "a route walks through woodland, and leaps the gap" {
  tab = open_with(plan_with(quick_pioneers, "I6"))
  leaps = tab.attribute(css(".group-0 .leap"), "d") else ""
  expect leaps == hexes.through([at("I8"), at("I6")]) + hexes.through([at("I6"), at("I4")])
  expect tab.count(css(".traveler")) == 1
}

test "each group has its own route, and one through a whole corridor has no leap" {
  tab = open_with(plan_with(church_forest, "K6 K7 J12 K13"))
  tab.click("Colobus")
  tab.type("Year", "30")
  expect linked_on_map(tab) == "Mariam Mikael Yohannes"
  walk = tab.attribute(css(".group-0 .walk"), "d") else ""
  for (from, to) in [("K7", "K6"), ("K6", "K5"), ("K13", "J12")] {
    expect walk.contains(hexes.through([at(from), at(to)]))
  }

  expect (tab.attribute(css(".group-0 .leap"), "d") else "") == ""
  tab.click("Bushbuck")
  stroke(tab, "Q12")
  expect tab.count(css(".group-0 .traveler")) == 1 and tab.count(css(".group-1 .traveler")) == 1
}

test "a bird's route stays in unbroken woodland, and leaps only where it must" {
  tab = test_tabs.open_tab("/")
  tab.click("Turaco")
  tab.type("Year", "8")

  // There's woodland all the way from Mariam to Mikael and Yohannes, and from Giyorgis to Selassie.
  expect tab.attribute(css(".group-0 .leap"), "d")
    == hexes.through([at("N8"), at("K7")]) + hexes.through([at("E12"), at("H10")])
}

test "planted ground turns green only for an animal that can use it" {
  tab = open_with(plan_with(quick_pioneers, "K6"))
  expect cells_drawn(tab, ".mix-1 .usable") == "K6"
  tab.click("Hornbill")
  expect cells_drawn(tab, ".mix-1 .usable") == ""
}

test "a link appears as it's painted, and goes when it's erased" {
  tab = open_empty()
  stroke(tab, "K6")
  expect linked_on_map(tab) == "Mariam Mikael"
  tab.click("Erase")
  stroke(tab, "K6")
  expect linked_on_map(tab) == ""
}

test "planted trees are drawn larger as they grow" {
  tab = open_with(plan_with(quick_pioneers, "K6"))
  radii = [0, 3, 12].map(year => {
    tab.type("Year", "{year}")
    path = tab.attribute(css(".mix-1 .crown"), "d") else ""
    path.split('a').list()[1].cut(' ').0.to_float() else panic("an arc begins with its radius")
  })

  expect radii[0] < radii[1] < radii[2]
}
