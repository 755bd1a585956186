import test_tabs { BrowserTab, css, open_tab }
import ./driving { open_phone, open_with, stroke }
import ./map/hexes
import ./rules/catalog
import ./rules/grid
import ./rules/samples { at, empty_plan }

with test_tabs

test "each kind of land is drawn where it lies" {
  tab = open_tab("/")
  for (kind, name) in [("farm", "M4"), ("village", "O5"), ("grazing", "S7"), ("forest", "K5")] {
    drawn = tab.attribute(css("path.{kind}"), "d") else ""
    expect drawn.contains(hexes.shape(at(name))) and not drawn.contains(hexes.shape(at("K6")))
  }
}

test "the page fits a phone, a tablet and a laptop" {
  tab = open_tab("/")
  for width in [360, 768, 1024, 1366] {
    tab.resize(width, 800)
    expect not tab.overflows_horizontally(css("html"))
    expect tab.bounding_box(css("#surface")).width > F64(width) / 2.0
  }
}

fn is_in_window(tab: BrowserTab, target: Str, height: Int) -> Bool {
  box = tab.bounding_box(target)
  -1.0 <= box.y and box.y + box.height <= F64(height) + 1.0
}

const choices = [
  "Valley shade", "Highland", "Season 0", "Season 4", "Move", "Erase", "Look", "Farm", "Grazing",
  "Unmark",
]

test "a phone's first screen has the map, and every mix, season and tool" {
  (width, height) = each((360, 660), (390, 800))
  tab = open_phone(width, height)
  expect is_in_window(tab, css("#surface"), height)
  for choice in choices { expect is_in_window(tab, choice, height) }
}

test "on a short phone, or one that's held sideways, choosing leaves the map in sight" {
  set_time_limit(120s)
  (width, height) = each((375, 553), (667, 375), (932, 430))
  tab = open_phone(width, height)
  for choice in choices {
    tab.click(choice)
    expect is_in_window(tab, css("#surface"), height)
    expect not tab.bounding_box(choice).overlaps(tab.bounding_box(css(".board")))
  }

  expect not tab.overflows_horizontally(css("html"))
}

test "the tools fit their panel on any touch screen" {
  set_time_limit(120s)
  (width, height) = each((320, 568), (667, 375), (1024, 768))
  tab = open_phone(width, height)
  expect not tab.overflows_horizontally(css(".palette"))
    and not tab.overflows_horizontally(css(".tools"))
}

test "in a narrow window, tabbing back to a button brings it out from under the map" {
  tab = open_tab("/")
  tab.resize(560, 700)
  tab.focus("Download CSV")
  tab.focus("Supply for season 0")
  for _ in 0..2 { tab.press("shift+tab") }  // The first stop is the table that the field is in.
  expect tab.is_focused("Suggest a link")
  expect not tab.bounding_box("Suggest a link").overlaps(tab.bounding_box(css(".board")))
}

test "the map never covers the control that has the focus" {
  set_time_limit(120s)
  (width, height) = each((360, 640), (599, 700), (768, 800))
  tab = open_tab("/")
  tab.resize(width, height)
  tab.focus("Edit Koso")
  while not tab.is_focused("Help") {
    if tab.count(css(".board :focus")) == 0 {
      expect not tab.bounding_box(css(":focus")).overlaps(tab.bounding_box(css(".board")))
    }

    tab.press("shift+tab")
  }
}

test "no run of clicks and keys makes the page panic" {
  set_time_limit(120s)
  open_tab("/").run_random_steps(60)
}

test "a map that's planted all over can still be worked on" {
  set_time_limit(120s)
  var plan = empty_plan()
  plan.supplies[0] = 1_000_000
  for cell in grid.all_cells {
    for mix in catalog.all_mixes {
      plan.plant(cell, mix, 0) catch _ { continue }
    }
  }

  tab = open_with(plan)
  tab.type("Year", "30")
  tab.click("Hornbill")
  expect tab.texts(css(".score")) == ["10/10", "10/10", "10/10", "10/10"]
  tab.click("Erase")
  stroke(tab, "Q14 Q15 Q16 Q17 Q18 Q19")
  tab.click("Undo")
  for season in 0..5 { driving.set_supply(tab, season, 125_000) }
  tab.click("Spread over the seasons")
  expect driving.orders(tab).all(order => order != "0")
  expect tab.is_visible("{plan.planted_cells().size} ha planted")
}

test "a map that's marked all over can still be worked on" {
  set_time_limit(120s)
  var plan = empty_plan()
  for cell in grid.all_cells {
    plan.mark(cell, if cell % 2 == 0 { :farm } else { :grazing })
  }

  tab = open_with(plan)
  for button in ["Colobus", "Suggest a link"] { tab.click(button) }
  expect driving.has_message(tab, "None of your mixes") and driving.stored_plan(tab) == plan
  tab.click("Unmark")
  stroke(tab, "J12 K13")
  tab.click("Suggest a link")
  expect driving.has_message(tab, "Planted J12, K13 in season 0.")
}
