import test_tabs { BrowserTab, css, open_tab }
import ../driving { cells_drawn, open_empty, orders, reading, stored_plan, stroke, touch }
import ../rules/samples { empty_plan, with_marks }

with test_tabs

// The cells that have a sign, each with the kind of land that's drawn there.
fn marks(tab: BrowserTab) -> Text {
  signs = tab.attribute(css(".map .signs"), "d") else ""
  signed = all_cells.filter(cell => signs.contains(flag(center(cell))))
  var drawn = List<Text>()
  for kind in ["farm", "grazing"] {
    path = tab.attribute(css("path.{kind}"), "d") else ""
    for cell in signed.filter(cell => path.contains(hexes.shape(cell))) {
      drawn.push("{grid.name_of(cell)}:{kind}")
    }
  }

  expect drawn.size == signed.size
  drawn.join(" ")
}

fn use(tab: BrowserTab, tool: Str, cells: Str) {
  tab.click(tool)
  stroke(tab, cells)
}

test "a marked cell is answered as the landscape's own is, until it's unmarked" {
  set_time_limit(120s)
  tab = open_empty()
  for (tool, own, drawn, said, reason) in [
    ("Farm", "A1", "J12:farm", "Marked farm", "Villagers keep this land for farming."),
    (
      "Grazing",
      "K17",
      "J12:grazing",
      "Marked grazing land",
      "Villagers keep this land for grazing.",
    ),
  ] {
    use(tab, tool, "J12")
    expect marks(tab) == drawn and reading(tab, "J12") == "J12 · 2,070 m · {said}"
    for cell in [own, "J12"] {
      use(tab, "Valley shade", cell)
      expect tab.texts(css(".message p")) == ["{cell} wasn't planted. {reason}"]
    }

    expect reading(tab, "J12") == "J12 · 2,070 m · {said}, reserved by villagers"
  }

  use(tab, "Erase", "J12")
  expect marks(tab) == "J12:grazing"
  use(tab, "Unmark", "J12")
  expect marks(tab) == "" and reading(tab, "J12") == "J12 · 2,070 m · Open land"
  use(tab, "Valley shade", "J12")
  expect cells_drawn(tab, ".mix-0 .planted") == "J12" and orders(tab)[0] == "1,259"
}

test "a drag marks or unmarks only open land, without a word, and as one step" {
  set_time_limit(120s)
  tab = open_empty()
  layers = ["path.forest", "path.grazing", "path.farm"]
  before = layers.map(layer => cells_drawn(tab, layer))
  use(tab, "Farm", "K12 K19")
  expect marks(tab) == "K12:farm K13:farm K16:farm K19:farm" and tab.count(css(".message")) == 0
  expect layers[..2].map(layer => cells_drawn(tab, layer)) == before[..2]
  tab.click("Undo")
  expect marks(tab) == "" and tab.is_disabled("Undo")
  tab.click("Redo")
  expect marks(tab) == "K12:farm K13:farm K16:farm K19:farm"
  use(tab, "Unmark", "K12 K19")
  expect marks(tab) == "" and layers.map(layer => cells_drawn(tab, layer)) == before
  tab.click("Undo")
  expect marks(tab) == "K12:farm K13:farm K16:farm K19:farm"
}

test "a wide brush marks around old forest, and unmarks" {
  tab = open_empty()
  tab.click("Wide brush")
  use(tab, "Grazing", "K12")
  expect stored_plan(tab) == with_marks(empty_plan(), :grazing, "J12 K11 K12 K13 L11 L12")
  expect reading(tab, "J11").contains("Mikael forest")
  use(tab, "Unmark", "K13")
  expect marks(tab) == "K11:grazing L11:grazing"
}

test "the keyboard and a finger mark and unmark, and a pinch doesn't" {
  tab = open_empty()
  tab.focus(css("#surface"))
  for key in ["left", "up", "left", "f", "enter", "up", "g", "space", "up", "enter", "u", "enter"] {
    tab.press(key)
  }

  expect marks(tab) == "K16:farm J16:grazing"
  touch(tab, "K16")
  tab.finger_up()
  expect marks(tab) == "J16:grazing"
  tab.click("Farm")
  touch(tab, "K16")
  expect marks(tab) == "K16:farm J16:grazing"
  touch(tab, "J16", finger: 2)
  expect marks(tab) == "J16:grazing"
}

test "marks leave the example's order, and show after a reload and in a second tab" {
  set_time_limit(120s)
  tab = open_tab("/")
  tab.resize(1440, 900)
  second = open_tab("/")
  use(tab, "Farm", "F11")
  use(tab, "Grazing", "G11")
  expect tab.is_visible("27,473 to order") and marks(second) == "F11:farm G11:grazing"
  tab.reload()
  expect marks(tab) == "F11:farm G11:grazing"
}

test "the key has the sign of a marked cell" {
  tab = open_empty()
  expect tab.texts(css(".legend li:has(.signs)")) == ["Marked"]
}
