import random
import test_tabs { css }
import ../driving {
  cells_drawn, changed_cells, has_message, left, open_empty, open_phone, open_with, orders,
  pioneers, point, set_supply, slide, start_over, stored_plan, stroke, touch,
}
import ../rules/samples { at, plan_with, quick_pioneers, two_seasons, valley_shade, with_marks }

with test_tabs

test "a quick drag plants every cell on its way, and is undone as one step" {
  tab = open_empty()
  stroke(tab, "I3 I9")
  expect pioneers(tab) == "I5 I6 I7" and tab.count(css(".message, .toast")) == 0
  point(tab, "K6")
  expect pioneers(tab) == "I5 I6 I7"
  tab.click("Undo")
  expect pioneers(tab) == "" and tab.is_disabled("Undo")
  tab.click("Redo")
  expect pioneers(tab) == "I5 I6 I7" and tab.is_disabled("Redo")
}

test "each refusal says why, and leaves nothing to undo" {
  tab = open_empty()
  for (cell, reason) in [
    ("M4", "Villagers keep this land for farming."),
    ("S7", "Villagers keep this land for grazing."),
    ("O5", "People live here."),
    ("K5", "There's forest here already."),
    ("F27", "Bisana grows at 1,500–2,600 m, and this is at 2,700 m."),
  ] {
    stroke(tab, cell)
    expect has_message(tab, "{cell} wasn't planted. {reason}")
  }

  expect pioneers(tab) == "" and tab.is_disabled("Undo")
}

test "a wide brush plants around reserved land, and a wide eraser clears" {
  tab = open_empty()
  tab.click("Wide brush")
  stroke(tab, "L6")
  expect pioneers(tab) == "K6 K7 L5 L6 L7" and has_message(tab, "M6 wasn't planted.")
  tab.click("Erase")
  stroke(tab, "L8")
  expect pioneers(tab) == "K6 K7 L5 L6"
}

test "another mix replaces the first, and shades the land that's out of its range" {
  tab = open_empty()
  stroke(tab, "K6 K7")
  expect not cells_drawn(tab, ".out-of-range").contains("L6")
  tab.click("Valley shade")
  expect cells_drawn(tab, ".out-of-range").contains("L6")
  stroke(tab, "K7")
  expect pioneers(tab) == "K6" and cells_drawn(tab, ".mix-0 .planted") == "K7"
}

test "painting gives a cell the chosen mix and season, whatever it had" {
  tab = open_empty()
  expect tab.attribute("Season 0", "aria-pressed") == "true"
  tab.click("Valley shade")
  stroke(tab, "K6 K7")
  tab.click("Quick pioneers")
  for season in [4, 2] {
    tab.click("Season {season}")
    stroke(tab, "K6 K7")
    expect stored_plan(tab) == plan_with(quick_pioneers, "K6 K7", season: season)
  }
}

test "moving keeps each cell's mix, passes over the rest, and is undone as one step" {
  var before = plan_with(quick_pioneers, "I5")
  before.plant(at("I7"), valley_shade, 3)
  tab = open_with(before)
  for button in ["Move", "Season 2"] { tab.click(button) }
  stroke(tab, "I3 I9")
  var after = plan_with(quick_pioneers, "I5", season: 2)
  after.plant(at("I7"), valley_shade, 2)
  expect stored_plan(tab) == after and tab.count(css(".message")) == 0
  tab.click("Undo")
  expect stored_plan(tab) == before
}

test "a move has to fit the season that it's to, whatever it frees or leaves over" {
  set_time_limit(120s)
  tab = open_with(two_seasons())
  tab.click("Colobus")
  tab.press("m")
  set_supply(tab, 0, 2515)
  stroke(tab, "K13")
  expect has_message(tab, "K13 wasn't moved. There aren't enough seedlings left in season 0.")
  expect orders(tab) == ["1,259", "0", "0", "1,259", "0"]
  set_supply(tab, 0, 2516)
  stroke(tab, "K13")
  expect orders(tab) == ["2,516", "0", "0", "0", "0"]
  expect tab.is_visible(css(`[aria-label="Mikael and Yohannes: linked from year 14"]`))
  set_supply(tab, 0, 1000)
  expect left(tab)[0] == "1,516 over"
  tab.click("Season 1")
  stroke(tab, "K13")
  expect left(tab)[..2] == ["259 over", "13,741"]
}

test "marking says which planted cells it cleared, and one Undo brings them back" {
  before = with_marks(two_seasons(), :grazing, "K12")
  tab = open_with(before)
  tab.click("Farm")
  stroke(tab, "J12 K12 K13 L13")
  expect tab.texts(css(".message p"))
    == ["Marking cleared the planting at J12 and K13. Undo brings it back."]
  expect stored_plan(tab) == with_marks(samples.empty_plan(), :farm, "J12 K12 K13 L13")
  expect orders(tab) == ["0", "0", "0", "0", "0"]
  tab.click("Undo")
  expect stored_plan(tab) == before
}

test "marking counts the cells that it cleared, if they're too many to name" {
  tab = open_with(plan_with(quick_pioneers, "L2 L3 L4 L5 L6 L7 L8 L9 L10 L11"))
  tab.click("Grazing")
  stroke(tab, "L1 L10")
  expect has_message(tab, "Marking cleared the planting at 9 cells.") and pioneers(tab) == "L11"
}

test "looking plants nothing, and painting finds its cells on a zoomed map" {
  tab = open_empty()
  tab.click("Look")
  stroke(tab, "K6 K7")
  expect pioneers(tab) == ""
  tab.click("Zoom in")
  test_tabs.wait(1s)
  tab.click("Quick pioneers")
  stroke(tab, "M12 M14")
  expect pioneers(tab) == "M12 M13 M14"
}

test "a finger paints, and two quick taps don't zoom" {
  tab = open_empty()
  before = tab.bounding_box(css("#surface"))
  for _ in 0..2 {
    touch(tab, "K6")
    tab.finger_up()
  }

  test_tabs.wait(1s)
  expect pioneers(tab) == "K6" and tab.bounding_box(css("#surface")) == before
}

test "undoing in the middle of a stroke takes back what it has planted so far" {
  tab = open_empty()
  stroke(tab, "I5")
  point(tab, "K6")
  tab.pointer_down()
  tab.press_in("Undo", "enter")
  tab.pointer_up()
  expect pioneers(tab) == "I5"
}

test "a pinch plants nothing" {
  tab = open_empty()
  touch(tab, "K6")
  expect pioneers(tab) == "K6"
  touch(tab, "M12", finger: 2)
  slide(tab, "M14", finger: 2)
  tab.finger_up(finger: 2)
  tab.finger_up()
  expect pioneers(tab) == "" and tab.is_disabled("Undo")
}

test "a pinch plants nothing, even if its first finger has slipped into the next cell" {
  tab = open_empty()
  touch(tab, "K6")
  slide(tab, "K7")
  expect pioneers(tab) == "K6 K7"
  touch(tab, "M12", finger: 2)
  expect pioneers(tab) == "" and tab.is_disabled("Undo")
}

test "a palm that touches the map doesn't wipe out the corridor that's being drawn" {
  tab = open_empty()
  touch(tab, "L2")
  slide(tab, "L7")
  touch(tab, "U25", finger: 2)
  tab.finger_up(finger: 2)
  tab.finger_up()
  expect pioneers(tab) == "L2 L3 L4 L5 L6 L7"
  tab.click("Undo")
  expect pioneers(tab) == ""
}

test "a third finger erases nothing, whether the second has cancelled a stroke or ended it" {
  tab = open_phone(390, 800)
  tab.click("Erase")
  for i, name in ["F20", "P4", "J12"] { touch(tab, name, finger: i + 1) }
  for finger in 1..=3 { tab.finger_up(finger: finger) }
  expect changed_cells(tab) == "" and tab.is_disabled("Undo")

  touch(tab, "O23")
  slide(tab, "O26")
  for i, name in ["P4", "J12"] { touch(tab, name, finger: i + 2) }
  for finger in 1..=3 { tab.finger_up(finger: finger) }
  expect changed_cells(tab) == "O23 O24 O25 O26"

  touch(tab, "J12")
  tab.finger_up()
  expect changed_cells(tab) == "J12 O23 O24 O25 O26"
}

// Each finger has a planted cell of its own, which is put back whenever they've all lifted.
test "however fingers land and lift, a tap counts just when it was alone on the map" {
  set_time_limit(120s)
  var rng = random.new(each(0..2))
  cells = ["J12", "F27", "O24", "L7"]
  tab = open_phone(390, 800)
  tab.click("Erase")
  var down = List<Int>(), landings = 0
  for _ in 0..60 {
    // Lifting is the likelier, so that there are lone taps too.
    finger = if rng.below(3) == 0 and not down.is_empty() { down[0] } else { rng.below(cells.size) }
    if not down.has(finger) {
      touch(tab, cells[finger], finger: finger + 1)
      down.push(finger)
      landings += 1
      expect tab.is_visible(if landings == 1 { "19 ha planted" } else { "20 ha planted" })
      continue
    }

    tab.finger_up(finger: finger + 1)
    down.retain(other => other != finger)
    if not down.is_empty() { continue }
    expect changed_cells(tab) == if landings == 1 { cells[finger] } else { "" }
    tab.press("ctrl+z")
    landings = 0
  }
}

test "fingers that rest on the map don't stop the mouse or the keys" {
  tab = open_empty()
  for i, name in ["F20", "P4"] { touch(tab, name, finger: i + 1) }
  stroke(tab, "K6")
  for key in ["right", "enter"] { tab.press_in(css("#surface"), key) }
  expect pioneers(tab) == "K6 K7"
}

type Interruption = other_finger | mouse | key | other_tool | incoming_call

test "whatever interrupts a drag, the cells that it has planted are kept and saved" {
  set_time_limit(120s)
  interruption = each(Interruption.all)
  tab = open_empty()

  // This is the shortest drag, and it comes back to where it began.
  touch(tab, "L2")
  for name in ["L4", "L2"] { slide(tab, name) }
  match interruption {
    :other_finger => touch(tab, "M4", finger: 2)
    :mouse => stroke(tab, "M4")
    :key => tab.press_in(css("#surface"), "enter")
    :other_tool => tab.press("e")
    :incoming_call => {}
  }

  tab.cancel_touch()
  tab.reload()
  expect pioneers(tab) == "L2 L3 L4"
}

test "a stroke that the browser interrupts is kept as far as it got" {
  tab = open_empty()
  touch(tab, "K6")
  tab.cancel_touch()
  point(tab, "I6")
  expect pioneers(tab) == "K6" and tab.is_enabled("Undo")
}

test "a double click doesn't zoom, and a right click doesn't plant" {
  tab = open_empty()
  tab.click("Wide brush")
  before = tab.bounding_box(css("#surface"))
  tab.right_click(css("#surface"))
  expect pioneers(tab) == ""
  tab.double_click(css("#surface"))
  test_tabs.wait(1s)
  expect pioneers(tab) != "" and tab.bounding_box(css("#surface")) == before
}

test "a refusal isn't told if the stroke comes back and plants that cell" {
  set_time_limit(120s)
  comes_back = each(true, false)
  tab = test_tabs.open_tab("/")
  start_over(tab, "Clear the map")
  stroke(tab, "K6")
  set_supply(tab, 0, 2400)
  tab.click("Quick pioneers")
  if comes_back {
    stroke(tab, "K7 K6 K7")
    expect pioneers(tab) == "K6 K7" and orders(tab)[0] == "2,301"
    expect not has_message(tab, "wasn't")
  } else {
    stroke(tab, "K7 K6")
    expect pioneers(tab) == "K6" and orders(tab)[0] == "1,151"
    expect has_message(tab, "K7 wasn't planted.")
  }
}

// Pioneers need fewer seedlings, so there's enough for J5 once they've replaced both other cells.
// J4 is old forest, and there's never enough for a fourth cell.
test "a stroke names the first open cell that it leaves unplanted, and no other" {
  set_time_limit(120s)
  var before = plan_with(valley_shade, "J6 J7")
  before.supplies[0] = 3500
  tab = open_with(before)
  var rng = random.new(0)
  for _ in 0..25 {
    // Each cell touches the one before it.
    var path: List<Cell> = [at("J5")]
    for _ in 0..rng.below(9) {
      onward = ["J4", "J5", "J6", "J7", "K7"]
        .map(name => at(name))
        .filter(cell => grid.distance(cell, path[path.size - 1]) == 1)
      path.push(onward[rng.below(onward.size)])
    }

    stroke(tab, path.map(grid.name_of).join(" "))
    planted = pioneers(tab).split(' ').list()
    missed = path.map(grid.name_of).first_where(name => name != "J4" and not planted.has(name))
    told = tab.texts(css(".message p")).map(text => Text(text.cut('.').0))
    expect told == if missed is some(name) { ["{name} wasn't planted"] } else { [] }
    tab.press("ctrl+z")
  }
}
