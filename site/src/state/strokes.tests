// Which cells a stroke reaches, what ends it, and what it reports.
import random
import test_tabs { BoundingBox, BrowserTab, css }
import ../driving {
  changed_cells, has_message, hold_mouse, is_inside, map_box, open_empty, open_phone, open_with,
  orders, pioneers, place_on_page, point, point_on_page, scroll_to, set_supply, slide, start_over,
  stored_plan, stroke, touch,
}
import ../rules/samples {
  at, empty_plan, plan_with, quick_pioneers, two_seasons, valley_shade, with_marks,
}

with test_tabs

test "a quick drag plants every cell on its way, and is undone as one step" {
  tab = open_empty()
  stroke(tab, "I3 I9")
  expect pioneers(tab) == "I5 I6 I7" and tab.count(css(".message, .toast")) == 0
  point(tab, "K6")
  expect pioneers(tab) == "I5 I6 I7"
  tab.click("Undo")
  expect pioneers(tab) == "" and tab.is_disabled("Undo")
  tab.click("Redo")
  expect pioneers(tab) == "I5 I6 I7" and tab.is_disabled("Redo")
}

test "a finger paints, and two quick taps don't zoom" {
  tab = open_empty()
  before = map_box(tab)
  for _ in 0..2 {
    touch(tab, "K6")
    tab.finger_up()
  }

  test_tabs.wait(1s)
  expect pioneers(tab) == "K6" and map_box(tab) == before
}

test "undoing in the middle of a stroke takes back what it has planted so far" {
  tab = open_empty()
  stroke(tab, "I5")
  point(tab, "K6")
  tab.pointer_down()
  tab.press_in("Undo", "enter")
  tab.pointer_up()
  expect pioneers(tab) == "I5"
}

test "a pinch plants nothing" {
  tab = open_empty()
  touch(tab, "K6")
  expect pioneers(tab) == "K6"
  touch(tab, "M12", finger: 2)
  slide(tab, "M14", finger: 2)
  tab.finger_up(finger: 2)
  tab.finger_up()
  expect pioneers(tab) == "" and tab.is_disabled("Undo")
}

test "a pinch plants nothing, even if its first finger has slipped into the next cell" {
  tab = open_empty()
  touch(tab, "K6")
  slide(tab, "K7")
  expect pioneers(tab) == "K6 K7"
  touch(tab, "M12", finger: 2)
  expect pioneers(tab) == "" and tab.is_disabled("Undo")
}

test "a palm that touches the map doesn't wipe out the corridor that's being drawn" {
  tab = open_empty()
  touch(tab, "L2")
  slide(tab, "L7")
  touch(tab, "U25", finger: 2)
  tab.finger_up(finger: 2)
  tab.finger_up()
  expect pioneers(tab) == "L2 L3 L4 L5 L6 L7"
  tab.click("Undo")
  expect pioneers(tab) == ""
}

test "a third finger erases nothing, whether the second has cancelled a stroke or ended it" {
  tab = open_phone(390, 800)
  tab.click("Erase")
  for i, name in ["F20", "P4", "J12"] { touch(tab, name, finger: i + 1) }
  for finger in 1..=3 { tab.finger_up(finger: finger) }
  expect changed_cells(tab) == "" and tab.is_disabled("Undo")

  touch(tab, "O23")
  slide(tab, "O26")
  for i, name in ["P4", "J12"] { touch(tab, name, finger: i + 2) }
  for finger in 1..=3 { tab.finger_up(finger: finger) }
  expect changed_cells(tab) == "O23 O24 O25 O26"

  touch(tab, "J12")
  tab.finger_up()
  expect changed_cells(tab) == "J12 O23 O24 O25 O26"
}

// Each finger has a planted cell of its own, which is put back whenever they've all lifted.
test "however fingers land and lift, a tap counts just when it was alone on the map" {
  set_time_limit(120s)
  var rng = random.new(each(0..2))
  cells = ["J12", "F27", "O24", "L7"]
  tab = open_phone(390, 800)
  tab.click("Erase")
  var down = List<Int>(), landings = 0
  for _ in 0..60 {
    // Lifting is the likelier, so that there are lone taps too.
    finger = if rng.below(3) == 0 and not down.is_empty() { down[0] } else { rng.below(cells.size) }
    if not down.has(finger) {
      touch(tab, cells[finger], finger: finger + 1)
      down.push(finger)
      landings += 1
      expect tab.is_visible(if landings == 1 { "19 ha planted" } else { "20 ha planted" })
      continue
    }

    tab.finger_up(finger: finger + 1)
    down.retain(other => other != finger)
    if not down.is_empty() { continue }
    expect changed_cells(tab) == if landings == 1 { cells[finger] } else { "" }
    tab.press("ctrl+z")
    landings = 0
  }
}

test "fingers that rest on the map don't stop the mouse or the keys" {
  tab = open_empty()
  for i, name in ["F20", "P4"] { touch(tab, name, finger: i + 1) }
  stroke(tab, "K6")
  for key in ["right", "enter"] { tab.press_in(css("#surface"), key) }
  expect pioneers(tab) == "K6 K7"
}

type Interruption = other_finger | mouse | key | other_tool | incoming_call

test "whatever interrupts a drag, the cells that it has planted are kept and saved" {
  set_time_limit(120s)
  interruption = each(Interruption.all)
  tab = open_empty()

  // This is the shortest drag, and it comes back to where it began.
  touch(tab, "L2")
  for name in ["L4", "L2"] { slide(tab, name) }
  match interruption {
    :other_finger => touch(tab, "M4", finger: 2)
    :mouse => stroke(tab, "M4")
    :key => tab.press_in(css("#surface"), "enter")
    :other_tool => tab.press("e")
    :incoming_call => {}
  }

  tab.cancel_touch()
  tab.reload()
  expect pioneers(tab) == "L2 L3 L4"
}

test "a stroke that the browser interrupts is kept as far as it got" {
  tab = open_empty()
  touch(tab, "K6")
  tab.cancel_touch()
  point(tab, "I6")
  expect pioneers(tab) == "K6" and tab.is_enabled("Undo")
}

test "a double click doesn't zoom, and a right click doesn't plant" {
  tab = open_empty()
  tab.click("Wide brush")
  before = map_box(tab)
  tab.right_click(css("#surface"))
  expect pioneers(tab) == ""
  tab.double_click(css("#surface"))
  test_tabs.wait(1s)
  expect pioneers(tab) != "" and map_box(tab) == before
}

fn open_zoomed() -> BrowserTab {
  tab = test_tabs.open_tab("/")
  tab.resize(1440, 900)
  tab.click("Zoom in")
  test_tabs.wait(1s)
  tab
}

test "a drag past the frame of a zoomed map erases nothing there, and goes on if it comes back" {
  set_time_limit(120s)
  (comes_back, erased, order) = each((false, "J12", "26,215"), (true, "J12 K13", "24,958"))
  tab = open_zoomed()
  tab.click("Erase")
  beyond = tab.bounding_box(css(".zoomable-frame")).x - 120.0
  hold_mouse(tab, "J12")
  for name in ["J10", "J8", "J7"] { point_on_page(tab, place_on_page(tab, name)) }
  point_on_page(tab, (beyond, place_on_page(tab, "J12").1))
  if comes_back {
    point_on_page(tab, (beyond, place_on_page(tab, "K13").1))
    for name in ["K7", "K9", "K13"] { point_on_page(tab, place_on_page(tab, name)) }
  }

  tab.pointer_up()
  expect changed_cells(tab) == erased and orders(tab)[0] == order
  tab.click("Undo")
  expect changed_cells(tab) == "" and tab.is_disabled("Undo")
}

test "the wide brush keeps its reach at the edge of the frame, and no more" {
  tab = open_zoomed()
  for button in ["Erase", "Wide brush"] { tab.click(button) }
  hold_mouse(tab, "J9")
  for name in ["J8", "J7", "J6"] { point_on_page(tab, place_on_page(tab, name)) }
  tab.pointer_up()
  expect changed_cells(tab) == "J7"
}

fn is_at(box: BoundingBox, x: F64, y: F64) -> Bool {
  is_inside(BoundingBox { x, y, width: 0.0, height: 0.0 }, box)
}

// Unmarking this changes every cell of open land that it reaches.
fn all_marked() -> Plan {
  var plan = empty_plan()
  for cell in grid.all_cells { plan.mark(cell, :farm) }
  plan
}

fn unmarked_cells(tab: BrowserTab, before: Plan) -> List<Cell> {
  after = stored_plan(tab) else panic("the plan is saved")
  grid.all_cells.filter(cell => after.marks[cell] != before.marks[cell])
}

// Each stroke either wanders in and out of view, or runs along an edge of the frame.
test "a stroke changes the cells that its pointer is seen on, and none that it isn't seen to pass" {
  set_time_limit(120s)
  (zooms, scroll, reach) = each((0, 0.0, 0), (1, 0.0, 0), (2, 0.0, 1), (1, 250.0, 0))
  before = all_marked()
  tab = open_with(before)
  tab.click("Unmark")
  if reach == 1 { tab.click("Wide brush") }
  for _ in 0..zooms { tab.click("Zoom in") }
  test_tabs.wait(1s)
  scroll_to(tab, scroll)
  (map, frame) = (map_box(tab), tab.bounding_box(css(".zoomable-frame")))
  top = max(frame.y, 0.0)
  seen = BoundingBox { ..frame, y: top, height: frame.y + frame.height - top }
  scale = F64(hexes.width) / map.width

  var rng = random.new(zooms)
  for number in 0..12 {
    path = List.filled_by(5, i => {
      spill = if i == 0 or number % 3 != 0 { -2.0 } else { 120.0 }
      x = seen.x - spill + rng.float() * (seen.width + 2.0 * spill)

      // A test's pointer can't leave the window.
      y = max(seen.y - spill + rng.float() * (seen.height + 2.0 * spill), 1.0)
      match number % 6 {
        1 => (seen.x + 2.0, y.round())
        2 => (x.round(), seen.y + 2.0)
        4 => (seen.x + seen.width - 2.0, y.round())
        else => (x.round(), y.round())
      }
    })

    var passed = Set<Cell>(), visited = Set<Cell>()
    for i, (x, y) in path {
      point_on_page(tab, (x, y + scroll))
      if i == 0 { tab.pointer_down() }
      if is_at(seen, x, y)
          and hexes.cell_under((x - map.x) * scale, (y - map.y) * scale) is some(cell) {
        visited.add(cell)
      }

      (from_x, from_y) = path[max(i - 1, 0)]
      for step in 0..=1000 {
        part = F64(step) / 1000.0
        (at_x, at_y) = (from_x + (x - from_x) * part, from_y + (y - from_y) * part)
        if not is_at(seen, at_x, at_y) { continue }

        // The browser may round a position by up to a pixel.
        for (off_x, off_y) in [(-1.0, 0.0), (1.0, 0.0), (0.0, -1.0), (0.0, 1.0)] {
          cell = hexes.cell_under((at_x + off_x - map.x) * scale, (at_y + off_y - map.y) * scale)
          passed.add(cell else continue)
        }
      }
    }

    tab.pointer_up()
    changed = unmarked_cells(tab, before)
    strays = changed.filter(cell => not grid.cells_within(cell, reach).any(it => passed.has(it)))
    expect strays.map(grid.name_of) == []
    for cell in visited { expect before.marks[cell] is none or changed.has(cell) }
    tab.press("ctrl+z")
  }
}

test "a stroke isn't joined to a place that has since been scrolled out of view" {
  before = all_marked()
  tab = open_with(before)
  tab.click("Unmark")
  hold_mouse(tab, "A8")
  scroll_to(tab, 200.0)
  point_on_page(tab, place_on_page(tab, "L12"))
  tab.pointer_up()
  window = BoundingBox { x: 0.0, y: 180.0, width: 1440.0, height: 900.0 }
  strays = unmarked_cells(tab, before).map(grid.name_of).filter(name => {
    (x, y) = place_on_page(tab, name)
    not is_at(window, x, y)
  })

  expect strays == ["A8"]
}

test "each refusal says why, and leaves nothing to undo" {
  tab = open_empty()
  for (cell, reason) in [
    ("M4", "Villagers keep this land for farming."),
    ("S7", "Villagers keep this land for grazing."),
    ("O5", "People live here."),
    ("K5", "There's forest here already."),
    ("F27", "Bisana grows at 1,500–2,600 m, and this is at 2,700 m."),
  ] {
    stroke(tab, cell)
    expect has_message(tab, "{cell} wasn't planted. {reason}")
  }

  expect pioneers(tab) == "" and tab.is_disabled("Undo")
}

test "marking says which planted cells it cleared, and one Undo brings them back" {
  before = with_marks(two_seasons(), :grazing, "K12")
  tab = open_with(before)
  tab.click("Farm")
  stroke(tab, "J12 K12 K13 L13")
  expect tab.texts(css(".message p"))
    == ["Marking cleared the planting at J12 and K13. Undo brings it back."]
  expect stored_plan(tab) == with_marks(empty_plan(), :farm, "J12 K12 K13 L13")
  expect orders(tab) == ["0", "0", "0", "0", "0"]
  tab.click("Undo")
  expect stored_plan(tab) == before
}

test "marking counts the cells that it cleared, if they're too many to name" {
  tab = open_with(plan_with(quick_pioneers, "L2 L3 L4 L5 L6 L7 L8 L9 L10 L11"))
  tab.click("Grazing")
  stroke(tab, "L1 L10")
  expect has_message(tab, "Marking cleared the planting at 9 cells.") and pioneers(tab) == "L11"
}

test "a refusal isn't told if the stroke comes back and plants that cell" {
  set_time_limit(120s)
  comes_back = each(true, false)
  tab = test_tabs.open_tab("/")
  start_over(tab, "Clear the map")
  stroke(tab, "K6")
  set_supply(tab, 0, 2400)
  tab.click("Quick pioneers")
  if comes_back {
    stroke(tab, "K7 K6 K7")
    expect pioneers(tab) == "K6 K7" and orders(tab)[0] == "2,301"
    expect not has_message(tab, "wasn't")
  } else {
    stroke(tab, "K7 K6")
    expect pioneers(tab) == "K6" and orders(tab)[0] == "1,151"
    expect has_message(tab, "K7 wasn't planted.")
  }
}

// Pioneers need fewer seedlings, so there's enough for J5 once they've replaced both other cells.
// J4 is old forest, and there's never enough for a fourth cell.
test "a stroke names the first open cell that it leaves unplanted, and no other" {
  set_time_limit(120s)
  var before = plan_with(valley_shade, "J6 J7")
  before.supplies[0] = 3500
  tab = open_with(before)
  var rng = random.new(0)
  for _ in 0..25 {
    // Each cell touches the one before it.
    var path: List<Cell> = [at("J5")]
    for _ in 0..rng.below(9) {
      onward = ["J4", "J5", "J6", "J7", "K7"]
        .map(name => at(name))
        .filter(cell => grid.distance(cell, path[path.size - 1]) == 1)
      path.push(onward[rng.below(onward.size)])
    }

    stroke(tab, path.map(grid.name_of).join(" "))
    planted = pioneers(tab).split(' ').list()
    missed = path.map(grid.name_of).first_where(name => name != "J4" and not planted.has(name))
    told = tab.texts(css(".message p")).map(text => Text(text.cut('.').0))
    expect told == if missed is some(name) { ["{name} wasn't planted"] } else { [] }
    tab.press("ctrl+z")
  }
}
