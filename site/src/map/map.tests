import random
import test_tabs { BoundingBox, BrowserTab, css }
import ../driving {
  changed_cells, open_empty, open_phone, open_with, stored_plan, orders, place_on_page, point,
  touch,
}
import ../rules/plan { Plan }
import ../rules/samples { empty_plan, saved_text }
import ../rules/grid

with test_tabs

fn is_inside(inner: BoundingBox, outer: BoundingBox) -> Bool {
  outer.x <= inner.x
    and inner.x + inner.width <= outer.x + outer.width
    and outer.y <= inner.y
    and inner.y + inner.height <= outer.y + outer.height
}

fn is_cursor_in_view(tab: BrowserTab) -> Bool {
  is_inside(tab.bounding_box(css(".cursor")), tab.bounding_box(css(".zoomable-frame")))
}

fn map_width(tab: BrowserTab) -> F64 { tab.bounding_box(css("#surface")).width.round() }

test "a zoomed map follows the keyboard's cursor to its corner, at the same zoom" {
  set_time_limit(120s)
  tab = open_empty()
  for _ in 0..2 { tab.click("Zoom in") }
  width = map_width(tab)
  tab.press_in(css("#surface"), "right")
  expect tab.texts(css(".readout b")) == ["L17"]
  for key in ["right", "down"] {
    for _ in 0..20 {
      tab.press(key)
      expect is_cursor_in_view(tab)
    }
  }

  expect tab.texts(css(".readout b")) == ["V32"] and map_width(tab) == width
}

test "every key on the map leaves the cursor in sight, in any window and at any zoom" {
  set_time_limit(120s)
  (width, height, zooms) = each((1440, 900, 1), (360, 640, 2), (844, 390, 0), (844, 390, 2))
  window = BoundingBox { x: 0.0, y: 0.0, width: F64(width), height: F64(height) }
  tab = open_empty()
  tab.resize(width, height)
  tab.click("Wide brush")
  tab.focus(css("#surface"))
  for (key, times) in [
    ("left", 17),
    ("up", 11),
    ("+", zooms),
    ("down", 21),
    ("right", 31),
    ("up", 7),
    ("left", 9),
    ("-", 1),
  ] {
    for _ in 0..times { tab.press(key) }
    expect is_cursor_in_view(tab)
    expect is_inside(tab.bounding_box(css(".cursor")), window)
  }

  expect tab.texts(css(".readout b")) == ["O23"]
}

test "planting by a key shows the cell, even if the map has been moved away from it" {
  tab = open_empty()
  for _ in 0..2 { tab.click("Zoom in") }
  tab.press_in(css("#surface"), "up")
  tab.press("shift+tab")
  while is_cursor_in_view(tab) { tab.press("right") }
  tab.press_in(css("#surface"), "enter")
  expect is_cursor_in_view(tab)
}

test "the map stays still for the pointer, and for a cursor that's well inside it" {
  tab = open_empty()
  for _ in 0..2 { tab.click("Zoom in") }
  before = tab.bounding_box(css("#surface"))
  for key in ["left", "left", "up"] { tab.press_in(css("#surface"), key) }
  point(tab, "K20")
  expect tab.bounding_box(css("#surface")) == before
}

test "a pointer that rests on the map doesn't take the cursor back as the map moves under it" {
  tab = open_empty()
  for _ in 0..2 { tab.click("Zoom in") }
  point(tab, "K17")
  for _ in 0..12 { tab.press_in(css("#surface"), "right") }
  expect tab.texts(css(".readout b")) == ["K29"] and is_cursor_in_view(tab)
}

fn map_box(tab: BrowserTab) -> BoundingBox { tab.bounding_box(css("#surface")) }

fn scroll_to(tab: BrowserTab, top: F64) {
  tab.scroll_by(css("html"), 0.0, top + tab.bounding_box(css("html")).y)
}

test "a tap that slips a pixel changes one cell, with the nursery order just under the map" {
  set_time_limit(120s)
  (tool, cell, order) =
    each(("Farm", "J12", "26,215"), ("Quick pioneers", "J12", "27,366"), ("Erase", "L7", "25,915"))
  tab = open_phone(390, 800)
  tab.click(tool)
  scroll_to(tab, 2075.0)
  before = map_box(tab)
  expect tab.bounding_box(css("html")).y == -2075.0
  touch(tab, cell)

  // The slip is measured in the window, wherever the map has got to.
  (x, y) = place_on_page(tab, cell)
  tab.finger_move(css("html"), x + 1.0, y + before.y - map_box(tab).y)
  during = map_box(tab)
  tab.finger_up()
  expect changed_cells(tab) == cell and orders(tab)[0] == order
  expect during == before and (map_box(tab).y - before.y).abs() < 1.0
}

// Erasing R12 shortens the list of weak cells and the chart, and planting it lengthens them again.
test "the map stays still under a finger or a mouse, in any window and however it's scrolled" {
  set_time_limit(120s)
  (width, height, is_finger) = each(
    (390, 800, true),
    (560, 700, false),
    (768, 1024, true),
    (844, 390, true),
    (1366, 1300, true),
  )
  tab = open_phone(width, height)
  var top = 0.0
  loop {
    for key in ["e", "1"] {
      tab.press(key)
      scroll_to(tab, top)
      before = map_box(tab)
      if before.y + before.height * 0.75 < 0.0 { return }
      if is_finger { touch(tab, "R12") } else { hold_mouse(tab, "R12") }
      expect map_box(tab) == before
      if is_finger { tab.finger_up() } else { tab.pointer_up() }
      expect changed_cells(tab) == if key == "e" { "R12" } else { "" }
    }

    if top > tab.bounding_box(css("html")).height - F64(height) { return }
    top += 130.0
  }
}

fn hold_mouse(tab: BrowserTab, name: Str) {
  point_on_page(tab, place_on_page(tab, name))
  tab.pointer_down()
}

type Upheaval = years_play | long_message_goes | other_tab_clears | notice_comes

test "the map stays still under a finger, whatever else changes on the page" {
  set_time_limit(120s)
  upheaval = each(Upheaval.all)
  top = each(0.0, 2140.0)
  tab = open_phone(390, 800)
  tab.set_frame_rate(4)
  if upheaval == :long_message_goes { tab.click("Suggest a link") }
  tab.click("Erase")
  scroll_to(tab, top)
  before = map_box(tab)
  touch(tab, "T20")
  match upheaval {
    :years_play => tab.press("p")
    :long_message_goes => test_tabs.wait(20s)
    :other_tab_clears => tab.store(:local, "plan", saved_text(empty_plan()))
    :notice_comes => tab.store(:local, "plan.former", "nonsense")
  }

  test_tabs.wait(1s)
  expect map_box(tab) == before
}

fn open_zoomed() -> BrowserTab {
  tab = test_tabs.open_tab("/")
  tab.resize(1440, 900)
  tab.click("Zoom in")
  test_tabs.wait(1s)
  tab
}

fn point_on_page(tab: BrowserTab, place: (F64, F64)) { tab.point_at(css("html"), place.0, place.1) }

test "a drag past the frame of a zoomed map erases nothing there, and goes on if it comes back" {
  set_time_limit(120s)
  (comes_back, erased, order) = each((false, "J12", "26,215"), (true, "J12 K13", "24,958"))
  tab = open_zoomed()
  tab.click("Erase")
  beyond = tab.bounding_box(css(".zoomable-frame")).x - 120.0
  hold_mouse(tab, "J12")
  for name in ["J10", "J8", "J7"] { point_on_page(tab, place_on_page(tab, name)) }
  point_on_page(tab, (beyond, place_on_page(tab, "J12").1))
  if comes_back {
    point_on_page(tab, (beyond, place_on_page(tab, "K13").1))
    for name in ["K7", "K9", "K13"] { point_on_page(tab, place_on_page(tab, name)) }
  }

  tab.pointer_up()
  expect changed_cells(tab) == erased and orders(tab)[0] == order
  tab.click("Undo")
  expect changed_cells(tab) == "" and tab.is_disabled("Undo")
}

test "the wide brush keeps its reach at the edge of the frame, and no more" {
  tab = open_zoomed()
  for button in ["Erase", "Wide brush"] { tab.click(button) }
  hold_mouse(tab, "J9")
  for name in ["J8", "J7", "J6"] { point_on_page(tab, place_on_page(tab, name)) }
  tab.pointer_up()
  expect changed_cells(tab) == "J7"
}

fn is_at(box: BoundingBox, x: F64, y: F64) -> Bool {
  is_inside(BoundingBox { x, y, width: 0.0, height: 0.0 }, box)
}

// Unmarking this changes every cell of open land that it reaches.
fn all_marked() -> Plan {
  var plan = empty_plan()
  for cell in grid.all_cells { plan.mark(cell, :farm) }
  plan
}

fn unmarked_cells(tab: BrowserTab, before: Plan) -> List<grid.Cell> {
  after = stored_plan(tab) else panic("the plan is saved")
  grid.all_cells.filter(cell => after.marks[cell] != before.marks[cell])
}

// Each stroke either wanders in and out of view, or runs along an edge of the frame.
test "a stroke changes the cells that its pointer is seen on, and none that it isn't seen to pass" {
  set_time_limit(120s)
  (zooms, scroll, reach) = each((0, 0.0, 0), (1, 0.0, 0), (2, 0.0, 1), (1, 250.0, 0))
  before = all_marked()
  tab = open_with(before)
  tab.click("Unmark")
  if reach == 1 { tab.click("Wide brush") }
  for _ in 0..zooms { tab.click("Zoom in") }
  test_tabs.wait(1s)
  scroll_to(tab, scroll)
  (map, frame) = (map_box(tab), tab.bounding_box(css(".zoomable-frame")))
  top = max(frame.y, 0.0)
  seen = BoundingBox { ..frame, y: top, height: frame.y + frame.height - top }
  scale = F64(hexes.width) / map.width

  var rng = random.new(zooms)
  for number in 0..12 {
    path = List.filled_by(5, i => {
      spill = if i == 0 or number % 3 != 0 { -2.0 } else { 120.0 }
      x = seen.x - spill + rng.float() * (seen.width + 2.0 * spill)

      // A test's pointer can't leave the window.
      y = max(seen.y - spill + rng.float() * (seen.height + 2.0 * spill), 1.0)
      match number % 6 {
        1 => (seen.x + 2.0, y.round())
        2 => (x.round(), seen.y + 2.0)
        4 => (seen.x + seen.width - 2.0, y.round())
        else => (x.round(), y.round())
      }
    })

    var passed = Set<grid.Cell>(), visited = Set<grid.Cell>()
    for i, (x, y) in path {
      point_on_page(tab, (x, y + scroll))
      if i == 0 { tab.pointer_down() }
      if is_at(seen, x, y)
          and hexes.cell_under((x - map.x) * scale, (y - map.y) * scale) is some(cell) {
        visited.add(cell)
      }

      (from_x, from_y) = path[max(i - 1, 0)]
      for step in 0..=1000 {
        part = F64(step) / 1000.0
        (at_x, at_y) = (from_x + (x - from_x) * part, from_y + (y - from_y) * part)
        if not is_at(seen, at_x, at_y) { continue }

        // The browser may round a position by up to a pixel.
        for (off_x, off_y) in [(-1.0, 0.0), (1.0, 0.0), (0.0, -1.0), (0.0, 1.0)] {
          cell = hexes.cell_under((at_x + off_x - map.x) * scale, (at_y + off_y - map.y) * scale)
          passed.add(cell else continue)
        }
      }
    }

    tab.pointer_up()
    changed = unmarked_cells(tab, before)
    strays = changed.filter(cell => not grid.cells_within(cell, reach).any(it => passed.has(it)))
    expect strays.map(grid.name_of) == []
    for cell in visited { expect before.marks[cell] is none or changed.has(cell) }
    tab.press("ctrl+z")
  }
}

test "a stroke isn't joined to a place that has since been scrolled out of view" {
  before = all_marked()
  tab = open_with(before)
  tab.click("Unmark")
  hold_mouse(tab, "A8")
  scroll_to(tab, 200.0)
  point_on_page(tab, place_on_page(tab, "L12"))
  tab.pointer_up()
  window = BoundingBox { x: 0.0, y: 180.0, width: 1440.0, height: 900.0 }
  strays = unmarked_cells(tab, before).map(grid.name_of).filter(name => {
    (x, y) = place_on_page(tab, name)
    not is_at(window, x, y)
  })

  expect strays == ["A8"]
}
