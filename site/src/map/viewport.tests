import test_tabs { BoundingBox, BrowserTab, css }
import ../driving { is_inside, map_box, open_empty, point }

with test_tabs

fn is_cursor_in_view(tab: BrowserTab) -> Bool {
  is_inside(tab.bounding_box(css(".cursor")), tab.bounding_box(css(".zoomable-frame")))
}

fn map_width(tab: BrowserTab) -> F64 { map_box(tab).width.round() }

test "a zoomed map follows the keyboard's cursor to its corner, at the same zoom" {
  set_time_limit(120s)
  tab = open_empty()
  for _ in 0..2 { tab.click("Zoom in") }
  width = map_width(tab)
  tab.press_in(css("#surface"), "right")
  expect tab.texts(css(".readout b")) == ["L17"]
  for key in ["right", "down"] {
    for _ in 0..20 {
      tab.press(key)
      expect is_cursor_in_view(tab)
    }
  }

  expect tab.texts(css(".readout b")) == ["V32"] and map_width(tab) == width
}

test "every key on the map leaves the cursor in sight, in any window and at any zoom" {
  set_time_limit(120s)
  (width, height, zooms) = each((1440, 900, 1), (360, 640, 2), (844, 390, 0), (844, 390, 2))
  window = BoundingBox { x: 0.0, y: 0.0, width: F64(width), height: F64(height) }
  tab = open_empty()
  tab.resize(width, height)
  tab.click("Wide brush")
  tab.focus(css("#surface"))
  for (key, times) in [
    ("left", 17),
    ("up", 11),
    ("+", zooms),
    ("down", 21),
    ("right", 31),
    ("up", 7),
    ("left", 9),
    ("-", 1),
  ] {
    for _ in 0..times { tab.press(key) }
    expect is_cursor_in_view(tab)
    expect is_inside(tab.bounding_box(css(".cursor")), window)
  }

  expect tab.texts(css(".readout b")) == ["O23"]
}

test "planting by a key shows the cell, even if the map has been moved away from it" {
  tab = open_empty()
  for _ in 0..2 { tab.click("Zoom in") }
  tab.press_in(css("#surface"), "up")
  tab.press("shift+tab")
  while is_cursor_in_view(tab) { tab.press("right") }
  tab.press_in(css("#surface"), "enter")
  expect is_cursor_in_view(tab)
}

test "the map stays still for the pointer, and for a cursor that's well inside it" {
  tab = open_empty()
  for _ in 0..2 { tab.click("Zoom in") }
  before = map_box(tab)
  for key in ["left", "left", "up"] { tab.press_in(css("#surface"), key) }
  point(tab, "K20")
  expect map_box(tab) == before
}

test "a pointer that rests on the map doesn't take the cursor back as the map moves under it" {
  tab = open_empty()
  for _ in 0..2 { tab.click("Zoom in") }
  point(tab, "K17")
  for _ in 0..12 { tab.press_in(css("#surface"), "right") }
  expect tab.texts(css(".readout b")) == ["K29"] and is_cursor_in_view(tab)
}
