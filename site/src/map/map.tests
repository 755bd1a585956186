import test_tabs { BoundingBox, BrowserTab, css }
import ../driving { open_empty }

with test_tabs

fn is_inside(inner: BoundingBox, outer: BoundingBox) -> Bool {
  outer.x <= inner.x
    and inner.x + inner.width <= outer.x + outer.width
    and outer.y <= inner.y
    and inner.y + inner.height <= outer.y + outer.height
}

fn is_cursor_in_view(tab: BrowserTab) -> Bool {
  is_inside(tab.bounding_box(css(".cursor")), tab.bounding_box(css(".zoomable-frame")))
}

fn map_width(tab: BrowserTab) -> F64 { tab.bounding_box(css("#surface")).width.round() }

test "a zoomed map follows the keyboard's cursor to its corner, at the same zoom" {
  set_time_limit(120s)
  tab = open_empty()
  for _ in 0..2 { tab.click("Zoom in") }
  width = map_width(tab)
  tab.press_in(css("#surface"), "right")
  expect tab.texts(css(".readout b")) == ["L17"]
  for key in ["right", "down"] {
    for _ in 0..20 {
      tab.press(key)
      expect is_cursor_in_view(tab)
    }
  }

  expect tab.texts(css(".readout b")) == ["V32"] and map_width(tab) == width
}
