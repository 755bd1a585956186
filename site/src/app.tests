import test_tabs { css, open_tab }
import ./map/hexes
import ./rules/samples { at }

with test_tabs

test "each kind of land is drawn where it lies" {
  tab = open_tab("/")
  for (kind, name) in [("farm", "M4"), ("village", "O5"), ("grazing", "S7"), ("forest", "K5")] {
    drawn = tab.attribute(css("path.{kind}"), "d") else ""
    expect drawn.contains(hexes.shape(at(name))) and not drawn.contains(hexes.shape(at("K6")))
  }
}

test "the page fits a phone, a tablet and a laptop" {
  tab = open_tab("/")
  for width in [360, 768, 1024, 1366] {
    tab.resize(width, 800)
    expect not tab.overflows_horizontally(css("html"))
    expect tab.bounding_box(css("#surface")).width > F64(width) / 2.0
  }
}

test "no run of clicks and keys makes the page panic" {
  set_time_limit(120s)
  open_tab("/").run_random_steps(60)
}
