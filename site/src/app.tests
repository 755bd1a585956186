import test_tabs { css, open_tab }
import ./map/hexes
import ./rules/samples { at }

with test_tabs

test "each kind of land is drawn where it lies" {
  tab = open_tab("/")
  for (kind, name) in [("farm", "M4"), ("village", "O5"), ("grazing", "S7"), ("forest", "K5")] {
    drawn = tab.attribute(css("path.{kind}"), "d") else ""
    expect drawn.contains(hexes.shape(at(name))) and not drawn.contains(hexes.shape(at("K6")))
  }
}
