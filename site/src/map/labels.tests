import test_tabs { BrowserTab, css, open_tab }
import ../driving { cells_drawn, open_empty, stroke }
import ../rules/animals { Animal }
import ../rules/landscape { Seed }
import ../rules/model { Scatter }
import ../rules/samples { after_advice, at }
import ../rules/weak_forest
import ../rules/weak_links

// Whether a label would touch a cell's outline. This walks along the cell's own six sides.
fn touches_outline(middle: Point, width: Int, cell: Cell) -> Bool {
  corners = [(0, -16), (14, -8), (14, 8), (0, 16), (-14, 8), (-14, -8)]
  for side, (x, y) in corners {
    (next_x, next_y) = corners[(side + 1) % 6]
    for step in 0..8 {
      point_x = F64(center(cell).x + x - middle.x) + F64((next_x - x) * step) / 8.0
      point_y = F64(center(cell).y + y - middle.y) + F64((next_y - y) * step) / 8.0
      across = max(point_x.abs() - F64(width) / 2.0 + 9.0, 0.0)

      // A label's edge is 9.75 from its middle line, and an outline is 1.9 thick on each side.
      if (across * across + point_y * point_y).sqrt() < 11.65 { return true }
    }
  }

  false
}

fn middle_of(tab: BrowserTab, selector: Str, text: Str) -> Point {
  transform = tab.attribute(css(selector, text: text), "transform") else ""
  [x, y] = transform
      .replace("translate(", "")
      .replace(")", "")
      .split(' ')
      .list()
      .filter_map(part => part.to_int())
    else panic("a label has a place")
  Point { x, y }
}

test "in the example, no name or number touches a weak cell's outline" with test_tabs {
  tab = open_tab("/")
  weak = "{cells_drawn(tab, ".weak-old")} {cells_drawn(tab, ".weak-planted")}".split(' ')
    .list()
    .map(name => at(name))
  expect weak.size == 24 and weak.has(at("K14"))
  expect touches_outline(center(at("K15")), 64, at("K14"))  // This is where Yohannes used to be.
  for name in tab.texts(css("#surface .patch")) {
    middle = middle_of(tab, "#surface .patch", name)
    expect not weak.any(cell => touches_outline(middle, 16 + name.size * 6, cell))
  }

  for rank in 1..=5 {
    middle = middle_of(tab, "#surface .rank", "{rank}")
    expect not weak.any(cell => touches_outline(middle, 18, cell))
  }

  // If a label ever has no room, it's under the outlines.
  expect tab.count(css("#surface .patch ~ .weak-old")) == 1
  expect tab.count(css("#surface .rank ~ .weak-old")) == 1
}

test "a name moves off a marked cell's sign, and comes back" with test_tabs {
  tab = open_empty()
  expect middle_of(tab, "#surface .patch", "Yohannes") == center(at("K15"))
  tab.click("Farm")
  stroke(tab, "K16")
  expect middle_of(tab, "#surface .patch", "Yohannes").x + 32 < center(at("K16")).x - 4
  tab.click("Undo")
  expect middle_of(tab, "#surface .patch", "Yohannes") == center(at("K15"))
}

test "on any landscape, the labels are on the map and clear of the weak cells" (
  seed: Seed,
  attempts: Scatter,
  animal: Animal,
) {
  set_time_limit(120s)
  expect are_labels_clear(seed, attempts, animal)
}

test "a name finds room when weak cells run slantwise through its patch" {
  expect are_labels_clear(4256, 0, :colobus)
}

fn are_labels_clear(seed: Seed, attempts: Scatter, animal: Animal) -> Bool {
  plan = after_advice(model.scattered_plan(seed, attempts), animal, 6)
  (woods, patches) = (animal.woods(plan, 30), plan.landscape.patches)
  links = weak_links.weak_links(woods, patches, plan.planted_cells()).map(link => link.cells)
  weak = links.flat_map(cells => cells)
    + weak_forest.weak_forest(woods, plan.landscape).map(forest => forest.cell)
  flags = around(grid.all_cells.filter(cell => plan.marks[cell] is not none), sign_radius)
  placed = place_names(patches, around(weak, outline_radius), flags)
  all = placed + place_ranks(links, around(weak, outline_radius), flags + placed)
  all.all(
    label => label.is_on_map()
      and not weak.any(cell => touches_outline(label.at, label.reach * 2 + 18, cell))
  )
}
