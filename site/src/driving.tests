// Steps and questions that the page tests share.
import test_tabs { BoundingBox, BrowserTab, css, open_blank_tab }
import ./map/hexes
import ./rules/example { example_plan }
import ./rules/grid
import ./rules/plan { Plan }
import ./rules/samples { at, empty_plan, saved_text }
import ./rules/saved

// Opens the page with this text as its saved plan, whether or not it can be read.
pub fn open_on(stored: Str) -> BrowserTab {
  tab = open_blank_tab()
  tab.resize(1440, 900)
  tab.store(:local, "plan", stored)
  tab.visit("/")
  tab
}

// Most tests plan for the bushbuck in year 12, when a single cell of pioneers can make a link.
pub fn open_with(plan: Plan) -> BrowserTab {
  tab = open_on(saved_text(plan))
  tab.click("Quick pioneers")
  tab.click("Bushbuck")
  tab.type("Year", "12")
  tab
}

// The first landscape, with nothing planted. rules/generator.tests has a drawing of it.
pub fn open_empty() -> BrowserTab { open_with(empty_plan()) }

// The example, on a touch screen.
pub fn open_phone(width: Int, height: Int) -> BrowserTab {
  tab = open_blank_tab()
  tab.add_touch_screen()
  tab.resize(width, height)
  tab.visit("/")
  tab
}

pub fn start_over(tab: BrowserTab, choice: Str) {
  tab.click("Start over")
  tab.click(choice)
}

pub fn has_former(tab: BrowserTab) -> Bool {
  tab.click("Start over")
  is_offered = tab.is_enabled("Bring back the former plan")
  tab.press("escape")
  is_offered
}

pub fn choose_file(tab: BrowserTab, contents: [u8]) {
  tab.add_file("plan.json", "application/json", contents)
  tab.type(css("input[type=file]"), "plan.json")
}

pub fn stored_plan(tab: BrowserTab) -> Plan? {
  saved.from_json(try tab.stored(:local, "plan"))?.restore()
}

pub fn is_inside(inner: BoundingBox, outer: BoundingBox) -> Bool {
  outer.x <= inner.x
    and inner.x + inner.width <= outer.x + outer.width
    and outer.y <= inner.y
    and inner.y + inner.height <= outer.y + outer.height
}

pub fn map_box(tab: BrowserTab) -> BoundingBox { tab.bounding_box(css("#surface")) }

pub fn scroll_to(tab: BrowserTab, top: F64) {
  tab.scroll_by(css("html"), 0.0, top + tab.bounding_box(css("html")).y)
}

// Where a cell is, in the drawing's own units.
pub fn place_of(name: Str) -> (F64, F64) {
  center = hexes.center(at(name))
  (F64(center.x), F64(center.y))
}

pub fn point(tab: BrowserTab, name: Str) {
  (x, y) = place_of(name)
  tab.point_at(css("#surface"), x, y)
}

pub fn reading(tab: BrowserTab, name: Str) -> Text {
  point(tab, name)
  tab.texts(css(".readout")).join("")
}

// Presses on the first of these cells, drags through the rest, and lets go.
pub fn stroke(tab: BrowserTab, names: Str) {
  for i, name in names.split(' ').list() {
    point(tab, name)
    if i == 0 { tab.pointer_down() }
  }

  tab.pointer_up()
}

// Where a cell is, in pixels from the page's corner. A step that's aimed at the map itself would
// first scroll all of it into view.
pub fn place_on_page(tab: BrowserTab, name: Str) -> (F64, F64) {
  (map, page) = (map_box(tab), tab.bounding_box(css("html")))
  (x, y) = place_of(name)
  scale = map.width / F64(hexes.width)
  (map.x - page.x + x * scale, map.y - page.y + y * scale)
}

pub fn point_on_page(tab: BrowserTab, place: (F64, F64)) {
  tab.point_at(css("html"), place.0, place.1)
}

pub fn hold_mouse(tab: BrowserTab, name: Str) {
  point_on_page(tab, place_on_page(tab, name))
  tab.pointer_down()
}

// Puts a finger on a cell, and leaves it there.
pub fn touch(tab: BrowserTab, name: Str, finger: Int = 1) {
  (x, y) = place_on_page(tab, name)
  tab.finger_down(css("html"), x, y, finger: finger)
}

// Moves a finger that's down to another cell.
pub fn slide(tab: BrowserTab, name: Str, finger: Int = 1) {
  (x, y) = place_on_page(tab, name)
  tab.finger_move(css("html"), x, y, finger: finger)
}

// The names of the cells that the saved plan plants or marks otherwise than the example does.
pub fn changed_cells(tab: BrowserTab) -> Text {
  before = example_plan()
  after = stored_plan(tab) else before
  changed = grid.all_cells.filter(cell => {
    before.plantings[cell] != after.plantings[cell] or before.marks[cell] != after.marks[cell]
  })

  changed.map(grid.name_of).join(" ")
}

// The names of the cells that the paths with this selector fill.
pub fn cells_drawn(tab: BrowserTab, selector: Str) -> Text {
  path = tab.attribute(css(selector), "d") else ""
  drawn = grid.all_cells.filter(
    cell => path.contains(hexes.shape(cell)) or path.contains(hexes.inner_shape(cell))
  )
  drawn.map(grid.name_of).join(" ")
}

pub fn pioneers(tab: BrowserTab) -> Text { cells_drawn(tab, ".mix-1 .planted") }

// What each season orders, and what it has left or is over by.
pub fn orders(tab: BrowserTab) -> List<Text> { tab.texts(css(".supplies tbody td:nth-child(3)")) }

pub fn left(tab: BrowserTab) -> List<Text> { tab.texts(css(".supplies tbody td:nth-child(4)")) }

pub fn supplies(tab: BrowserTab) -> List<Text> {
  List.filled_by(5, season => tab.value("Supply for season {season}"))
}

pub fn submit_supply(tab: BrowserTab, season: Int, typed: Str) {
  tab.type("Supply for season {season}", typed)
  tab.press("enter")
}

pub fn set_supply(tab: BrowserTab, season: Int, supply: Int) {
  submit_supply(tab, season, "{supply}")
}

pub fn has_message(tab: BrowserTab, text: Str) -> Bool {
  tab.texts(css(".message, .toast")).any(message => message.contains(text))
}
