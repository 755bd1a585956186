// The frame that zooms and pans the map, and which part of the map is in view.
import browser
import page
import extra/zoomable { Zoom, Zoomable }
import ../state/brush
import ./hexes { Spot }

// This much of the drawing is kept in view on each side of the keyboard's cursor, which is just
// enough for the wide brush.
const room_around_cursor = hexes.cell_width * 3 / 2 + 4

var zoom = Zoom()

pub view Frame(children: view()) {
  <Zoomable label="Map" most={4.0} zoom={edit @zoom}>children()</Zoomable>
}

// Whether a spot is inside both the frame and the window, with nothing over it.
pub fn shows(spot: Spot) -> Bool {
  box = page.rect("#surface") else panic("the map is always drawn")
  scale = box.width / F64(hexes.width)
  shown = document.element_from_point(box.x + spot.x * scale, box.y + spot.y * scale)
  shown?.closest("#surface") is not none
}

// Moves the map in its frame, and the page in its window, no further than it has to.
pub fn show_cursor() {
  at = hexes.center(brush.cursor else return)
  @zoom = Zoom(
    scale: @zoom.scale,
    x: middle_showing(at.x, hexes.width, @zoom.x),
    y: middle_showing(at.y, hexes.height, @zoom.y),
  )
  Window.scroll_into_view("cursor")
}

// `at` and `length` are in the drawing's units, and a middle is a share of that length.
fn middle_showing(at: Int, length: Int, middle: F64) -> F64 {
  start = F64(max(at - room_around_cursor, 0)) / F64(length)
  end = F64(min(at + room_around_cursor, length)) / F64(length)
  half_a_frame = 0.5 / @zoom.scale
  min(max(middle, end - half_a_frame), start + half_a_frame)
}
