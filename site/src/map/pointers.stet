// Turns what a mouse, a finger or a pen does on the map into strokes.
import browser
import ../state/brush
import ../state/strokes
import ./hexes { Spot }
import ./stillness
import ./viewport

// The browser calls a finger primary if all the others had lifted before it landed, on the map or
// off it. Counting them here would leave the tools dead if a lift were ever missed.
pub fn watch_for_first_finger() {
  window.on_pointerdown(
    event => if event.pointer_type == "touch" and event.is_primary { strokes.allow_fingers() },
    capture: true,
  )
}

// A typed supply counts once its field is left, which only a mouse's press does by itself. It's
// left ahead of the press, so that its handler has run before the first cell is planted.
pub fn enter(event: PointerEvent) {
  if not event.touch and not event.pen { return }
  if document.active_element?.as<HTMLInputElement>() is some(field) { field.blur() }
}

pub fn press(event: PointerEvent) {
  if event.button != 0 { return }
  if brush.tool == :look { return glide(event) }

  // Otherwise the frame around the map would take the drag, and pan.
  event.stop_propagation()
  stillness.note_heights()
  if strokes.begin(event.id, is_finger: event.touch) { track(event) }
}

pub fn glide(event: PointerEvent) {
  // The map may have been scrolled or zoomed since the pointer last moved.
  if strokes.last_spot is some(last) and not viewport.shows(last) {
    strokes.lose_sight_of(event.id)
  }

  track(event)
}

pub fn release(event: PointerEvent) {
  if strokes.is_stroking { stillness.keep_place() }
  strokes.release(event.id)
}

// The cursor stays where a finger has lifted, so that the cell can be read about.
pub fn leave(event: PointerEvent) {
  if not event.touch { strokes.lose_sight_of(event.id) }
}

fn track(event: PointerEvent) {
  match spot_under(event) {
    some(spot) => strokes.follow(event.id, spot)
    none => strokes.lose_sight_of(event.id)
  }
}

// A pointer that's down is followed beyond the frame, where it's over cells that can't be seen.
fn spot_under(event: PointerEvent) -> Spot? {
  scale = F64(hexes.width) / event.width
  spot = try hexes.spot_at(event.x * scale, event.y * scale)
  if viewport.shows(spot) { spot } else { none }
}
