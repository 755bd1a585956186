// The map. What moves is in a drawing of its own, so that the land under it needn't be repainted.
import browser
import page
import extra/zoomable { Zoom, Zoomable }
import ../state/brush
import ../state/outlook
import ../state/planner
import ../state/strokes
import ./hexes { Spot }
import ./plantings { OutOfRange, Plantings, SeasonNumbers }
import ./routes { PatchLabels, Routes }
import ./stillness
import ./terrain { Ground, OldForest, Signs }
import ./warnings { KeyCellMarks, Ranks, Spotlight }

// This much of the drawing is kept in view on each side of the keyboard's cursor, which is just
// enough for the wide brush.
const room_around_cursor = hexes.cell_width * 3 / 2 + 4

var zoom = Zoom()

pub view ForestMap() {
  <Zoomable label="Map" most={4.0} zoom={edit @zoom}>
    <div class="map">
      <svg width="2000" viewBox="0 0 {hexes.width} {hexes.height}" aria-hidden="true">
        <Ground landscape={planner.landscape}/>
        <Signs at={planner.marked_cells.map(hexes.center)}/>
        <OutOfRange/>
        <Plantings/>
        <OldForest landscape={planner.landscape}/>
      </svg>
      <Surface/>
    </div>
  </Zoomable>
}

view Surface() {
  <svg
    id="surface"
    class.looking={brush.tool == :look}
    viewBox="0 0 {hexes.width} {hexes.height}"
    role="application"
    aria-label="Cells of the map"
    tabindex="0"
    on.mount={watch_for_first_finger()}
    on.keydown={press_key(event)}
    on.pointerenter={if event.touch or event.pen { leave_field() }}
    on.pointerdown={press(event)}
    on.pointermove={move(event)}
    on.pointerup={release(event)}
    on.pointercancel={release(event)}
    on.pointerleave={if not event.touch { strokes.lose_sight_of(event.id) }}
  >
    <Spotlight/>
    <Routes/>
    <PatchLabels/>
    <Ranks/>
    // An outline goes over any label that has found no room elsewhere.
    <KeyCellMarks/>
    if outlook.shows_seasons { <SeasonNumbers/> }
    <path id="cursor" class="cursor" d={hexes.outline(brush.footprint)}/>
  </svg>
}

// A typed supply counts once its field is left, which only a mouse's press does by itself. It's
// left ahead of the press, so that its handler has run before the first cell is planted.
fn leave_field() {
  if document.active_element?.as<HTMLInputElement>() is some(field) { field.blur() }
}

// The browser calls a finger primary if all the others had lifted before it landed, on the map or
// off it. Counting them here would leave the tools dead if a lift were ever missed.
fn watch_for_first_finger() {
  window.on_pointerdown(
    event => if event.pointer_type == "touch" and event.is_primary { strokes.allow_fingers() },
    capture: true,
  )
}

fn press(event: PointerEvent) {
  if event.button != 0 { return }
  if brush.tool == :look { return move(event) }

  // Otherwise the frame around the map would take the drag, and pan.
  event.stop_propagation()
  stillness.note_heights()
  if strokes.begin(event.id, is_finger: event.touch) { track(event) }
}

fn move(event: PointerEvent) {
  // The map may have been scrolled or zoomed since the pointer last moved.
  if strokes.last_spot is some(last) and not is_in_view(last) { strokes.lose_sight_of(event.id) }
  track(event)
}

fn track(event: PointerEvent) {
  match spot_under(event) {
    some(spot) => strokes.follow(event.id, spot)
    none => strokes.lose_sight_of(event.id)
  }
}

fn release(event: PointerEvent) {
  if strokes.is_stroking { stillness.keep_place() }
  strokes.release(event.id)
}

fn press_key(event: KeyEvent) {
  if event.ctrl or event.meta or event.alt { return }
  match event.key {
    "ArrowLeft" => brush.nudge(0, -1)
    "ArrowRight" => brush.nudge(0, 1)
    "ArrowUp" => brush.nudge(-1, 0)
    "ArrowDown" => brush.nudge(1, 0)
    "Enter" | " " => strokes.dab()
    "+" | "=" | "-" | "0" => return show_cursor_after_zoom()
    else => return
  }

  show_cursor()
  event.prevent_default()
  event.stop_propagation()
}

// The frame around the map has yet to hear the key.
action show_cursor_after_zoom() {
  restart if running

  await next_draw()
  show_cursor()
}

// Moves the map in its frame, and the page in its window, no further than it has to.
fn show_cursor() {
  at = hexes.center(brush.cursor else return)
  @zoom = Zoom(
    scale: @zoom.scale,
    x: middle_showing(at.x, hexes.width, @zoom.x),
    y: middle_showing(at.y, hexes.height, @zoom.y),
  )
  Window.scroll_into_view("cursor")
}

// `at` and `length` are in the drawing's units, and a middle is a share of that length.
fn middle_showing(at: Int, length: Int, middle: F64) -> F64 {
  start = F64(max(at - room_around_cursor, 0)) / F64(length)
  end = F64(min(at + room_around_cursor, length)) / F64(length)
  half_a_frame = 0.5 / @zoom.scale
  min(max(middle, end - half_a_frame), start + half_a_frame)
}

// A pointer that's down is followed beyond the frame, where it's over cells that can't be seen.
fn spot_under(event: PointerEvent) -> Spot? {
  scale = F64(hexes.width) / event.width
  spot = try hexes.spot_at(event.x * scale, event.y * scale)
  if is_in_view(spot) { spot } else { none }
}

// Whether it's inside both the frame and the window, with nothing over it.
fn is_in_view(spot: Spot) -> Bool {
  box = page.rect("#surface") else panic("the map is always drawn")
  scale = box.width / F64(hexes.width)
  shown = document.element_from_point(box.x + spot.x * scale, box.y + spot.y * scale)
  shown?.closest("#surface") is not none
}
