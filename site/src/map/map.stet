// The map. What moves is in a drawing of its own, so that the land under it needn't be repainted.
import browser
import extra/zoomable { Zoomable }
import ../rules/grid { Cell }
import ../state/brush
import ../state/planner
import ./hexes
import ./plantings { OutOfRange, Plantings }
import ./routes { PatchLabels, Routes }
import ./terrain { Ground, OldForest }
import ./warnings { KeyCellMarks, Spotlight }

pub view ForestMap() {
  <Zoomable label="Map" most={4.0}>
    <div class="map">
      <svg width="2000" viewBox="0 0 {hexes.width} {hexes.height}" aria-hidden="true">
        <Ground landscape={planner.landscape}/>
        <OutOfRange/>
        <Plantings/>
        <OldForest landscape={planner.landscape}/>
      </svg>
      <Surface/>
    </div>
  </Zoomable>
}

view Surface() {
  <svg
    id="surface"
    class.looking={brush.tool == :look}
    viewBox="0 0 {hexes.width} {hexes.height}"
    role="application"
    aria-label="Cells of the map"
    tabindex="0"
    on.keydown={press_key(event)}
    on.pointerenter={if event.touch or event.pen { leave_field() }}
    on.pointerdown={press(event)}
    on.pointermove={brush.move(event.id, cell_under(event))}
    on.pointerup={brush.release(event.id)}
    on.pointercancel={brush.release(event.id)}
    on.pointerleave={if not event.touch { brush.move(event.id, none) }}
  >
    <Spotlight/>
    <Routes/>
    <KeyCellMarks/>
    <PatchLabels/>
    <path class="cursor" d={hexes.outline(brush.footprint)}/>
  </svg>
}

// A typed supply counts once its field is left, which only a mouse's press does by itself. It's
// left ahead of the press, so that its handler has run before the first cell is planted.
fn leave_field() {
  if document.active_element?.as<HTMLInputElement>() is some(field) { field.blur() }
}

fn press(event: PointerEvent) {
  if event.button != 0 { return }
  if brush.tool == :look { return brush.move(event.id, cell_under(event)) }

  // Otherwise the frame around the map would take the drag, and pan.
  event.stop_propagation()
  brush.press(event.id, cell_under(event))
}

fn press_key(event: KeyEvent) {
  if event.ctrl or event.meta or event.alt { return }
  match event.key {
    "ArrowLeft" => brush.nudge(0, -1)
    "ArrowRight" => brush.nudge(0, 1)
    "ArrowUp" => brush.nudge(-1, 0)
    "ArrowDown" => brush.nudge(1, 0)
    "Enter" | " " => brush.dab()
    else => return
  }

  event.prevent_default()
  event.stop_propagation()
}

fn cell_under(event: PointerEvent) -> Cell? {
  scale = F64(hexes.width) / event.width
  hexes.cell_under(event.x * scale, event.y * scale)
}
