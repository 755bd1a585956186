// The map. What moves is in a drawing of its own, so that the land under it needn't be repainted.
import ../state/brush
import ../state/outlook
import ../state/planner
import ./hexes
import ./keys
import ./plantings { OutOfRange, Plantings, SeasonNumbers }
import ./pointers
import ./routes { PatchLabels, Routes }
import ./terrain { Ground, OldForest, Signs }
import ./viewport { Frame }
import ./warnings { WeakOutlines, Ranks, Spotlight }

pub view ForestMap() {
  <Frame>
    <div class="map">
      <svg width="2000" viewBox="0 0 {hexes.width} {hexes.height}" aria-hidden="true">
        <Ground landscape={planner.landscape}/>
        <Signs at={planner.marked_cells.map(hexes.center)}/>
        <OutOfRange/>
        <Plantings/>
        <OldForest landscape={planner.landscape}/>
      </svg>
      <Surface/>
    </div>
  </Frame>
}

view Surface() {
  <svg
    id="surface"
    class.looking={brush.tool == :look}
    viewBox="0 0 {hexes.width} {hexes.height}"
    role="application"
    aria-label="Cells of the map"
    tabindex="0"
    on.mount={pointers.watch_for_first_finger()}
    on.keydown={keys.press(event)}
    on.pointerenter={pointers.enter(event)}
    on.pointerdown={pointers.press(event)}
    on.pointermove={pointers.glide(event)}
    on.pointerup={pointers.release(event)}
    on.pointercancel={pointers.release(event)}
    on.pointerleave={pointers.leave(event)}
  >
    <Spotlight/>
    <Routes/>
    <PatchLabels/>
    <Ranks/>
    // An outline goes over any label that has found no room elsewhere.
    <WeakOutlines/>
    if outlook.shows_seasons { <SeasonNumbers/> }
    <path id="cursor" class="cursor" d={hexes.outline(brush.footprint)}/>
  </svg>
}
