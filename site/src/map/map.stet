// The map, as layers that lie on top of each other.
import ../state/planner
import ./hexes
import ./terrain { Ground, OldForest }

pub view ForestMap() {
  <div class="map">
    <svg viewBox="0 0 {hexes.width} {hexes.height}" aria-hidden="true">
      <Ground landscape={planner.landscape}/>
      <OldForest landscape={planner.landscape}/>
    </svg>
  </div>
}
