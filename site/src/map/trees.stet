// Trees, as they're seen from above.
import random
import ../rules/grid { Cell }
import ./hexes

// A cell's trees, and their height in centimeters.
pub data Stand { cell: Cell, height: Int }

const trunks = [(-5.0, -7.0), (6.0, -6.0), (-8.0, 3.0), (0.0, 0.0), (8.0, 4.0), (0.0, 9.0)]

// All the stands are drawn as three paths, since a shape for each tree would be too slow.
pub view Trees(stands: [Stand], ...g) {
  live crowns = circles(stands, 1.0)

  <g ...>
    <path class="shade" d={@crowns} transform="translate(1.2 1.6)"/>
    <path class="crown" d={@crowns}/>
    <path class="sunlit" d={circles(stands, 0.55)} transform="translate(-1.2 -1.4)"/>
  </g>
}

// Each cell is its own seed, so that its trees stay where they are as they grow.
fn circles(stands: [Stand], scale: F64) -> Text {
  var path = ""
  for stand in stands {
    var rng = random.new(stand.cell)
    center = hexes.center(stand.cell)
    for (x, y) in trunks {
      radius = crown_radius(stand.height) * scale * (0.75 + 0.4 * rng.float())
      (stray_x, stray_y) = (3.0 * rng.float() - 1.5, 3.0 * rng.float() - 1.5)
      path.add(circle(F64(center.x) + x + stray_x, F64(center.y) + y + stray_y, radius))
    }
  }

  path
}

fn crown_radius(height: Int) -> F64 { 1.5 + 0.12 * F64(min(height, 2000)).sqrt() }

fn circle(x: F64, y: F64, radius: F64) -> Text {
  r = radius.to_fixed(1)
  "M{x.to_fixed(1)} {(y - radius).to_fixed(1)}a{r} {r} 0 1 0 .1 0z"
}
