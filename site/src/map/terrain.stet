// The land itself: its soil, its old forest, and what the villagers keep.
import ../rules/grid { Cell, all_cells }
import ../rules/landscape { Land, Landscape }
import ../state/planner
import ./hexes { Point, center }
import ./relief
import ./trees { Stand, Trees }

const old_forest_height = 2000

fn cells_of(landscape: Landscape, kind: Land) -> List<Cell> {
  all_cells.filter(cell => landscape.land(cell) == kind)
}

pub view Ground(landscape: Landscape) {
  <Patterns/>
  <GridLabels/>
  <g class="soil">
    for cell in all_cells {
      tint = relief.tint(landscape, cell)
      <path d={hexes.shape(cell)} fill="hsl({tint.hue} {tint.saturation}% {tint.lightness}%)"/>
    }
  </g>
  <ReservedLand/>
  for contour in relief.contours(landscape) {
    <path class="contour" d={contour.path}/>
    if contour.label_at is some(at) {
      <text class="altitude" x={at.x} y={at.y + 3}>"{contour.altitude.with_commas()} m"</text>
    }
  }
  for cell in cells_of(landscape, :village) { <Huts at={center(cell)}/> }
}

// Marked cells are drawn as one with the landscape's own.
view ReservedLand() {
  live farms = all_cells.filter(cell => planner.current.land(cell) == :farm)
  live pastures = all_cells.filter(cell => planner.current.land(cell) == :grazing)
  live villages = cells_of(planner.landscape, :village)

  <path class="farm" d={hexes.shapes(@farms)} fill="url(#furrows)"/>
  <path class="grazing" d={hexes.shapes(@pastures)} fill="url(#tufts)"/>
  <path class="village" d={hexes.shapes(@villages)}/>
  <path class="fence" d={hexes.outline(@farms + @villages)}/>
  <path class="fence" d={hexes.outline(@pastures)}/>
}

// The small flags that tell marked cells from the landscape's own.
pub view Signs(at: [Point]) {
  <path class="signs" d={at.map(flag).join("")}/>
}

fn flag(at: Point) -> Text { "M{at.x - 3} {at.y + 6}v-12l8 3.5l-8 3.5z" }

pub view OldForest(landscape: Landscape) {
  live cells = cells_of(landscape, :forest)

  <path class="forest" d={hexes.shapes(@cells)}/>
  <Trees class="old-trees" stands={@cells.map(cell => Stand { cell, height: old_forest_height })}/>
}

view GridLabels() {
  <g class="grid-labels">
    for column in 0..grid.columns { <text x={center(column).x} y="15">"{column + 1}"</text> }
    for row in 0..grid.rows {
      <text x="11" y={center(row * grid.columns).y + 3}>{grid.row_letter(row)}</text>
    }
  </g>
}

view Huts(at: Point) {
  for i, (x, y) in [(-5, -3), (5, 6)] key i {
    <g transform="translate({at.x + x} {at.y + y})">
      <path class="wall" d="M-4 -1h8v5h-8z"/>
      <path class="thatch" d="M-6.5 0L0 -7.5L6.5 0z"/>
    </g>
  }
}

view Patterns() {
  <defs>
    <pattern
      id="furrows"
      width="6"
      height="6"
      patternUnits="userSpaceOnUse"
      patternTransform="rotate(60)"
    >
      <rect class="crop" width="6" height="6"/>
      <rect class="furrow" width="6" height="1.6"/>
    </pattern>
    <pattern id="tufts" width="14" height="16" patternUnits="userSpaceOnUse">
      <rect class="grass" width="14" height="16"/>
      <path class="tuft" d="M2 3l1.5 3l1.5-3M9 11l1.5 3l1.5-3"/>
    </pattern>
  </defs>
}
