// The parts of the map that a plan doesn't change.
import ../rules/grid { Cell, all_cells }
import ../rules/landscape { Land, Landscape }
import ./hexes { center }
import ./relief
import ./trees { Stand, Trees }

const old_forest_height = 2000

fn cells_of(landscape: Landscape, kinds: [Land]) -> List<Cell> {
  all_cells.filter(cell => kinds.has(landscape.land(cell)))
}

pub view Ground(landscape: Landscape) {
  <Patterns/>
  <GridLabels/>
  <g class="soil">
    for cell in all_cells {
      tint = relief.tint(landscape, cell)
      <path d={hexes.shape(cell)} fill="hsl({tint.hue} {tint.saturation}% {tint.lightness}%)"/>
    }
  </g>
  <path class="farm" d={hexes.shapes(cells_of(landscape, [:farm]))} fill="url(#furrows)"/>
  <path class="grazing" d={hexes.shapes(cells_of(landscape, [:grazing]))} fill="url(#tufts)"/>
  <path class="village" d={hexes.shapes(cells_of(landscape, [:village]))}/>
  <path class="fence" d={hexes.outline(cells_of(landscape, [:farm, :village]))}/>
  <path class="fence" d={hexes.outline(cells_of(landscape, [:grazing]))}/>
  for contour in relief.contours(landscape) {
    <path class="contour" d={contour.path}/>
    if contour.label_at is some(at) {
      <text class="altitude" x={at.x} y={at.y + 3}>"{contour.altitude.with_commas()} m"</text>
    }
  }
  for cell in cells_of(landscape, [:village]) { <Huts at={center(cell)}/> }
}

pub view OldForest(landscape: Landscape) {
  live cells = cells_of(landscape, [:forest])

  <path class="forest" d={hexes.shapes(@cells)}/>
  <Trees class="old-trees" stands={@cells.map(cell => Stand { cell, height: old_forest_height })}/>
}

view GridLabels() {
  <g class="grid-labels">
    for column in 0..grid.columns { <text x={center(column).x} y="15">"{column + 1}"</text> }
    for row in 0..grid.rows {
      <text x="11" y={center(row * grid.columns).y + 3}>{grid.row_letter(row)}</text>
    }
  </g>
}

view Huts(at: hexes.Point) {
  for i, (x, y) in [(-5, -3), (5, 6)] key i {
    <g transform="translate({at.x + x} {at.y + y})">
      <path class="wall" d="M-4 -1h8v5h-8z"/>
      <path class="thatch" d="M-6.5 0L0 -7.5L6.5 0z"/>
    </g>
  }
}

view Patterns() {
  <defs>
    <pattern
      id="furrows"
      width="6"
      height="6"
      patternUnits="userSpaceOnUse"
      patternTransform="rotate(60)"
    >
      <rect class="crop" width="6" height="6"/>
      <rect class="furrow" width="6" height="1.6"/>
    </pattern>
    <pattern id="tufts" width="14" height="16" patternUnits="userSpaceOnUse">
      <rect class="grass" width="14" height="16"/>
      <path class="tuft" d="M2 3l1.5 3l1.5-3M9 11l1.5 3l1.5-3"/>
    </pattern>
  </defs>
}
