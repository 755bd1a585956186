// Shows the lie of the land, by its color and by contour lines.
import ../rules/grid { Cell, column_of, row_of }
import ../rules/landscape { Landscape }
import ./hexes { Point, center }

pub data Tint { hue: Int, saturation: Int, lightness: Int }

// Valleys are ochre and heights are gray. Slopes that face west catch the light.
pub fn tint(landscape: Landscape, cell: Cell) -> Tint {
  height = (landscape.altitude(cell) - 1700) / 14
  west = grid.cell_at(row_of(cell), column_of(cell) - 1) else cell
  east = grid.cell_at(row_of(cell), column_of(cell) + 1) else cell
  light = (landscape.altitude(east) - landscape.altitude(west)) / 45
  Tint {
    hue: 32 + height / 5,
    saturation: 56 - height * 2 / 5,
    lightness: 78 + height / 16 + light,
  }
}

pub data Contour { key altitude: Int, path: Text, label_at: Point? }

pub fn contours(landscape: Landscape) -> List<Contour> {
  [1800, 2000, 2200, 2400, 2600, 2800, 3000].map(altitude => contour(landscape, altitude))
}

// The line crosses each triangle of cells that has corners both above and below it.
fn contour(landscape: Landscape, altitude: Int) -> Contour {
  var path = "", open_spots = List<Point>()
  for corners in grid.all_cells.flat_map(triangles_below) {
    [from, to] = [0, 1, 2].filter_map(
      i => crossing(landscape, corners[i], corners[(i + 1) % 3], altitude)
    ) else continue
    path.add("M{from.x} {from.y}L{to.x} {to.y}")
    if grid.cells_within(corners[0], 1).count(cell => landscape.land(cell) == :open) == 7 {
      open_spots.push(from)
    }
  }

  Contour { altitude, path, label_at: open_spots.last() }
}

fn triangles_below(cell: Cell) -> List<[Cell; 3]> {
  later = grid.neighbors(cell).filter(other => other > cell)
  later.flat_map(second => {
    thirds = later.filter(third => third > second and grid.distance(second, third) == 1)
    thirds.map(third => [cell, second, third])
  })
}

fn crossing(landscape: Landscape, a: Cell, b: Cell, altitude: Int) -> Point? {
  (low, high) = if landscape.altitude(a) < landscape.altitude(b) { (a, b) } else { (b, a) }
  climb = altitude - landscape.altitude(low)
  rise = landscape.altitude(high) - landscape.altitude(low)
  if not (0 < climb <= rise) { return none }
  Point {
    x: center(low).x + (center(high).x - center(low).x) * climb / rise,
    y: center(low).y + (center(high).y - center(low).y) * climb / rise,
  }
}
