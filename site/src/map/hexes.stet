// Where cells are in the map's drawing, and SVG paths for their shapes.
import ../rules/grid { Cell, column_of, row_of }

pub const cell_width = 28
pub const row_height = 24

// There's room along the top and the left for the columns' numbers and the rows' letters.
const margin = 22

pub const width = margin + grid.columns * cell_width + cell_width / 2 + 8
pub const height = margin + grid.rows * row_height + 16

pub data Point { x: Int, y: Int }

// Where a pointer is, and the cell that it's on.
pub data Spot { x: F64, y: F64, cell: Cell }

// No part of a cell is further than this from its center.
const cell_radius = 17.0

// Clockwise from the top. The side from each corner to the next faces one neighbor.
const corners = [(0, -16), (14, -8), (14, 8), (0, 16), (-14, 8), (-14, -8)]

pub fn center(cell: Cell) -> Point {
  shift = row_of(cell) % 2 * cell_width / 2
  Point {
    x: margin + cell_width / 2 + column_of(cell) * cell_width + shift,
    y: margin + 16 + row_of(cell) * row_height,
  }
}

// The cells that the rules take to touch are those that are drawn side by side.
pub proof fn touching_cells_are_drawn_so(a: Cell, b: Cell) {
  across = (center(a).x - center(b).x).abs()
  down = (center(a).y - center(b).y).abs()
  claim grid.touches(a, b) == (a != b and across <= cell_width and down <= row_height)
}

// The cell whose center is nearest, unless the point is off the map.
pub fn cell_under(x: F64, y: F64) -> Cell? {
  row = ((y - F64(margin)) / F64(row_height)).to_int_clamped(0, grid.rows - 1)
  column = ((x - F64(margin)) / F64(cell_width)).to_int_clamped(0, grid.columns - 1)
  nearby = grid.cells_within(try grid.cell_at(row, column), 1)
  nearest = try nearby.min_by(cell => squared_distance(center(cell), x, y))
  if squared_distance(center(nearest), x, y) <= cell_radius * cell_radius { nearest } else { none }
}

pub fn spot_at(x: F64, y: F64) -> Spot? { Spot { x, y, cell: try cell_under(x, y) } }

pub fn middle_of(cell: Cell) -> Spot {
  Spot { x: F64(center(cell).x), y: F64(center(cell).y), cell }
}

fn squared_distance(point: Point, x: F64, y: F64) -> F64 {
  (across, down) = (F64(point.x) - x, F64(point.y) - y)
  across * across + down * down
}

pub fn shape(cell: Cell) -> Text {
  "M{center(cell).x} {center(cell).y - 16}l14 8v16l-14 8l-14-8v-16z"
}

// This lies clear of an outline that's drawn around a neighbor.
pub fn inner_shape(cell: Cell) -> Text {
  "M{center(cell).x} {center(cell).y}m0-12.5l11 6.25v12.5l-11 6.25l-11-6.25v-12.5z"
}

pub fn shapes(cells: [Cell]) -> Text { cells.map(shape).join("") }

// The sides that part these cells from all others.
pub fn outline(cells: [Cell]) -> Text {
  centers = Set.of(cells.map(center))
  var path = ""
  for middle in centers {
    for side, (x, y) in corners {
      (next_x, next_y) = corners[(side + 1) % 6]
      if not centers.has(Point { x: middle.x + x + next_x, y: middle.y + y + next_y }) {
        path.add("M{middle.x + x} {middle.y + y}L{middle.x + next_x} {middle.y + next_y}")
      }
    }
  }

  path
}

// The fewest cells that lead from one spot to another, out of those that the straight line between
// them crosses. Each touches the next, unless the line leaves the map by its jagged edge.
pub fn line(from: Spot, to: Spot) -> List<Cell> {
  steps = grid.distance(from.cell, to.cell)
  if steps == 0 { return [to.cell] }

  var cells: List<Cell> = [from.cell]
  for step in 1..=steps {
    onward =
      grid.neighbors(cells[step - 1]).filter(cell => grid.distance(cell, to.cell) == steps - step)
    cells.push(
      onward.min_by(cell => distance_aside(cell, from, to)) else panic("some neighbor is nearer")
    )
  }

  cells.filter(cell => distance_aside(cell, from, to) <= cell_radius)
}

// How far a cell's center is from the line through two different spots.
fn distance_aside(cell: Cell, from: Spot, to: Spot) -> F64 {
  (across, down) = (to.x - from.x, to.y - from.y)
  area = across * (F64(center(cell).y) - from.y) - down * (F64(center(cell).x) - from.x)
  area.abs() / (across * across + down * down).sqrt()
}

// A line through the centers of these cells.
pub fn through(cells: [Cell]) -> Text {
  "M{cells.map(cell => "{center(cell).x} {center(cell).y}").join("L")}"
}
