// Where cells are in the map's drawing, and SVG paths for their shapes.
import ../rules/grid { Cell, column_of, row_of }

pub const cell_width = 28
pub const row_height = 24

// There's room along the top and the left for the columns' numbers and the rows' letters.
const margin = 22

pub const width = margin + grid.columns * cell_width + cell_width / 2 + 8
pub const height = margin + grid.rows * row_height + 16

pub data Point { x: Int, y: Int }

// Clockwise from the top. The side from each corner to the next faces one neighbor.
const corners = [(0, -16), (14, -8), (14, 8), (0, 16), (-14, 8), (-14, -8)]

pub fn center(cell: Cell) -> Point {
  shift = row_of(cell) % 2 * cell_width / 2
  Point {
    x: margin + cell_width / 2 + column_of(cell) * cell_width + shift,
    y: margin + 16 + row_of(cell) * row_height,
  }
}

// The cells that the rules take to touch are those that are drawn side by side.
pub proof fn touching_cells_are_drawn_so(a: Cell, b: Cell) {
  across = (center(a).x - center(b).x).abs()
  down = (center(a).y - center(b).y).abs()
  claim grid.touches(a, b) == (a != b and across <= cell_width and down <= row_height)
}

// The cell whose center is nearest, unless the point is off the map.
pub fn cell_under(x: F64, y: F64) -> Cell? {
  row = ((y - F64(margin)) / F64(row_height)).to_int_clamped(0, grid.rows - 1)
  column = ((x - F64(margin)) / F64(cell_width)).to_int_clamped(0, grid.columns - 1)
  nearby = grid.cells_within(try grid.cell_at(row, column), 1)
  nearest = try nearby.min_by(cell => squared_distance(center(cell), x, y))
  if squared_distance(center(nearest), x, y) <= 17.0 * 17.0 { nearest } else { none }
}

fn squared_distance(point: Point, x: F64, y: F64) -> F64 {
  (across, down) = (F64(point.x) - x, F64(point.y) - y)
  across * across + down * down
}

pub fn shape(cell: Cell) -> Text {
  "M{center(cell).x} {center(cell).y - 16}l14 8v16l-14 8l-14-8v-16z"
}

// This lies clear of an outline that's drawn around a neighbor.
pub fn inner_shape(cell: Cell) -> Text {
  "M{center(cell).x} {center(cell).y}m0-12.5l11 6.25v12.5l-11 6.25l-11-6.25v-12.5z"
}

pub fn shapes(cells: [Cell]) -> Text { cells.map(shape).join("") }

// The sides that part these cells from all others.
pub fn outline(cells: [Cell]) -> Text {
  centers = Set.of(cells.map(center))
  var path = ""
  for middle in centers {
    for side, (x, y) in corners {
      (next_x, next_y) = corners[(side + 1) % 6]
      if not centers.has(Point { x: middle.x + x + next_x, y: middle.y + y + next_y }) {
        path.add("M{middle.x + x} {middle.y + y}L{middle.x + next_x} {middle.y + next_y}")
      }
    }
  }

  path
}

// The cells on the straight line between two, including both. Each touches the next.
pub fn line(from: Cell, to: Cell) -> List<Cell> {
  steps = grid.distance(from, to)
  (start, end) = (center(from), center(to))
  var cells: List<Cell> = [from]
  for step in 1..=steps {
    part = F64(step) / F64(steps)
    x = F64(start.x) + F64(end.x - start.x) * part
    y = F64(start.y) + F64(end.y - start.y) * part
    onward = grid.neighbors(cells[step - 1]).filter(cell => grid.distance(cell, to) == steps - step)
    cells.push(
      onward.min_by(cell => squared_distance(center(cell), x, y))
        else panic("some neighbor is nearer")
    )
  }

  cells
}

// A line through the centers of these cells.
pub fn through(cells: [Cell]) -> Text {
  "M{cells.map(cell => "{center(cell).x} {center(cell).y}").join("L")}"
}
