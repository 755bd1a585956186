// The map is a grid of hexagons, so that a gap is equally wide in each of the six directions.
// Odd rows are shifted half a cell to the east.

pub const columns = 32
pub const rows = 22
pub const cell_count = columns * rows

// A cell counts as one hectare, which is about this far across.
pub const meters_across = 100

// Cells are numbered along each row, from the northwest corner.
pub type Cell = Int where 0 <= it < cell_count
pub type Row = Int where 0 <= it < rows
pub type Column = Int where 0 <= it < columns

pub const all_cells: List<Cell> = List.filled_by(cell_count, cell => cell)

pub fn row_of(cell: Cell) -> Row { cell / columns }

pub fn column_of(cell: Cell) -> Column { cell % columns }

pub fn cell_at(row: Int, column: Int) -> Cell? {
  if 0 <= row < rows and 0 <= column < columns { row * columns + column } else { none }
}

pub fn row_letter(row: Row) -> Str { "ABCDEFGHIJKLMNOPQRSTUV"[row..row + 1] }

// A name to find the cell by, such as "C12".
pub fn name_of(cell: Cell) -> Text { "{row_letter(row_of(cell))}{column_of(cell) + 1}" }

// How far east a cell's center is, in halves of a cell.
spec fn easting(cell: Cell) -> Int { column_of(cell) * 2 + row_of(cell) % 2 }

// A cell touches the two beside it, and those half a cell to either side in the next rows.
pub spec fn touches(a: Cell, b: Cell) -> Bool {
  down = (row_of(a) - row_of(b)).abs()
  across = (easting(a) - easting(b)).abs()
  (down == 0 and across == 2) or (down == 1 and across == 1)
}

spec fn is_walk(walk: [Cell], from: Cell, to: Cell) -> Bool {
  walk.size > 0
    and walk[0] == from
    and walk[walk.size - 1] == to
    and every i in 1..walk.size { touches(walk[i - 1], walk[i]) }
}

// The fewest steps from one cell to another, where each step is to a cell that touches the last.
// `distance_counts_steps` proves that.
pub fn distance(from: Cell, to: Cell) -> Int {
  claim result >= 0
  claim (result == 0) == (from == to)
  claim (result == 1) == touches(from, to)

  down = row_of(to) - row_of(from)
  across = diagonal_of(to) - diagonal_of(from)
  max(max(down.abs(), across.abs()), (down + across).abs())
}

// Numbers the lines of cells that run from northwest to southeast.
fn diagonal_of(cell: Cell) -> Int { column_of(cell) - row_of(cell) / 2 }

// The cells that are at most `steps` from the center, which is one of them.
pub fn cells_within(center: Cell, steps: Size) -> List<Cell> {
  claim every cell: Cell { result.has(cell) == (distance(center, cell) <= steps) }

  var found = List<Cell>()
  for row in max(0, row_of(center) - steps)..min(rows, row_of(center) + steps + 1) {
    invariant every other: Cell {
      found.has(other) == (row_of(other) < row and distance(center, other) <= steps)
    }

    for column in max(0, column_of(center) - steps)..min(columns, column_of(center) + steps + 1) {
      invariant every other: Cell {
        found.has(other) == (other < row * columns + column and distance(center, other) <= steps)
      }

      cell = row * columns + column
      if distance(center, cell) <= steps { found.push(cell) }
    }
  }

  found
}

pub fn neighbors(center: Cell) -> List<Cell> {
  claim every cell: Cell { result.has(cell) == touches(center, cell) }

  cells_within(center, 1).filter(cell => cell != center)
}

pub proof fn distance_is_the_same_both_ways(a: Cell, b: Cell) {
  claim distance(a, b) == distance(b, a)
}

// Some walk takes just `distance` steps, without leaving the map, and none takes fewer.
pub proof fn distance_counts_steps(from: Cell, to: Cell) {
  claim any walk: List<Cell> {
    is_walk(walk, from, to) and walk.size - 1 == distance(from, to)
  }

  claim every walk: List<Cell> {
    if is_walk(walk, from, to) { walk.size - 1 >= distance(from, to) }
  }

  prove is_walk(straight_walk(from, to), from, to)
  prove every walk: List<Cell> {
    if is_walk(walk, from, to) { walk.size - 1 >= distance(from, to) }
  } by {
    no_walk_is_shorter(walk, from, to, walk.size - 1)
  }
}

proof fn no_walk_is_shorter(walk: [Cell], from: Cell, to: Cell, steps: Size) {
  require is_walk(walk, from, to) and steps < walk.size
  claim distance(from, walk[steps]) <= steps

  if steps > 0 { no_walk_is_shorter(walk, from, to, steps - 1) }
}

spec fn straight_walk(from: Cell, to: Cell) -> [Cell] {
  decreases distance(from, to)
  claim is_walk(result, from, to) and result.size - 1 == distance(from, to)

  if from == to { [to] } else { straight_walk(from, step_toward(to, from)) + [to] }
}

spec fn step_toward(from: Cell, to: Cell) -> Cell {
  opaque

  require from != to
  claim touches(result, from) and distance(to, result) == distance(to, from) - 1

  if row_of(from) == row_of(to) {
    return if from < to { from + 1 } else { from - 1 }
  }

  row = if from < to { row_of(from) + 1 } else { row_of(from) - 1 }

  // When the way is due north or south, this stays in its column, and so on the map.
  if row_of(from) % 2 == 0 {
    row * columns + column_of(from) - if easting(to) < easting(from) { 1 } else { 0 }
  } else {
    row * columns + column_of(from) + if easting(to) > easting(from) { 1 } else { 0 }
  }
}
