// The map is a grid of hexagons, so that a gap is equally wide in each of the six directions.
// Odd rows are shifted half a cell to the east.

pub const columns = 32
pub const rows = 22
pub const cell_count = columns * rows

// A cell counts as one hectare, which is about this far across.
pub const meters_across = 100

// Cells are numbered along each row, from the northwest corner.
pub type Cell = Int where 0 <= it < cell_count
pub type Row = Int where 0 <= it < rows
pub type Column = Int where 0 <= it < columns

pub const all_cells: List<Cell> = List.filled_by(cell_count, cell => cell)

pub fn row_of(cell: Cell) -> Row { cell / columns }

pub fn column_of(cell: Cell) -> Column { cell % columns }

pub fn cell_at(row: Int, column: Int) -> Cell? {
  if 0 <= row < rows and 0 <= column < columns { row * columns + column } else { none }
}

pub fn row_letter(row: Row) -> Str { "ABCDEFGHIJKLMNOPQRSTUV"[row..row + 1] }

// A name to find the cell by, such as "C12".
pub fn name_of(cell: Cell) -> Text { "{row_letter(row_of(cell))}{column_of(cell) + 1}" }

// The fewest steps from one cell to another, where each step is to a cell that touches the last.
pub fn distance(from: Cell, to: Cell) -> Int {
  claim result >= 0
  claim (result == 0) == (from == to)

  down = row_of(to) - row_of(from)
  across = diagonal_of(to) - diagonal_of(from)
  max(max(down.abs(), across.abs()), (down + across).abs())
}

// Numbers the lines of cells that run from northwest to southeast.
fn diagonal_of(cell: Cell) -> Int { column_of(cell) - row_of(cell) / 2 }

// The cells that are at most `steps` from the center, which is one of them.
pub fn cells_within(center: Cell, steps: Size) -> List<Cell> {
  claim every cell: Cell { result.has(cell) == (distance(center, cell) <= steps) }

  var found = List<Cell>()
  for row in max(0, row_of(center) - steps)..min(rows, row_of(center) + steps + 1) {
    invariant every other: Cell {
      found.has(other) == (row_of(other) < row and distance(center, other) <= steps)
    }

    for column in max(0, column_of(center) - steps)..min(columns, column_of(center) + steps + 1) {
      invariant every other: Cell {
        found.has(other) == (other < row * columns + column and distance(center, other) <= steps)
      }

      cell = row * columns + column
      if distance(center, cell) <= steps { found.push(cell) }
    }
  }

  found
}

pub fn neighbors(center: Cell) -> List<Cell> {
  cells_within(center, 1).filter(cell => cell != center)
}

pub proof fn distance_is_the_same_both_ways(a: Cell, b: Cell) {
  claim distance(a, b) == distance(b, a)
}
