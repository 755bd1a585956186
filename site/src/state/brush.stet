// The chosen tool, where it's pointed, and what it does to a cell. strokes.stet drags it about.
import ../rules/catalog { MixId }
import ../rules/grid { Cell }
import ../rules/plan { Mark }
import ../rules/seasons { Season }
import ./outlook
import ./planner

pub type Tool = plant(MixId) | move | clear | mark(Mark) | unmark | look

// This is Church forest, which suits most of the map and grows tall enough for every animal.
pub var tool = Tool.plant(2)
pub var season: Season = 0
pub var is_wide = false
pub var cursor: Cell? = none

pub live footprint = if @cursor is some(cell) { reach(cell) } else { [] }

pub fn choose(chosen: Tool) {
  @tool = chosen
  if chosen == :move { outlook.show_seasons(true) }  // Otherwise a move might not show at all.
}

pub fn choose_season(chosen: Season) { @season = chosen }

pub fn set_wide(chosen: Bool) { @is_wide = chosen }

pub fn put_cursor(cell: Cell) { @cursor = cell }

pub fn hide_cursor() { @cursor = none }

// Moves the cursor for the arrow keys. It first appears in the middle of the map.
pub fn nudge(down: Int, across: Int) {
  @cursor = match @cursor {
    some(cell) => grid.cell_at(grid.row_of(cell) + down, grid.column_of(cell) + across) else cell
    none => grid.cell_at(grid.rows / 2, grid.columns / 2)
  }
}

pub fn reach(cell: Cell) -> List<Cell> {
  grid.cells_within(cell, if @is_wide and @tool != :look { 1 } else { 0 })
}

// This fails with the plan's refusal, if there is one.
pub fn apply(cell: Cell) {
  match @tool {
    :plant(mix) => planner.plant(cell, mix, @season)
    :move => planner.move(cell, @season)
    :clear => planner.clear(cell)
    :mark(kind) => planner.mark(cell, kind)
    :unmark => planner.unmark(cell)
    :look => {}
  }
}
