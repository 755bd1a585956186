// What pressing on the map does.
import ../map/hexes { Spot }
import ../rules/catalog { MixId }
import ../rules/grid { Cell }
import ../rules/plan { Mark, Planting, Refusal }
import ../rules/seasons { Season }
import ../wording
import ./messages
import ./outlook
import ./planner

pub type Tool = plant(MixId) | move | clear | mark(Mark) | unmark | look

// The keyboard counts as a pointer, with an id that no real one has.
const keyboard = -2

// A stroke belongs to the pointer that began it. `last` is none while that's off the part of the
// map that's in view. It's a drag once it has been further from its `first` cell than a finger
// slips.
data Stroke {
  pointer: Int,
  first: Cell? = none,
  last: Spot? = none,
  is_drag: Bool = false,
  refusals: List<Refused> = [],
}

// The tool is noted, since a key can change it before the stroke ends. A refusal stands for as long
// as its cell has the planting that it was `left_with`.
data Refused { cell: Cell, tool: Tool, reason: Refusal, left_with: Planting? }

// This is Church forest, which suits most of the map and grows tall enough for every animal.
pub var tool = Tool.plant(2)
pub var season: Season = 0
pub var is_wide = false
pub var cursor: Cell? = none
var stroke: Stroke? = none

// Once a second pointer has stopped a stroke, no finger may begin one until all have lifted.
var are_fingers_barred = false

pub live is_stroking = @stroke is not none
pub live last_spot = @stroke?.last
pub live footprint = if @cursor is some(cell) { reach(cell) } else { [] }

pub fn choose(chosen: Tool) {
  @tool = chosen
  if chosen == :move { outlook.show_seasons(true) }  // Otherwise a move might not show at all.
}

pub fn choose_season(chosen: Season) { @season = chosen }

pub fn set_wide(chosen: Bool) { @is_wide = chosen }

fn reach(cell: Cell) -> List<Cell> {
  grid.cells_within(cell, if @is_wide and @tool != :look { 1 } else { 0 })
}

pub fn allow_fingers() { @are_fingers_barred = false }

pub fn press(pointer: Int, spot: Spot?, is_finger: Bool = false) {
  if @stroke is some(ongoing) and ongoing.pointer != pointer {
    @are_fingers_barred = true

    // A stray touch ends a drag, and what it has planted is kept.
    if ongoing.is_drag { return finish() }

    // Two fingers that land together are a pinch, so the first wasn't meant to paint.
    @stroke = none
    planner.abandon()
    return messages.show("To pinch or move the map, choose Look.")
  }

  if is_finger and @are_fingers_barred { return }
  finish()
  @stroke = Stroke { pointer }
  move(pointer, spot)
}

pub fn move(pointer: Int, spot: Spot?) {
  @cursor = spot?.cell
  if edit @stroke is not some(ongoing) { return }
  if ongoing.pointer != pointer { return }

  // A quick drag skips cells, and a corridor with holes in it would be of no use.
  passed = match spot {
    some(to) if ongoing.last?.cell != to.cell => hexes.line(ongoing.last else to, to)
    else => []
  }

  for cell in passed.flat_map(center => reach(center)) {
    apply(cell) catch reason {
      left_with = planner.current.plantings[cell]
      ongoing.refusals.push(Refused { cell, tool: @tool, reason, left_with })
    }
  }

  if ongoing.first is none { ongoing.first = spot?.cell }
  if ongoing.first is some(start) and passed.any(center => grid.distance(start, center) > 1) {
    ongoing.is_drag = true
  }

  ongoing.last = spot
}

pub fn release(pointer: Int) {
  if @stroke?.pointer == pointer { finish() }
}

// Moves the cursor for the arrow keys. It first appears in the middle of the map.
pub fn nudge(down: Int, across: Int) {
  @cursor = match @cursor {
    some(cell) => grid.cell_at(grid.row_of(cell) + down, grid.column_of(cell) + across) else cell
    none => grid.cell_at(grid.rows / 2, grid.columns / 2)
  }
}

// Uses the tool once, at the cursor.
pub fn dab() {
  finish()
  press(keyboard, @cursor.map(hexes.middle_of))
  finish()
}

fn apply(cell: Cell) {
  match @tool {
    :plant(mix) => planner.plant(cell, mix, @season)
    :move => planner.move(cell, @season)
    :clear => planner.clear(cell)
    :mark(kind) => planner.mark(cell, kind)
    :unmark => planner.unmark(cell)
    :look => {}
  }
}

fn finish() {
  ended = @stroke.take() else return
  has_changed = planner.current != planner.settled
  cleared = planner.settled.planted_cells().filter(cell => planner.current.marks[cell] is not none)
  if planner.settle() and not cleared.is_empty() {
    return messages.show(wording.cleared_by_marking(cleared), kind: :warning, about: :cleared_cells)
  }

  // Dragging from one patch to another is no mistake, so any other reason matters more.
  standing = ended.refusals.filter(it => planner.current.plantings[it.cell] == it.left_with)
  told = standing.first_where(it => it.reason != :already_forest) else standing.last()
  Refused { cell, tool: used, reason, .. } = told else return
  outcome = if used == :move { "moved" } else { "planted" }
  if reason != :already_forest or not has_changed {
    messages.show(
      "{grid.name_of(cell)} wasn't {outcome}. {wording.refusal(planner.current, cell, reason)}",
      kind: :warning,
      about: :refused_cell(cell),
    )
  }
}
