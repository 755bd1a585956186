// A stroke uses the brush on each cell that a pointer passes, from its press to its release. It's
// then saved as one step, and reports what it cleared or was refused.
import ../map/hexes { Spot }
import ../rules/grid { Cell }
import ../rules/plan { Plan, Planting, Refusal }
import ../wording
import ./brush { Tool }
import ./messages
import ./planner

// The keyboard counts as a pointer, with an id that no real one has.
const keyboard = -2

// A stroke belongs to the pointer that began it.
data Stroke { pointer: Int, trail: Trail = Trail {}, refusals: List<Refused> = [] }

// `last` is none while the pointer is off the part of the map that's in view. It's a drag once it
// has been further from its `first` cell than a finger slips.
data Trail { first: Cell? = none, last: Spot? = none, is_drag: Bool = false }

// The tool is noted, since a key can change it before the stroke ends. A refusal stands for as long
// as its cell has the planting that it was `left_with`.
data Refused { cell: Cell, tool: Tool, reason: Refusal, left_with: Planting? }

var ongoing: Stroke? = none

// Once a second pointer has stopped a stroke, no finger may begin one until all have lifted.
var are_fingers_barred = false

pub live is_stroking = @ongoing is not none
pub live last_spot = @ongoing?.trail.last

pub fn allow_fingers() { @are_fingers_barred = false }

// Returns false if this press begins no stroke.
pub fn begin(pointer: Int, is_finger: Bool) -> Bool {
  if @ongoing is some(other) and other.pointer != pointer {
    @are_fingers_barred = true

    // A stray touch ends a drag, and what it has planted is kept.
    if other.trail.is_drag { finish() } else { cancel_for_pinch() }
    return false
  }

  if is_finger and @are_fingers_barred { return false }
  finish()
  @ongoing = Stroke { pointer }
  true
}

// The cursor follows any pointer, but only the stroke's own uses the brush.
pub fn follow(pointer: Int, spot: Spot) {
  brush.put_cursor(spot.cell)
  if edit @ongoing is some(own) and own.pointer == pointer {
    for center in own.trail.extend(spot) { use_brush(center, edit own.refusals) }
  }
}

// The pointer is off the map, or out of view. If it comes back, its stroke goes on from there.
pub fn lose_sight_of(pointer: Int) {
  brush.hide_cursor()
  if edit @ongoing is some(own) and own.pointer == pointer { own.trail.last = none }
}

pub fn release(pointer: Int) {
  if @ongoing?.pointer == pointer { finish() }
}

// Uses the brush once, at the cursor.
pub fn dab() {
  finish()
  cell = brush.cursor else return
  @ongoing = Stroke { pointer: keyboard }
  follow(keyboard, hexes.middle_of(cell))
  finish()
}

// Returns the cells that were passed on the way. A quick drag skips some, and a corridor with holes
// in it would be of no use.
fn Trail.extend(edit self, to: Spot) -> List<Cell> {
  passed = if @last?.cell == to.cell { [] } else { hexes.line(@last else to, to) }
  start = @first else to.cell
  if passed.any(cell => grid.distance(start, cell) > 1) { @is_drag = true }
  @first = start
  @last = to
  passed
}

fn use_brush(center: Cell, edit refusals: List<Refused>) {
  for cell in brush.reach(center) {
    brush.apply(cell) catch reason {
      left_with = planner.current.plantings[cell]
      refusals.push(Refused { cell, tool: brush.tool, reason, left_with })
    }
  }
}

// Two fingers that land together are a pinch, so the first wasn't meant to paint.
fn cancel_for_pinch() {
  @ongoing = none
  planner.abandon()
  messages.show("To pinch or move the map, choose Look.")
}

fn finish() {
  ended = @ongoing.take() else return
  (before, drawn) = (planner.settled, planner.current)
  is_made = planner.settle()
  report(ended.refusals, before, drawn, is_made)
}

// Cleared cells matter more than a refusal, unless the step was lost to another tab.
fn report(refusals: [Refused], before: Plan, drawn: Plan, is_made: Bool) {
  cleared = before.planted_cells().filter(cell => drawn.marks[cell] is not none)
  if is_made and not cleared.is_empty() {
    messages.show(wording.cleared_by_marking(cleared), kind: :warning, about: :cleared_cells)
  } else if refusal_to_tell(refusals, has_changed: drawn != before) is some(refused) {
    messages.show(explain(refused), kind: :warning, about: :refused_cell(refused.cell))
  }
}

// Dragging from one patch to another is no mistake, so old forest is told of only if nothing else
// came of the stroke.
fn refusal_to_tell(refusals: [Refused], has_changed: Bool) -> Refused? {
  standing = refusals.filter(it => planner.current.plantings[it.cell] == it.left_with)
  if standing.first_where(it => it.reason != :already_forest) is some(refused) { return refused }
  if has_changed { none } else { standing.last() }
}

fn explain(refused: Refused) -> Text {
  outcome = if refused.tool == :move { "moved" } else { "planted" }
  why = wording.refusal(planner.current, refused.cell, refused.reason)
  "{grid.name_of(refused.cell)} wasn't {outcome}. {why}"
}
