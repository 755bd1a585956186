// The plan that's open, and its history.
import extra/undo
import ../rules/catalog { MixId }
import ../rules/generator
import ../rules/grid { Cell }
import ../rules/plan { Plan }

pub var current = Plan(generator.generate(1), catalog.starting_catalog(), 60_000)

// The plan after the last whole step. It differs from `current` only during a stroke of the brush.
pub var settled = @current
var history = undo.History<Plan>.new(max_steps: 200)

pub live landscape = @current.landscape
pub live can_undo = @history.can_undo()
pub live can_redo = @history.can_redo()

pub fn plant(cell: Cell, mix: MixId) { @current.plant(cell, mix) }

pub fn clear(cell: Cell) { @current.clear(cell) }

// Makes one step of all that has been planted or cleared since the last.
pub fn settle() {
  if @current == @settled { return }
  @history.record(@settled)
  keep()
}

pub fn step_back() {
  settle()
  if @history.undo(edit @current) { keep() }
}

pub fn step_forward() {
  settle()
  if @history.redo(edit @current) { keep() }
}

fn keep() { @settled = @current }
