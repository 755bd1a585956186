// The plan that's open, its history, and its copy in the browser's storage.
import storage
import extra/undo
import widgets/toasts
import ../rules/catalog { MixId }
import ../rules/example { example_plan }
import ../rules/grid { Cell }
import ../rules/plan { Plan, Supply }
import ../rules/saved { Saved }

live stored = storage.slot(
  "plan",
  saved.of(example_plan()),
  from_text: saved.from_json,
  on.outside_change: follow_other_tab(),
)

pub var current = restored(@stored.value)

// The plan after the last whole step. It differs from `current` only during a stroke of the brush.
pub var settled = @current
var history = undo.History<Plan>.new(max_steps: 200)

pub live landscape = @current.landscape
pub live can_undo = @history.can_undo()
pub live can_redo = @history.can_redo()

pub fn plant(cell: Cell, mix: MixId) { @current.plant(cell, mix) }

pub fn clear(cell: Cell) { @current.clear(cell) }

// Makes one step of all that has been planted or cleared since the last.
pub fn settle() {
  if @current == @settled { return }
  @history.record(@settled)
  keep()
}

// Takes back all that has been planted or cleared since the last step.
pub fn abandon() { @current = @settled }

pub fn set_supply(supply: Supply) {
  var next = @current
  next.supply = supply
  change(next)
}

// Takes another plan in place of this one, as a step that can be undone.
pub fn change(take next: Plan) {
  settle()
  @current = next
  settle()
}

pub fn step_back() {
  settle()
  if @history.undo(edit @current) { keep() }
}

pub fn step_forward() {
  settle()
  if @history.redo(edit @current) { keep() }
}

fn keep() {
  @settled = @current
  @stored.set(saved.of(@current))
}

fn restored(kept: Saved) -> Plan { kept.restore() else panic("only a valid plan is read") }

// Undo would otherwise erase the other tab's work.
fn follow_other_tab() {
  @current = restored(@stored.value)
  @settled = @current
  @history.clear()
}

task report_damage {
  if @stored.is_unreadable {
    toasts.show(
      "Your saved plan couldn't be read, so this is the example.",
      kind: :error,
      duration: 0s,
    )
  }
}
