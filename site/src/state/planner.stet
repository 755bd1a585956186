// The plan that's open, its history, and its copy in the browser's storage.
import storage
import extra/undo
import widgets/toasts
import ../rules/catalog { MixId }
import ../rules/example { example_plan }
import ../rules/grid { Cell }
import ../rules/plan { Plan, Supply }
import ../rules/saved { Saved }

live stored = storage.slot(
  "plan",
  saved.of(example_plan()),
  from_text: saved.from_json,
  on.outside_change: follow_other_tab(),
)

pub var current = restored(@stored.value)

// The plan after the last whole step. It differs from `current` only during a stroke of the brush.
pub var settled = @current
var history = undo.History<Plan>.new(max_steps: 200)

pub live landscape = @current.landscape
pub live can_undo = @history.can_undo()
pub live can_redo = @history.can_redo()
pub live unreadable_slots: List<Text> = if @stored.is_unreadable { ["plan"] } else { [] }

pub fn plant(cell: Cell, mix: MixId) { @current.plant(cell, mix) }

pub fn clear(cell: Cell) { @current.clear(cell) }

// Makes one step of all that has been planted or cleared since the last, if `keep` lets it.
pub fn settle() -> ignorable Bool {
  if @current == @settled { return true }
  @history.record(@settled)
  keep()
}

// Takes back all that has been planted or cleared since the last step.
pub fn abandon() { @current = @settled }

pub fn set_supply(supply: Supply) {
  var next = @current
  next.supply = supply
  change(next)
}

// Takes another plan in place of this one, as a step that can be undone, if `keep` lets it.
pub fn change(take next: Plan) -> ignorable Bool {
  if not settle() { return false }
  @current = next
  settle()
}

pub fn step_back() {
  settle()
  if @history.undo(edit @current) { keep() }
}

pub fn step_forward() {
  settle()
  if @history.redo(edit @current) { keep() }
}

// Saves the open plan if the browser has no readable one, so that a reload comes back to it.
pub fn save_if_missing() {
  catch_up()
  if @stored.found is none { @stored.set(saved.of(@settled)) }
}

// A tab that has missed a save gives up its own step, and this returns false.
fn keep() -> ignorable Bool {
  if catch_up() {
    toasts.show(
      "Another tab had changed the plan, so your last change wasn't made.",
      kind: :warning,
    )
    return false
  }

  @settled = @current
  @stored.set(saved.of(@current))
  true
}

// A frozen tab doesn't hear of the others' saves. If it has missed one, it takes that plan, and
// this returns true.
fn catch_up() -> ignorable Bool {
  known = @stored.found
  @stored.read_again()
  is_behind = @stored.found is some(newest) and newest != known
  if is_behind { follow_other_tab() }
  is_behind
}

fn restored(kept: Saved) -> Plan { kept.restore() else panic("only a valid plan is read") }

fn follow_other_tab() {
  // If the saved plan is gone, the open one is all that's left.
  newest = @stored.found else return
  @current = restored(newest)
  @settled = @current
  @history.clear()  // Undo would otherwise erase the other tab's work.
}

task report_damage {
  if @stored.is_unreadable {
    toasts.show(
      "Your saved plan couldn't be read, so this is the example.",
      kind: :error,
      duration: 0s,
    )
  }
}
