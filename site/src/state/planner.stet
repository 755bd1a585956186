// The plan that's open, its history, and what the browser's storage keeps of it.
import storage
import extra/undo
import widgets/toasts
import ../rules/catalog { MixId }
import ../rules/example { example_plan }
import ../rules/grid { Cell }
import ../rules/plan { Mark, Plan, Supply }
import ../rules/saved { Saved }
import ../rules/seasons { Season }
import ./messages

live stored = storage.slot(
  "plan",
  saved.of(example_plan()),
  from_text: saved.from_json,
  on.outside_change: follow_other_tab(),
)

// The plan that was last replaced by another. Only `found` is read, so the default goes unused.
live former = storage.slot("plan.former", saved.of(example_plan()), from_text: saved.from_json)

// A replacement makes the open plan the former one. A swap also opens the one that was.
type StepKind = alteration | replacement | swap

data Version { plan: Plan, made_by: StepKind }

pub var current = restored(@stored.value)

// The plan after the last whole step. It differs from `current` only during a stroke of the brush.
pub var settled = @current
var settled_by = StepKind.alteration
var history = undo.History<Version>.new(max_steps: 200)

pub live landscape = @current.landscape
pub live marked_cells = grid.all_cells.filter(cell => @current.marks[cell] is not none)
pub live can_undo = @history.can_undo()
pub live can_redo = @history.can_redo()
pub live has_former = @former.found is not none

pub live unreadable_slots: List<Text> = [
  ("plan", @stored.is_unreadable),
  ("plan.former", @former.is_unreadable),
].filter_map(((key, is_unreadable)) => if is_unreadable { Text(key) } else { none })

pub fn plant(cell: Cell, mix: MixId, season: Season) { @current.plant(cell, mix, season) }

pub fn move(cell: Cell, season: Season) { @current.move(cell, season) }

pub fn clear(cell: Cell) { @current.clear(cell) }

pub fn mark(cell: Cell, kind: Mark) { @current.mark(cell, kind) }

pub fn unmark(cell: Cell) { @current.unmark(cell) }

// Makes one step of all that the brush has done since the last, if `keep` lets it.
pub fn settle() -> ignorable Bool { @current == @settled or record_step(:alteration) }

// Takes back all that the brush has done since the last step.
pub fn abandon() { @current = @settled }

pub fn set_supply(season: Season, supply: Supply) {
  var next = @current
  next.supplies[season] = supply
  change(next)
}

// Takes another plan in place of this one, as a step that can be undone, if `keep` lets it.
pub fn change(take next: Plan) -> ignorable Bool { step_to(next, :alteration) }

// Like `change`, but the open plan is kept as the former one, unless the two are the same.
pub fn start_over(take next: Plan) -> Bool { step_to(next, :replacement) }

pub fn bring_back_former() -> Bool {
  if not @former.has_failed { @former.read_again() }
  step_to(restored(@former.found else return false), :swap)
}

pub fn step_back() {
  settle()
  var version = settled_version()
  if not @history.undo(edit version) { return }
  messages.forget_step()
  @current = version.plan
  keep(version.made_by, keeps_former: @settled_by == :swap)
}

pub fn step_forward() {
  settle()
  var version = settled_version()
  if not @history.redo(edit version) { return }
  messages.forget_step()
  @current = version.plan
  keep(version.made_by, keeps_former: version.made_by != :alteration)
}

// Saves the open plan if the browser has no readable one, so that a reload comes back to it.
pub fn save_if_missing() {
  catch_up()
  if @stored.found is none { @stored.set(saved.of(@settled)) }
}

fn step_to(take next: Plan, kind: StepKind) -> Bool {
  if not settle() { return false }
  @current = next
  @current == @settled or record_step(kind)
}

fn record_step(kind: StepKind) -> Bool {
  @history.record(settled_version())
  keep(kind, keeps_former: kind != :alteration)
}

fn settled_version() -> Version { Version { plan: @settled, made_by: @settled_by } }

// A tab that has missed a save gives up its own step, and this returns false.
fn keep(made_by: StepKind, keeps_former: Bool = false) -> ignorable Bool {
  if catch_up() {
    // This is a toast, since it has to be seen over an open form, and far from the map.
    toasts.show(
      "Another tab had changed the plan, so your last change wasn't made.",
      kind: :warning,
    )
    return false
  }

  if keeps_former {
    @former.set(saved.of(@settled))
  } else if @former.has_failed and @former.found is some(unsaved) {
    @former.set(unsaved)
  }

  // While there's no room for a replaced plan, its old copy mustn't be saved over.
  if not @former.has_failed { @stored.set(saved.of(@current)) }
  @settled = @current
  @settled_by = made_by
  true
}

// A frozen tab doesn't hear of the others' saves. If it has missed one, it takes that plan, and
// this returns true.
fn catch_up() -> ignorable Bool {
  known = @stored.found
  @stored.read_again()
  is_behind = @stored.found is some(newest) and newest != known
  if is_behind { follow_other_tab() }
  is_behind
}

fn restored(kept: Saved) -> Plan { kept.restore() else panic("only a valid plan is read") }

fn follow_other_tab() {
  // If the saved plan is gone, the open one is all that's left.
  newest = @stored.found else return
  @current = restored(newest)
  @settled = @current
  @history.clear()  // Undo would otherwise erase the other tab's work.
}

task report_damage {
  if @stored.is_unreadable {
    messages.show(
      "Your saved plan couldn't be read, so this is the example.",
      kind: :error,
      duration: none,
    )
  }
}
