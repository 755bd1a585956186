// The plan that's open, its history, and what the browser's storage keeps of it.
import storage
import extra/undo
import ../rules/catalog { MixId }
import ../rules/example { example_plan }
import ../rules/grid { Cell }
import ../rules/plan { Mark, Plan, Supply }
import ../rules/saved { Saved }
import ../rules/seasons { Season }

const former_key = "plan.former"

live stored = storage.slot(
  "plan",
  saved.of(example_plan()),
  from_text: saved.from_json,
  on.outside_change: follow_other_tab(),
)

// The plan that was last replaced by another. Only `found` is read, so the default goes unused.
live stored_former = storage.slot(
  former_key,
  saved.of(example_plan()),
  from_text: saved.from_json,
  on.outside_change: follow_former(),
)

data Version { plan: Plan, former: Saved? }

pub var current = restored(@stored.value)

// The plan after the last whole step. It differs from `current` only during a stroke of the brush.
pub var settled = @current

// This differs from its slot only until there's room to save it.
var former = @stored_former.found
var history = undo.History<Version>.new(max_steps: 200)

// How many times Undo or Redo has had a step to take.
pub var steps_retraced = 0

// How many steps in a row this tab has given up, because it had missed another's save.
pub var steps_lost = 0

pub live landscape = @current.landscape
pub live marked_cells = grid.all_cells.filter(cell => @current.marks[cell] is not none)
pub live can_undo = @history.can_undo()
pub live can_redo = @history.can_redo()
pub live has_former = @former is not none
pub live is_unreadable = @stored.is_unreadable

pub live unreadable_slots: List<Text> = [
  ("plan", @stored.is_unreadable),
  (former_key, @stored_former.is_unreadable),
].filter_map(((key, is_unreadable)) => if is_unreadable { Text(key) } else { none })

pub fn plant(cell: Cell, mix: MixId, season: Season) { @current.plant(cell, mix, season) }

pub fn move(cell: Cell, season: Season) { @current.move(cell, season) }

pub fn clear(cell: Cell) { @current.clear(cell) }

pub fn mark(cell: Cell, kind: Mark) { @current.mark(cell, kind) }

pub fn unmark(cell: Cell) { @current.unmark(cell) }

// Makes one step of all that the brush has done since the last, if `record_step` lets it.
pub fn settle() -> ignorable Bool { @current == @settled or record_step() }

// Takes back all that the brush has done since the last step.
pub fn abandon() { @current = @settled }

pub fn set_supply(season: Season, supply: Supply) {
  var next = @current
  next.supplies[season] = supply
  change(next)
}

// Takes another plan in place of this one, as a step that can be undone, if `record_step` lets it.
pub fn change(take next: Plan) -> ignorable Bool { step_to(next) }

// Like `change`, but the open plan is kept as the former one, unless the two are the same.
pub fn start_over(take next: Plan) -> Bool { step_to(next, keeps_former: true) }

pub fn bring_back_former() -> Bool {
  catch_up_on_former()
  start_over(restored(@former else return false))
}

pub fn step_back() {
  settle()
  var version = settled_version()
  if @history.undo(edit version) { return_to(version) }
}

pub fn step_forward() {
  settle()
  var version = settled_version()
  if @history.redo(edit version) { return_to(version) }
}

// Saves the open plan if the browser has no readable one, so that a reload comes back to it.
pub fn save_if_missing() {
  catch_up()
  if @stored.found is none { @stored.set(saved.of(@settled)) }
}

fn step_to(take next: Plan, keeps_former: Bool = false) -> Bool {
  if not settle() { return false }
  @current = next
  @current == @settled or record_step(keeps_former: keeps_former)
}

// A tab that has missed a save gives up its own step, and this returns false.
fn record_step(keeps_former: Bool = false) -> Bool {
  if catch_up() {
    @steps_lost += 1
    return false
  }

  catch_up_on_former()
  @history.record(settled_version())
  if keeps_former { @former = saved.of(@settled) }
  keep()
  true
}

fn return_to(version: Version) {
  @steps_retraced += 1
  if catch_up() or catch_up_on_former() {
    @steps_lost += 1
    return
  }

  @current = version.plan
  @former = version.former
  keep()
}

fn settled_version() -> Version { Version { plan: @settled, former: @former } }

// A plan that moves from one slot to the other is saved in the new one first. While there's no room
// for it there, its old copy mustn't be saved over.
fn keep() {
  if @stored_former.has_failed or @former == saved.of(@settled) { save_former() }
  if not @stored_former.has_failed {
    @stored.set(saved.of(@current))
    if not @stored.has_failed { save_former() }
  }

  @settled = @current
  @steps_lost = 0
}

fn save_former() {
  if @stored_former.found == @former and not @stored_former.has_failed { return }

  // A slot can't be emptied, so its key is removed. A save comes first even then, since that's what
  // sets aside a text that can't be read, and ends an earlier failure.
  @stored_former.set(@former else saved.of(@current))
  if @former is not none or @stored_former.has_failed { return }
  if saved.from_json(Storage.get(:local, former_key) else return) is none { return }
  _ = Storage.set(:local, former_key, none)
  @stored_former.read_again()
}

// A frozen tab doesn't hear of the others' saves. If it has missed one, it takes that plan, and
// this returns true.
fn catch_up() -> ignorable Bool {
  known = @stored.found
  @stored.read_again()
  is_behind = @stored.found is some(newest) and newest != known
  if is_behind { follow_other_tab() }
  is_behind
}

// The same for the former plan, which another tab can replace and yet leave the open one as it was.
fn catch_up_on_former() -> ignorable Bool {
  if @stored_former.has_failed { return false }
  known = @stored_former.found
  @stored_former.read_again()
  if @stored_former.found == known { return false }
  follow_former()
  @former is not none
}

fn restored(kept: Saved) -> Plan { kept.restore() else panic("only a valid plan is read") }

fn follow_other_tab() {
  // If the saved plan is gone, the open one is all that's left.
  newest = @stored.found else return
  @current = restored(newest)
  @settled = @current
  @history.clear()  // Undo would otherwise erase the other tab's work.
  if not @stored_former.has_failed { @former = @stored_former.found }
}

fn follow_former() {
  @former = @stored_former.found
  if @former is not none { @history.clear() }  // Undo would otherwise save over it.
}
