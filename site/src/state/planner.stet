// The plan that's open, the steps that change it, and their history. slots.stet saves them.
import extra/undo
import ../rules/catalog { MixId }
import ../rules/grid { Cell }
import ../rules/plan { Mark, Plan, Supply }
import ../rules/seasons { Season }
import ./slots { Former, plan_slots }

// What Undo and Redo put back.
data Version { plan: Plan, former: Former }

// Undo would erase another tab's work, so a plan that it saves in either slot clears the history.
live kept = plan_slots(on.open_replaced: take_over(value), on.former_replaced: @history.clear())

pub var current = @kept.load()

// The plan after the last whole step. It differs from `current` only during a stroke of the brush.
pub var settled = @current

var history = undo.History<Version>.new(max_steps: 200)

// How many times Undo or Redo has had a step to take.
pub var steps_retraced = 0

// How many steps in a row this tab has given up, because it had missed another's save.
pub var steps_lost = 0

pub live landscape = @current.landscape
pub live marked_cells = grid.all_cells.filter(cell => @current.marks[cell] is not none)
pub live can_undo = @history.can_undo()
pub live can_redo = @history.can_redo()
pub live has_former = @kept.former.exists()
pub live is_unreadable = @kept.is_open_unreadable
pub live unreadable_keys = @kept.unreadable_keys

pub fn plant(cell: Cell, mix: MixId, season: Season) { @current.plant(cell, mix, season) }

pub fn move(cell: Cell, season: Season) { @current.move(cell, season) }

pub fn clear(cell: Cell) { @current.clear(cell) }

pub fn mark(cell: Cell, kind: Mark) { @current.mark(cell, kind) }

pub fn unmark(cell: Cell) { @current.unmark(cell) }

// Makes one step of all that the brush has done since the last, if `record_step` lets it.
pub fn settle() -> ignorable Bool { @current == @settled or record_step() }

// Takes back all that the brush has done since the last step.
pub fn abandon() { @current = @settled }

pub fn set_supply(season: Season, supply: Supply) {
  var next = @current
  next.supplies[season] = supply
  change(next)
}

// Takes another plan in place of this one, as a step that can be undone, if `record_step` lets it.
pub fn change(take next: Plan) -> ignorable Bool { step_to(next) }

// Like `change`, but the open plan is kept as the former one, unless the two are the same.
pub fn start_over(take next: Plan) -> Bool { step_to(next, keeps_former: true) }

pub fn bring_back_former() -> Bool {
  @kept.catch_up(:former)
  start_over(@kept.former.unpack() else return false)
}

pub fn step_back() {
  settle()
  var version = settled_version()
  if @history.undo(edit version) { return_to(version) }
}

pub fn step_forward() {
  settle()
  var version = settled_version()
  if @history.redo(edit version) { return_to(version) }
}

// Saves the open plan if the browser has no readable one, so that a reload comes back to it.
pub fn save_if_missing() {
  @kept.catch_up(:open)
  @kept.save_if_missing(@settled)
}

fn step_to(take next: Plan, keeps_former: Bool = false) -> Bool {
  if not settle() { return false }
  @current = next
  @current == @settled or record_step(keeps_former: keeps_former)
}

// A tab that has missed a save of the open plan gives up its own step, and this returns false.
fn record_step(keeps_former: Bool = false) -> Bool {
  if @kept.catch_up(:open) {
    @steps_lost += 1
    return false
  }

  @kept.catch_up(:former)
  @history.record(settled_version())
  finish_step(former: if keeps_former { Former.of(@settled) } else { @kept.former })
  true
}

// This puts back both plans, so it's given up if a save of either has been missed.
fn return_to(version: Version) {
  @steps_retraced += 1
  if @kept.catch_up(:open) or @kept.catch_up(:former) {
    @steps_lost += 1
    return
  }

  @current = version.plan
  finish_step(former: version.former)
}

fn finish_step(take former: Former) {
  @kept.save(@current, former, last_open: @settled)
  @settled = @current
  @steps_lost = 0
}

fn settled_version() -> Version { Version { plan: @settled, former: @kept.former } }

fn take_over(take newest: Plan) {
  @current = newest
  @settled = @current
  @history.clear()
}
