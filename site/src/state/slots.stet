// What the browser keeps: the open plan and the former one, each in a slot that all tabs share.
import storage
import ../rules/example { example_plan }
import ../rules/plan { Plan }
import ../rules/saved { Saved }

// Every key that the page uses begins with this one.
pub const open_key = "plan"
const former_key = "plan.former"

const saved_example = saved.of(example_plan())

pub type Slot = open | former

// The plan that was last replaced by another, if any was. It's never shown, and restoring a plan is
// slow, so it stays packed away until it's brought back.
pub type Former { packed: Saved? }

pub fn Former.of(plan: Plan) -> Former { Former { packed: saved.of(plan) } }

pub fn Former.exists(self) -> Bool { @packed is not none }

pub fn Former.unpack(self) -> Plan? { restored(try @packed) }

// Each handler runs when another tab has saved a plan in that slot.
pub helper plan_slots(on.open_replaced: Plan, on.former_replaced) {
  live open_slot = storage.slot(
    open_key,
    saved_example,
    from_text: saved.from_json,
    on.outside_change: follow(:open),
  )

  // Only `found` is read, so the default goes unused.
  live former_slot = storage.slot(
    former_key,
    saved_example,
    from_text: saved.from_json,
    on.outside_change: follow(:former),
  )

  live former_in_slot = Former { packed: @former_slot.found }
  pub var former = @former_in_slot

  // There was no room for the former plan, so this tab's is newer than the slot's.
  live is_former_waiting = @former_slot.has_failed

  pub live is_open_unreadable = @open_slot.is_unreadable

  pub live unreadable_keys: List<Text> = [
    (open_key, @open_slot.is_unreadable),
    (former_key, @former_slot.is_unreadable),
  ].filter_map(((key, is_unreadable)) => if is_unreadable { Text(key) } else { none })

  // This is the example if no saved plan can be read.
  pub fn load() -> Plan { restored(@open_slot.value) }

  // A full storage loses no plan, because one that moves to the other slot is saved there first,
  // and its old copy is saved over only if that worked.
  pub fn save(open: Plan, take former: Former, last_open: Plan) {
    @former = former
    is_former_first = @is_former_waiting or @former == Former.of(last_open)
    if is_former_first and not save_former(stand_in: open) { return }
    if save_open(open) { save_former(stand_in: open) }
  }

  pub fn save_if_missing(open: Plan) {
    if @open_slot.found is none { save_open(open) }
  }

  // A frozen tab doesn't hear of the others' saves, so this looks for itself. It returns true if
  // another tab had saved a plan in that slot.
  pub fn catch_up(slot: Slot) -> ignorable Bool {
    has_changed = match slot {
      :open => has_changed_unheard(@open_slot)
      :former => not @is_former_waiting and has_changed_unheard(@former_slot)
    }

    has_changed and follow(slot)
  }

  // Returns false if the slot has no plan. The open one then stays, since it's all that's left.
  fn follow(slot: Slot) -> ignorable Bool {
    match slot {
      :open => {
        newest = @open_slot.found else return false
        if not @is_former_waiting { @former = @former_in_slot }
        on.open_replaced(restored(newest))
      }
      :former => {
        @former = @former_in_slot
        if not @former.exists() { return false }
        on.former_replaced()
      }
    }

    true
  }

  fn save_open(open: Plan) -> ignorable Bool { put(@open_slot, saved.of(open)) }

  fn save_former(stand_in: Plan) -> ignorable Bool {
    if @former == @former_in_slot and not @is_former_waiting { return true }
    if @former.packed is some(packed) { return put(@former_slot, packed) }

    // A slot can't be emptied, so its key is removed. A save comes first even then, since that's
    // what sets aside a text that can't be read, and ends an earlier failure.
    if not put(@former_slot, saved.of(stand_in)) { return false }
    if Storage.get(:local, former_key) is some(text) and saved.from_json(text) is not none {
      _ = Storage.set(:local, former_key, none)
      @former_slot.read_again()
    }

    true
  }
}

// Returns false if there's no room.
fn put(slot: storage.slot<Saved>, packed: Saved) -> Bool {
  slot.set(packed)
  not slot.has_failed
}

fn has_changed_unheard(slot: storage.slot<Saved>) -> Bool {
  known = slot.found
  slot.read_again()
  slot.found != known
}

fn restored(packed: Saved) -> Plan { packed.restore() else panic("only a valid plan is read") }
