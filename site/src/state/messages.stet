// What the page has to say about the planner's last step. Each message replaces the one before.
import widgets/toasts { Kind }
import ../rules/grid { Cell }
import ../rules/seasons { Season }
import ./planner

// A message that offers Undo, or says that something wasn't changed, is true only until its subject
// changes.
pub type Subject = undo | planting(Cell) | supply(Season)

// `number` tells a message from an earlier one with the same words.
pub data Message { number: Int, text: Text, kind: Kind, is_lasting: Bool, subject: Subject? }

pub var latest: Message? = none
var count = 0
var plan_when_shown = planner.current

// With no duration, it stays until it's dismissed or replaced.
pub action show(text: Text, kind: Kind = :info, duration: Duration? = 10s, about: Subject? = none) {
  restart if running

  @count += 1
  @latest = Message { number: @count, text, kind, is_lasting: duration is none, subject: about }
  @plan_when_shown = planner.current
  await sleep(duration else return)
  dismiss()
}

pub fn dismiss() { @latest = none }

// Undo and Redo leave the last step behind. A lasting message isn't about a step, and stays.
pub fn forget_step() {
  if @latest is some(message) and not message.is_lasting { dismiss() }
}

pub fn forget(subject: Subject) {
  if @latest?.subject == subject { dismiss() }
}

// This watches the plan itself, so that it hears of every change, in any tab.
task forget_what_has_changed {
  restart on planner.current, planner.can_undo

  subject = @latest?.subject else return
  has_changed = match subject {
    :undo => planner.current != @plan_when_shown or not planner.can_undo
    :planting(cell) => planner.current.plantings[cell] != @plan_when_shown.plantings[cell]
    :supply(season) => planner.current.supplies[season] != @plan_when_shown.supplies[season]
  }

  if has_changed { dismiss() }
}
