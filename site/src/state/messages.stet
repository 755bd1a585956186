// What the page has to say, and how long each message stays. One goes when its time is up, when
// something outdates it, when it's dismissed, or when the next one takes its place.
import widgets/toasts { Kind }
import ../rules/grid { Cell }
import ../rules/plan { Plan }
import ../rules/seasons { Season }
import ./planner

// What a message tells of. Those about cleared cells and a fresh start offer Undo.
pub type Topic =
  | news
  | replaced_cells
  | lost_link
  | cleared_cells
  | fresh_start
  | refused_cell(Cell)
  | refused_supply(Season)
  | unreadable_plan

pub type Happening = plan_change | undo_or_redo | supply_entered(Season)

// `number` tells a message from an earlier one with the same words.
pub data Message { number: Int, text: Text, kind: Kind, topic: Topic, plan_when_shown: Plan }

// News of a loss takes longer to read, and mustn't be missed.
table time_shown(topic: Topic) -> Duration? {
  :unreadable_plan => none
  :replaced_cells or :lost_link or :cleared_cells => 20s
  else             => 10s
}

const toast_time = 5s

fn outdates(happening: Happening, message: Message) -> Bool {
  (before, now) = (message.plan_when_shown, planner.current)
  match (happening, message.topic) {
    (_, :unreadable_plan) => false
    (:undo_or_redo, _) => true
    (:plan_change, :cleared_cells | :fresh_start) => now != before or not planner.can_undo
    (:plan_change, :refused_cell(cell)) => now.plantings[cell] != before.plantings[cell]
    (:plan_change, :refused_supply(season)) => now.supplies[season] != before.supplies[season]
    (:supply_entered(entered), :refused_supply(season)) => entered == season
    else => false
  }
}

pub var latest: Message? = none
var count = 0

pub action show(text: Text, kind: Kind = :info, about: Topic = :news) {
  restart if running

  @count += 1
  @latest = Message { number: @count, text, kind, topic: about, plan_when_shown: planner.current }
  await sleep(time_shown(about) else return)
  dismiss()
}

pub fn dismiss() { @latest = none }

pub fn hear(happening: Happening) {
  if @latest is some(message) and outdates(happening, message) { dismiss() }
}

// This watches the plan itself, so that it hears of every change, in any tab.
task watch_plan {
  restart on planner.current, planner.can_undo

  hear(:plan_change)
}

task watch_history {
  restart on planner.steps_retraced

  hear(:undo_or_redo)
}

task report_unreadable_plan {
  if planner.is_unreadable {
    show(
      "Your saved plan couldn't be read, so this is the example.",
      kind: :error,
      about: :unreadable_plan,
    )
  }
}

// This is a toast, since it has to be seen over an open form, and far from the map. Only one with a
// button can be taken away, which the next step does by stopping this.
task report_lost_step {
  run while planner.steps_lost > 0
  restart on planner.steps_lost

  _ = await toasts.show_with_button(
    "Another tab had changed the plan, so your last change wasn't made.",
    "OK",
    kind: :warning,
    duration: toast_time,
  )
}
