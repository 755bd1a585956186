// What the page has to say about the planner's last step. Each message replaces the one before.
import widgets/toasts { Kind }

// `number` tells a message from an earlier one with the same words.
pub data Message { number: Int, text: Text, kind: Kind, is_lasting: Bool }

pub var latest: Message? = none
var count = 0

// With no duration, it stays until it's dismissed or replaced.
pub action show(text: Text, kind: Kind = :info, duration: Duration? = 10s) {
  restart if running

  @count += 1
  @latest = Message { number: @count, text, kind, is_lasting: duration is none }
  await sleep(duration else return)
  dismiss()
}

pub fn dismiss() { @latest = none }

// Undo and Redo leave the last step behind. A lasting message isn't about a step, and stays.
pub fn forget_step() {
  if @latest is some(message) and not message.is_lasting { dismiss() }
}
