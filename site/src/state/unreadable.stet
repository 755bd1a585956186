// Saved plans that couldn't be read. Such a text stays in its slot until the next save. The slot
// then copies it to a key of its own, such as "plan.unread" or "plan.unread.2", or else won't save.
import storage
import ./planner
import ./slots { open_key }

pub var texts: List<Text> = []

live other_tabs = storage.watch(open_key, on.outside_change: look_again())

task follow_saves {
  restart on planner.settled, planner.unreadable_keys

  look_again()
}

// It goes by the text, since another tab may have put something else under the same key.
pub fn discard(text: Str) {
  for key in keys() {
    if Storage.get(:local, key) == text { _ = Storage.set(:local, key, none) }
  }

  planner.save_if_missing()
  look_again()
}

fn look_again() {
  @texts = []
  for text in keys().filter_map(key => Storage.get(:local, key)) {
    if not @texts.has(text) { @texts.push(text) }
  }
}

fn keys() -> List<Text> {
  set_aside =
    Storage.keys(:local).filter(key => key.starts_with(open_key) and key.contains(".unread"))
  set_aside + planner.unreadable_keys
}
