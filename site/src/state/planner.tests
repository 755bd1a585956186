import json
import test_tabs { open_tab }
import ../driving { has_toast, open_empty, open_with, pioneers, stroke }
import ../rules/samples { plan_with, quick_pioneers }
import ../rules/saved

with test_tabs

test "a plan outlasts a reload, and so does an undo" {
  tab = open_empty()
  stroke(tab, "K6")
  stroke(tab, "K7")
  tab.click("Undo")
  tab.reload()
  expect pioneers(tab) == "K6"
}

test "a redo and a new supply outlast a reload" {
  tab = open_empty()
  stroke(tab, "K6")
  tab.click("Undo")
  tab.click("Redo")
  tab.reload()
  expect pioneers(tab) == "K6"
  tab.type("Supply", "2000")
  tab.press("enter")
  tab.reload()
  expect tab.is_visible("849 left")
}

test "two tabs share a plan, and one can't undo the other's work" {
  first = open_empty()
  second = open_tab("/")
  second.click("Quick pioneers")
  stroke(first, "K6")
  stroke(second, "K7")
  expect pioneers(first) == "K6 K7" and pioneers(second) == "K6 K7"
  expect first.is_disabled("Undo")
}

test "a tab that slept through another's work doesn't save over it" {
  tab = open_empty()
  newer = json.encode(saved.of(plan_with(quick_pioneers, "K6 K7")))
  tab.store(:local, "plan", newer, is_heard: false)
  stroke(tab, "I5")
  expect pioneers(tab) == "K6 K7" and has_toast(tab, "your last change wasn't made")
  stroke(tab, "I5")
  tab.reload()
  expect pioneers(tab) == "I5 K6 K7"
}

test "the open plan stays if its saved copy is removed, and is saved with the next change" {
  tab = open_empty()
  stroke(tab, "K6")
  tab.store(:local, "plan", none)
  expect pioneers(tab) == "K6" and tab.is_enabled("Undo")
  stroke(tab, "K7")
  tab.reload()
  expect pioneers(tab) == "K6 K7"
}

test "a damaged plan is reported" {
  tab = open_with(plan_with(quick_pioneers, "K6"))
  expect pioneers(tab) == "K6" and not has_toast(tab, "couldn't be read")
  tab.store(:local, "plan", "nonsense", is_heard: false)
  tab.reload()
  expect has_toast(tab, "Your saved plan couldn't be read")
}
