import json
import test_tabs { BrowserTab, css, open_tab }
import ../driving { cells_drawn, has_message, open_with, pioneers }
import ../rules/samples { plan_with, quick_pioneers }
import ../rules/species { Species }

with test_tabs

fn start_over(tab: BrowserTab, choice: Str) {
  tab.click("Start over")
  tab.click(choice)
}

fn choose_file(tab: BrowserTab, contents: [u8]) {
  tab.add_file("plan.json", "application/json", contents)
  tab.type(css("input[type=file]"), "plan.json")
}

test "a first visit opens the example, which can be cleared and brought back" {
  tab = open_tab("/")
  expect tab.is_visible("20 ha planted")
  expect tab.texts(css(".patch:not(.linked)")) == ["Gabriel"]
  start_over(tab, "Clear the map")
  expect tab.is_visible("0 ha planted")
  start_over(tab, "Back to the example")
  expect tab.is_visible("20 ha planted")
}

test "a new landscape keeps what was entered, and can be undone" {
  tab = open_with(plan_with(quick_pioneers, "K6"))
  forest = cells_drawn(tab, "path.forest")
  tab.type("Supply", "1234")
  start_over(tab, "New landscape")
  expect cells_drawn(tab, "path.forest") != forest and pioneers(tab) == ""
  expect tab.is_visible("1,234 left")
  tab.click("Undo")
  expect cells_drawn(tab, "path.forest") == forest and pioneers(tab) == "K6"
}

test "a saved copy opens again, and a file that isn't a plan changes nothing" {
  tab = open_with(plan_with(quick_pioneers, "K6 K7"))
  tab.click("Save a copy")
  start_over(tab, "New landscape")
  choose_file(tab, tab.downloads()[0].body)
  expect test_tabs.becomes_true(5s, () => pioneers(tab) == "K6 K7")
  choose_file(tab, "a shopping list".bytes)
  expect test_tabs.becomes_true(5s, () => has_message(tab, "That file isn't a plan"))
  expect pioneers(tab) == "K6 K7"
}

const bring_back = "Bring back the former plan"

fn own_plan() -> Plan {
  var own = plan_with(quick_pioneers, "K6 K7")
  var entered = own.catalog
  entered.profiles[Int(Species.girar)].loss = 50
  entered.mixes[3].name = "Hilltop"
  own.revise(entered)
  own.supplies[0] = 9000
  own
}

// The whole of the open plan, as "Save a copy" gives it.
fn open_plan(tab: BrowserTab) -> Plan? {
  tab.click("Save a copy")
  saved.from_json((try tab.downloads().last()).text())?.restore()
}

test "the former plan outlasts a second reset and a reload, and swaps with the open one" {
  tab = open_with(own_plan())
  for _ in 0..2 { start_over(tab, "Back to the example") }
  expect has_message(tab, "The species, mixes and supplies are reset.")
  tab.reload()
  start_over(tab, bring_back)
  expect pioneers(tab) == "K6 K7" and tab.value("Supply") == "9000"
  expect tab.is_visible("3,289 to order") and open_plan(tab) == own_plan()
  start_over(tab, bring_back)
  expect open_plan(tab) == example_plan()
}

test "there's no former plan until one has been replaced" {
  tab = open_tab("/")
  start_over(tab, "Back to the example")
  tab.click("Suggest a link")
  tab.click("Start over")
  expect tab.is_disabled(bring_back)
}

test "each way of replacing a plan keeps the whole of it, through later changes" {
  set_time_limit(120s)
  choice = each("Clear the map", "New landscape", "Back to the example", "Open")
  tab = open_with(own_plan())
  if choice == "Open" {
    choose_file(tab, json.encode(saved.of(example_plan())).bytes)
    expect test_tabs.becomes_true(5s, () => has_message(tab, "The file is open."))
  } else {
    start_over(tab, choice)
  }

  tab.type("Supply", "1234")
  tab.press("enter")
  tab.reload()
  start_over(tab, bring_back)
  expect open_plan(tab) == own_plan()
}

test "only the latest is kept, and undoing or redoing a swap loses neither plan" {
  set_time_limit(120s)
  is_redone = each(false, true)
  tab = open_with(own_plan())
  start_over(tab, "New landscape")
  elsewhere = open_plan(tab)
  start_over(tab, "Back to the example")
  start_over(tab, bring_back)
  tab.click("Undo")
  if is_redone { tab.click("Redo") }
  tab.reload()
  expect open_plan(tab) == if is_redone { elsewhere } else { example_plan() }
  start_over(tab, bring_back)
  expect open_plan(tab) == if is_redone { example_plan() } else { elsewhere }
}

test "redoing a fresh start keeps the plan that it replaces" {
  tab = open_with(own_plan())
  start_over(tab, "Clear the map")
  start_over(tab, "Back to the example")
  for button in ["Undo", "Undo", "Redo"] { tab.click(button) }
  tab.reload()
  start_over(tab, bring_back)
  expect open_plan(tab) == own_plan()
}

test "a plan that's replaced while the storage is full can still be had" {
  set_time_limit(120s)
  afterward = each("reload", "bring back", "make room")
  tab = open_with(own_plan())
  tab.set_storage_full(true)
  start_over(tab, "Clear the map")
  expect pioneers(tab) == "" and tab.has_text(css("body"), "couldn't be saved")
  if afterward == "make room" {
    tab.set_storage_full(false)
    tab.click("Suggest a link")
  }

  if afterward != "bring back" { tab.reload() }
  if afterward != "reload" { start_over(tab, bring_back) }
  expect open_plan(tab) == own_plan()
}

test "tabs share the former plan, even one that slept while it was kept" {
  first = open_with(own_plan())
  second = open_tab("/")
  start_over(first, "Clear the map")
  start_over(second, bring_back)
  expect open_plan(first) == own_plan()
  second.close()
  first.store(:local, "plan.former", json.encode(saved.of(example_plan())), is_heard: false)
  start_over(first, bring_back)
  expect open_plan(first) == example_plan()
}
