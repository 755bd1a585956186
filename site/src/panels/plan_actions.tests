import test_tabs { BrowserTab, css, open_tab }
import ../driving { cells_drawn, has_toast, open_with, pioneers }
import ../rules/samples { plan_with, quick_pioneers }

with test_tabs

fn start_over(tab: BrowserTab, choice: Str) {
  tab.click("Start over")
  tab.click(choice)
}

fn choose_file(tab: BrowserTab, contents: [u8]) {
  tab.add_file("plan.json", "application/json", contents)
  tab.type(css("input[type=file]"), "plan.json")
}

test "a first visit opens the example, which can be cleared and brought back" {
  tab = open_tab("/")
  expect tab.is_visible("20 ha planted")
  expect tab.texts(css(".patch:not(.linked)")) == ["Gabriel"]
  start_over(tab, "Clear the map")
  expect tab.is_visible("0 ha planted")
  start_over(tab, "Back to the example")
  expect tab.is_visible("20 ha planted")
}

test "a new landscape keeps what was entered, and can be undone" {
  tab = open_with(plan_with(quick_pioneers, "K6"))
  forest = cells_drawn(tab, "path.forest")
  tab.type("Supply", "1234")
  start_over(tab, "New landscape")
  expect cells_drawn(tab, "path.forest") != forest and pioneers(tab) == ""
  expect tab.is_visible("1,234 left")
  tab.click("Undo")
  expect cells_drawn(tab, "path.forest") == forest and pioneers(tab) == "K6"
}

test "a saved copy opens again, and a file that isn't a plan changes nothing" {
  tab = open_with(plan_with(quick_pioneers, "K6 K7"))
  tab.click("Save a copy")
  start_over(tab, "New landscape")
  choose_file(tab, tab.downloads()[0].body)
  expect test_tabs.becomes_true(5s, () => pioneers(tab) == "K6 K7")
  choose_file(tab, "a shopping list".bytes)
  expect test_tabs.becomes_true(5s, () => has_toast(tab, "That file isn't a plan"))
  expect pioneers(tab) == "K6 K7"
}
