import json
import random
import test_tabs { BrowserTab, css, open_tab }
import ../driving {
  cells_drawn, choose_file, has_former, has_message, left, open_with, orders, pioneers, set_supply,
  start_over, stroke, supplies,
}
import ../rules/samples {
  at, empty_plan, highland, plan_with, quick_pioneers, saved_text, two_seasons, valley_shade,
  with_loss, with_marks,
}
import ../rules/species { Species }

with test_tabs

test "a first visit opens the example, which can be cleared and brought back" {
  tab = open_tab("/")
  expect tab.is_visible("20 ha planted")
  expect tab.texts(css(".patch:not(.linked)")) == ["Gabriel"]
  start_over(tab, "Clear the map")
  expect tab.is_visible("0 ha planted")
  start_over(tab, "Back to the example")
  expect tab.is_visible("20 ha planted")
}

test "a new landscape keeps what was entered, and can be undone" {
  tab = open_with(plan_with(quick_pioneers, "K6"))
  forest = cells_drawn(tab, "path.forest")
  tab.type("Supply for season 0", "1234")
  start_over(tab, "New landscape")
  expect cells_drawn(tab, "path.forest") != forest and pioneers(tab) == ""
  expect left(tab) == ["1,234", "15,000", "15,000", "15,000", "15,000"]
  tab.click("Undo")
  expect cells_drawn(tab, "path.forest") == forest and pioneers(tab) == "K6"
}

test "a saved copy opens again, and a file that isn't a plan changes nothing" {
  tab = open_with(plan_with(quick_pioneers, "K6 K7"))
  tab.click("Save a copy")
  start_over(tab, "New landscape")
  choose_file(tab, tab.downloads()[0].body)
  expect test_tabs.becomes_true(5s, () => pioneers(tab) == "K6 K7")
  choose_file(tab, "a shopping list".bytes)
  expect test_tabs.becomes_true(5s, () => has_message(tab, "That file isn't a plan"))
  expect pioneers(tab) == "K6 K7"
}

const bring_back = "Bring back the former plan"

fn own_plan() -> Plan {
  var own = plan_with(quick_pioneers, "K6 K7", season: 2)
  var entered = own.catalog
  entered.profiles[Int(Species.girar)].loss = 50
  entered.mixes[3].name = "Hilltop"
  own.revise(entered)
  own.supplies = [9000, 1, 2, 3, 4]
  with_marks(with_marks(own, :farm, "F11"), :grazing, "G11")
}

// The whole of the open plan, as "Save a copy" gives it.
fn open_plan(tab: BrowserTab) -> Plan? {
  tab.click("Save a copy")
  saved.from_json((try tab.downloads().last()).text())?.restore()
}

test "the former plan outlasts a second reset and a reload, and swaps with the open one" {
  tab = open_with(own_plan())
  for _ in 0..2 { start_over(tab, "Back to the example") }
  expect has_message(tab, "The species, mixes and supplies are reset.")
  tab.reload()
  start_over(tab, bring_back)
  expect pioneers(tab) == "K6 K7" and tab.value("Supply for season 0") == "9000"
  expect tab.is_visible("3,289 to order") and open_plan(tab) == own_plan()
  start_over(tab, bring_back)
  expect open_plan(tab) == example_plan()
}

test "there's no former plan until one has been replaced" {
  tab = open_tab("/")
  start_over(tab, "Back to the example")
  tab.click("Suggest a link")
  expect not has_former(tab)
}

test "each way of replacing a plan keeps the whole of it, through later changes" {
  set_time_limit(120s)
  choice = each("Clear the map", "New landscape", "Back to the example", "Open")
  tab = open_with(own_plan())
  if choice == "Open" {
    choose_file(tab, saved_text(example_plan()).bytes)
    expect test_tabs.becomes_true(5s, () => has_message(tab, "The file is open."))
  } else {
    start_over(tab, choice)
  }

  set_supply(tab, 0, 1234)
  tab.reload()
  start_over(tab, bring_back)
  expect open_plan(tab) == own_plan()
}

test "only the latest is kept, and undoing or redoing a swap loses neither plan" {
  set_time_limit(120s)
  is_redone = each(false, true)
  tab = open_with(own_plan())
  start_over(tab, "New landscape")
  elsewhere = open_plan(tab)
  start_over(tab, "Back to the example")
  start_over(tab, bring_back)
  tab.click("Undo")
  if is_redone { tab.click("Redo") }
  tab.reload()
  expect open_plan(tab) == if is_redone { elsewhere } else { example_plan() }
  start_over(tab, bring_back)
  expect open_plan(tab) == if is_redone { example_plan() } else { elsewhere }
}

test "redoing a fresh start keeps the plan that it replaces" {
  tab = open_with(own_plan())
  start_over(tab, "Clear the map")
  start_over(tab, "Back to the example")
  for button in ["Undo", "Undo", "Redo"] { tab.click(button) }
  tab.reload()
  start_over(tab, bring_back)
  expect open_plan(tab) == own_plan()
}

test "undoing a fresh start puts back the former plan, and redoing it keeps the replaced one" {
  set_time_limit(120s)
  (is_redone, is_reloaded) = each((false, false), (false, true), (true, false))
  tab = open_tab("/")
  tab.click("Farm")
  stroke(tab, "F11")
  start_over(tab, "New landscape")
  tab.reload()
  elsewhere = open_plan(tab)
  start_over(tab, "Back to the example")
  tab.click("Undo")
  if is_redone { tab.click("Redo") }
  if is_reloaded { tab.reload() }
  expect open_plan(tab) == if is_redone { example_plan() } else { elsewhere }
  start_over(tab, bring_back)
  expect open_plan(tab)
    == if is_redone { elsewhere } else { with_marks(example_plan(), :farm, "F11") }
}

test "undoing the first fresh start leaves no former plan, in any tab" {
  set_time_limit(120s)
  (first, second) = (open_tab("/"), open_tab("/"))
  start_over(first, "Clear the map")
  expect has_former(first) and has_former(second)
  first.click("Undo")
  expect not has_former(first) and not has_former(second)
  first.reload()
  expect not has_former(first)
}

// The saved plan and the former one.
fn kept_plans(tab: BrowserTab) -> (Text?, Text?) {
  (tab.stored(:local, "plan"), tab.stored(:local, "plan.former"))
}

test "after any steps, Undo and Redo give both plans as they were" {
  set_time_limit(120s)
  var rng = random.new(each(0..3))
  tab = open_with(own_plan())
  var earlier = List<(Text?, Text?)>(), later = List<(Text?, Text?)>()
  for number in 0..30 {
    before = kept_plans(tab)
    match rng.below(9) {
      0..=2 => {
        tab.press("ctrl+z")
        if not earlier.is_empty() { later.push(before) }
        expect kept_plans(tab) == (earlier.pop() else before)
        continue
      }
      3 => {
        tab.press("ctrl+shift+z")
        if not later.is_empty() { earlier.push(before) }
        expect kept_plans(tab) == (later.pop() else before)
        continue
      }
      4 => {
        set_supply(tab, 0, number)
        tab.focus("Help")
      }
      5 => start_over(tab, "Clear the map")
      6 => start_over(tab, "New landscape")
      7 => start_over(tab, "Back to the example")
      else => if before.1 is not none { start_over(tab, bring_back) }
    }

    if kept_plans(tab) != before {
      earlier.push(before)
      later.clear()
    }
  }
}

test "an Undo loses no plan while the storage is full, and is saved once there's room" {
  set_time_limit(120s)
  (choice, had_former) = each(("Clear the map", false), ("Clear the map", true), (bring_back, true))
  is_step_saved = each(false, true)
  earlier: Text? = if had_former { saved_text(two_seasons()) } else { none }
  tab = open_with(own_plan())
  tab.store(:local, "plan.former", earlier)
  tab.set_storage_full(not is_step_saved)
  start_over(tab, choice)
  tab.set_storage_full(true)
  tab.click("Undo")
  expect open_plan(tab) == own_plan() and has_former(tab) == had_former
  (open, former) = kept_plans(tab)
  expect [open, former].has(saved_text(own_plan()))
  tab.set_storage_full(false)
  set_supply(tab, 0, 1234)
  expect kept_plans(tab).1 == earlier and not tab.has_text(css("body"), "couldn't be saved")
  tab.reload()
  expect supplies(tab)[0] == "1234" and pioneers(tab) == "K6 K7"
}

test "Undo doesn't save over a former plan that another tab has kept" {
  set_time_limit(120s)
  is_heard = each(true, false)
  is_fresh_start = each(true, false)
  tab = open_with(own_plan())
  if is_fresh_start { start_over(tab, "Clear the map") } else { stroke(tab, "I5") }

  // The other tab began another plan, worked on it, and brought this one back.
  tab.store(:local, "plan.former", saved_text(two_seasons()), is_heard: is_heard)
  before = kept_plans(tab)
  tab.press("ctrl+z")
  expect kept_plans(tab) == before and tab.is_disabled("Undo")
}

test "a plan that's replaced while the storage is full can still be had" {
  set_time_limit(120s)
  afterward = each("reload", "bring back", "make room")
  tab = open_with(own_plan())
  tab.set_storage_full(true)
  start_over(tab, "Clear the map")
  expect pioneers(tab) == "" and tab.has_text(css("body"), "couldn't be saved")
  if afterward == "make room" {
    tab.set_storage_full(false)
    tab.click("Suggest a link")
  }

  if afterward != "bring back" { tab.reload() }
  if afterward != "reload" { start_over(tab, bring_back) }
  expect open_plan(tab) == own_plan()
}

test "tabs share the former plan, even one that slept while it was kept" {
  first = open_with(own_plan())
  second = open_tab("/")
  start_over(first, "Clear the map")
  start_over(second, bring_back)
  expect open_plan(first) == own_plan()
  second.close()
  first.store(:local, "plan.former", saved_text(example_plan()), is_heard: false)
  start_over(first, bring_back)
  expect open_plan(first) == example_plan()
}

test "clearing the map keeps all five supplies" {
  tab = open_with(own_plan())
  start_over(tab, "Clear the map")
  expect pioneers(tab) == "" and supplies(tab) == ["9000", "1", "2", "3", "4"]
}

test "seasons are the same after a reload, and in a copy that's saved and opened" {
  tab = open_with(two_seasons())
  tab.reload()
  expect open_plan(tab) == two_seasons()
  start_over(tab, "Clear the map")
  choose_file(tab, tab.downloads()[0].body)
  expect test_tabs.becomes_true(5s, () => open_plan(tab) == two_seasons())
}

// Pioneers at K6 and K7, as they were saved before there were seasons.
fn older_text() -> Text {
  entered = json.encode(with_loss(empty_plan(), :girar, 50).catalog)
  `{"seed":1,"supply":9000,"catalog":`
    + entered
    + `,"plantings":[{"cell":325,"mix":1},{"cell":326,"mix":1}]}`
}

test "a plan from before there were seasons opens in season 0, wherever it was kept" {
  set_time_limit(120s)
  place = each("plan", "plan.former", "file")
  tab = test_tabs.open_blank_tab()
  if place != "file" { tab.store(:local, place, older_text()) }
  tab.visit("/")
  if place == "plan.former" { start_over(tab, bring_back) }
  if place == "file" { choose_file(tab, older_text().bytes) }
  expect test_tabs.becomes_true(5s, () => pioneers(tab) == "K6 K7")
  expect orders(tab) == ["3,289", "0", "0", "0", "0"]
  expect supplies(tab) == ["9000", "0", "0", "0", "0"]
  expect open_plan(tab)?.marks == empty_plan().marks
  tab.click("Valley shade")
  tab.click("Season 1")
  stroke(tab, "J12")
  expect has_message(tab, "J12 wasn't planted. There aren't enough seedlings left in season 1.")
}

test "a file with a cell in season 5 is refused, and the open plan stays" {
  tab = open_with(own_plan())
  choose_file(tab, saved_text(two_seasons()).replace(`"season":3`, `"season":5`).bytes)
  expect test_tabs.becomes_true(5s, () => has_message(tab, "That file isn't a plan"))
  expect open_plan(tab) == own_plan()
}

test "clearing the map keeps the marks, and a new landscape or the example has none" {
  set_time_limit(120s)
  tab = open_with(own_plan())
  start_over(tab, "Clear the map")
  expect has_message(tab, "The map is cleared, but its marks are kept.")
  expect pioneers(tab) == "" and open_plan(tab)?.marks == own_plan().marks
  start_over(tab, each("New landscape", "Back to the example"))
  expect open_plan(tab)?.marks == empty_plan().marks
  start_over(tab, bring_back)
  expect open_plan(tab)?.marks == own_plan().marks
}

test "a file that marks old forest or a village is refused, and the open plan stays" {
  tab = open_with(own_plan())
  var edited = saved.of(empty_plan())
  edited.marks.push(saved.MarkedCell { cell: at(each("K14", "B4")), mark: :farm })
  choose_file(tab, json.encode(edited).bytes)
  expect test_tabs.becomes_true(5s, () => has_message(tab, "That file isn't a plan"))
  expect open_plan(tab) == own_plan()
}

test "a file that was edited by hand may have an unknown field, a blank name and a cell twice" {
  var edited = saved.of(empty_plan())
  edited.catalog.mixes[highland].name = ""
  edited.plantings = [
    saved.PlantedCell { cell: at("J12"), mix: valley_shade, season: 0 },
    saved.PlantedCell { cell: at("J12"), mix: quick_pioneers, season: 2 },
  ]

  tab = open_tab("/")
  choose_file(tab, (`{"note":"For the village meeting",` + json.encode(edited)[1..]).bytes)
  expect test_tabs.becomes_true(5s, () => has_message(tab, "The file is open."))
  expect pioneers(tab) == "J12" and orders(tab) == ["0", "0", "1,151", "0", "0"]
  expect open_plan(tab)?.catalog.mixes[highland].name == ""
}
