import json
import test_tabs { BrowserTab, css, open_tab }
import ../driving { has_former, has_message, open_on, set_supply, start_over }
import ../rules/samples { at, plan_with, quick_pioneers }
import ../rules/saved { PlantedCell }

with test_tabs

// A1 is a farm.
fn plan_with_a_bad_cell() -> Text {
  var kept = saved.of(plan_with(quick_pioneers, "J12 K13"))
  kept.plantings.push(PlantedCell { cell: at("A1"), mix: quick_pioneers })
  json.encode(kept)
}

// Downloads each unreadable plan that the page offers.
fn offered(tab: BrowserTab) -> List<Text> {
  List.filled_by(tab.count(css(".unreadable")), i => {
    tab.click(css(".unreadable:nth-child({i + 1}) button", text: "Download it"))
    file = tab.downloads().last() else panic("the button downloads a file")
    Text(file.body.utf8() else panic("the file is text"))
  })
}

fn discard_first(tab: BrowserTab) {
  tab.click(css(".unreadable:first-child button", text: "Discard it"))
  tab.click("Discard")
}

test "a plan with one bad cell is offered as it was stored, until it's discarded" {
  tab = open_on(plan_with_a_bad_cell())
  expect tab.is_visible("20 ha planted")
  expect has_message(tab, "Your saved plan couldn't be read, so this is the example.")
  set_supply(tab, 0, 50_000)
  tab.reload()
  expect tab.value("Supply for season 0") == "50000"
  expect offered(tab) == [plan_with_a_bad_cell()]
  discard_first(tab)
  tab.reload()
  expect offered(tab) == []
  expect tab.value("Supply for season 0") == "50000" and tab.is_visible("20 ha planted")
}

type Arrival = before_the_visit | heard | unheard

test "however unreadable text arrives, it's offered until it's discarded, and the open plan stays" {
  set_time_limit(120s)
  arrival = each(Arrival.all)
  is_changed = each(true, false)
  damaged = plan_with_a_bad_cell()
  tab = if arrival == :before_the_visit { open_on(damaged) } else { open_tab("/") }
  if arrival != :before_the_visit {
    set_supply(tab, 0, 40_000)
    tab.store(:local, "plan", damaged, is_heard: arrival == :heard)
  }

  if is_changed { set_supply(tab, 0, 50_000) } else if arrival == :unheard { tab.reload() }
  expect offered(tab) == [damaged]
  supply = tab.value("Supply for season 0")
  discard_first(tab)
  expect offered(tab) == []
  tab.reload()
  expect offered(tab) == []
    and tab.count(css(".message, .toast")) == 0
    and tab.value("Supply for season 0") == supply
}

test "each unreadable text is kept to the byte, and discarding one leaves the others" {
  set_time_limit(120s)
  stored: List<Text> = ["", "\u{feff} ዝግባ\r\n\u{0}\n", plan_with_a_bad_cell()[..200], "null"]
  tab = open_tab("/")
  for i, text in stored {
    tab.store(:local, "plan", text)
    set_supply(tab, 0, i)
  }

  tab.reload()
  expect offered(tab) == stored
  discard_first(tab)
  tab.reload()
  expect offered(tab) == stored[1..]
}

test "an unreadable plan outlasts a full storage, and a discard that's called off" {
  tab = open_on(plan_with_a_bad_cell())
  tab.set_storage_full(true)
  set_supply(tab, 0, 50_000)
  tab.click("Discard it")
  tab.click("Cancel")
  tab.reload()
  expect offered(tab) == [plan_with_a_bad_cell()]
}

test "every tab offers an unreadable plan, until one of them discards it" {
  first = open_on(plan_with_a_bad_cell())
  second = open_tab("/")
  set_supply(first, 0, 50_000)
  expect offered(second) == [plan_with_a_bad_cell()]
  discard_first(second)
  expect offered(first) == []
  set_supply(first, 0, 40_000)
  second.reload()
  expect offered(second) == [] and second.value("Supply for season 0") == "40000"
}

test "a former plan that can't be read is offered too, even once another has taken its place" {
  tab = open_tab("/")
  tab.store(:local, "plan.former", plan_with_a_bad_cell())
  expect offered(tab) == [plan_with_a_bad_cell()]
  expect not has_former(tab)
  start_over(tab, "Clear the map")
  tab.reload()
  expect offered(tab) == [plan_with_a_bad_cell()]
}

test "undoing a fresh start doesn't take away a former plan that can't be read" {
  set_time_limit(120s)
  is_untouched = each(true, false)
  arrives_first = each(true, false)
  tab = open_tab("/")
  if not is_untouched { set_supply(tab, 0, 50_000) }
  if arrives_first { tab.store(:local, "plan.former", plan_with_a_bad_cell()) }
  start_over(tab, "Clear the map")
  if not arrives_first {
    tab.store(:local, "plan.former", plan_with_a_bad_cell(), is_heard: false)
  }

  tab.click("Undo")
  expect not has_former(tab) and tab.is_visible("20 ha planted")
  tab.reload()
  expect offered(tab) == [plan_with_a_bad_cell()]
}
