import json
import test_tabs { BrowserTab, css, open_blank_tab }
import ../driving { has_toast }
import ../rules/samples { at, plan_with, quick_pioneers }
import ../rules/saved { Planting }

with test_tabs

// A1 is a farm.
fn plan_with_a_bad_cell() -> Text {
  var kept = saved.of(plan_with(quick_pioneers, "J12 K13"))
  kept.plantings.push(Planting { cell: at("A1"), mix: quick_pioneers })
  json.encode(kept)
}

fn open_on(stored: Str) -> BrowserTab {
  tab = open_blank_tab()
  tab.store(:local, "plan", stored)
  tab.visit("/")
  tab
}

fn set_supply(tab: BrowserTab, supply: Int) {
  tab.type("Supply", "{supply}")
  tab.press("enter")
}

// Downloads each unreadable plan that the page offers.
fn offered(tab: BrowserTab) -> List<Text> {
  List.filled_by(tab.count(css(".unreadable")), i => {
    tab.click(css(".unreadable:nth-child({i + 1}) button", text: "Download it"))
    file = tab.downloads().last() else panic("the button downloads a file")
    Text(file.body.utf8() else panic("the file is text"))
  })
}

test "a plan with one bad cell is offered as it was stored, until it's discarded" {
  tab = open_on(plan_with_a_bad_cell())
  expect tab.is_visible("20 ha planted")
  expect has_toast(tab, "Your saved plan couldn't be read, so this is the example.")
  set_supply(tab, 50_000)
  tab.reload()
  expect tab.value("Supply") == "50000"
  expect offered(tab) == [plan_with_a_bad_cell()]
  tab.click("Discard it")
  tab.click("Discard")
  tab.reload()
  expect offered(tab) == []
  expect tab.value("Supply") == "50000" and tab.is_visible("20 ha planted")
}
