import test_tabs { BrowserTab, css, open_tab }
import ../driving { has_message, open_with, orders, set_supply, stored_plan }
import ../rules/example { example_plan }
import ../rules/plan { Plan, Supplies }
import ../rules/samples { at, plan_with, two_seasons, valley_shade, with_growth }

with test_tabs

const button = "Spread over the seasons"

fn with_supplies(take plan: Plan, supplies: Supplies) -> Plan {
  plan.supplies = supplies
  plan
}

fn open_for_colobus(plan: Plan) -> BrowserTab {
  tab = open_with(plan)
  tab.click("Colobus")
  tab
}

fn is_charted(tab: BrowserTab, names: Str, year: Int) -> Bool {
  tab.is_visible(css("[aria-label=\"{names}: linked from year {year}\"]"))
}

test "the example is spread as one step, and spreading it again changes nothing" {
  before = with_supplies(example_plan(), [10_000; 5])
  tab = open_for_colobus(before)
  expect is_charted(tab, "Giyorgis and Selassie", 14)
  tab.click(button)
  expect has_message(tab, "No link is lost in year 30.")
  expect orders(tab) == ["9,006", "9,664", "8,804", "0", "0"] and tab.is_visible("27,474 to order")
  expect is_charted(tab, "Mariam, Giyorgis, Mikael, Selassie and Yohannes", 21)
  expect is_charted(tab, "Giyorgis and Selassie", 16)
  after = stored_plan(tab)
  tab.click(button)
  expect has_message(tab, "nothing was changed") and stored_plan(tab) == after
  tab.click("Undo")
  expect stored_plan(tab) == before
}

test "if some cells fit nowhere, nothing changes and the page says how many" {
  (plan, message) = each(
    (with_supplies(example_plan(), [5000; 5]), "5 cells don't fit"),
    (with_supplies(two_seasons(), [0, 1259, 0, 0, 0]), "1 cell doesn't fit"),
  )
  tab = open_for_colobus(plan)
  tab.click(button)
  expect has_message(tab, message) and stored_plan(tab) == plan and tab.is_disabled("Undo")
}

test "an animal that loses a link is named, whichever is chosen" {
  slow = with_growth(plan_with(valley_shade, "J12 K13"), :wanza, 40)
  tab = open_for_colobus(with_supplies(slow, [0, 0, 0, 1259, 1259]))
  expect is_charted(tab, "Mikael and Yohannes", 28)
  tab.click(each("Colobus", "Hornbill"))
  tab.click(button)
  expect ["J12", "K13"].map(name => stored_plan(tab)?.plantings[at(name)]?.season)
    == [some(3), some(4)]
  expect tab.texts(css(".message p"))
    == ["The cells are spread over the seasons. In year 30, the colobus has lost a link."]
}

test "every animal that loses a link is named" {
  set_time_limit(120s)
  tab = open_tab("/")
  for (kind, growth) in [("Wanza", 22), ("Girar", 22), ("Bisana", 22), ("Koso", 40)] {
    tab.click("Edit {kind}")
    tab.type("Growth (cm a year)", "{growth}")
    tab.click("Save")
  }

  for season, supply in [0, 0, 0, 0, 30_000] { set_supply(tab, season, supply) }
  tab.click(button)
  expect orders(tab) == ["0", "0", "0", "0", "27,473"]
  expect tab.texts(css(".message p")) == [
    "The cells are spread over the seasons. In year 30, the colobus and the turaco have each lost a link.",
  ]
}
