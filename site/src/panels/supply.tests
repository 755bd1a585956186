import test_tabs { BrowserTab, css, open_tab }
import ../driving {
  has_message, left, open_empty, open_with, orders, pioneers, point, set_supply, slide, stroke,
  submit_supply, supplies, touch,
}
import ../rules/samples { plan_with, quick_pioneers, two_seasons }

with test_tabs

test "the example is all in season 0, and has a supply for each later one" {
  tab = open_tab("/")
  expect supplies(tab) == ["60000", "15000", "15000", "15000", "15000"]
  expect orders(tab) == ["27,473", "0", "0", "0", "0"]
}

test "all five seasons are shown together, and follow the brush" {
  tab = open_with(two_seasons())
  set_supply(tab, 3, 1000)
  tab.click("Season 4")
  stroke(tab, "K6 K7")
  tab.reload()
  expect tab.texts(css(".supplies tbody td:nth-child(2)")) == ["1", "0", "0", "1", "2"]
  expect orders(tab) == ["1,259", "0", "0", "1,259", "2,301"]
  expect left(tab) == ["58,741", "15,000", "15,000", "259 over", "12,699"]
  expect tab.is_visible("4 ha planted") and tab.is_visible("4,819 to order")
}

test "a bad supply says what's allowed, and changes nothing" {
  tab = open_empty()
  for typed in ["-5", "lots", "", "1.5", "1,5", "100000001", "9".repeat(30)] {
    submit_supply(tab, 2, typed)
    expect has_message(
      tab,
      "Season 2's supply wasn't changed. It has to be a whole number from 0 to 100,000,000.",
    )
    expect supplies(tab)[2] == "15000" and tab.is_disabled("Undo")
    tab.click("Dismiss")
  }
}

test "a supply may have commas, or the digits of another script" {
  tab = open_empty()
  for (typed, read) in [
    (" 0 ", "0"),
    ("100,000,000", "100000000"),
    ("١٢٣", "123"),
  ] {
    submit_supply(tab, 4, typed)
    expect supplies(tab)[4] == read
  }
}

test "the page says that a supply wasn't changed until it's entered properly" {
  tab = open_tab("/")
  submit_supply(tab, 1, "10.000")
  stroke(tab, "F11")
  expect tab.is_visible("21 ha planted") and has_message(tab, "Season 1's supply wasn't changed.")
  set_supply(tab, 1, 10_000)
  expect supplies(tab)[1] == "10000" and tab.count(css(".message")) == 0
}

test "correcting a supply to what it already was takes the refusal away too" {
  tab = open_tab("/")
  submit_supply(tab, 1, "15.000")
  expect has_message(tab, "wasn't changed")
  tab.type("Supply for season 1", each("15000", "15,000"))
  tab.press(each("enter", "tab"))
  expect tab.count(css(".message")) == 0
}

test "painting stops where the seedlings run out" {
  tab = open_empty()
  tab.type("Supply for season 0", "3000")
  stroke(tab, "I5 I7")
  expect pioneers(tab) == "I5 I6" and left(tab)[0] == "699"
  expect has_message(tab, "I7 wasn't planted. There aren't enough seedlings left in season 0.")
}

test "a finger's stroke keeps to a supply that has only just been typed" {
  tab = open_empty()
  tab.type("Supply for season 0", "1000")
  touch(tab, "I5")
  slide(tab, "I7")
  tab.finger_up()
  expect pioneers(tab) == "" and left(tab)[0] == "1,000"
}

type Way = mouse | finger | key | clicked_suggestion | tapped_suggestion

// Each way asks for one cell of pioneers, which takes 1,151 seedlings.
fn plant_one_cell(tab: BrowserTab, way: Way) {
  match way {
    :mouse => stroke(tab, "K6")
    :finger => {
      touch(tab, "K6")
      tab.finger_up()
    }
    :key => {
      point(tab, "K6")
      tab.press_in(css("#surface"), "enter")
    }
    :clicked_suggestion => tab.click("Suggest a link")
    :tapped_suggestion => tab.tap("Suggest a link")
  }
}

test "however a cell is planted, the supply that counts is the one in the field" {
  set_time_limit(120s)
  way = each(Way.all)
  tab = open_empty()
  for (supply, planted) in [(1150, 0), (1151, 1)] {
    tab.type("Supply for season 0", "{supply}")
    plant_one_cell(tab, way)
    expect tab.is_visible("{planted} ha planted")
  }
}

test "a supply that's too small is flagged, and one that isn't a number is ignored" {
  tab = open_with(plan_with(quick_pioneers, "K6"))
  for typed in ["1000", "-5", "lots", ""] {
    submit_supply(tab, 0, typed)
    expect left(tab)[0] == "151 over"
  }

  tab.click("Undo")
  expect tab.value("Supply for season 0") == "60000"
}
