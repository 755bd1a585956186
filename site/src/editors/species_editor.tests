import test_tabs { css, open_tab }
import ../driving { has_message, open_with, pioneers, stroke }
import ../rules/samples { plan_with, quick_pioneers }

with test_tabs

test "a narrower range warns, clears the cells outside it, and then refuses them" {
  tab = open_with(plan_with(quick_pioneers, "K6 K7"))  // At 2,140 and 2,200 m.
  tab.click("Edit Girar")
  tab.type("Highest altitude (m)", "2140")
  expect tab.is_visible("Saving clears 1 planted cell that would be out of range.")
  tab.click("Save")
  expect pioneers(tab) == "K6" and tab.texts(css(".mix-1 .range")) == ["1,500–2,140 m"]
  stroke(tab, "K7")
  expect has_message(tab, "Girar grows at 1,500–2,140 m, and this is at 2,200 m.")
  tab.click("Undo")
  expect pioneers(tab) == "K6 K7" and tab.texts(css(".mix-1 .range")) == ["1,500–2,600 m"]
}

test "each figure is saved in its own place, and a new loss changes the order" {
  tab = open_with(plan_with(quick_pioneers, "K6"))
  tab.click("Edit Girar")
  tab.type("Lowest altitude (m)", "1000")
  tab.type("Growth (cm a year)", "20")
  tab.type("Full height (m)", "9")
  tab.type("Seedlings lost (%)", "50")
  tab.click("Save")
  expect tab.texts(css(".species tbody td"))[6..11]
    == ["Girar", "1,000–2,700 m", "20 cm", "9 m", "50%"]
  expect tab.is_visible("1,645 to order")
}

test "a form with a mistake can't be saved, and canceling forgets it" {
  tab = open_with(plan_with(quick_pioneers, "K6"))
  for (field, typed, problem) in [
    ("Seedlings lost (%)", "100", "The loss has to be from 0 to 99%."),
    ("Seedlings lost (%)", "", "Each field needs a whole number."),
    ("Growth (cm a year)", "1.5", "Each field needs a whole number."),
    ("Lowest altitude (m)", "2701", "The lowest altitude is above the highest."),
    ("Lowest altitude (m)", "-1", "An altitude has to be from 0 to 5,000 m."),
  ] {
    tab.click("Edit Girar")
    expect tab.is_enabled("Save")
    tab.type(field, typed)
    expect tab.is_visible(problem) and tab.is_disabled("Save")
    tab.click("Cancel")
  }

  expect tab.is_disabled("Undo")
}

test "growth may be up to 300 cm a year, and a height up to 60 m" {
  tab = open_tab("/")
  tab.click("Edit Girar")
  tab.type("Growth (cm a year)", "301")
  expect tab.is_visible("Growth has to be from 1 to 300 cm a year.") and tab.is_disabled("Save")
  tab.type("Growth (cm a year)", "300")
  tab.type("Full height (m)", "61")
  expect tab.is_visible("The height has to be from 1 to 60 m.") and tab.is_disabled("Save")
  tab.type("Full height (m)", "60")
  expect tab.is_enabled("Save")
}

test "a form that was left open doesn't take back a range that another tab has entered" {
  first = open_with(plan_with(quick_pioneers, "K6"))
  second = open_tab("/")
  first.click("Edit Girar")
  second.click("Edit Girar")
  second.type("Highest altitude (m)", "2140")
  second.click("Save")
  first.type("Seedlings lost (%)", "50")
  first.click("Save")
  expect second.texts(css(".species tbody td"))[6..11]
    == ["Girar", "1,500–2,140 m", "110 cm", "7 m", "50%"]
}
