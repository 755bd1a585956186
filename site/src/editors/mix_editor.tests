import test_tabs { css }
import ../driving { open_with, pioneers }
import ../rules/samples { plan_with, quick_pioneers }

with test_tabs

test "a changed mix changes the order, and clears the cells that it no longer suits" {
  tab = open_with(plan_with(quick_pioneers, "K6 L7"))  // At 2,140 and 2,260 m.
  tab.click("Edit Quick pioneers")
  tab.type("Name", " Coffee shade ")
  tab.type("Girar (%)", "0")
  tab.type("Wanza (%)", "60")
  expect tab.is_visible("This mix can be planted at 1,500–2,200 m.")
  expect tab.is_visible("Saving clears 1 planted cell that would be out of range.")
  tab.click("Save")
  expect pioneers(tab) == "K6" and tab.is_visible("1,245 to order")
  expect tab.texts(css(".mix-1 strong")) == ["Coffee shade"]
}

test "a mix needs a name, shares that make a whole, and somewhere to grow" {
  tab = open_with(plan_with(quick_pioneers, "K6"))
  tab.click("Edit Valley shade")
  for (field, typed, problem) in [
    ("Girar (%)", "-20", "Each share needs a whole number from 0 to 100."),
    ("Girar (%)", "none", "Each share needs a whole number from 0 to 100."),
    ("Girar (%)", "", "The shares add up to 80%, and have to make 100%."),
    ("Girar (%)", "0", "The shares add up to 80%, and have to make 100%."),
    ("Koso (%)", "20", "No altitude suits all of these species."),
    ("Name", " ", "Give the mix a name."),
  ] {
    tab.type(field, typed)
    expect tab.is_visible(problem) and tab.is_disabled("Save")
  }

  tab.press("escape")
  expect tab.is_disabled("Undo") and tab.count(css("dialog")) == 0
}

test "a blank share means 0" {
  tab = open_with(plan_with(quick_pioneers, "K6"))
  tab.click("Edit Quick pioneers")
  for (field, typed) in [("Girar (%)", ""), ("Koso (%)", " "), ("Bisana (%)", "100")] {
    tab.type(field, typed)
  }

  tab.click("Save")
  expect tab.is_visible("1,112 to order")
  tab.click("Edit Quick pioneers")
  expect tab.value("Girar (%)") == "0"
}
