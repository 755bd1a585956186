import test_tabs { css }
import ./driving { cells_drawn, has_message, open_empty, pioneers }

with test_tabs

test "a plan can be made with the keyboard alone" {
  tab = open_empty()
  tab.focus(css("#surface"))

  // The first arrow finds the middle of the map, which is L17.
  for key in ["left", "left", "left", "left", "left", "enter", "up", "1", "space"] {
    tab.press(key)
  }

  expect pioneers(tab) == "L13" and cells_drawn(tab, ".mix-0 .planted") == "K13"
  for key in ["right", "enter"] { tab.press(key) }
  expect has_message(tab, "K14 wasn't planted.")
  for key in ["left", "down", "e", "enter"] { tab.press(key) }
  expect pioneers(tab) == ""
  tab.press("ctrl+z")
  expect pioneers(tab) == "L13"
}

test "the brackets move through the years, and stop at the ends" {
  tab = open_empty()
  tab.press("]")
  expect tab.is_visible("Year 13")
  tab.type("Year", "0")
  tab.press("[")
  expect tab.is_visible("Year 0")
}

test "a key goes round the seasons" {
  tab = open_empty()
  for season in [1, 2, 3, 4, 0] {
    tab.press("s")
    expect tab.texts(css(`.season-picker [aria-pressed="true"]`)) == ["{season}"]
  }
}

test "typing a supply doesn't choose a mix" {
  tab = open_empty()
  tab.press_in("Supply for season 0", "1")
  expect tab.attribute("Quick pioneers", "aria-pressed") == "true"
}

test "help lists the keys, and says what an animal can cross" {
  tab = open_empty()
  tab.click("Help")
  expect tab.has_text(css("dialog"), "Wide or narrow brush")
  expect tab.has_text(css("dialog"), "Farms and villages aren't barriers")
  for words in ["Farm and Grazing set open land aside", "Unmark returns it", "Mark grazing land"] {
    expect tab.has_text(css("dialog"), words)
  }

  tab.click("Close")
  expect tab.count(css("dialog")) == 0
}
