import test_tabs { css, open_tab }
import ../driving { cells_drawn, has_message, left, open_empty, open_with, pioneers, stored_plan }
import ../rules/samples {
  after_advice, at, church_forest, empty_plan, plan_with, quick_pioneers, valley_shade, with_loss,
}

with test_tabs

// README.md walks a newcomer through this.
test "the example's first suggestion links one more patch for the colobus" {
  tab = open_tab("/")
  expect tab.texts(css(".score"))[0] == "5/10" and tab.is_visible("27,473 to order")
  tab.click("Suggest a link")
  expect tab.texts(css(".message p"))
    == ["Planted G11, F11 in season 0. The link opens for the colobus in year 14."]
  expect tab.texts(css(".score"))[0] == "6/10" and tab.is_visible("29,988 to order")
  tab.click("Undo")
  expect tab.texts(css(".score"))[0] == "5/10" and tab.is_visible("27,473 to order")
}

test "a suggestion is planted as one step, and shown in a year when it works" {
  tab = open_empty()
  tab.click("Colobus")
  tab.click("Suggest a link")
  expect tab.is_visible("2 ha planted") and tab.count(css(".patch.linked")) == 2

  // Valley shade is soonest. Its Girar and Bisana stop at 7 and 11 m, and Wanza makes up the rest.
  expect tab.is_visible("Year 14")
    and has_message(tab, "The link opens for the colobus in year 14.")
  tab.click("Undo")
  expect tab.is_visible("0 ha planted")
}

test "a suggestion that can't be afforded plants nothing" {
  tab = open_empty()
  tab.click("Colobus")
  tab.type("Supply for season 0", "2000")
  tab.click("Suggest a link")
  expect has_message(tab, "There aren't enough seedlings left for the link that was found.")
  expect has_message(tab, "A supply of 2,516 in season 0 would do.")
  expect tab.is_visible("0 ha planted")
}

test "a link that only a slower mix makes affordable is planted, and said to be the cheaper one" {
  // Two cells of Valley shade now take 12,916 seedlings, and two of Church forest take 3,116.
  tab = open_with(with_loss(empty_plan(), :wanza, 90))
  tab.click("Colobus")
  tab.type("Supply for season 0", "3115")
  tab.click("Suggest a link")
  expect has_message(tab, "A supply of 3,116 in season 0 would do.")
    and tab.is_visible("0 ha planted")
  tab.type("Supply for season 0", "3116")
  tab.click("Suggest a link")
  expect has_message(tab, "A cheaper link was chosen to fit the supply.")
  expect cells_drawn(tab, ".mix-2 .planted").split(' ').list().size == 2
  expect tab.count(css(".patch.linked")) == 2 and left(tab)[0] == "0"
}

test "a suggestion names all of its cells, and doesn't turn the years back" {
  tab = open_empty()
  tab.click("Colobus")
  tab.type("Year", "25")
  tab.click("Suggest a link")
  expect has_message(
    tab,
    "Planted J12, K13 in season 0. The link opens for the colobus in year 14.",
  )
  expect tab.is_visible("Year 25")
}

test "having nothing left to link isn't confused with having no way to" {
  var plan = after_advice(empty_plan(), :bushbuck, 9)  // Nine links join all ten patches.
  var stunted = plan.catalog
  for edit profile in stunted.profiles { profile.full_height = 9 }
  plan.revise(stunted)
  tab = open_with(plan)
  tab.click("Suggest a link")
  expect has_message(tab, "By the last year, this animal can reach every patch.")
  expect not has_message(tab, "None of your mixes")
  tab.click("Colobus")
  tab.click("Suggest a link")
  expect has_message(
    tab,
    "None of your mixes, planted in season 0, can link any more patches for this animal.",
  )
}

test "a suggestion says what it replaced, and one Undo brings that back" {
  tab = open_with(plan_with(quick_pioneers, "J12 K13"))
  tab.click("Colobus")
  expect tab.is_visible("2,301 to order")
  tab.click("Suggest a link")
  expect has_message(tab, "Replaced Quick pioneers of season 0 with Valley shade at J12 and K13.")
  expect has_message(tab, "The link opens for the colobus in year 14.")
  expect tab.is_visible("2,516 to order") and pioneers(tab) == ""
  tab.click("Undo")
  expect pioneers(tab) == "J12 K13"
}

test "each replaced cell is named with its own mixes and former season, and a bare one isn't" {
  var before = plan_with(quick_pioneers, "J5 J7 K7")
  before.plant(at("J6"), church_forest, 0)
  before.plant(at("I5"), quick_pioneers, 4)
  var after = plan_with(valley_shade, "I5 J5 J6 J7 K6")
  after.plant(at("K7"), church_forest, 0)
  advice = Advice { plan: after, cells: after.planted_cells(), year: 21, aim: :shortest }
  expect replacements(before, advice) == [
    "Replaced Quick pioneers of season 4 with Valley shade at I5.",
    "Replaced Quick pioneers of season 0 with Valley shade at J5 and J7.",
    "Replaced Church forest of season 0 with Valley shade at J6.",
    "Replaced Quick pioneers of season 0 with Church forest at K7.",
  ]
}

test "a suggestion is planted in the chosen season, and opens that much later" {
  tab = open_empty()
  for button in ["Colobus", "Season 2", "Suggest a link"] { tab.click(button) }
  expect has_message(
    tab,
    "Planted J12, K13 in season 2. The link opens for the colobus in year 16.",
  )
  expect stored_plan(tab) == plan_with(valley_shade, "J12 K13", season: 2)
}

test "a suggestion can't borrow from another season" {
  var plan = empty_plan()
  plan.supplies[2] = 2515
  tab = open_with(plan)
  for button in ["Colobus", "Season 2", "Suggest a link"] { tab.click(button) }
  expect has_message(tab, "A supply of 2,516 in season 2 would do.") and stored_plan(tab) == plan
}

test "a suggestion takes what it replaces out of its former season" {
  before = plan_with(quick_pioneers, "J12 K13")
  tab = open_with(before)
  for button in ["Colobus", "Season 1", "Suggest a link"] { tab.click(button) }
  expect has_message(
    tab,
    "Planted J12, K13 in season 1. Replaced Quick pioneers of season 0 with Valley shade at J12 and K13. The link opens for the colobus in year 15.",
  )
  expect stored_plan(tab) == plan_with(valley_shade, "J12 K13", season: 1)
  tab.click("Undo")
  expect stored_plan(tab) == before
}
