import test_tabs { BrowserTab, css, open_tab, wait }
import ../driving {
  has_message, open_empty, open_on, open_with, orders, point, set_supply, start_over, stroke,
  submit_supply,
}
import ../rules/samples { plan_with, quick_pioneers, saved_text }

with test_tabs

test "five suggestions leave one message, which is in sight and covers no weak cell" {
  set_time_limit(120s)
  (width, height) = each((1440, 900), (1024, 768), (768, 1024), (390, 800))
  tab = open_tab("/")
  tab.resize(width, height)
  for _ in 0..5 {
    tab.click("Suggest a link")
    expect tab.count(css(".message, .toast")) == 1
    message = tab.bounding_box(css(".message"))
    expect 0.0 <= message.y and message.y + message.height <= F64(height)
    for covered in ["#surface", ".findings ol", ".old-cells"] {
      expect not message.overlaps(tab.bounding_box(css(covered)))
    }
  }

  expect has_message(tab, "By the last year, this animal can reach every patch.")
}

test "a message is in sight from the foot of the supplies, in any window" {
  set_time_limit(120s)
  (width, height) = each((1366, 650), (700, 650), (375, 553), (667, 375))
  tab = open_tab("/")
  tab.resize(width, height)
  tab.click("Spread over the seasons")
  message = tab.bounding_box(css(".message p"))
  expect 0.0 <= message.y and message.y + message.height <= F64(height)
}

test "a message has its full time whatever came before, and can be dismissed" {
  tab = open_empty()
  stroke(tab, "M4")
  wait(8s)
  stroke(tab, "O5")
  wait(8s)
  expect tab.texts(css(".message p")) == ["O5 wasn't planted. People live here."]
  wait(3s)
  expect tab.count(css(".message")) == 0
  stroke(tab, "O5")
  tab.click("Dismiss")
  expect tab.count(css(".message")) == 0 and tab.has_text(css(".hint"), "Drag across open land")
}

test "undoing a spread takes its message away" {
  set_time_limit(120s)
  tab = open_tab("/")
  for season in 0..5 { set_supply(tab, season, 10_000) }
  tab.click("Spread over the seasons")
  expect has_message(tab, "The cells are spread")
  tab.click("Undo")
  expect orders(tab) == ["27,473", "0", "0", "0", "0"] and tab.count(css(".message")) == 0
}

test "the keys for Undo and Redo take a message away, unless they have nothing to do" {
  set_time_limit(120s)
  tab = open_empty()
  tab.click("Suggest a link")
  tab.press("ctrl+shift+z")
  expect has_message(tab, "Planted")
  tab.press("ctrl+z")
  expect tab.count(css(".message")) == 0
  stroke(tab, "O5")
  tab.press("ctrl+z")
  expect has_message(tab, "O5 wasn't planted.")
  tab.press("ctrl+shift+z")
  expect tab.count(css(".message")) == 0
}

test "Undo and Redo leave the news that the saved plan couldn't be read" {
  set_time_limit(120s)
  tab = open_on("nonsense")
  set_supply(tab, 0, 50_000)
  for button in ["Undo", "Redo"] {
    tab.click(button)
    expect has_message(tab, "Your saved plan couldn't be read")
  }
}

test "an offer of Undo goes when the plan next changes, in this tab or another" {
  set_time_limit(120s)
  (first, second) = (open_tab("/"), open_tab("/"))
  first.click("Farm")
  stroke(first, "J12")
  expect has_message(first, "Marking cleared the planting at J12. Undo brings it back.")
  if each(true, false) {
    stroke(first, "F11")
  } else {
    second.click("Erase")
    stroke(second, "K13")
  }

  expect first.count(css(".message")) == 0
  start_over(first, "Clear the map")
  first.click("Church forest")
  expect has_message(first, "Undo brings back your plan.")
  stroke(first, "K6")
  expect first.count(css(".message")) == 0
}

test "an offer of Undo goes as soon as Undo would do anything else, and doesn't come back" {
  set_time_limit(120s)
  tab = open_tab("/")
  start_over(tab, "Clear the map")
  tab.click("Erase")
  stroke(tab, "K6")
  expect has_message(tab, "The map is cleared. Undo brings back your plan.")
  if each(true, false) {
    tab.click("Church forest")
    point(tab, "K6")
    tab.pointer_down()
    expect tab.count(css(".message")) == 0
    tab.pointer_up()
    tab.click("Erase")
    stroke(tab, "K6")
  } else {
    tab.store(:local, "plan.former", tab.stored(:local, "plan"))
  }

  expect tab.count(css(".message")) == 0
}

type Attempt = plant | move | supply

// Season 1 has no seedlings at first.
fn attempt(tab: BrowserTab, what: Attempt, supply: Str) {
  match what {
    :plant | :move => {
      for button in [if what == :move { "Move" } else { "Quick pioneers" }, "Season 1"] {
        tab.click(button)
      }

      stroke(tab, if what == :move { "K6" } else { "K7" })
    }
    :supply => submit_supply(tab, 1, supply)
  }
}

test "a refusal is told through other changes, until any tab makes the one that was refused" {
  set_time_limit(120s)
  what = each(Attempt.all)
  var before = plan_with(quick_pioneers, "K6")
  before.supplies[1] = 0
  tab = open_with(before)
  maker = if each(true, false) { tab } else { open_tab("/") }
  attempt(tab, what, "lots")
  set_supply(maker, if what == :supply { 2 } else { 1 }, 9000)
  expect has_message(tab, "wasn't")
  attempt(maker, what, "9000")
  expect tab.count(css(".message")) == 0
}

test "marking names eight cleared cells, for 20 seconds" {
  set_time_limit(120s)
  tab = open_tab("/")
  tab.click("Farm")
  stroke(tab, "J5 J7 K7 K6 L7 M8 J12")
  expect tab.is_visible("16,813 to order")
  wait(19s)
  expect tab.texts(css(".message p"))
    == ["Marking cleared the planting at J5, J6, J7, J12, K6, K7, L7 and M8. Undo brings it back."]
  wait(2s)
  expect tab.count(css(".message")) == 0
}

// Paints F11 just after another tab has saved a plan that this one hasn't heard of.
fn lose_a_step(tab: BrowserTab, planted_elsewhere: Str) {
  tab.store(
    :local,
    "plan",
    saved_text(plan_with(quick_pioneers, planted_elsewhere)),
    is_heard: false,
  )
  stroke(tab, "F11")
}

test "the toast about a lost change goes when OK is pressed, or after 5 seconds" {
  set_time_limit(120s)
  tab = open_tab("/")
  lose_a_step(tab, "K6")
  expect has_message(tab, "Another tab had changed the plan, so your last change wasn't made.")
  if each(true, false) {
    tab.click("OK")
  } else {
    wait(4s)
    expect tab.count(css(".toast")) == 1
    wait(2s)
  }

  expect tab.count(css(".toast")) == 0
}
