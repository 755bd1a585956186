import test_tabs { BrowserTab, css, open_tab, wait }
import ../driving {
  has_message, open_empty, open_on, open_with, orders, point, set_supply, start_over, stroke,
  submit_supply,
}
import ../rules/samples {
  empty_plan, plan_with, quick_pioneers, saved_text, valley_shade, with_growth,
}

with test_tabs

type News = suggestion | replaced_cells | lost_link | fresh_start | refused_supply

fn open_showing(news: News) -> BrowserTab {
  // The colobus can use this link by year 30 only if it's planted by season 2.
  var slow = with_growth(plan_with(valley_shade, "J12 K13"), :wanza, 40)
  slow.supplies = [0, 0, 0, 1259, 1259]
  tab = open_with(match news {
    :suggestion => empty_plan()
    :lost_link => slow
    else => plan_with(quick_pioneers, "J12 K13")
  })

  tab.click("Colobus")
  match news {
    :suggestion | :replaced_cells => tab.click("Suggest a link")
    :lost_link => tab.click("Spread over the seasons")
    :fresh_start => start_over(tab, "Clear the map")
    :refused_supply => submit_supply(tab, 0, "lots")
  }

  tab
}

test "each kind of message stays for its own time" {
  set_time_limit(120s)
  (news, words, time) = each(
    (News.suggestion, "Planted", 10s),
    (News.replaced_cells, "Replaced", 20s),
    (News.lost_link, "lost a link", 20s),
    (News.fresh_start, "Undo brings back your plan", 10s),
    (News.refused_supply, "supply wasn't changed", 10s),
  )
  tab = open_showing(news)
  wait(time - 1s)
  expect has_message(tab, words)
  wait(2s)
  expect tab.count(css(".message")) == 0
}

test "a message has its full time whatever came before, and can be dismissed" {
  tab = open_empty()
  stroke(tab, "M4")
  wait(8s)
  stroke(tab, "O5")
  wait(8s)
  expect tab.texts(css(".message p")) == ["O5 wasn't planted. People live here."]
  wait(3s)
  expect tab.count(css(".message")) == 0
  stroke(tab, "O5")
  tab.click("Dismiss")
  expect tab.count(css(".message")) == 0 and tab.has_text(css(".hint"), "Drag across open land")
}

test "undoing a spread takes its message away" {
  set_time_limit(120s)
  tab = open_tab("/")
  for season in 0..5 { set_supply(tab, season, 10_000) }
  tab.click("Spread over the seasons")
  expect has_message(tab, "The cells are spread")
  tab.click("Undo")
  expect orders(tab) == ["27,473", "0", "0", "0", "0"] and tab.count(css(".message")) == 0
}

test "the keys for Undo and Redo take a message away, unless they have nothing to do" {
  set_time_limit(120s)
  tab = open_empty()
  tab.click("Suggest a link")
  tab.press("ctrl+shift+z")
  expect has_message(tab, "Planted")
  tab.press("ctrl+z")
  expect tab.count(css(".message")) == 0
  stroke(tab, "O5")
  tab.press("ctrl+z")
  expect has_message(tab, "O5 wasn't planted.")
  tab.press("ctrl+shift+z")
  expect tab.count(css(".message")) == 0
}

test "neither time nor Undo and Redo take away the news that the saved plan couldn't be read" {
  set_time_limit(120s)
  tab = open_on("nonsense")
  wait(30s)
  set_supply(tab, 0, 50_000)
  for button in ["Undo", "Redo"] {
    tab.click(button)
    expect has_message(tab, "Your saved plan couldn't be read")
  }
}

test "an offer of Undo goes when the plan next changes, in this tab or another" {
  set_time_limit(120s)
  (first, second) = (open_tab("/"), open_tab("/"))
  first.click("Farm")
  stroke(first, "J12")
  expect has_message(first, "Marking cleared the planting at J12. Undo brings it back.")
  if each(true, false) {
    stroke(first, "F11")
  } else {
    second.click("Erase")
    stroke(second, "K13")
  }

  expect first.count(css(".message")) == 0
  start_over(first, "Clear the map")
  first.click("Church forest")
  expect has_message(first, "Undo brings back your plan.")
  stroke(first, "K6")
  expect first.count(css(".message")) == 0
}

test "an offer of Undo goes as soon as Undo would do anything else, and doesn't come back" {
  set_time_limit(120s)
  tab = open_tab("/")
  start_over(tab, "Clear the map")
  tab.click("Erase")
  stroke(tab, "K6")
  expect has_message(tab, "The map is cleared. Undo brings back your plan.")
  if each(true, false) {
    tab.click("Church forest")
    point(tab, "K6")
    tab.pointer_down()
    expect tab.count(css(".message")) == 0
    tab.pointer_up()
    tab.click("Erase")
    stroke(tab, "K6")
  } else {
    tab.store(:local, "plan.former", tab.stored(:local, "plan"))
  }

  expect tab.count(css(".message")) == 0
}

type Attempt = plant | move | supply

// Season 1 has no seedlings at first.
fn attempt(tab: BrowserTab, what: Attempt, supply: Str) {
  match what {
    :plant | :move => {
      for button in [if what == :move { "Move" } else { "Quick pioneers" }, "Season 1"] {
        tab.click(button)
      }

      stroke(tab, if what == :move { "K6" } else { "K7" })
    }
    :supply => submit_supply(tab, 1, supply)
  }
}

test "a refusal is told through other changes, until any tab makes the one that was refused" {
  set_time_limit(120s)
  what = each(Attempt.all)
  var before = plan_with(quick_pioneers, "K6")
  before.supplies[1] = 0
  tab = open_with(before)
  maker = if each(true, false) { tab } else { open_tab("/") }
  attempt(tab, what, "lots")
  set_supply(maker, if what == :supply { 2 } else { 1 }, 9000)
  expect has_message(tab, "wasn't")
  attempt(maker, what, "9000")
  expect tab.count(css(".message")) == 0
}

test "marking names eight cleared cells, for 20 seconds" {
  set_time_limit(120s)
  tab = open_tab("/")
  tab.click("Farm")
  stroke(tab, "J5 J7 K7 K6 L7 M8 J12")
  expect tab.is_visible("16,813 to order")
  wait(19s)
  expect tab.texts(css(".message p"))
    == ["Marking cleared the planting at J5, J6, J7, J12, K6, K7, L7 and M8. Undo brings it back."]
  wait(2s)
  expect tab.count(css(".message")) == 0
}

// Paints F11 just after another tab has saved a plan that this one hasn't heard of.
fn lose_a_step(tab: BrowserTab, planted_elsewhere: Str) {
  tab.store(
    :local,
    "plan",
    saved_text(plan_with(quick_pioneers, planted_elsewhere)),
    is_heard: false,
  )
  stroke(tab, "F11")
}

test "the toast about a lost change goes when OK is pressed, or after 5 seconds" {
  set_time_limit(120s)
  tab = open_tab("/")
  lose_a_step(tab, "K6")
  expect has_message(tab, "Another tab had changed the plan, so your last change wasn't made.")
  if each(true, false) {
    tab.click("OK")
  } else {
    wait(4s)
    expect tab.count(css(".toast")) == 1
    wait(2s)
  }

  expect tab.count(css(".toast")) == 0
}

test "a second lost change has the toast's full time" {
  set_time_limit(120s)
  tab = open_tab("/")
  for planted_elsewhere in ["K6", "K7"] {
    lose_a_step(tab, planted_elsewhere)
    wait(4s)
    expect tab.count(css(".toast")) == 1
  }
}
