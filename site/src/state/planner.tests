import test_tabs { BrowserTab, css, open_tab }
import ../driving { has_message, left, open_empty, open_with, pioneers, stroke, supplies }
import ../rules/samples { plan_with, quick_pioneers, saved_text }

with test_tabs

test "a plan outlasts a reload, and so does an undo" {
  tab = open_empty()
  stroke(tab, "K6")
  stroke(tab, "K7")
  tab.click("Undo")
  tab.reload()
  expect pioneers(tab) == "K6"
}

test "a redo and a new supply outlast a reload" {
  tab = open_empty()
  stroke(tab, "K6")
  tab.click("Undo")
  tab.click("Redo")
  tab.reload()
  expect pioneers(tab) == "K6"
  driving.set_supply(tab, 0, 2000)
  tab.reload()
  expect left(tab)[0] == "849"
}

test "Undo goes back 200 steps, and no further" {
  set_time_limit(300s)
  tab = open_tab("/")
  for supply in 1..=201 { driving.set_supply(tab, 1, supply) }
  for _ in 0..200 { tab.click("Undo") }
  expect tab.is_disabled("Undo") and supplies(tab)[1] == "1"
}

test "two tabs share a plan, and one can't undo the other's work" {
  first = open_empty()
  second = open_tab("/")
  second.click("Quick pioneers")
  stroke(first, "K6")
  stroke(second, "K7")
  expect pioneers(first) == "K6 K7" and pioneers(second) == "K6 K7"
  expect first.is_disabled("Undo")
}

test "a tab that slept through another's work doesn't save over it" {
  tab = open_empty()
  newer = saved_text(plan_with(quick_pioneers, "K6 K7"))
  tab.store(:local, "plan", newer, is_heard: false)
  stroke(tab, "I5")
  expect pioneers(tab) == "K6 K7" and has_message(tab, "your last change wasn't made")
  stroke(tab, "I5")
  expect not has_message(tab, "wasn't made")
  tab.reload()
  expect pioneers(tab) == "I5 K6 K7"
}

test "the open plan stays if its saved copy is removed, and is saved with the next change" {
  tab = open_empty()
  stroke(tab, "K6")
  tab.store(:local, "plan", none)
  expect pioneers(tab) == "K6" and tab.is_enabled("Undo")
  stroke(tab, "K7")
  tab.reload()
  expect pioneers(tab) == "K6 K7"
}

type Step =
  | paint
  | move
  | mark
  | supply
  | suggest
  | spread
  | edit_species
  | clear_map
  | bring_back
  | undo
  | redo

fn take_step(tab: BrowserTab, step: Step) {
  match step {
    :paint => stroke(tab, "I7")
    :move => {
      for button in ["Move", "Season 2"] { tab.click(button) }
      stroke(tab, "I5")
    }
    :mark => {
      tab.click("Farm")
      stroke(tab, "I5")
    }
    :spread => tab.click("Spread over the seasons")
    :supply => driving.set_supply(tab, 0, 9000)
    :suggest => tab.click("Suggest a link")
    :edit_species => {
      tab.click("Edit Girar")
      tab.type("Seedlings lost (%)", "50")
      tab.click("Save")
    }
    :clear_map => driving.start_over(tab, "Clear the map")
    :bring_back => driving.start_over(tab, "Bring back the former plan")
    :undo => tab.click("Undo")
    :redo => tab.click("Redo")
  }
}

test "no step saves over a plan that its tab hasn't shown, or says that it was made" {
  set_time_limit(120s)
  step = each(Step.all)
  tab = open_empty()
  earlier = saved_text(plan_with(quick_pioneers, "J12"))
  tab.store(:local, "plan.former", earlier)
  tab.click("Season 1")
  stroke(tab, "I5")
  stroke(tab, "I6")
  tab.click("Undo")
  newer = saved_text(plan_with(quick_pioneers, "K6 K7"))
  tab.store(:local, "plan", newer, is_heard: false)
  take_step(tab, step)
  expect tab.stored(:local, "plan") == newer and pioneers(tab) == "K6 K7"
  expect tab.stored(:local, "plan.former") == earlier
  expect tab.is_disabled("Undo") and tab.is_disabled("Redo")
  expect has_message(tab, "your last change wasn't made")
    and tab.count(css(".message, .toast")) == 1
}

test "whatever step comes next, an offer of Undo stays just if the plan does" {
  set_time_limit(120s)
  step = each(Step.all)
  tab = open_with(plan_with(quick_pioneers, "I5 I6", season: 1))
  tab.store(:local, "plan.former", saved_text(plan_with(quick_pioneers, "J12")))
  tab.click("Farm")
  stroke(tab, "I6")
  offer = "Marking cleared the planting at I6. Undo brings it back."
  expect has_message(tab, offer)
  before = tab.stored(:local, "plan")

  // There's nothing to redo, so that button is disabled.
  if step == :redo { tab.press("ctrl+shift+z") } else { take_step(tab, step) }
  expect has_message(tab, offer) == (tab.stored(:local, "plan") == before)
}

type Mishap = removed | damaged | full

test "only another plan takes the place of the open one, whatever becomes of the storage" {
  set_time_limit(120s)
  mishap = each(Mishap.all)
  is_heard = each(true, false)
  tab = open_empty()
  stroke(tab, "I5")
  match mishap {
    :removed => tab.store(:local, "plan", none, is_heard: is_heard)
    :damaged => tab.store(:local, "plan", "nonsense", is_heard: is_heard)
    :full => tab.set_storage_full(true)
  }

  stroke(tab, "I6")
  stroke(tab, "I7")
  expect pioneers(tab) == "I5 I6 I7"
  tab.set_storage_full(false)
  tab.click("Undo")
  tab.reload()
  expect pioneers(tab) == "I5 I6"
}

test "a damaged plan is reported" {
  tab = open_with(plan_with(quick_pioneers, "K6"))
  expect pioneers(tab) == "K6" and not has_message(tab, "couldn't be read")
  tab.store(:local, "plan", "nonsense", is_heard: false)
  tab.reload()
  expect has_message(tab, "Your saved plan couldn't be read")
}
