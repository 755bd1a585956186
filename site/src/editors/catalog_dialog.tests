import test_tabs { BrowserTab, css }
import ../driving { open_empty }
import ../rules/catalog { Mix }
import ../rules/samples { empty_plan, quick_pioneers, saved_text }
import ../rules/species { Profile, Species }

with test_tabs

// Changes every figure of Girar and of Quick pioneers, as another tab would.
fn change_elsewhere(tab: BrowserTab) {
  var plan = empty_plan()
  var changed = plan.catalog
  changed.profiles[Int(Species.girar)] = Profile {
    lowest: 1600,
    highest: 2500,
    loss: 20,
    growth: 100,
    full_height: 8,
  }

  changed.mixes[quick_pioneers] = Mix { name: "Nurse trees", shares: [10, 50, 20, 5, 5, 10, 0] }
  plan.revise(changed)
  tab.store(:local, "plan", saved_text(plan))
}

test "a species' form keeps the field that was typed in, and follows another tab in the rest" {
  set_time_limit(120s)
  fields = [
    ("Lowest altitude (m)", "1600"),
    ("Highest altitude (m)", "2500"),
    ("Growth (cm a year)", "100"),
    ("Full height (m)", "8"),
    ("Seedlings lost (%)", "20"),
  ]
  (typed_in, typed) = each(("Lowest altitude (m)", "900"), ("Seedlings lost (%)", "50"))
  tab = open_empty()
  tab.click("Edit Girar")
  tab.type(typed_in, typed)
  change_elsewhere(tab)
  tab.click("Save")
  tab.click("Edit Girar")
  for (field, elsewhere) in fields {
    expect tab.value(field) == if field == typed_in { typed } else { elsewhere }
  }
}

test "a mix's form keeps the name or the shares that were typed, and follows another tab in the other" {
  set_time_limit(120s)
  is_renamed = each(true, false)
  tab = open_empty()
  tab.click("Edit Quick pioneers")
  if is_renamed {
    tab.type("Name", "Scrub")
  } else {
    tab.type("Girar (%)", "70")
    tab.type("Bisana (%)", "30")
  }

  change_elsewhere(tab)
  tab.click("Save")
  tab.click(if is_renamed { "Edit Scrub" } else { "Edit Nurse trees" })
  expect Species.all.map(kind => tab.value("{kind.label} (%)")).join(" ")
    == if is_renamed { "10 50 20 5 5 10 0" } else { "0 70 30 0 0 0 0" }
}

test "a stray click beside a form doesn't throw away what was typed" {
  (form, field) = each(("Edit Girar", "Seedlings lost (%)"), ("Edit Highland", "Name"))
  tab = open_empty()
  tab.click(form)
  tab.type(field, "50")
  tab.point_at(css("dialog"), -100.0, 20.0)
  tab.pointer_down()
  tab.pointer_up()
  expect tab.count(test_tabs.role(:dialog)) == 1 and tab.value(field) == "50"
}
