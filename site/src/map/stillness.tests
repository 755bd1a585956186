import test_tabs { css }
import ../driving {
  changed_cells, hold_mouse, map_box, open_phone, orders, place_on_page, scroll_to, touch,
}
import ../rules/samples { empty_plan, saved_text }

with test_tabs

test "a tap that slips a pixel changes one cell, with the nursery order just under the map" {
  set_time_limit(120s)
  (tool, cell, order) =
    each(("Farm", "J12", "26,215"), ("Quick pioneers", "J12", "27,366"), ("Erase", "L7", "25,915"))
  tab = open_phone(390, 800)
  tab.click(tool)
  scroll_to(tab, 2075.0)
  before = map_box(tab)
  expect tab.bounding_box(css("html")).y == -2075.0
  touch(tab, cell)

  // The slip is measured in the window, wherever the map has got to.
  (x, y) = place_on_page(tab, cell)
  tab.finger_move(css("html"), x + 1.0, y + before.y - map_box(tab).y)
  during = map_box(tab)
  tab.finger_up()
  expect changed_cells(tab) == cell and orders(tab)[0] == order
  expect during == before and (map_box(tab).y - before.y).abs() < 1.0
}

// Erasing R12 shortens the list of weak cells and the chart, and planting it lengthens them again.
test "the map stays still under a finger or a mouse, in any window and however it's scrolled" {
  set_time_limit(120s)
  (width, height, is_finger) = each(
    (390, 800, true),
    (560, 700, false),
    (768, 1024, true),
    (844, 390, true),
    (1366, 1300, true),
  )
  tab = open_phone(width, height)
  var top = 0.0
  loop {
    for key in ["e", "1"] {
      tab.press(key)
      scroll_to(tab, top)
      before = map_box(tab)
      if before.y + before.height * 0.75 < 0.0 { return }
      if is_finger { touch(tab, "R12") } else { hold_mouse(tab, "R12") }
      expect map_box(tab) == before
      if is_finger { tab.finger_up() } else { tab.pointer_up() }
      expect changed_cells(tab) == if key == "e" { "R12" } else { "" }
    }

    if top > tab.bounding_box(css("html")).height - F64(height) { return }
    top += 130.0
  }
}

type Upheaval = years_play | long_message_goes | other_tab_clears | notice_comes

test "the map stays still under a finger, whatever else changes on the page" {
  set_time_limit(120s)
  upheaval = each(Upheaval.all)
  top = each(0.0, 2140.0)
  tab = open_phone(390, 800)
  tab.set_frame_rate(4)
  if upheaval == :long_message_goes { tab.click("Suggest a link") }
  tab.click("Erase")
  scroll_to(tab, top)
  before = map_box(tab)
  touch(tab, "T20")
  match upheaval {
    :years_play => tab.press("p")
    :long_message_goes => test_tabs.wait(20s)
    :other_tab_clears => tab.store(:local, "plan", saved_text(empty_plan()))
    :notice_comes => tab.store(:local, "plan.former", "nonsense")
  }

  test_tabs.wait(1s)
  expect map_box(tab) == before
}
