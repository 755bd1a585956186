// Where a message is drawn. state/messages.tests has how long it stays.
import test_tabs { css, open_tab }
import ../driving { has_message }

with test_tabs

test "five suggestions leave one message, which is in sight and covers no weak cell" {
  set_time_limit(120s)
  (width, height) = each((1440, 900), (1024, 768), (768, 1024), (390, 800))
  tab = open_tab("/")
  tab.resize(width, height)
  for _ in 0..5 {
    tab.click("Suggest a link")
    expect tab.count(css(".message, .toast")) == 1
    message = tab.bounding_box(css(".message"))
    expect 0.0 <= message.y and message.y + message.height <= F64(height)
    for covered in ["#surface", ".findings ol", ".old-cells"] {
      expect not message.overlaps(tab.bounding_box(css(covered)))
    }
  }

  expect has_message(tab, "By the last year, this animal can reach every patch.")
}

test "a message is in sight from the foot of the supplies, in any window" {
  set_time_limit(120s)
  (width, height) = each((1366, 650), (700, 650), (375, 553), (667, 375))
  tab = open_tab("/")
  tab.resize(width, height)
  tab.click("Spread over the seasons")
  message = tab.bounding_box(css(".message p"))
  expect 0.0 <= message.y and message.y + message.height <= F64(height)
}
