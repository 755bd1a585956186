// A map that moved under a pointer would draw a stroke that nobody made. The panels around it grow
// and shrink with the plan, so app.css holds the page's parts at their heights during a stroke.
import browser
import page

// Call this before a stroke changes anything.
pub fn note_heights() {
  for part in document.query_selector_all("main > *, .board") {
    height = part.get_bounding_client_rect().height
    part.as<HTMLElement>()?.style.set_property("--held-height", "{height}px")
  }
}

// Call this as a stroke ends, so that the map is still there for the next tap.
pub action keep_place() {
  skip if running

  before = map_top()
  await next_draw()
  window.scroll_by(0.0, map_top() - before)
}

fn map_top() -> F64 {
  page.rect("#surface")?.y else panic("the map is always drawn")
}
