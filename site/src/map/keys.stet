// The keys that work on the map. Each leaves the cursor in sight.
import ../state/brush
import ../state/strokes
import ./viewport

pub fn press(event: KeyEvent) {
  if event.ctrl or event.meta or event.alt { return }
  match event.key {
    "ArrowLeft" => brush.nudge(0, -1)
    "ArrowRight" => brush.nudge(0, 1)
    "ArrowUp" => brush.nudge(-1, 0)
    "ArrowDown" => brush.nudge(1, 0)
    "Enter" | " " => strokes.dab()
    "+" | "=" | "-" | "0" => return show_cursor_after_zoom()
    else => return
  }

  viewport.show_cursor()
  event.prevent_default()
  event.stop_propagation()
}

// The frame around the map has yet to hear the key.
action show_cursor_after_zoom() {
  restart if running

  await next_draw()
  viewport.show_cursor()
}
