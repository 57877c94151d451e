// Keeps the focus off a turn's small buttons unless someone has tabbed to one, since a button that
// has it takes Space and Enter for itself.
import ./dialogs

const small_buttons = ":is(.play, .verdict) button:not(.chunky)"

// While there are cards, it's the first of those, which ignores both keys.
const big_button = ":is(.play, .verdict) .chunky"

pub fn is_on_small_button() -> Bool { not Window.find("{small_buttons}:focus", "").is_empty() }

fn leave_small_button() {
  if is_on_small_button() { Window.focus_match(big_button, 0) }
}

pub fn mouse_down(event: PointerEvent) {
  if Window.find("{small_buttons}:hover", "").is_empty() { return }
  event.prevent_default()
  leave_small_button()
}

// A dialog hands the focus back to the button that had it.
task after_dialogs {
  run while not dialogs.is_open

  await next_draw()
  leave_small_button()
}
