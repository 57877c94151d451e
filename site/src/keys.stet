// What each key does. A dialog keeps its keys to itself, and Escape closes it.
//
// - P, M and ? are the shortcuts.
// - 1, 2 and 3 pick a friend's card.
// - Space and Enter work the big button, which is whichever one is marked `data-big-button`.
import widgets/shortcuts { Command }

import ./game
import ./keeping
import ./sound

pub type Shortcut = pause | help | sound

pub const commands: List<Command<Shortcut>> = [
  Command { id: :pause, label: "Pause", keys: "p" },
  Command { id: :sound, label: "Sound on or off", keys: "m" },
  Command { id: :help, label: "How to play", keys: "?" },
]

var listener = shortcuts.Listener()

// Whether there's one over a turn or its verdict.
live is_dialog_open = game.interruption is not none or keeping.ask_to_end_party.running

fn is_on_parade() -> Bool {
  game.stage is :ready | :playing and game.interruption is none
}

pub fn key_down(event: KeyEvent) {
  // Holding a key down is one press, even if another button has taken the focus since.
  if event.repeat and not event.in_text_field {
    if event.key is " " | "Enter" { event.prevent_default() }
    return
  }

  match @listener.press(event, commands) {
    some(:pause) => if is_on_parade() { game.interrupt(:pause) }
    some(:sound) => sound.toggle()
    some(:help) => game.interrupt(:help)
    none => if is_for_big_button(event) {
      event.prevent_default()
      work_big_button()
    } else if game.is_choosing {
      pick_card(event)
    }
  }
}

// Some browsers click the focused button as Space comes up, which would count it twice.
pub fn key_up(event: KeyEvent) {
  if is_on_parade() and event.key == " " { event.prevent_default() }
}

// On parade, Space is the big button's wherever the focus is. Otherwise both keys are, unless
// someone has tabbed to another control.
fn is_for_big_button(event: KeyEvent) -> Bool {
  if game.stage == :welcome or @is_dialog_open { return false }
  if event.key == " " and is_on_parade() { return true }
  event.key is " " | "Enter" and not event.in_text_field and not is_on_small_button()
}

fn work_big_button() {
  // The player may still be pressing as the cards appear, and that mustn't pick one.
  if game.is_choosing { return }
  if game.stage == :ready {
    game.start_parade()
  } else if game.stage == :verdict {
    game.next_turn()
  } else if game.is_marching {
    game.press()
  } else {
    game.leave_ruling()
  }
}

fn pick_card(event: KeyEvent) {
  if event.ctrl or event.alt or event.meta { return }
  if event.key.to_int() is some(number) { game.pick(number - 1) }
}

// The rest keeps the focus off the small buttons unless someone has tabbed to one, since a button
// that has it takes Space and Enter for itself.

// Each of a friend's cards has this mark too, so that there's somewhere to put the focus.
const big_button = "[data-big-button]"
const small_buttons = ":is(.play, .verdict) button:not({big_button})"

fn is_on_small_button() -> Bool { not Window.find("{small_buttons}:focus", "").is_empty() }

fn leave_small_button() {
  if is_on_small_button() { Window.focus_match(big_button, 0) }
}

pub fn mouse_down(event: PointerEvent) {
  if Window.find("{small_buttons}:hover", "").is_empty() { return }
  event.prevent_default()
  leave_small_button()
}

// A dialog hands the focus back to the button that had it.
task after_dialogs {
  run while not @is_dialog_open

  await next_draw()
  leave_small_button()
}
