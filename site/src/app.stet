// Unless Somebody Shouts: a party game of pressing or keeping still, under a growing pile of rules.
import widgets/shortcuts
import widgets/tooltips { Tooltips }

import ./dialogs { Dialogs, commands }
import ./focus
import ./game
import ./play { Play }
import ./seeds { RandomSeeds, Seeds }
import ./sound
import ./speakers { BrowserSpeakers, Speakers }
import ./verdict { Verdict }
import ./welcome { Welcome }

with Speakers = BrowserSpeakers {}, Seeds = RandomSeeds {}

var listener = shortcuts.Listener()

fn is_on_parade() -> Bool {
  game.stage is :ready | :playing and game.interruption is none
}

fn key_down(event: KeyEvent) {
  // Holding a key down is one press, even if another button has taken the focus since.
  if event.repeat and not event.in_text_field {
    if event.key is " " | "Enter" { event.prevent_default() }
    return
  }

  match @listener.press(event, commands) {
    some(:pause) => if is_on_parade() { game.interrupt(:pause) }
    some(:sound) => sound.toggle()
    some(:help) => game.interrupt(:help)
    none => if game.is_choosing {
      work_cards(event)
    } else if is_for_big_button(event) {
      event.prevent_default()
      work_big_button()
    }
  }
}

// The player may still be pressing Space, which mustn't click whatever has the focus.
fn work_cards(event: KeyEvent) {
  if event.key == " " { event.prevent_default() }
  if event.ctrl or event.alt or event.meta { return }
  if event.key.to_int() is some(number) { game.pick(number - 1) }
}

// On parade, Space is the big button's wherever the focus is. Otherwise both keys are, unless
// someone has tabbed to another control.
fn is_for_big_button(event: KeyEvent) -> Bool {
  if game.stage == :welcome or dialogs.is_open { return false }
  if event.key == " " and is_on_parade() { return true }
  event.key is " " | "Enter" and not event.in_text_field and not focus.is_on_small_button()
}

fn work_big_button() {
  if game.stage == :ready {
    game.start_parade()
  } else if game.stage == :verdict {
    game.next_turn()
  } else if game.is_marching {
    game.press()
  } else {
    game.leave_ruling()
  }
}

// Some browsers click the focused button as Space comes up, which would count it twice.
fn key_up(event: KeyEvent) {
  if is_on_parade() and event.key == " " { event.prevent_default() }
}

view Page() {
  <main
    class="light"
    on.keydown={key_down(event)}
    on.keyup={key_up(event)}
    on.mousedown={focus.mouse_down(event)}
  >
    match game.stage {
      :welcome => <Welcome/>
      :ready | :playing => <Play/>
      :verdict => <Verdict/>
    }
    <Dialogs/>
    <Tooltips/>
  </main>
}
