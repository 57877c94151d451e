// Unless Somebody Shouts: a party game of pressing or keeping still, under a growing pile of rules.
import ./game
import ./play { Play }

// Space does whatever the big button does, wherever the focus is. Holding a key down is one press.
fn key_down(event: KeyEvent) {
  if event.repeat and event.key is " " | "Enter" { return event.prevent_default() }
  if event.key != " " { return }
  event.prevent_default()
  if game.stage == :ready {
    game.start_parade()
  } else if game.is_marching {
    game.press()
  } else {
    game.leave_ruling()
  }
}

view Page() {
  // Some browsers click the focused button as Space comes up, which would count it twice.
  <main class="light" on.keydown={key_down(event)} on.keyup.space.prevent={}><Play/></main>
}
