// The small buttons in the corner of the screen.
import icons { Icon }

import ./game
import ./saved
import ./sound

pub view SoundButton() {
  <button
    class="ghost icon"
    aria-label="Sound"
    aria-pressed={saved.settings.has_sound}
    data-tip="Sound"
    data-tip-keys="M"
    on.click={sound.toggle()}
  >
    <Icon name={if saved.settings.has_sound { icons.volume_2 } else { icons.volume_x }}/>
  </button>
}

pub view HelpButton() {
  <button
    class="ghost icon"
    aria-label="How to play"
    data-tip="How to play"
    data-tip-keys="?"
    on.click={game.interrupt(:help)}
  >
    <Icon name={icons.circle_question_mark}/>
  </button>
}

pub view PauseButton() {
  <button
    class="ghost icon"
    aria-label="Pause"
    data-tip="Pause"
    data-tip-keys="P"
    on.click={game.interrupt(:pause)}
  >
    <Icon name={icons.pause}/>
  </button>
}
