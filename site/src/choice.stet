// What's on the screen while a friend chooses a shout.
import ./game
import ./wording { cry }

pub view Chooser(name: Str) {
  <div class="chooser" style.--letters={name.char_count()}>
    <h2><span class="who">{name}</span>"’s shout!"</h2>
    <p class="countdown" role="timer" aria-live="off" aria-label="Seconds left">
      {game.countdown.seconds_left()}
    </p>
  </div>
}

pub view Cards() {
  // A tap counts by when the finger landed, and not by when it was lifted.
  var has_landed_in_time = false

  <div class="hand" role="group" aria-label="The cards">
    for at, card in game.turn.cards key at {
      <button
        class="chunky choice"
        data-big-button
        on.pointerdown={@has_landed_in_time = game.countdown.takes_taps()}
        on.click={
          // A click with no count comes from a screen reader.
          if game.countdown.takes_taps() and (@has_landed_in_time or event.click_count == 0) {
            game.pick(at)
          }
        }
      >
        <span class="numeral">{at + 1}</span>
        <span class="cry">{cry(card, game.turn.parade.rules)}</span>
      </button>
    }
  </div>
}
