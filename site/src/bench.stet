// The strip below the road, which has the player's button, or the judge.
import ./choice { Cards }
import ./game
import ./portraits { Judge }
import ./ruling { Ruling }
import ./wording { capitalized, command }

// The second half of a double tap lands within this time of the first.
const double_tap_time = 300ms

pub view Bench(ruling: Ruling?) {
  <div class="bench">
    if game.stage == :ready {
      <Briefing/>
    } else if ruling is some(found) {
      <Court ruling={found}/>
    } else if game.turn.has_cards() {
      <Cards/>
    } else {
      <PressButton/>
    }
  </div>
}

view Briefing() {
  <section class="notice">
    <div class="words">
      <h2>
        if game.party.has_company() {
          "Your turn, {game.player_name}"
        } else {
          "Ready when you are"
        }
      </h2>
      <p>
        <strong>"{capitalized(command(game.turn.parade.rules[0]))}"</strong>
        " while it stands in the spotlight, and keep still for the rest. Unless somebody shouts."
      </p>
    </div>
    <button class="chunky" data-big-button autofocus on.click={game.start_parade()}>
      "Start the parade"
    </button>
  </section>
}

view Court(ruling: Ruling) {
  <section class="notice court" class.among-friends={game.party.friends_shout}>
    <div class="judge"><Judge/></div>
    <div class="words" role="alert">
      <h2>{ruling.outburst}</h2>
      <p class="finding">{ruling.finding}</p>
      <p class="grounds">{ruling.grounds}</p>
      if ruling.catcher is some(friend) {
        <p class="catch">"Caught by " <span>{game.party.names[friend]}</span> "!"</p>
      }
    </div>
    <button
      class="chunky"
      data-big-button
      disabled={not game.may_move_on}
      autofocus={game.may_take_focus}
      on.click={game.leave_ruling()}
    >
      if game.turn.is_over() { "Hear the verdict" } else { "Carry on" }
    </button>
  </section>
}

// A press counts as the finger lands, since a click would come too late for a quick beat. A click
// with no count comes from a screen reader.
view PressButton() {
  var takes_taps = false

  // The button that set the parade going may have been in this same place, and been tapped twice.
  task wait_out_double_tap {
    restart on game.is_marching

    @takes_taps = false
    await sleep(double_tap_time)
    @takes_taps = true
  }

  <button
    class="chunky press"
    data-big-button
    autofocus
    on.pointerdown={if event.button == 0 and @takes_taps { game.press() }}
    on.click={if event.click_count == 0 { game.press() }}
  >
    "Press"
  </button>
  <p class="hint">"or use " <kbd>"Space"</kbd></p>
}
