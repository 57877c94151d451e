// What the dialogs show: the pause, the instructions and a latecomer's name. The questions that
// keeping.stet asks are drawn here too.
import widgets/dialog { Dialog }
import widgets/shortcuts

import ./game
import ./keeping
import ./keys
import ./party { Refusal }

pub view Dialogs() {
  match game.interruption {
    none => {}
    some(:pause) => <Pause/>
    some(:help) => <Help/>
    some(:latecomer) => <Latecomer/>
  }
  <dialog.ConfirmDialog/>
}

view Pause() {
  <Dialog class="interval" aria-label="Paused" on.close={game.resume()}>
    <h2>"The Court is in recess"</h2>
    <p>{what_follows_the_pause()}</p>
    <button class="chunky" autofocus on.click={game.resume()}>"Resume"</button>
    if game.stage == :playing {
      <button on.click={game.finish_turn()}>"End my turn here"</button>
    }
    <button on.click={keeping.ask_to_end_party()}>"Change players or pace"</button>
  </Dialog>
}

fn what_follows_the_pause() -> Str {
  if game.stage == :ready { return "The parade will wait for you to start it." }
  if game.turn.is_halted { return "The ruling will wait for you." }
  if game.turn.has_cards() {
    return "The same cards will be waiting, and the countdown will go on from where it stopped."
  }

  if game.stopwatch.has_last_stop_added_time() {
    "The marcher at the line will get what was left of its time, and one second more. Your presses so far still count."
  } else {
    "The marcher at the line will get only what was left of its time, with no second added. Your presses so far still count."
  }
}

view Help() {
  <Dialog class="interval help" aria-label="How to play" on.close={game.resume()}>
    <h2 tabindex="-1" autofocus>"How to play"</h2>
    <ol>
      <li>
        <strong>"Press exactly as often as the placards say"</strong>
        " for the marcher in the spotlight, before its ring runs out. Use Space or the big button. If they say nothing, keep still."
      </li>
      <li>
        <strong>"Newer placards win."</strong>
        " Read back from the newest until one gives a number. If you passed a “count double” that fits, double it."
      </li>
      <li>
        <strong>"A shout starts with the next marcher,"</strong>
        " never the one at the line. Its rule stands until its owner goes home."
      </li>
      <li>
        <strong>"Three mistakes end your turn."</strong>
        " Each marcher you get right is a point, and the best turn wins."
      </li>
    </ol>
    <p>
      "“Except…” always means keep still, even where an older placard asks for a press. “Unless it’s…” brings back one press."
    </p>
    <p>
      "Ducks, cats, pigs and snails are animals, and the rest are objects. “After a duck” means that a duck is the one just ahead."
    </p>
    <p>
      <strong>"With “Friends shout” on,"</strong>
      " the waiting friends take turns to choose each shout. They have eight seconds to pick a card, by 1, 2, 3 or a tap. A mistake that would have been right without a friend’s placard is a catch for that friend. These turns set no record."
    </p>
    <shortcuts.Sheet commands={keys.commands}/>
    <button class="chunky" on.click={game.resume()}>"Understood"</button>
  </Dialog>
}

table reason_for(refusal: Refusal) -> Str {
  :blank => "Type a name first."
  :taken => "That name is in the party already."
}

view Latecomer() {
  var name = ""
  var refusal: Refusal? = none

  fn add() {
    game.add_latecomer(@name) catch refused {
      @refusal = refused
      Window.focus("latecomer")
    }
  }

  <Dialog class="interval latecomer" aria-label="A latecomer" on.close={game.resume()}>
    <form on.submit={add()}>
      <label for="latecomer">"Who’s joining?"</label>
      <input
        id="latecomer"
        autofocus
        autocomplete="off"
        aria-invalid={@refusal is not none}
        aria-describedby="refusal"
        value={edit @name}
        on.input={@refusal = none}
      />
      <p id="refusal" role="alert">
        if @refusal is some(refused) { {reason_for(refused)} }
      </p>
      <footer>
        <button type="button" on.click={game.resume()}>"Cancel"</button>
        <button class="primary">"Add"</button>
      </footer>
    </form>
  </Dialog>
}
