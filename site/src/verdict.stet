// The screen after a turn, with the judge's verdict and how everyone stands.
import ./figures { Figure }
import ./game
import ./keeping
import ./party { Party }
import ./portraits { Judge }
import ./ruling { honor, ruling_on }
import ./saved
import ./standings { Standings, headline }
import ./turn { Mistake }

pub view Verdict() {
  <div class="verdict">
    <section class="scroll honors">
      <div class="judge"><Judge/></div>
      <h1>"{game.player_name} scored " <strong>{game.turn.score}</strong></h1>
      <p class="honor">"and shall henceforth be styled " <em>{honor(game.turn.score)}</em></p>
      if game.is_new_record {
        <p class="rosette">"A new record for the {game.pace.name}!"</p>
        if saved.is_record_unsaved { <p class="honor">"This browser couldn’t save it."</p> }
      }
      if game.party.has_company() and keeping.is_party_unsaved {
        <p class="honor">"This browser couldn’t save the party, so don’t reload the page."</p>
      }
      <button
        class="chunky"
        data-big-button
        disabled={not game.may_move_on}
        autofocus={game.may_take_focus}
        on.click={game.next_turn()}
      >
        <span>{next_step(game.party)}</span>
      </button>
      <div class="changes">
        if game.takes_latecomers {
          <button class="link" on.click={game.interrupt(:latecomer)}>"Add a player"</button>
        }
        <button class="link" on.click={keeping.ask_to_end_party()}>"Change players or pace"</button>
      </div>
    </section>
    <section class="scroll">
      <h2>{headline(game.party)}</h2>
      <Standings party={game.party}/>
      if not game.turn.mistakes.is_empty() { <h3>"The offenses"</h3> }
      <ol>
        for at, mistake in game.turn.mistakes key at { <Offense mistake={mistake}/> }
      </ol>
    </section>
  </div>
}

view Offense(mistake: Mistake) {
  live ruling = ruling_on(mistake)

  <li>
    <div class="accused"><Figure marcher={mistake.parade.at_line().marcher}/></div>
    <p>
      <strong>{@ruling.finding}</strong>
      " {@ruling.grounds}"
      if @ruling.catcher is some(friend) {
        " "
        <strong class="catch">"Caught by {game.party.names[friend]}!"</strong>
      }
    </p>
  </li>
}

fn next_step(party: Party) -> Text {
  if not party.has_company() { return "Play again" }
  if party.player_up() == 0 {
    "Play round {party.round()}"
  } else {
    "Pass to {party.names[party.player_up()]}"
  }
}
