// The screen on which a turn is played.
import icons { Icon }

import ./bench { Bench }
import ./choice { Chooser }
import ./game
import ./placards { Stands }
import ./road { Road }
import ./ruling { ruling_on }
import ./tools { HelpButton, PauseButton, SoundButton }
import ./turn { mistakes_allowed }

pub view Play() {
  live ruling = game.turn.under_review().map(mistake => ruling_on(mistake))

  <div class="play">
    <header>
      <h1>"Unless Somebody Shouts"</h1>
      if game.party.has_company() { <p class="player">{game.player_name}</p> }
      <p class="score">"Score " <strong>{game.turn.score}</strong></p>
      <Gavels used={game.turn.mistakes.size}/>
      <div class="tools">
        <SoundButton/>
        <HelpButton/>
        <PauseButton/>
      </div>
    </header>
    <Stands parade={game.turn.parade} ruling={@ruling} names={game.party.names}>
      if game.turn.chooser() is some(friend) { <Chooser name={game.party.names[friend]}/> }
    </Stands>
    <Road
      turn={game.turn}
      time_at_line={if game.is_marching { game.time_at_line } else { none }}
      marched={game.stopwatch.marched}
    />
    <Bench ruling={@ruling}/>
  </div>
}

view Gavels(used: Int) {
  <p class="gavels" role="img" aria-label="{used} of {mistakes_allowed} mistakes">
    for at in 0..mistakes_allowed {
      <span class.used={at < used}><Icon name={icons.gavel}/></span>
    }
  </p>
}
