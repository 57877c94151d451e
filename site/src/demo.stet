// A parade that plays itself on the first screen, to show what the game is.
import ./party { Party }
import ./placards { Stands }
import ./road { Road }
import ./tempo { news_delay }
import ./turn { Turn }

// With this seed, the crowd shouts the amendments that the page's heading promises.
const seed = 1975
const last_position = 26

fn press_correctly(edit turn: Turn) {
  for _ in 0..turn.parade.presses_due() { turn.press() }
}

// The demonstration opens on the first shout.
fn opening_scene() -> Turn {
  var turn = Turn(Party([]).opening(), seed)
  while not turn.has_news() {
    press_correctly(edit turn)
    turn.end_beat()
  }

  turn.hear_crowd()
  turn
}

pub view Demo() {
  var turn = opening_scene()
  var is_moving = not Window.matches_media("(prefers-reduced-motion: reduce)")
  live time = tempo.time_at_line(@turn, :march)

  task perform {
    run while @is_moving

    loop {
      half_beat = Duration.from_ms((@time - news_delay) / 2)
      await sleep(Duration.from_ms(news_delay))
      @turn.hear_crowd()
      await sleep(half_beat)
      press_correctly(edit @turn)
      await sleep(half_beat)
      @turn.end_beat()
      if @turn.parade.position > last_position { @turn = opening_scene() }
    }
  }

  <div style.display="contents" aria-hidden="true">
    <Stands parade={@turn.parade} ruling={none}/>
    <Road turn={@turn} time_at_line={if @is_moving { @time } else { none }}/>
  </div>
}
