// The road, with the marchers on it and the line where they're judged.
import ./figures { Figure }
import ./marcher { Marcher }
import ./turn { Turn }
import ./wording { marcher_name }

// This many marchers are still drawn after they've passed the line.
const trailing = 3

// `time_at_line` is in milliseconds, and is none while the parade stands still. `marched` is how
// much of it had gone when the parade last set off.
pub view Road(turn: Turn, time_at_line: Int?, marched: Int = 0) {
  live position = turn.parade.position

  <div
    class="road"
    class.marching={time_at_line is not none}
    class.looking-ahead={turn.has_cards()}
  >
    <div class="line" class.halted={turn.is_halted}>
      <svg viewBox="-50 -50 100 100" aria-hidden="true">
        <circle class="spotlight" r="46"/>
        if time_at_line is some(time) {
          <circle
            class="timer"
            key={@position}
            r="46"
            pathLength="1"
            style.animation-duration="{time}ms"
            style.animation-delay="{-marched}ms"
          />
        }
      </svg>
    </div>
    <ol aria-label="The parade">
      for at in max(@position - trailing, 0)..turn.parade.marchers.size {
        <Walker
          marcher={turn.parade.marchers[at]}
          place={at - @position}
          was_missed={turn.mistakes.any(mistake => mistake.parade.position == at)}
        />
      }
    </ol>
    <Tally presses={turn.presses}/>
  </div>
}

// `place` counts from the line, and is negative for a marcher that has passed it.
view Walker(marcher: Marcher, place: Int, was_missed: Bool) {
  <li class="walker" class.passed={place < 0} aria-current={place == 0} style.--place={place}>
    <Figure marcher={marcher}/>
    <span class="name">{marcher_name(marcher)}</span>
    if was_missed {
      <span class="mark wrong" role="img" aria-label="wrong">"✕"</span>
    } else if place < 0 {
      <span class="mark" role="img" aria-label="right">"✓"</span>
    }
  </li>
}

view Tally(presses: Int) {
  if presses > 0 { <span class="tally" key={presses}>"{presses}"</span> }
}
