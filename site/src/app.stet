// Unless Somebody Shouts: a party game of pressing or keeping still, under a growing pile of rules.
import widgets/tooltips { Tooltips }

import ./dialogs { Dialogs }
import ./game
import ./keys
import ./play { Play }
import ./seeds { RandomSeeds, Seeds }
import ./speakers { BrowserSpeakers, Speakers }
import ./verdict { Verdict }
import ./welcome { Welcome }

with Speakers = BrowserSpeakers {}, Seeds = RandomSeeds {}

view Page() {
  <main
    class="light"
    on.keydown={keys.key_down(event)}
    on.keyup={keys.key_up(event)}
    on.mousedown={keys.mouse_down(event)}
  >
    match game.stage {
      :welcome => <Welcome/>
      :ready | :playing => <Play/>
      :verdict => <Verdict/>
    }
    <Dialogs/>
    <Tooltips/>
  </main>
}
