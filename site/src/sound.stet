// What's heard when, unless the sound is off.
import ./band { Note }
import ./parade { Parade }
import ./saved
import ./speakers { Speakers }
import ./wording { cry }

const judge_pitch = 0.4

pub fn play(notes: [Note]) {
  if saved.settings.has_sound { Speakers.play(notes) }
}

// A new speaker cuts off the last, so that speech never lags behind the parade.
fn interject(notes: [Note], words: Str, pitch: F64) {
  if not saved.settings.has_sound { return }
  Speakers.hush()
  Speakers.play(notes)
  Speakers.say(words, pitch)
}

pub fn announce_news(parade: Parade) {
  match parade.news {
    :quiet => {}
    :shout(rule) => interject(band.whistle, cry(rule, parade.rules), rule.owner.pitch)
    :farewell(placard) => {
      owner = parade.rules[placard].owner
      interject([], owner.excuse, owner.pitch)
    }
  }
}

pub fn call_to_order(outburst: Str) { interject(band.gavel, outburst, judge_pitch) }

pub fn hush() {
  if saved.settings.has_sound { Speakers.hush() }
}

pub fn toggle() {
  saved.set_sound(not saved.settings.has_sound)
  Speakers.hush()
}
