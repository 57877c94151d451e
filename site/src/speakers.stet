// Sound and speech. They're behind a port so that a test can listen.
import browser

import ./band { Instrument, Note }

pub port Speakers {
  play(notes: [Note])
  say(words: Str, pitch: F64)
  hush()
}

// A browser allows sound only after a click or a key press, so these are made for the first note.
var audio: AudioContext? = none
var output: GainNode? = none

fn play_notes(notes: [Note]) {
  if @audio is none and window.supports("AudioContext") { @audio = AudioContext() }
  context = @audio else return
  mix = @output else GainNode(context)
  mix.connect(context.destination)
  for note in notes { sound(note, context, mix) }
  @output = mix
}

// Notes that are already scheduled play on into an output that leads nowhere.
fn cut_notes() {
  if @output is some(mix) { mix.disconnect() }
  @output = none
}

pub data BrowserSpeakers {}

pub BrowserSpeakers is Speakers {
  fn play(self, notes: [Note]) { play_notes(notes) }

  fn say(self, words: Str, pitch: F64) {
    if not window.supports("speechSynthesis") { return }
    utterance = SpeechSynthesisUtterance(words)
    utterance.lang = "en-GB"
    utterance.pitch = pitch
    utterance.rate = 1.15
    window.speech_synthesis.speak(utterance)
  }

  fn hush(self) {
    cut_notes()
    if window.supports("speechSynthesis") { window.speech_synthesis.cancel() }
  }
}

table timbre(instrument: Instrument) -> (OscillatorType, F64) {
  :tuba      => (:sawtooth, 0.16)
  :horn      => (:square, 0.05)
  :whistle   => (:sine, 0.1)
  :woodblock => (:triangle, 0.5)
}

fn sound(note: Note, context: AudioContext, mix: GainNode) {
  (wave, loudness) = timbre(note.instrument)
  start = context.current_time + note.start
  frequency = 440.0 * 2.0.pow(F64(note.pitch - 69) / 12.0)
  tone = OscillatorNode(context, frequency: frequency, type: wave)
  mellowed = BiquadFilterNode(context, frequency: frequency * 4.0, type: :lowpass)
  envelope = GainNode(context, gain: 0)
  envelope.gain.set_value_at_time(0, start)
  envelope.gain.linear_ramp_to_value_at_time(loudness, start + 0.01)
  envelope.gain.exponential_ramp_to_value_at_time(loudness / 30.0, start + note.length)
  tone.connect(mellowed)
  mellowed.connect(envelope)
  envelope.connect(mix)
  tone.start(start)
  tone.stop(start + note.length)
}
