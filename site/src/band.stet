// The music, as lists of notes.

pub type Instrument = tuba | horn | whistle | woodblock

// Times are in seconds from now, and pitches are MIDI's, where 60 is middle C.
pub data Note { instrument: Instrument, pitch: Int, start: F64 = 0.0, length: F64 }

data Bar { root: Int, tune: [Int; 4] }

const march: List<Bar> = [
  Bar { root: 48, tune: [67, 64, 67, 72] },
  Bar { root: 48, tune: [76, 74, 72, 67] },
  Bar { root: 53, tune: [69, 72, 77, 69] },
  Bar { root: 48, tune: [67, 72, 64, 67] },
  Bar { root: 55, tune: [74, 71, 67, 71] },
  Bar { root: 48, tune: [72, 76, 79, 76] },
  Bar { root: 55, tune: [77, 74, 71, 74] },
  Bar { root: 48, tune: [72, 67, 72, 72] },
]

// Each marcher gets one bar of four counts, so the player can hear how much time is left.
pub fn bar(position: Int, seconds: F64) -> List<Note> {
  music = march[position % march.size]
  count = seconds / 4.0
  var notes = List<Note>()
  for at, pitch in music.tune {
    start = F64(at) * count
    notes.push(Note { instrument: :horn, pitch, start, length: count * 0.6 })
    if at % 2 == 0 {
      notes.push(Note {
        instrument: :tuba,
        pitch: music.root - at / 2 * 5,
        start,
        length: count * 0.8,
      })
    }
  }

  notes
}

// The notes that are still to come after this many seconds, timed from then.
pub fn rest_of(notes: [Note], seconds: F64) -> List<Note> {
  notes
    .filter(note => note.start >= seconds)
    .map(note => Note { ..note, start: note.start - seconds })
}

// Each press for the same marcher sounds higher, so that they can be counted by ear.
pub fn knock(presses: Int) -> List<Note> {
  [Note { instrument: :woodblock, pitch: 76 + 3 * min(presses, 6), length: 0.09 }]
}

pub const whistle: List<Note> = [
  Note { instrument: :whistle, pitch: 93, length: 0.1 },
  Note { instrument: :whistle, pitch: 96, start: 0.12, length: 0.22 },
]

pub const gavel: List<Note> = List.filled_by(3, blow => Note {
  instrument: :woodblock,
  pitch: 52,
  start: 0.2 * F64(blow),
  length: 0.14,
})

pub const fanfare: List<Note> = [
  Note { instrument: :horn, pitch: 67, length: 0.14 },
  Note { instrument: :horn, pitch: 72, start: 0.15, length: 0.14 },
  Note { instrument: :horn, pitch: 76, start: 0.3, length: 0.14 },
  Note { instrument: :horn, pitch: 79, start: 0.45, length: 0.8 },
  Note { instrument: :tuba, pitch: 48, start: 0.45, length: 0.8 },
]
