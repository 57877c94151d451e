// What a page test can put in place of the speakers and of luck.
import ./band { Note }
import ./seeds { Seeds }
import ./speakers { Speakers }

// Real sound would move every test to Chromium.
pub data Silence {}

pub Silence is Speakers {
  fn play(self, _notes: [Note]) {}
  fn say(self, _words: Str, _pitch: F64) {}
  fn hush(self) {}
}

// Every turn gets the same parade.
pub data FixedSeed { seed: Int }

pub FixedSeed is Seeds {
  fn fresh(self) -> Int { @seed }
}
