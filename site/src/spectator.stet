// The people who own the rules. The Mayor has the opening instruction, and never goes home.
// `pitch` is that of the voice, from 0 to 2.

pub table Spectator | title: Str        | pitch: F64 | excuse: Str {
  mayor             | "the Mayor"       | 0.8        | ""
  pomfret           | "Mrs. Pomfret"    | 1.5        | "I’ve left a pie in the oven!"
  bluster           | "Colonel Bluster" | 0.5        | "Time for my nap."
  tibbs             | "Little Tibbs"    | 2.0        | "Mum says it’s bath time."
  okoro             | "Doctor Okoro"    | 1.2        | "I have a patient waiting."
  crumb             | "Baker Crumb"     | 0.9        | "My dough is rising!"
  agatha            | "Aunt Agatha"     | 1.7        | "I have seen better parades."
  singh             | "Captain Singh"   | 0.7        | "The tide won’t wait."
  mudge             | "Farmer Mudge"    | 0.6        | "I think those are my pigs."
  zelda             | "Madame Zelda"    | 1.3        | "I foresee rain."
  quill             | "Professor Quill" | 1.0        | "This isn’t the library!"
}
