// The people who own the rules. The Mayor has the opening instruction, and never goes home.

pub table Spectator | title: Str        | excuse: Str {
  mayor             | "the Mayor"       | ""
  pomfret           | "Mrs. Pomfret"    | "I’ve left a pie in the oven!"
  bluster           | "Colonel Bluster" | "Time for my nap."
  tibbs             | "Little Tibbs"    | "Mum says it’s bath time."
  okoro             | "Doctor Okoro"    | "I have a patient waiting."
  crumb             | "Baker Crumb"     | "My dough is rising!"
  agatha            | "Aunt Agatha"     | "I have seen better parades."
  singh             | "Captain Singh"   | "The tide won’t wait."
  mudge             | "Farmer Mudge"    | "I think those are my pigs."
  zelda             | "Madame Zelda"    | "I foresee rain."
  quill             | "Professor Quill" | "This isn’t the library!"
}
