// Reads the game's words as a player would, against name tags such as "red duck in a hat". It
// shares no code with the rules or the wording.

const animals: List<Text> = ["duck", "cat", "pig", "snail"]

fn word_fits(word: Str, name: Str) -> Bool {
  words = name.words().list()
  is_animal = animals.has(words[1])
  match word.strip_suffix("s") else word {
    "anything" | "in" | "a" | "an" | "the" | "one" => true
    "animal" => is_animal
    "object" => not is_animal
    singular => words.has(singular)
  }
}

fn phrase_fits(phrase: Str, name: Str) -> Bool {
  phrase.words().list().all(word => word_fits(word, name))
}

pub fn subject_fits(subject: Str, name: Str, ahead: Text?) -> Bool {
  (own, leader) = subject.cut_text(" after ")
  if leader is some(phrase) and not (ahead is some(other) and phrase_fits(phrase, other)) {
    return false
  }

  phrase_fits(own, name)
}
