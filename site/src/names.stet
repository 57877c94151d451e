// How a player's name is tidied, and when two names are one person.
import unicode

pub fn tidied(typed: Str) -> Text { unicode.words(typed).join(" ") }

// Tidied names that differ only by case are one person.
pub fn is_same_name(one: Str, other: Str) -> Bool {
  unicode.name_key(one) == unicode.name_key(other)
}

// Tidies what was typed, and leaves out blanks and repeats.
pub fn guest_list(typed: [Text]) -> List<Text> {
  var names = List<Text>()
  for name in typed.map(text => tidied(text)) {
    is_listed = names.any(other => is_same_name(other, name))
    if not name.is_empty() and not is_listed { names.push(name) }
  }

  names
}
