// The animals and objects that parade past, and what can be said about one.

pub type Color = red | blue | yellow | green

pub table Kind | plural: Str | is_animal: Bool {
  duck         | "ducks"     | true
  cat          | "cats"      | true
  pig          | "pigs"      | true
  snail        | "snails"    | true
  teapot       | "teapots"   | false
  boot         | "boots"     | false
  clock        | "clocks"    | false
  cake         | "cakes"     | false
}

pub data Marcher { kind: Kind, color: Color, has_hat: Bool = false }

// A marcher in its place in the parade. `leader` is the one just ahead, which the first doesn't
// have.
pub data Sighting { marcher: Marcher, leader: Marcher? = none }

pub type Sort = animal | object | only(Kind)

// Something that's true or false of a marcher, whatever its place.
pub type Trait = color(Color) | sort(Sort) | hat

// What the words on a placard mean, as the instructions give them. The claims go by this, and not
// by the table or the code that they check.
pub spec fn Marcher.answers_to(self, wanted: Trait) -> Bool {
  wanted == :color(@color)
    or wanted == :sort(:only(@kind))
    or (wanted == :sort(:animal) and @kind is :duck | :cat | :pig | :snail)
    or (wanted == :sort(:object) and @kind is :teapot | :boot | :clock | :cake)
    or (wanted == :hat and @has_hat)
}

pub fn Marcher.has(self, wanted: Trait) -> Bool {
  claim result == @answers_to(wanted)

  match wanted {
    :color(color) => @color == color
    :sort(:animal) => @kind.is_animal
    :sort(:object) => not @kind.is_animal
    :sort(:only(kind)) => @kind == kind
    :hat => @has_hat
  }
}

// A kind that's added later can't fall between "animals" and "objects", or count as both.
claim every marcher: Marcher {
  marcher.answers_to(:sort(:animal)) != marcher.answers_to(:sort(:object))
}
