// The animals and objects that parade past, and what can be said about one.

pub type Color = red | blue | yellow | green

pub table Kind | plural: Str | is_animal: Bool {
  duck         | "ducks"     | true
  cat          | "cats"      | true
  pig          | "pigs"      | true
  snail        | "snails"    | true
  teapot       | "teapots"   | false
  boot         | "boots"     | false
  clock        | "clocks"    | false
  cake         | "cakes"     | false
}

pub data Marcher { kind: Kind, color: Color, has_hat: Bool = false }

// A marcher in its place in the parade. `leader` is the one just ahead, which the first doesn't
// have.
pub data Sighting { marcher: Marcher, leader: Marcher? = none }

pub type Sort = animal | object | only(Kind)

// Something that's true or false of a marcher, whatever its place.
pub type Trait = color(Color) | sort(Sort) | hat

pub fn Marcher.has(self, wanted: Trait) -> Bool {
  match wanted {
    :color(color) => @color == color
    :sort(:animal) => @kind.is_animal
    :sort(:object) => not @kind.is_animal
    :sort(:only(kind)) => @kind == kind
    :hat => @has_hat
  }
}
