// Marchers and rules, put into words.
import ./amendments { Detail }
import ./marcher { Marcher, Sort, Trait }
import ./rules { Effect, Rule, Subject }
import ./shorthand { shorthand }

pub fn capitalized(phrase: Str) -> Text { phrase[..1].upper_ascii() + phrase[1..] }

// Such as "red duck in a hat".
pub fn marcher_name(marcher: Marcher) -> Text {
  "{marcher.color.name} {marcher.kind.name}{if marcher.has_hat { " in a hat" } else { "" }}"
}

fn plural(sort: Sort) -> Str {
  match sort {
    :animal => "animals"
    :object => "objects"
    :only(kind) => kind.plural
  }
}

fn singular(sort: Sort) -> Text {
  match sort {
    :animal => "an animal"
    :object => "an object"
    :only(kind) => "a {kind.name}"
  }
}

fn after(wanted: Trait) -> Text {
  match wanted {
    :color(color) => "after anything {color.name}"
    :sort(sort) => "after {singular(sort)}"
    :hat => "after a hat"
  }
}

// Such as "anything red after a duck", or "blue cats in hats".
pub fn subject_phrase(subject: Subject) -> Text {
  var words = List<Text>()
  if subject.sort is none { words.push("anything") }
  if subject.color is some(color) { words.push(color.name) }
  if subject.sort is some(sort) { words.push(plural(sort)) }
  if subject.in_hat {
    words.push(if subject.sort is none { "in a hat" } else { "in hats" })
  }

  if subject.after is some(wanted) { words.push(after(wanted)) }
  words.join(" ")
}

pub table effect_phrase(effect: Effect) -> Str {
  :keep_still => "keep still"
  :once       => "press once"
  :twice      => "press twice"
  :double     => "count double"
}

// The rule as a command that stands by itself, such as "press once for anything red".
pub fn command(rule: Rule) -> Text {
  subject = subject_phrase(rule.subject)
  if rule.effect != :double { return "{effect_phrase(rule.effect)} for {subject}" }
  if rule.subject == (Subject { in_hat: true }) { return "hats count double" }
  "{subject} {if rule.subject.sort is none { "counts" } else { "count" }} double"
}

// What a spectator shouts, to add this rule to those that are posted.
pub fn cry(rule: Rule, posted: [Rule]) -> Text {
  match shorthand(rule, posted) {
    some(:except(detail)) => "Except {exception(detail)}!"
    some(:unless(detail)) => "Unless it’s {description(detail)}!"
    some(:unless_once(detail)) => "Unless it’s {description(detail)}, then press once!"
    none => "{capitalized(command(rule))}!"
  }
}

fn exception(detail: Detail) -> Text {
  match detail {
    :own(:color(color)) => "the {color.name} ones"
    :own(:sort(sort)) => plural(sort)
    else => description(detail)
  }
}

fn description(detail: Detail) -> Text {
  match detail {
    :own(:color(color)) => color.name
    :own(:sort(sort)) => singular(sort)
    :own(:hat) => "in a hat"
    :after(wanted) => after(wanted)
  }
}
