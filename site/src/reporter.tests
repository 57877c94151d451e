// A court reporter follows drawn turns, and checks every word of the ruling that each wrong answer
// would bring. It keeps its own notes of who shouted and who left, and reads the placards as
// English.
import ./english { subject_fits }
import ./helpers { opening_of_round, press_for_red }
import ./rules { Rule }
import ./ruling { ruling_on }
import ./turn { Turn }
import ./wording { capitalized, command, marcher_name, subject_phrase }

data Notes {
  shouted: List<Rule>,  // Oldest first, with the latest to go home still in its place.
  gone: Int? = none,    // Which of them that is.
  arriving: Rule? = none,
  leaving: Rule? = none,
  name: Text = "",
  ahead: Text? = none,
}

fn Notes.posted(self) -> List<Rule> {
  var rules = copy @shouted
  if @gone is some(at) { _ = rules.remove(at) }
  rules
}

fn Notes.watch(edit self, turn: Turn) {
  parade = turn.parade
  @name = marcher_name(parade.marchers[parade.position])
  @arriving = if parade.news is :shout(rule) { rule } else { none }
  @leaving = if parade.news is :farewell(at) { @posted()[at] } else { none }
}

fn Notes.step(edit self) {
  @ahead = @name
  if @arriving is some(rule) { @shouted.push(rule) }
  if @leaving is some(rule) {
    @shouted = @posted()
    @gone = @shouted.find(rule)
  }
}

fn Notes.fits(self, rule: Rule) -> Bool {
  subject_fits(subject_phrase(rule.subject), @name, @ahead)
}

// Reads back from the newest placard, as the instructions say to, until one gives a number.
fn Notes.read_back(self, rules: [Rule]) -> List<Rule> {
  var passed = List<Rule>()
  for rule in reverse rules {
    if not @fits(rule) { continue }
    passed.insert(0, rule)
    if rule.effect != :double { break }
  }

  passed
}

fn Notes.owed_under(self, rules: [Rule]) -> Int {
  passed = @read_back(rules)
  number = match passed.first()?.effect {
    some(:once) => 1
    some(:twice) => 2
    else => 0
  }

  if passed.size > 1 { 2 * number } else { number }
}

fn Notes.overruled(self) -> List<Rule> {
  upheld = @read_back(@posted())
  @posted().filter(rule => @fits(rule) and not upheld.has(rule) and rule.effect != upheld[0].effect)
}

const owed_words: List<Text> = [
  "no press whatsoever",
  "precisely one press",
  "precisely 2 presses",
  "",
  "precisely 4 presses",
]

const deed_words: List<Text> = [
  "did not stir", "pressed once", "pressed twice", "pressed 3 times", "pressed 4 times",
  "pressed 5 times",
]

fn Notes.finding(self, presses: Int) -> Text {
  leader_matters = @posted().any(rule => @fits(rule) and command(rule).contains(" after "))
  place = if leader_matters { ", coming after a {@ahead else "nobody"}," } else { "" }
  "A {@name}{place} is owed {owed_words[@owed_under(@posted())]}. You {deed_words[presses]}."
}

fn speaker(rule: Rule) -> Text { capitalized(rule.owner.title) }

// A "count double" that fits, but that reading back never reached.
fn Notes.too_old(self, presses: Int) -> Rule? {
  if presses != 2 * @owed_under(@posted()) { return none }
  reached = @read_back(@posted())
  @posted().first_where(rule => rule.effect == :double and @fits(rule) and not reached.has(rule))
}

fn Notes.grounds(self, presses: Int) -> Text {
  upheld = @read_back(@posted())
  if upheld.is_empty() {
    is_mentioned = @arriving is some(rule) and @fits(rule)
    return if is_mentioned {
      "No placard that’s yet in force mentions it."
    } else {
      "No placard so much as mentions it."
    }
  }

  var words = "{speaker(upheld[0])} said “{command(upheld[0])}”"
  if @overruled().last() is some(loser) and @too_old(presses) != loser {
    words += ", which overrules {loser.owner.title}"
  }

  if @too_old(presses) is some(doubler) {
    words += ". {speaker(doubler)}’s “{command(doubler)}” is too old to apply"
  }

  for doubler in upheld[1..] { words += ". {speaker(doubler)} doubles it" }
  if @owed_under(@posted()) == 0 and upheld.any(rule => rule.effect == :double) {
    words += ", but twice nothing is nothing"
  }

  words + "."
}

fn Notes.remark(self, presses: Int) -> Text {
  if @arriving is some(rule) and @owed_under(@posted() + [rule]) == presses {
    return " {speaker(rule)} shouted too late for this one."
  }

  if @leaving is some(rule) and @owed_under(@posted().filter(other => other != rule)) == presses {
    return " {speaker(rule)} had not yet left."
  }

  if @gone is some(at) and @owed_under(@shouted) == presses {
    return " The rule that {@shouted[at].owner.title} took home is void."
  }

  ""
}

fn answered(turn: Turn, presses: Int) -> Turn {
  var judged = copy turn
  for _ in 0..presses { judged.press() }
  judged.end_beat()
  judged
}

// Returns the grounds of each ruling that was checked. The turn itself goes wrong on up to two
// farewells, since a rule also goes home while the parade is stopped.
fn report_on(opening: Rule, seed: Int) -> List<Text> {
  var turn = Turn(opening, seed), notes = Notes { shouted: [opening] }, heard = List<Text>()
  for _ in 0..70 {
    turn.hear_crowd()
    notes.watch(turn)
    due = notes.owed_under(notes.posted())
    for presses in 0..=5 {
      mistake = answered(turn, presses).under_review()
      expect (mistake is none) == (presses == due)
      ruling = ruling_on(mistake else continue)
      expect ruling.finding == notes.finding(presses)
      expect ruling.grounds == notes.grounds(presses) + notes.remark(presses)
      expect ruling.upheld == notes.read_back(notes.posted()).map(rule => rule.owner)
      expect ruling.overruled == notes.overruled().map(rule => rule.owner)
      expect "{ruling.finding} {ruling.grounds}".words().list().size <= 60
      heard.push(ruling.grounds)
    }

    blunders = notes.leaving is not none and turn.mistakes.size < 2
    turn = answered(turn, if blunders { due + 1 } else { due })
    turn.carry_on()
    notes.step()
  }

  heard
}

test "every wrong answer on a drawn turn gets the ruling that the reporter expects" (
  seed: u32,
  round: u8,
) {
  _ = report_on(opening_of_round(round), seed)
}

test "the reporter meets every kind of ruling" {
  heard = List.filled_by(20, seed => report_on(press_for_red, seed)).flat_map(it => it)
  for words in [
    "so much as mentions",
    "yet in force",
    "which overrules",
    "doubles it.",
    "doubles it, but twice nothing",
    "double”, but twice nothing",
    "too old",
    "too late",
    "not yet left",
    "took home",
  ] {
    expect heard.any(grounds => grounds.contains(words))
  }
}
