import random

import ./amendments { Style }
import ./helpers { opening_of_round, play_right, press_for_red }
import ./tempo { Pace, time_at_line }
import ./wording { cry }

fn overdo_it(edit turn: Turn) {
  for _ in 0..=turn.parade.presses_due() { turn.press() }
  turn.end_beat()
}

test "a perfect player scores for every marcher" (seed: u16) {
  var turn = Turn(press_for_red, seed)
  for _ in 0..100 { play_right(edit turn) }
  expect turn.score == 100 and turn.mistakes.is_empty()
}

test "one press too many stops the parade, and nothing counts until it goes on" {
  var turn = Turn(press_for_red, 7)
  overdo_it(edit turn)
  expect turn.under_review()?.presses == turn.parade.presses_due() + 1
  play_right(edit turn)
  expect turn.score == 0 and turn.mistakes.size == 1 and turn.parade.position == 0
  turn.carry_on()
  turn.carry_on()
  expect turn.under_review() is none and turn.parade.position == 1 and turn.presses == 0
}

test "the third mistake ends the turn" {
  var turn = Turn(press_for_red, 7)
  for _ in 0..3 {
    expect not turn.is_over()
    play_right(edit turn)
    overdo_it(edit turn)
    turn.carry_on()
  }

  expect turn.is_over() and turn.is_halted and turn.score == 3
}

test "a mistake remembers the last rule that went home" {
  var turn = Turn(press_for_red, 7)
  while turn.parade.news is not :farewell(_) {
    play_right(edit turn)
    turn.hear_crowd()
  }

  before = copy turn.parade.rules
  play_right(edit turn)
  overdo_it(edit turn)
  gone = turn.under_review()?.last_departure else panic("the departure was forgotten")
  expect before[gone.placard] == gone.rule and not turn.parade.rules.has(gone.rule)
}

fn at_first_cards(friends: List<Int>) -> Turn {
  var turn = Turn(press_for_red, 7, friends: friends)
  while not turn.has_cards() { play_right(edit turn) }
  turn
}

test "the parade stands still for the cards, and only one of them gets it going" {
  var turn = at_first_cards([1, 2])
  before = copy turn
  expect turn.parade.position == 3 and turn.cards.size == 3 and turn.chooser() == 1
  turn.press()
  turn.hear_crowd()
  turn.end_beat()
  turn.carry_on()
  for at in [-1, 3] { turn.pick(at) }
  expect turn.parade == before.parade and turn.presses == 0 and turn.cards == before.cards

  turn.pick(1)
  turn.pick(0)
  turn.miss_go()
  expect turn.parade.next_rules == [press_for_red, Rule { ..before.cards[1], friend: 1 }]
}

test "the friends shout in turn, and one who lets the countdown run out has missed their go" {
  var turn = at_first_cards([2, 0]), shouts = List<(Int?, Int?)>()
  for is_missed in [false, true, false, false] {
    while not turn.has_cards() { play_right(edit turn) }
    chooser = turn.chooser()
    if is_missed { turn.miss_go() } else { turn.pick(0) }
    shouts.push((chooser, turn.parade.next_rules.last()?.friend))
  }

  expect shouts == [(some(2), some(2)), (some(0), none), (some(2), some(2)), (some(0), some(0))]
}

// What the next four marchers would be owed, or none if the parade refuses the shout.
fn answers_after(rule: Rule, parade: Parade) -> List<Int>? {
  var amended = copy parade
  if not amended.shout(rule) { return none }
  List.filled_by(4, at => presses_for(amended.next_rules, amended.coming(at + 1)))
}

fn is_said_short(rule: Rule, parade: Parade) -> Bool {
  words = cry(rule, parade.rules)
  words.starts_with("Except") or words.starts_with("Unless")
}

// The cards are compared with every idea that the crowd could shout just then.
fn expect_a_fair_deal(turn: Turn) {
  (parade, owner) = (turn.parade, turn.cards[0].owner)
  possible = Style.all
    .flat_map(style => amendments.ideas(style, parade, owner))
    .filter(idea => answers_after(idea, parade) is not none)
  different = Set.of(possible.filter_map(idea => answers_after(idea, parade))).size
  expect turn.cards.all(card => possible.has(card))
  expect turn.cards.size == min(different, 3)
  expect Set.of(turn.cards.filter_map(card => answers_after(card, parade))).size == turn.cards.size
  expect turn.cards.any(card => is_said_short(card, parade))
    == possible.any(idea => is_said_short(idea, parade))
}

test "on a drawn turn, every shout comes from a fair deal, and leaves the marcher at the line its answer and its time" (
  seed: u32,
  round: u8,
  pace: Pace,
) {
  var turn = Turn(opening_of_round(round), seed, friends: [1]), rng = random.new(seed)
  for _ in 0..70 {
    (due, time, cards) = (turn.parade.presses_due(), time_at_line(turn, pace), copy turn.cards)
    if turn.has_cards() {
      expect_a_fair_deal(turn)
      at = rng.below(cards.size)
      turn.pick(at)
      expect turn.parade.news == :shout(Rule { ..cards[at], friend: 1 })
    }

    turn.hear_crowd()
    expect (turn.parade.news is :shout(_)) == not cards.is_empty()
    expect turn.parade.presses_due() == due and time_at_line(turn, pace) == time

    // Cards also come straight after a ruling.
    if turn.mistakes.size < 2 and rng.chance(0.05) {
      overdo_it(edit turn)
      turn.carry_on()
    } else {
      play_right(edit turn)
    }
  }
}

test "with friends shouting, shouts and farewells keep to the crowd's own timetable" (seed: u32) {
  var turn = Turn(press_for_red, seed, friends: [1]), earliest = 3, latest = 3
  for position in 0..70 {
    turn.pick(turn.cards.size - 1)
    turn.hear_crowd()
    parade = turn.parade
    if parade.news == :quiet {
      expect position < latest
    } else {
      is_full = parade.rules.size >= min(4 + position / 14, 7)
      expect position >= earliest and (parade.news is :farewell(_)) == is_full
      (earliest, latest) = if is_full {
        (position + 2, position + 2)
      } else {
        (position + 4, position + 5)
      }
    }

    play_right(edit turn)
  }
}
