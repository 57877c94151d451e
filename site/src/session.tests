type Step = start_parade | answer_rightly | answer_wrongly | carry_on | finish_turn | next_turn

// A step that's left blank is whichever one gets the party on, so that short lists get further.
fn usual_step(session: Session) -> Step {
  match session.stage {
    :ready => :start_parade
    :playing => if session.turn.is_halted { :finish_turn } else { :answer_rightly }
    else => :next_turn
  }
}

fn answer(edit session: Session, presses: Int) {
  session.play(:hear_crowd)
  for _ in 0..presses { session.play(:press) }
  session.play(:end_beat)
}

test "whatever is pressed and whenever, each friend is credited with just the points that they earned" (
  steps: List<Step?>,
  seed: u16,
) {
  var session = Session()
  session.start_party(Party(["Ada", "Bo", "Cy"]), seed)
  var up = 0, points = 0, earned = List.filled(3, List<Int>())
  for chosen in steps + steps + steps {
    is_playing = session.stage == :playing
    is_marching = is_playing and not session.turn.is_halted
    due = session.turn.parade.presses_due()
    match chosen else usual_step(session) {
      :start_parade => session.start_parade()
      :answer_rightly => {
        answer(edit session, due)
        if is_marching { points += 1 }
      }
      :answer_wrongly => answer(edit session, due + 1)
      :carry_on => session.play(:carry_on)
      :finish_turn => {
        expect session.finish_turn() == is_playing
        if is_playing { earned[up].push(points) }
      }
      :next_turn => {
        if session.stage == :verdict { (up, points) = ((up + 1) % 3, 0) }
        session.next_turn(seed)
      }
    }

    expect session.player == up and session.turn.score == points
    for row in session.party.standings() {
      expect row.best == earned[row.player].max() and row.latest == earned[row.player].last()
    }
  }
}

// What happens at a verdict. A reload goes on with the party as it was made ready for one.
data Interval { score: u8, arrivals: List<u8>, is_reloaded: Bool }

test "however guests arrive, they play and shout in the order of a queue that each joins at the back" (
  intervals: List<Interval>,
) {
  var session = Session()
  session.start_party(Party(["Guest 0", "Guest 1"], friends_shout: true), 7)
  var guests: List<Int> = [0, 1], waiting: List<Int> = [0, 1], round = 1
  var earned = Map<Int, List<Int>>()
  for interval in intervals {
    if waiting.is_empty() { (waiting, round) = (copy guests, round + 1) }
    guest = waiting.remove(0)
    at = guests.find(guest) else panic("only guests wait")
    names = session.party.names
    expect names[session.player] == "Guest {guest}" and session.party.round() == round
    expect session.turn.friends.map(friend => copy names[friend])
      == (guests[at + 1..] + guests[..at]).map(other => "Guest {other}")

    session.start_parade()
    points = Int(interval.score % 4)
    for _ in 0..points { answer(edit session, session.turn.parade.presses_due()) }
    expect session.finish_turn()
    earned.get_or_insert(guest, []).push(points)

    for arrival in interval.arrivals[..min(interval.arrivals.size, 2)].map(it => Int(it % 8)) {
      if guests.has(arrival) {
        expect session.add_latecomer("guest {arrival}") fails party.Refusal.taken
      } else {
        session.add_latecomer("Guest {arrival}")
        guests.push(arrival)
        waiting.push(arrival)
      }
    }

    expect session.party.names == guests.map(other => "Guest {other}")
    for row in session.party.standings() {
      expect row.best == earned.get(guests[row.player])?.max()
      expect row.latest == earned.get(guests[row.player])?.last()
    }

    if interval.is_reloaded {
      session.start_party(session.party_so_far(), 7)
    } else {
      session.next_turn(7)
    }
  }
}

test "nobody joins before a verdict, or joins someone who plays alone" {
  parties: List<(List<Text>, Int)> = [(["Ann"], 1), (["Ann", "Bo"], 3)]
  for (names, joined) in parties {
    var session = Session()
    session.start_party(Party(names), 7)
    session.add_latecomer("Cy")
    session.start_parade()
    session.add_latecomer("Di")
    expect session.party.names == names and session.finish_turn()
    session.add_latecomer("Ed")
    expect session.party.names.size == joined
  }
}

fn at_first_cards() -> Session {
  var session = Session()
  session.start_party(Party(["Ann", "Bo", "Cy"], friends_shout: true), 7)
  session.start_parade()
  for _ in 0..3 { answer(edit session, session.turn.parade.presses_due()) }
  session
}

test "the countdown runs for eight seconds, not counting a freeze, and then the crowd shouts the first card" {
  var session = at_first_cards()
  first = copy session.turn.cards[0]
  for (now, seconds, takes_taps) in [(100, 8, false), (1099, 8, false), (1100, 7, true)] {
    session.run_countdown(now)
    expect session.countdown.seconds_left() == seconds
    expect session.countdown.takes_taps() == takes_taps
  }

  session.freeze_countdown(5350)
  session.run_countdown(60_000)
  expect session.countdown.seconds_left() == 3 and session.countdown.time_to_next_second() == 750
  session.run_countdown(62_749)
  expect session.turn.chooser() == 1
  session.run_countdown(62_750)
  expect session.turn.parade.news == :shout(first) and first.friend is none
}

test "a turn that's ended at the cards leaves nothing of them for the next" {
  var session = at_first_cards()
  for now in [0, 5000] { session.run_countdown(now) }
  expect session.finish_turn()
  session.run_countdown(9000)
  expect session.turn.parade.news == :quiet
  session.next_turn(7)
  session.start_parade()
  for _ in 0..3 { answer(edit session, session.turn.parade.presses_due()) }
  expect session.turn.chooser() == 2 and session.countdown.seconds_left() == 8
}
