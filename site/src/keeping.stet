// When a party is saved, wiped or given up. The browser keeps one party for all of its tabs.
//
// - It's saved at each change, from the start of its first parade.
// - It's wiped when it's ended, or when a new party replaces it.
// - A tab gives it up on finding that it's behind, which is when another tab has saved a later copy
//   of the same party. Such a tab neither saves nor wipes.
import json { Json }
import storage
import widgets/dialog

import ./game
import ./names { guest_list }
import ./party { Party }
import ./saved
import ./seeds { Seeds }
import ./sound
import ./tempo { Pace }

// `id` tells it from a party that another tab is playing.
pub data KeptParty { id: Int, party: Party, pace: Pace } where is_worth_keeping(party)
KeptParty is Json { is_saved = true }

// It takes two or more people, and a parade that has started.
fn is_worth_keeping(party: Party) -> Bool {
  are_all_different = Set.of(party.names).size == party.names.size
  party.has_company() and are_all_different and not party.rounds.is_empty()
}

const party_key = "party"

// The one key has two slots, because of what a slot does when a save fails: it goes on showing the
// value that it couldn't save, and stops hearing other tabs. A tab with only that slot would offer
// a party that isn't there, and never find that it's behind. So the writer saves, and says whether
// that worked. The reader never saves, and so always shows what the browser really has.
//
// The writer shows no notice of a failure, which would cover the big button. The verdict warns.
live writer = storage.slot<KeptParty?>(party_key, none, shows_notice: false)
live reader = storage.slot<KeptParty?>(party_key, none)

// The id of the party that this tab is playing.
var party_id = 0

// The copy that this tab last saved, went on with or asked to replace. It's the only one that this
// tab may wipe, and it's none in a new party until a save has worked.
var last_seen: KeptParty? = none

pub live kept_party = @reader.value
pub live is_party_unsaved = @writer.has_failed

pub live is_behind =
  @last_seen is some(seen) and @kept_party is some(kept) and kept.id == seen.id and kept != seen

// Someone who plays alone isn't kept, and so replaces nothing.
pub action ask_to_start_party() {
  skip if running

  names = guest_list(saved.settings.names)
  if Party(names).has_company() and @kept_party is not none {
    // The question is about the standings that are on the screen now. Noting them lets this tab
    // wipe them, and puts it behind if another tab adds to them before the answer comes.
    @last_seen = @kept_party
    detail = "The last party’s standings will be wiped. Records are kept."
    if not await dialog.confirm("Start a new party?", detail: detail, accept: "Start a new party") {
      return
    }

    // A yes doesn't cover later turns, which a frozen tab may only now find.
    @reader.read_again()
    if @is_behind { return }
    wipe()
  }

  game.start_party(Party(names, friends_shout: saved.settings.friends_shout), saved.settings.pace)
  @party_id = Seeds.fresh()
  @last_seen = none
}

pub fn go_on_with(kept: KeptParty) {
  game.start_party(kept.party, kept.pace)
  @party_id = kept.id
  @last_seen = kept
}

// A reload can come at any moment, so this runs as a parade starts, and again for each point,
// catch, finished turn and latecomer. A briefing changes nothing, so a tab can look without saving.
task save_each_change {
  run while game.stage is :playing | :verdict
  restart on game.party, game.turn.score, game.turn.catches

  party = game.party_so_far()
  if is_worth_keeping(party) { save(KeptParty { id: @party_id, party, pace: game.pace }) }
}

fn save(take kept: KeptParty) {
  @reader.read_again()
  if @is_behind { return }
  @writer.set(kept)
  if not @is_party_unsaved { @last_seen = kept }
  @reader.read_again()
}

pub action ask_to_end_party() {
  skip if running

  has_standings = game.party.has_company() and not game.party.rounds.is_empty()
  detail = "The standings will be wiped. Records are kept."
  if not has_standings
      or await dialog.confirm("End this party?", detail: detail, accept: "End the party") {
    game.leave_party()
    wipe()
  }
}

// Another tab's party is left alone, and so is a later copy of this one.
fn wipe() {
  @reader.read_again()
  if @kept_party is some(kept) and kept == @last_seen {
    _ = Storage.set(:local, party_key, none)
    @reader.read_again()
  }
}

// The first screen has the party as the other tab left it.
task give_way {
  run while @is_behind and game.stage != :welcome

  game.leave_party()
  sound.hush()
  Window.scroll("html", 0, 0)
}

// Those questions were about standings that are now out of date.
task withdraw_questions {
  run while @is_behind

  ask_to_start_party.stop()
  ask_to_end_party.stop()
}

// A tab that the browser froze has missed other tabs' saves, so it looks again as it's used.
task catch_up {
  loop {
    await Window.wait_for(["visibilitychange", "click", "keyup"])
    @reader.read_again()
  }
}
