// What the browser remembers between visits.
import json { Json }
import storage

import ./party { Party }
import ./tempo { Pace }

pub data Settings {
  names: List<Text> = [],
  pace: Pace = :march,
  has_sound: Bool = true,
  friends_shout: Bool = false,
}

Settings is Json

pub data Record { pace: Pace, name: Text, score: Int }
Record is Json

// `id` tells it from a party that another tab is playing.
pub data KeptParty { id: Int, party: Party, pace: Pace } where is_worth_keeping(party)
KeptParty is Json { is_saved = true }

// It takes two or more people, and a parade that has started.
pub fn is_worth_keeping(party: Party) -> Bool {
  Set.of(party.names).size == party.names.size >= 2 and not party.rounds.is_empty()
}

const party_key = "party"

live settings_slot = storage.slot("settings", Settings {})

// Records and parties are saved during the parade, when a notice would cover the big button.
live records_slot = storage.slot("records", List<Record>(), shows_notice: false)
live party_slot = storage.slot<KeptParty?>(party_key, none, shows_notice: false)

pub live settings = @settings_slot.value
pub live is_record_unsaved = @records_slot.has_failed
pub live kept_party = @party_slot.value
pub live is_party_unsaved = @party_slot.has_failed

pub fn set_names(names: List<Text>) { @settings_slot.change(it => it.names = copy names) }

pub fn set_pace(pace: Pace) { @settings_slot.change(it => it.pace = pace) }

pub fn set_sound(is_on: Bool) { @settings_slot.change(it => it.has_sound = is_on) }

pub fn set_friends_shout(is_on: Bool) { @settings_slot.change(it => it.friends_shout = is_on) }

pub fn record_at(pace: Pace) -> Record? {
  @records_slot.value.first_where(record => record.pace == pace)
}

// Keeps the turn if it's the best yet at its pace, and says whether it was.
pub fn offer_record(offered: Record) -> Bool {
  @records_slot.change(records => {
    is_best = records.all(held => held.pace != offered.pace or held.score < offered.score)
    if is_best {
      records.retain(held => held.pace != offered.pace)
      records.push(offered)
    }

    is_best
  })
}

pub fn keep_party(take kept: KeptParty) { @party_slot.set(kept) }

pub fn forget_party(id: Int) {
  if @kept_party?.id != id { return }

  // A browser that's full may refuse the slot's write, but it always lets a key go.
  _ = Storage.set(:local, party_key, none)
  @party_slot.set(none)
}

// A tab that the browser froze has missed other tabs' turns, and going on from there would lose
// them.
task catch_up {
  loop {
    await Window.wait_for(["visibilitychange"])
    @party_slot.read_again()
  }
}
