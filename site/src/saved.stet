// What the browser remembers between visits.
import json { Json }
import storage

import ./party { Party }
import ./tempo { Pace }

pub data Settings {
  names: List<Text> = [],
  pace: Pace = :march,
  has_sound: Bool = true,
  friends_shout: Bool = false,
}

Settings is Json

pub data Record { pace: Pace, name: Text, score: Int }
Record is Json

// `id` tells it from a party that another tab is playing.
pub data KeptParty { id: Int, party: Party, pace: Pace } where is_worth_keeping(party)
KeptParty is Json { is_saved = true }

// It takes two or more people, and a parade that has started.
pub fn is_worth_keeping(party: Party) -> Bool {
  Set.of(party.names).size == party.names.size >= 2 and not party.rounds.is_empty()
}

const party_key = "party"

live settings_slot = storage.slot("settings", Settings {})

// Records and parties are saved during the parade, when a notice would cover the big button.
live records_slot = storage.slot("records", List<Record>(), shows_notice: false)
live party_writer = storage.slot<KeptParty?>(party_key, none, shows_notice: false)

// A slot whose save has failed no longer hears other tabs, so this one never saves.
live party_reader = storage.slot<KeptParty?>(party_key, none)

// The kept party as it was when this tab last saved it, or took it up.
var last_seen: KeptParty? = none

pub live settings = @settings_slot.value
pub live is_record_unsaved = @records_slot.has_failed
pub live kept_party = @party_reader.value
pub live is_party_unsaved = @party_writer.has_failed

// Whether another tab has changed that same party since.
pub live is_behind =
  @last_seen is some(seen) and @kept_party is some(kept) and kept.id == seen.id and kept != seen

pub fn set_names(names: List<Text>) { @settings_slot.change(it => it.names = copy names) }

pub fn set_pace(pace: Pace) { @settings_slot.change(it => it.pace = pace) }

pub fn set_sound(is_on: Bool) { @settings_slot.change(it => it.has_sound = is_on) }

pub fn set_friends_shout(is_on: Bool) { @settings_slot.change(it => it.friends_shout = is_on) }

pub fn record_at(pace: Pace) -> Record? {
  @records_slot.value.first_where(record => record.pace == pace)
}

// Keeps the turn if it's the best yet at its pace, and says whether it was.
pub fn offer_record(offered: Record) -> Bool {
  @records_slot.change(records => {
    is_best = records.all(held => held.pace != offered.pace or held.score < offered.score)
    if is_best {
      records.retain(held => held.pace != offered.pace)
      records.push(offered)
    }

    is_best
  })
}

// It's none for a new party.
pub fn take_up(take kept: KeptParty?) { @last_seen = kept }

// Does nothing in a tab that's behind.
pub fn keep_party(take kept: KeptParty) {
  @party_reader.read_again()
  if @is_behind { return }
  @party_writer.set(kept)
  if not @is_party_unsaved { @last_seen = kept }
  @party_reader.read_again()
}

// Wipes the kept party only if it's just as this tab last saw it.
pub fn forget_party() {
  @party_reader.read_again()
  if @kept_party is some(kept) and kept == @last_seen {
    _ = Storage.set(:local, party_key, none)
    @party_reader.read_again()
  }
}

// A tab that the browser froze has missed other tabs' saves, so it looks again as it's used.
task catch_up {
  loop {
    await Window.wait_for(["visibilitychange", "click", "keyup"])
    @party_reader.read_again()
  }
}
