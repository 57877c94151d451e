// The settings and the records that the browser remembers. keeping.stet has the party.
import json { Json }
import storage

import ./tempo { Pace }

pub data Settings {
  names: List<Text> = [],
  pace: Pace = :march,
  has_sound: Bool = true,
  friends_shout: Bool = false,
}

Settings is Json

pub data Record { pace: Pace, name: Text, score: Int }
Record is Json

live settings_slot = storage.slot("settings", Settings {})

// Records are saved during the parade, when a notice would cover the big button.
live records_slot = storage.slot("records", List<Record>(), shows_notice: false)

pub live settings = @settings_slot.value
pub live is_record_unsaved = @records_slot.has_failed

pub fn set_names(names: List<Text>) { @settings_slot.change(it => it.names = copy names) }

pub fn set_pace(pace: Pace) { @settings_slot.change(it => it.pace = pace) }

pub fn set_sound(is_on: Bool) { @settings_slot.change(it => it.has_sound = is_on) }

pub fn set_friends_shout(is_on: Bool) { @settings_slot.change(it => it.friends_shout = is_on) }

pub fn record_at(pace: Pace) -> Record? {
  @records_slot.value.first_where(record => record.pace == pace)
}

// Keeps the turn if it's the best yet at its pace, and says whether it was.
pub fn offer_record(offered: Record) -> Bool {
  @records_slot.change(records => {
    is_best = records.all(held => held.pace != offered.pace or held.score < offered.score)
    if is_best {
      records.retain(held => held.pace != offered.pace)
      records.push(offered)
    }

    is_best
  })
}
