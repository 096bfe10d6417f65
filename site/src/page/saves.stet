// What the browser keeps between visits. Each slot is named after its key.
import json { Json }
import storage
import ../hunt/records { Records }
import ../weigh/weighings { Weighings }
import ./salvage { Salvaged, sound }

// The first versions saved links here, where a crash can take the last minute. It's only read.
live records_slot = storage.slot("records", sound(Records {}), from_text: salvage.links)

// Links are now saved here, in an area that outlasts a crash.
live logbook_slot = storage.slot(
  "logbook",
  sound(Records { latest_field: work_in(@records_slot).latest_field }),
  from_text: salvage.links,
  area: :unsent,
)

// Trials are kept apart, so that neither saving one nor a damaged one can cost any links.
live weighings_slot =
  storage.slot("weighings", sound(Weighings {}), from_text: salvage.trials, area: :unsent)

// The links of both slots, with the older first.
pub live links = Records {
  latest_field: work_in(@logbook_slot).latest_field,
  entries: work_in(@records_slot).entries + work_in(@logbook_slot).entries,
}

pub live trials = work_in(@weighings_slot)

pub fn change_links(change: pure fn(edit Records)) {
  @logbook_slot.change(it => change(edit it.work.value))
}

pub fn change_trials(change: pure fn(edit Weighings)) {
  @weighings_slot.change(it => change(edit it.work.value))
}

// This lasts for the visit, though the next save leaves out what couldn't be read.
pub var has_found_damage = false

task watch_for_damage {
  await until is_damaged(@records_slot) or is_damaged(@logbook_slot) or is_damaged(@weighings_slot)
  @has_found_damage = true
}

fn work_in<T: Json + Copy + Owned>(slot: storage.slot<Salvaged<T>>) -> T { slot.value.work.value }

fn is_damaged<T: Json + Copy + Owned>(slot: storage.slot<Salvaged<T>>) -> Bool {
  slot.is_unreadable or slot.value.is_damaged
}
