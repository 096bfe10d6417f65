// Reads damaged text a piece at a time, so that an entry that's unreadable costs only itself.
import format { Flat }
import json { Json, RawJson }
import ../hunt/records { Entry, FieldNumber, Records }
import ../weigh/weighings { Weighing, Weighings }

// What could be read of some saved work, and whether anything couldn't. Its JSON is just the
// work's.
pub data Salvaged<T> { work: Flat<T>, is_damaged: Bool = false }
pub Salvaged<T: Json> is Json { skip is_damaged }

pub fn sound<T>(take work: T) -> Salvaged<T> { Salvaged { work: Flat(work) } }

// These two return none if nothing can be read at all.
pub fn links(text: Str) -> Salvaged<Records>? { read(text, pick_out_links) }

pub fn trials(text: Str) -> Salvaged<Weighings>? { read(text, pick_out_trials) }

fn read<T: Json + Owned>(text: Str, pick_out: fn(Str) -> T?) -> Salvaged<T>? {
  if json.try_decode<T>(text) is some(work) { return sound(work) }
  Salvaged { work: Flat(try pick_out(text)), is_damaged: true }
}

// The shapes of `Records` and `Weighings`, with each piece still unread.
data RawLinks is Json { latest_field: RawJson? = none, entries: List<RawJson> }
data RawTrials is Json { entries: List<RawJson> }

fn pick_out_links(text: Str) -> Records? {
  raw = try json.try_decode<RawLinks>(text)
  latest_field = json.try_decode<FieldNumber>(raw.latest_field?.text() else "") else 1
  Records { latest_field, entries: readable<Entry>(raw.entries) }
}

fn pick_out_trials(text: Str) -> Weighings? {
  Weighings { entries: readable<Weighing>((try json.try_decode<RawTrials>(text)).entries) }
}

fn readable<T: Json + Owned>(entries: [RawJson]) -> List<T> {
  entries.filter_map(entry => json.try_decode<T>(entry.text()))
}
