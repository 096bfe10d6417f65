// Reads damaged text a piece at a time, so that an entry that's unreadable costs only itself.
import json { Json, RawJson }

// Saved links or trials, with each piece still unread.
pub data Pieces { latest_field: RawJson? = none, entries: List<RawJson> }
pub Pieces is Json

pub fn Pieces.readable<T: Json + Owned>(self) -> List<T> {
  @entries.filter_map(entry => json.try_decode<T>(entry.text()))
}
