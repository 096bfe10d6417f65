// Reads damaged text a piece at a time, so that an entry that's unreadable costs only itself.
import json { Json }

// Whatever is odd inside one entry is left for that entry's own reading to refuse.
const lenient = json.Options { allow_duplicates: true, keep_deeper_raw: true }

// The readable items of a text's list of entries, or none if it has no such list.
pub fn entries<T: Json + Owned>(text: Str) -> List<T>? {
  document = json.parse_with(text, lenient) catch _ { return none }
  var readable = List<T>()
  for item in try document.at("entries").as_list() {
    readable.push(item.decode<T>() catch _ { continue })
  }

  readable
}

// Some other member of the text, if that can be read.
pub fn member<T: Json + Owned>(text: Str, name: Str) -> T? {
  json.parse_with(text, lenient).at(name).decode<T>() catch _ { return none }
}
