// Reading a logbook from the text that was saved, which may have been damaged since.
import json { Json }
import ./entries { Entry, Logbook }

// This is none if the text is damaged. Otherwise it has just the runs that `rescue` would find.
pub fn read_whole(text: Str) -> Logbook? {
  whole = try json.try_decode<Logbook>(text)

  // If it's the name "entries" that's damaged, the JSON reads as an empty logbook.
  if whole.entries.is_empty() and not rescue(text).entries.is_empty() { none } else { whole }
}

data Unread { entries: List<json.RawJson> }
Unread is Json

// Every run that can still be read, in order, however the rest is damaged.
pub fn rescue(text: Str) -> Logbook {
  unread = json.try_decode<Unread>(text) else return Logbook { entries: between_braces(text) }
  Logbook { entries: unread.entries.filter_map(it => json.try_decode<Entry>(it.text())) }
}

// When the list itself is broken, this tries whatever is between each pair of braces.
fn between_braces(text: Str) -> List<Entry> {
  var found = List<Entry>(), openings = List<Int>()
  for at, byte in text.bytes {
    if byte == '{' { openings.push(at) }
    if byte == '}' and openings.pop() is some(from) {
      if json.try_decode<Entry>(text[from..=at]) is some(entry) { found.push(entry) }
    }
  }

  found
}
