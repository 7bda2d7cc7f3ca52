// Reads the logbook from the text that's stored, and as much of it as it can if that's damaged.
import json { Json }
import ./flight_id { FlightId }
import ./logbook { Dab, Entry, Logbook }
import ./setter { set_puzzle }

// `stand_in` is for a text in which no flight is left.
pub fn read_logbook(text: Str, stand_in: Logbook) -> Logbook {
  // Nothing is left out unless the result says so, and has the text.
  claim result.unread == text or json.means(text, result)
  claim result.has_no_flight_twice()

  // What the page saves is read back as it was, and is never taken for damage.
  claim every saved: Logbook {
    if text == json.encode(saved) and saved.has_no_flight_twice() { result == saved }
  }

  var book = read_whole<Logbook, WholeLogbook>(text) else salvage(text, stand_in)
  for flight in repeated_flights(book.entries) {
    owner = rightful_entry(flight, book.entries)
    book.entries.retain(entry => entry.flight != flight)
    if owner is some(entry) { book.entries.push(entry) }
    book.unread = text
  }

  book
}

// The saved types have defaults, which would hide a part that's been lost. An entry that had lost
// its wind would even pass for a zephyr's. So these list the parts that every release has written.
data WholeFlightId is Json { wind: Text, number: Int }
data WholePlacement { turn: Int }
data WholeCross { place: WholePlacement }
data WholeTally { hints: Int, wrong_pins: Int }

data WholeEntry is Json {
  flight: WholeFlightId,
  dabs: List<Dab>,
  pins: List<WholePlacement?>,
  crosses: List<WholeCross>? = none,
  tally: WholeTally,
  rest: json.Unknown = json.Unknown.empty(),
}
  // Earlier releases wrote no crosses, but nothing else either. So a strange part in their place is
  // the crosses under a damaged name.
  where crosses is not none or rest == json.Unknown.empty()

data WholeLogbook is Json { entries: List<WholeEntry>, finished: List<WholeFlightId> }

// A text has all its parts if it's just what this release would write, or if it reads as a `Whole`.
fn read_whole<T: Json, Whole: Json>(text: Str) -> T? {
  value = try json.try_decode<T>(text)
  if json.encode(value) == text or json.try_decode<Whole>(text) is not none { value } else { none }
}

// Each entry and tick is read by itself, since the text as a whole may no longer be JSON.
fn salvage(text: Str, stand_in: Logbook) -> Logbook {
  claim result.unread == text

  if not text.contains(`"wind"`) { return Logbook { ..stand_in, unread: text } }

  // An entry names its flight just as a tick does, so only where it stands tells them apart.
  after_entries = text.cut_text(`"finished":`).1 else ""
  ticks = after_entries.cut_text(`"entries":`).0
  Logbook {
    entries: objects_in(text).filter_map(part => read_whole<Entry, WholeEntry>(part)),
    finished: objects_in(ticks).filter_map(part => read_whole<FlightId, WholeFlightId>(part)),
    unread: text,
  }
}

// Gives each stretch from a brace to the one that closes it, at any depth. No sound entry has a
// brace in quotes, so quotes aren't followed, and a stray one can't swallow the entries after it.
fn objects_in(text: Str) -> List<Str> {
  var objects = List<Str>(), starts = List<Int>()
  for at, byte in text.bytes {
    if byte == '{' { starts.push(at) }
    if byte == '}' and starts.pop() is some(start) { objects.push(text[start..at + 1]) }
  }

  objects
}

// Damage to an entry's wind or number can leave it under the name of another flight.
fn repeated_flights(entries: [Entry]) -> Set<FlightId> {
  claim every flight: FlightId {
    result.has(flight) == (entries.count(entry => entry.flight == flight) > 1)
  }

  var seen = Set<FlightId>(), repeated = Set<FlightId>()
  for done, entry in entries {
    invariant every flight: FlightId {
      count = entries[..done].count(other => other.flight == flight)
      seen.has(flight) == (count > 0) and repeated.has(flight) == (count > 1)
    }

    if seen.has(entry.flight) { repeated.add(entry.flight) }
    seen.add(entry.flight)
  }

  repeated
}

// Picks the one whose moves can all be made in that flight's puzzle, or none if that doesn't tell
// them apart.
fn rightful_entry(flight: FlightId, entries: [Entry]) -> Entry? {
  claim if result is some(entry) { entry.flight == flight }

  clues = set_puzzle(flight.wind, flight.number).clues
  playable = entries.filter(entry => entry.flight == flight and entry.is_playable(clues))
  first = try playable.first()
  if playable.all(entry => entry == first) { first } else { none }
}
