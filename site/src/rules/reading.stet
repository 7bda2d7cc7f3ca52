// Reads the logbook from the text that's stored, and as much of it as it can if that's damaged.
import json { Json }
import ./flight_id { FlightId }
import ./logbook { Dab, Entry, Logbook }
import ./setter { set_puzzle }

// `stand_in` is for a text in which no flight is left.
pub fn read_logbook(text: Str, stand_in: Logbook) -> Logbook {
  // Nothing is left out unless the result says so, and has the text.
  claim result.unread == text or json.means(text, result)
  claim result.has_no_flight_twice()

  // What the page saves is read back as it was, and is never taken for damage.
  claim every saved: Logbook {
    if text == json.encode(saved) and saved.has_no_flight_twice() { result == saved }
  }

  var book = read_whole<Logbook, WholeLogbook>(text) else salvage(text, stand_in)
  for flight in repeated_flights(book.entries) {
    owner = rightful_entry(flight, book.entries)
    book.entries.retain(entry => entry.flight != flight)
    if owner is some(entry) { book.entries.push(entry) }
    book.unread = text
  }

  book
}

// The saved types have defaults, which would hide a part that's been lost. An entry that had lost
// its wind would even pass for a zephyr's. So these list the parts that every release has written.
data WholeFlightId is Json { wind: Text, number: Int }
data WholePlacement { turn: Int }
data WholeCross { place: WholePlacement }
data WholeTally { hints: Int, wrong_pins: Int }

data WholeEntry is Json {
  flight: WholeFlightId,
  dabs: List<Dab>,
  pins: List<WholePlacement?>,
  crosses: List<WholeCross>? = none,
  tally: WholeTally,
  rest: json.Unknown = json.Unknown.empty(),
}
  // Earlier releases wrote no crosses, but nothing else either. So a strange part in their place is
  // the crosses under a damaged name.
  where crosses is not none or rest == json.Unknown.empty()

data WholeLogbook is Json { entries: List<WholeEntry>, finished: List<WholeFlightId> }

// A text has all its parts if it's just what this release would write, or if it reads as a `Whole`.
fn read_whole<T: Json, Whole: Json>(text: Str) -> T? {
  value = try json.try_decode<T>(text)
  if json.encode(value) == text or json.try_decode<Whole>(text) is not none { value } else { none }
}

// Each entry and tick is read by itself, since the text as a whole may no longer be JSON.
fn salvage(text: Str, stand_in: Logbook) -> Logbook {
  claim result.unread == text

  if not text.contains(`"wind"`) { return Logbook { ..stand_in, unread: text } }

  Logbook {
    entries: objects_in(text).filter_map(part => read_whole<Entry, WholeEntry>(part)),
    finished: ticks_in(text),
    unread: text,
  }
}

// An entry names its flight just as a tick does, so only where it stands tells them apart. Any one
// landmark may have been damaged, so this goes by the text on both sides.
fn ticks_in(text: Str) -> List<FlightId> {
  mentions = mentions_in(text)
  entered = Set.of(mentions.filter(it => it.is_before_dabs()).map(it => it.flight))
  ticks_from = text.bytes.find_bytes(`"finished":`) else text.size
  mentions
    .filter(mention => {
      if mention.is_before_dabs() { return false }

      // No flight has two entries, so if its entry is elsewhere, this isn't that entry's name.
      is_entered = entered.has(mention.flight)
      if mention.before.ends_with(`"flight":`) { return mention.is_in_list() and is_entered }
      mention.is_in_list() or is_entered or mention.at > ticks_from
    })
    .map(tick => tick.flight)
}

// `before` and `after` are the text as far as the next mention on that side, without its spaces.
data Mention { flight: FlightId, at: Int, before: Text, after: Text = "" }

fn Mention.is_before_dabs(self) -> Bool { @after.starts_with(`,"dabs"`) }

fn Mention.is_in_list(self) -> Bool { @before == "," or @after == "," or @after.starts_with("]}") }

// Finds each wind and number that can be read.
fn mentions_in(text: Str) -> List<Mention> {
  var mentions = List<Mention>(), start: Int? = none, done = 0
  for at, byte in text.bytes {
    if byte == '{' { start = at }
    if byte != '}' { continue }
    from = start.take() else continue
    part = text[from..at + 1]
    if not part.contains(`"wind"`) { continue }
    flight = read_whole<FlightId, WholeFlightId>(part) else continue
    mentions.push(Mention { flight, at: from, before: text[done..from].words().list().join("") })
    done = at + 1
  }

  for i in 0..mentions.size {
    mentions[i].after = mentions.get(i + 1)?.before else text[done..].words().list().join("")
  }

  mentions
}

// Gives each stretch from a brace to the one that closes it, at any depth. No sound entry has a
// brace in quotes, so quotes aren't followed, and a stray one can't swallow the entries after it.
fn objects_in(text: Str) -> List<Str> {
  var objects = List<Str>(), starts = List<Int>()
  for at, byte in text.bytes {
    if byte == '{' { starts.push(at) }
    if byte == '}' and starts.pop() is some(start) { objects.push(text[start..at + 1]) }
  }

  objects
}

// Damage to an entry's wind or number can leave it under the name of another flight.
fn repeated_flights(entries: [Entry]) -> Set<FlightId> {
  claim every flight: FlightId {
    result.has(flight) == (entries.count(entry => entry.flight == flight) > 1)
  }

  var seen = Set<FlightId>(), repeated = Set<FlightId>()
  for done, entry in entries {
    invariant every flight: FlightId {
      count = entries[..done].count(other => other.flight == flight)
      seen.has(flight) == (count > 0) and repeated.has(flight) == (count > 1)
    }

    if seen.has(entry.flight) { repeated.add(entry.flight) }
    seen.add(entry.flight)
  }

  repeated
}

// Picks the one whose moves can all be made in that flight's puzzle, or none if that doesn't tell
// them apart.
fn rightful_entry(flight: FlightId, entries: [Entry]) -> Entry? {
  claim if result is some(entry) { entry.flight == flight }

  clues = set_puzzle(flight.wind, flight.number).clues
  playable = entries.filter(entry => entry.flight == flight and entry.is_playable(clues))
  first = try playable.first()
  if playable.all(entry => entry == first) { first } else { none }
}
