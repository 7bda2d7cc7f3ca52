// Rescues the entries and the ticks that are still whole in a damaged logbook. Each is read by
// itself, since the text as a whole may no longer be JSON. A sound one looks like this, where NAME
// is a flight's name, such as {"wind":"gale","number":7}, and each NAME in the last list is a tick:
//
//     {"entries":[{"flight":NAME,"dabs":…},{"flight":NAME,"dabs":…}],"finished":[NAME,NAME]}
import ./flight_id { FlightId }
import ./logbook { Entry, Logbook }
import ./whole { WholeEntry, WholeFlightId, read_whole }

// `stand_in` is for a text in which no flight is left.
pub fn salvage(text: Str, stand_in: Logbook) -> Logbook {
  claim result.unread == text

  if not text.contains(`"wind"`) { return Logbook { ..stand_in, unread: text } }

  objects = objects_in(text)
  Logbook {
    entries: objects.filter_map(object => read_whole<Entry, WholeEntry>(object.text)),
    finished: ticks_in(text, objects),
    unread: text,
  }
}

// A stretch from a brace to the one that closes it, and where that begins.
data Object { text: Str, at: Int }

// Finds them at any depth. No sound entry has a brace in quotes, so quotes aren't followed, and a
// stray one can't swallow the entries after it.
fn objects_in(text: Str) -> List<Object> {
  var objects = List<Object>(), starts = List<Int>()
  for at, byte in text.bytes {
    if byte == '{' { starts.push(at) }
    if byte == '}' and starts.pop() is some(start) {
      objects.push(Object { text: text[start..at + 1], at: start })
    }
  }

  objects
}

// A flight's name, which is either a tick or the start of an entry. `before` and `after` are the
// text as far as the next name on that side, without its spaces.
data Name { flight: FlightId, at: Int, before: Text, after: Text = "" }

fn names_in(text: Str, objects: [Object]) -> List<Name> {
  var names = List<Name>(), done = 0
  for object in objects {
    is_innermost = not object.text[1..].has('{')
    if not is_innermost or not object.text.contains(`"wind"`) { continue }
    flight = read_whole<FlightId, WholeFlightId>(object.text) else continue
    names.push(Name { flight, at: object.at, before: without_spaces(text[done..object.at]) })
    done = object.at + object.text.size
  }

  for i in 0..names.size {
    names[i].after = names.get(i + 1)?.before else without_spaces(text[done..])
  }

  names
}

fn without_spaces(text: Str) -> Text { text.words().list().join("") }

fn Name.is_before_dabs(self) -> Bool { @after.starts_with(`,"dabs"`) }

// Only ticks stand next to each other with just a comma between, and only the last tick is followed
// by the end of a list and of the logbook. One bracket isn't enough, since damage could leave that
// beside an entry's name.
fn Name.is_in_list(self) -> Bool { @before == "," or @after == "," or @after.starts_with("]}") }

fn ticks_in(text: Str, objects: [Object]) -> List<FlightId> {
  names = names_in(text, objects)
  entered = Set.of(names.filter(name => name.is_before_dabs()).map(name => name.flight))
  finished_at = text.bytes.find_bytes(`"finished":`) else text.size
  ticks = names.filter(name => {
    before_dabs = name.is_before_dabs()
    after_flight = name.before.ends_with(`"flight":`)
    in_list = name.is_in_list()
    has_entry = entered.has(name.flight)
    after_finished = name.at > finished_at
    is_tick(before_dabs, after_flight, in_list, has_entry, after_finished)
  })

  ticks.map(tick => tick.flight)
}

// Only where a name stands tells a tick from the start of an entry, and any one sign of that may
// have been damaged. The first row that matches decides.
table is_tick(
  before_dabs: Bool,
  after_flight: Bool,
  in_list: Bool,
  has_entry: Bool,
  after_finished: Bool,
) -> Bool {
  // It starts an entry, whatever has happened to the text before it.
  true | _    | _    | _    | _    => false
  // A cut from the start of some entry has run up to this tick. That takes both signs to believe.
  _    | true | true | true | _    => true
  // It starts an entry whose rest is damaged or cut off.
  _    | true | _    | _    | _    => false
  // It's still in the list of ticks, though the word "finished" may be damaged.
  _    | _    | true | _    | _    => true
  // The list is damaged on both sides. But its flight's entry is elsewhere, and no flight has two.
  _    | _    | _    | true | _    => true
  // Its flight's entry is lost as well, but it comes after the word "finished".
  _    | _    | _    | _    | true => true
  // No sign is left, so it may be all that remains of a flight that was only begun.
  _    | _    | _    | _    | _    => false
}
