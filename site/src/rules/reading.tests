// These go through `read_logbook`, and so test whole.stet, salvage.stet and repeats.stet too.
import json
import ./chart { Square }
import ./flight_id { FlightId }
import ./logbook { Dab, Entry }
import ./setter { Wind, set_puzzle }
import ./survey { Survey }
import ./tally { Tally }

fn opened(text: Str) -> Logbook { read_logbook(text, Logbook {}) }

const junk = `{ } [ ] " , : \ x é 1 2 - null {} "marsh"`.words().list()

// Writes the logbook with bytes `from` to `to` of one entry or tick replaced.
fn damaged(book: Logbook, part: Str, from: Int, to: Int, replacement: Str) -> Text {
  (before, some(after)) = json.encode(book).cut_text(part) else panic("the part is in the book")
  "{before}{part[..from]}{replacement}{part[to..]}{after}"
}

fn expect_other_work(text: Str, book: Logbook, victim: FlightId) {
  found = opened(text)
  for entry in book.entries {
    expect entry.flight == victim or found.entry(entry.flight) == entry
  }

  expect found.finished == book.finished
}

type Third = Int where 0 <= it < 3

data Scratch { at: u16, length: u8, marks: List<u8> }

fn Scratch.on(self, book: Logbook, part: Str, after: Str = "") -> Text {
  from = Int(@at) % part.size
  replacement = @marks.map(mark => junk[Int(mark) % junk.size]).join("")
  damaged(
    book,
    after + part,
    after.size + from,
    after.size + min(from + @length, part.size),
    replacement,
  )
}

// The flights are those that a lost wind or number would most easily be taken for.
fn three_flights(work: [Entry; 3], ticks: [Bool; 3]) -> Logbook {
  var book = Logbook {}
  for i, wind in [Wind.gale, Wind.zephyr, Wind.gust] {
    book.record(Entry { ..work[i], flight: FlightId { wind } }, ticks[i])
  }

  book
}

test "whatever is done to one entry, the other entries and all the ticks are read" (
  work: [Entry; 3],
  ticks: [Bool; 3],
  victim: Third,
  scratch: Scratch,
) {
  book = three_flights(work, ticks)
  entry = book.entries[victim]
  expect_other_work(scratch.on(book, json.encode(entry)), book, entry.flight)
}

test "whatever is done to one tick, all the work and the other ticks are read" (
  work: [Entry; 3],
  victim: Third,
  scratch: Scratch,
) {
  book = three_flights(work, [true; 3])
  earlier = book.finished[..victim].map(tick => "{json.encode(tick)},").join("")
  tick = book.finished[victim]
  found = opened(scratch.on(book, json.encode(tick), after: `"finished":[` + earlier))
  expect found.entries == book.entries
  expect book.finished.all(other => other == tick or found.finished.has(other))
}

// Zephyr 1 is finished, Zephyr 2 has a pin and a cross, and Gale 1 has a painted square.
fn played_book() -> Logbook {
  var book = Logbook {}
  book.record(Entry.of(FlightId {}, set_puzzle(:zephyr, 1).solution(), Tally {}), true)
  puzzle = set_puzzle(:zephyr, 2)
  var pinned = Survey(puzzle.clues)
  expect pinned.cross_off(1, pinned.fitting(1)[0])
  pinned.pin(4, puzzle.answer.flight[4])
  book.record(Entry.of(FlightId { number: 2 }, pinned, Tally { hints: 1 }), false)
  dabs: List<Dab> = [Dab { square: Square { x: 7, y: 1 }, paint: :woods }]
  book.record(Entry { flight: FlightId { wind: :gale }, dabs, pins: List.filled(16, none) }, false)
  book
}

test "no slip of one character in a real entry costs another flight anything" {
  set_time_limit(120s)
  book = played_book()
  for entry in book.entries {
    part = json.encode(entry)
    for at in 0..part.size {
      for replacement in junk + [""] {
        expect_other_work(damaged(book, part, at, at + 1, replacement), book, entry.flight)
      }
    }
  }
}

test "a logbook that's sound reads back, however it's spaced" (work: [Entry; 3], ticks: [Bool; 3]) {
  book = three_flights(work, ticks)
  expect opened(json.pretty(json.encode(book))) == book
}

test "an entry that has lost any of its parts is left out, and the text is kept" {
  book = played_book()
  part = json.encode(book.entries[1])
  name = each(
    "flight",
    "wind",
    "number",
    "dabs",
    "pins",
    "turn",
    "crosses",
    "tally",
    "hints",
    "wrong_pins",
  )
  text = json.encode(book).replace(part, part.replace("\"{name}\"", `"lost"`))
  expect opened(text)
    == Logbook { ..book, entries: [book.entries[0], book.entries[2]], unread: text }
}

test "an entry whose cross has lost any of its parts is left out" {
  book = played_book()
  (before, some(after)) = json.encode(book).cut_text(`"crosses":[{`) else panic("it has a cross")
  name = each("snapshot", "place", "turn")
  (ahead, some(behind)) = after.cut_text(name) else panic("a cross has that part")
  text = before + `"crosses":[{` + "{ahead}lost{behind}"
  expect opened(text)
    == Logbook { ..book, entries: [book.entries[0], book.entries[2]], unread: text }
}

test "a save from before there were crosses isn't damaged" {
  var book = played_book()
  book.entries[1].crosses = []
  text = json.encode(book).replace(`"crosses":[],`, "")
  expect not text.contains("crosses") and opened(text) == book
}

test "a tick that has lost its wind or its number doesn't go to another flight" {
  expect opened(`{"entries": [], "finished": [{"wind": "gale"}, {"number": 7}]}`).finished == []
}

test "a field that a later release has added isn't damage" {
  book = played_book()
  expect opened(json.encode(book).replace(`"dabs"`, `"seconds":5,"dabs"`)) == book
}

test "a save that's cut short keeps the entries that are whole" {
  book = played_book()
  expect opened(json.encode(book).cut_text("woods").0).entries == book.entries[..2]
}

test "two entries for one flight are both left out if either could be its own" {
  var book = played_book()
  book.entries.push(Entry { flight: FlightId { wind: :gale }, tally: Tally { hints: 2 } })
  text = json.encode(book)
  expect opened(text) == Logbook { ..book, entries: book.entries[..2], unread: text }
}

// Four zephyrs have been played. The first and the third may have ticks.
fn book_with_ticks(count: Third) -> Logbook {
  var book = Logbook {}
  for number in 1..=4 {
    book.record(Entry { flight: FlightId { number } }, number % 2 == 1 and number < 2 * count)
  }

  book
}

// Gives where each entry begins and ends in the book's text, and then each tick.
fn spans(book: Logbook) -> List<(Int, Int)> {
  text = json.encode(book)
  var found = List<(Int, Int)>()
  for part in book.entries.map(entry => json.encode(entry))
      + book.finished.map(tick => json.encode(tick)) {
    after = found.last()?.1 else 0
    from = after + (text.bytes[after..].find_bytes(part) else panic("the part is in the book"))
    found.push((from, from + part.size))
  }

  found
}

const frame_junk = junk + `# "entries": "finished": "finished":[ ]} "tally"`.words().list()

test "whatever is done between and around the entries and ticks, they're all read, and no more" (
  ticks: Third,
  scratches: [List<u8>?; 7],
) {
  book = book_with_ticks(ticks)
  sound = json.encode(book)
  var text = "", done = 0
  for i, (from, to) in spans(book) + [(sound.size, sound.size)] {
    marks = scratches[i]?.map(mark => frame_junk[Int(mark) % frame_junk.size]).join("")
    text.add("{marks else sound[done..from]}{sound[from..to]}")
    done = to
  }

  expect opened(text).entries == book.entries and opened(text).finished == book.finished
}

test "no stretch of damage costs an entry or a tick that it leaves whole, or ticks another flight" {
  set_time_limit(120s)
  book = book_with_ticks(each(1, 2))
  (sound, parts) = (json.encode(book), spans(book))
  mark = each("#", " ", "", ",")

  // Only the last two entries are near enough to the ticks to matter.
  for from in parts[2].0..sound.size {
    for to in from + 1..=sound.size {
      filling = if mark == "," { "," } else { mark.repeat(to - from) }
      text = "{sound[..from]}{filling}{sound[to..]}"
      found = opened(text)
      is_whole = parts.map(((start, end)) => to <= start or end <= from)
      for i, entry in book.entries {
        expect found.entries.has(entry) or not is_whole[i]
        expect book.finished.has(entry.flight) or not found.finished.has(entry.flight)
      }

      for i, tick in book.finished {
        // A cut from an entry's name to a tick can leave just the text that a flight which was only
        // begun would. That takes the loss of the tick's own entry.
        is_like_a_name = not is_whole[tick.number - 1]
          and text.replace(" ", "").contains(`"flight":` + json.encode(tick))
        expect found.finished.has(tick) or not is_whole[book.entries.size + i] or is_like_a_name
      }
    }
  }
}

test "a flight that was only begun gets no tick when nothing but its name is left" {
  book = book_with_ticks(2)
  entry = book.entries[each(1, 3)]
  name = json.encode(entry.flight)
  text =
    json.encode(book).replace(json.encode(entry), each("", "#", "[") + name + each("", "#", "]"))
  expect opened(text).finished == book.finished
  expect opened(text.replace("finished", "finishes")).finished == book.finished
  expect opened(text.cut_text(name).0 + name).finished == [] and opened(name).finished == []
}

test "ticks are read from a damaged save however it's spaced, or if it's run together with another" {
  book = book_with_ticks(2)
  text = json.encode(book)
  expect opened(json.pretty(text).replace("finished", "finishes")).finished == book.finished
  expect Set.of(opened(text + text).finished) == Set.of(book.finished)
}
