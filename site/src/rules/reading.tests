import ./chart { Square }
import ./flight_id { FlightId }
import ./logbook { Dab, Entry }
import ./setter { Wind, set_puzzle }
import ./survey { Survey }
import ./tally { Tally }

fn opened(text: Str) -> Logbook { read_logbook(text, Logbook {}) }

const junk = `{ } [ ] " , : \ x é 1 2 - null {} "marsh"`.words().list()

// Writes the logbook with bytes `from` to `to` of one entry or tick replaced.
fn damaged(book: Logbook, part: Str, from: Int, to: Int, replacement: Str) -> Text {
  (before, some(after)) = json.encode(book).cut_text(part) else panic("the part is in the book")
  "{before}{part[..from]}{replacement}{part[to..]}{after}"
}

fn expect_other_work(text: Str, book: Logbook, victim: FlightId) {
  found = opened(text)
  for entry in book.entries {
    expect entry.flight == victim or found.entry(entry.flight) == entry
  }

  expect found.finished == book.finished
}

type Third = Int where 0 <= it < 3

data Scratch { at: u16, length: u8, marks: List<u8> }

fn Scratch.on(self, book: Logbook, part: Str, after: Str = "") -> Text {
  from = Int(@at) % part.size
  replacement = @marks.map(mark => junk[Int(mark) % junk.size]).join("")
  damaged(
    book,
    after + part,
    after.size + from,
    after.size + min(from + @length, part.size),
    replacement,
  )
}

// The flights are those that a lost wind or number would most easily be taken for.
fn three_flights(work: [Entry; 3], ticks: [Bool; 3]) -> Logbook {
  var book = Logbook {}
  for i, wind in [Wind.gale, Wind.zephyr, Wind.gust] {
    book.record(Entry { ..work[i], flight: FlightId { wind } }, ticks[i])
  }

  book
}

test "whatever is done to one entry, the other entries and all the ticks are read" (
  work: [Entry; 3],
  ticks: [Bool; 3],
  victim: Third,
  scratch: Scratch,
) {
  book = three_flights(work, ticks)
  entry = book.entries[victim]
  expect_other_work(scratch.on(book, json.encode(entry)), book, entry.flight)
}

test "whatever is done to one tick, all the work and the other ticks are read" (
  work: [Entry; 3],
  victim: Third,
  scratch: Scratch,
) {
  book = three_flights(work, [true; 3])
  earlier = book.finished[..victim].map(tick => "{json.encode(tick)},").join("")
  tick = book.finished[victim]
  found = opened(scratch.on(book, json.encode(tick), after: `"finished":[` + earlier))
  expect found.entries == book.entries
  expect book.finished.all(other => other == tick or found.finished.has(other))
}

// Zephyr 1 is finished, Zephyr 2 has a pin and a cross, and Gale 1 has a painted square.
fn played_book() -> Logbook {
  var book = Logbook {}
  book.record(Entry.of(FlightId {}, set_puzzle(:zephyr, 1).solution(), Tally {}), true)
  puzzle = set_puzzle(:zephyr, 2)
  var pinned = Survey(puzzle.clues)
  expect pinned.cross_off(1, pinned.fitting(1)[0])
  pinned.pin(4, puzzle.answer.flight[4])
  book.record(Entry.of(FlightId { number: 2 }, pinned, Tally { hints: 1 }), false)
  dabs: List<Dab> = [Dab { square: Square { x: 7, y: 1 }, paint: :woods }]
  book.record(Entry { flight: FlightId { wind: :gale }, dabs, pins: List.filled(16, none) }, false)
  book
}

test "no slip of one character in a real entry costs another flight anything" {
  set_time_limit(120s)
  book = played_book()
  for entry in book.entries {
    part = json.encode(entry)
    for at in 0..part.size {
      for replacement in junk + [""] {
        expect_other_work(damaged(book, part, at, at + 1, replacement), book, entry.flight)
      }
    }
  }
}

test "a logbook that's sound reads back, however it's spaced" (work: [Entry; 3], ticks: [Bool; 3]) {
  book = three_flights(work, ticks)
  expect opened(json.pretty(json.encode(book))) == book
}

test "an entry that has lost any of its parts is left out, and the text is kept" {
  book = played_book()
  part = json.encode(book.entries[1])
  name = each(
    "flight",
    "wind",
    "number",
    "dabs",
    "pins",
    "turn",
    "crosses",
    "tally",
    "hints",
    "wrong_pins",
  )
  text = json.encode(book).replace(part, part.replace("\"{name}\"", `"lost"`))
  expect opened(text)
    == Logbook { ..book, entries: [book.entries[0], book.entries[2]], unread: text }
}

test "an entry whose cross has lost any of its parts is left out" {
  book = played_book()
  (before, some(after)) = json.encode(book).cut_text(`"crosses":[{`) else panic("it has a cross")
  name = each("snapshot", "place", "turn")
  (ahead, some(behind)) = after.cut_text(name) else panic("a cross has that part")
  text = before + `"crosses":[{` + "{ahead}lost{behind}"
  expect opened(text)
    == Logbook { ..book, entries: [book.entries[0], book.entries[2]], unread: text }
}

test "a save from before there were crosses isn't damaged" {
  var book = played_book()
  book.entries[1].crosses = []
  text = json.encode(book).replace(`"crosses":[],`, "")
  expect not text.contains("crosses") and opened(text) == book
}

test "a tick that has lost its wind or its number doesn't go to another flight" {
  expect opened(`{"entries": [], "finished": [{"wind": "gale"}, {"number": 7}]}`).finished == []
}

test "a field that a later release has added isn't damage" {
  book = played_book()
  expect opened(json.encode(book).replace(`"dabs"`, `"seconds":5,"dabs"`)) == book
}

test "a save that's cut short keeps the entries that are whole" {
  book = played_book()
  expect opened(json.encode(book).cut_text("woods").0).entries == book.entries[..2]
}

test "two entries for one flight are both left out if either could be its own" {
  var book = played_book()
  book.entries.push(Entry { flight: FlightId { wind: :gale }, tally: Tally { hints: 2 } })
  text = json.encode(book)
  expect opened(text) == Logbook { ..book, entries: book.entries[..2], unread: text }
}
