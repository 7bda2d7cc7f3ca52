// Reads the logbook from the text that's stored, and as much of it as it can if that's damaged.
import json
import ./logbook { Logbook }
import ./repeats { repeated_flights, rightful_entry }
import ./salvage { salvage }
import ./whole { WholeLogbook, read_whole }

// `stand_in` is for a text in which no flight is left.
pub fn read_logbook(text: Str, stand_in: Logbook) -> Logbook {
  // Nothing is left out unless the result says so, and has the text.
  claim result.unread == text or json.means(text, result)
  claim result.has_no_flight_twice()

  // What the page saves is read back as it was, and is never taken for damage.
  claim every saved: Logbook {
    if text == json.encode(saved) and saved.has_no_flight_twice() { result == saved }
  }

  var book = read_whole<Logbook, WholeLogbook>(text) else salvage(text, stand_in)
  for flight in repeated_flights(book.entries) {
    owner = rightful_entry(flight, book.entries)
    book.entries.retain(entry => entry.flight != flight)
    if owner is some(entry) { book.entries.push(entry) }
    book.unread = text
  }

  book
}
