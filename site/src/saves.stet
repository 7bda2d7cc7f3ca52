// Keeps the logbook and the settings in the browser.
import storage
import ./game
import ./rules/bookmarks { Bookmarks }
import ./rules/flight_id { FlightId }
import ./rules/logbook { Entry, Logbook }
import ./rules/reading { read_logbook }
import ./rules/survey { Survey }
import ./rules/tally { Tally }

// The first release kept the logbook here. It's only read, to start the one below.
live first_slot = storage.slot("logbook", Logbook {}, from_text: read_logbook)

// `:unsent` is the area that outlasts a crash.
live slot =
  storage.slot("logbook", @first_slot.value, from_text: read_logbook, area: :unsent, on.outside_change: game.catch_up())

pub live book = @slot.value

// A save replaces all of a flight's work, so it takes one of these, to show that this tab has seen
// that work.
pub check UpToDate { pub flight: FlightId }

// Takes in any save that this tab hasn't heard of, and returns none if that changed the flight.
pub fn check_up_to_date(flight: FlightId) -> UpToDate? {
  seen = @book.entry(flight)
  @slot.read_again()
  if @book.entry(flight) == seen { UpToDate { flight } } else { none }
}

pub fn record(checked: UpToDate, survey: Survey, tally: Tally, is_finished: Bool) {
  entry = Entry.of(checked.flight, survey, tally)
  @slot.change(it => it.record(entry, is_finished))
  bookmark(checked.flight)
}

// Until there are any, the order of the logbook stands in.
live bookmark_slot =
  storage.slot("bookmarks", Bookmarks { flights: @book.entries.map(entry => entry.flight) })

pub live bookmarks = @bookmark_slot.value

pub fn bookmark(flight: FlightId) { @bookmark_slot.change(it => it.mark(flight)) }

live overlay_setting = storage.slot("shows overlays", true)

// With the overlays off, the player finds each snapshot's place by eye.
pub live shows_overlays = @overlay_setting.value

pub fn show_overlays(is_on: Bool) { @overlay_setting.set(is_on) }
