// Keeps the bookmarks in the browser.
import json
import storage
import ../rules/bookmarks { Bookmarks }
import ../rules/flight_id { FlightId }
import ./saves
import ./shelf { Shelf }

// Until there are any, the order of the logbook stands in.
live slot =
  storage.slot("bookmarks", Bookmarks { flights: saves.book.entries.map(entry => entry.flight) })

var shelf = Shelf(:local, "bookmarks")

// The flights that there has been no room to mark.
var waiting = Bookmarks {}

// These are the stored ones, or after a failed save those that this tab tried to store.
pub live bookmarks = @slot.value

pub fn mark(flight: FlightId) {
  @waiting.mark(flight)
  @shelf.look_again()
  var next = @shelf.read(json.try_decode<Bookmarks>) else copy @bookmarks
  for unsaved in @waiting.flights { next.mark(unsaved) }
  @slot.set(next)
  if not @slot.has_failed { @waiting = Bookmarks {} }
}
