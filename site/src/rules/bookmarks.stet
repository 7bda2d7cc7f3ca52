// Which flight to go back to in each wind. These are saved apart from the logbook, since they
// change whenever a flight is opened.
import json { Json }
import ./flight_id { FlightId }
import ./setter { Wind }

// The flight that was opened or played last is at the end.
pub data Bookmarks { flights: List<FlightId> = [] }
Bookmarks is Json

pub fn Bookmarks.mark(edit self, flight: FlightId) {
  @flights.retain(other => other.wind != flight.wind)
  @flights.push(flight)
}

pub fn Bookmarks.latest(self) -> FlightId { @flights.last() else FlightId {} }

pub fn Bookmarks.latest_in(self, wind: Wind) -> FlightId {
  @flights.last_where(flight => flight.wind == wind) else FlightId { wind }
}

test "each wind remembers its own latest flight" {
  var bookmarks = Bookmarks {}
  for (wind, number) in [(Wind.gust, 7), (Wind.gust, 3), (Wind.gale, 2)] {
    bookmarks.mark(FlightId { wind, number })
  }

  expect bookmarks.latest() == FlightId { wind: :gale, number: 2 }
  expect bookmarks.latest_in(:gust).number == 3
  expect bookmarks.latest_in(:breeze) == FlightId { wind: :breeze, number: 1 }
}
