// What's kept between visits. An entry has the player's moves and not the puzzle, which is set
// again from its flight's wind and number.
import json { Json }
import ./chart { Square, squares }
import ./clues { Clues }
import ./flight_id { FlightId }
import ./setter { Wind }
import ./snapshot { Placement }
import ./survey { Paint, Survey }
import ./tally { Tally }

pub data Dab { square: Square, paint: Paint }

pub data Entry {
  flight: FlightId,
  dabs: List<Dab> = [],
  pins: List<Placement?> = [],
  tally: Tally = Tally {},
}

pub fn Entry.of(flight: FlightId, survey: Survey, tally: Tally) -> Entry {
  dabs = squares(survey.ink.side).filter_map(square => {
    Dab { square, paint: try Paint.of(try survey.ink.at(square)) }
  })

  Entry { flight, dabs, pins: survey.pins, tally }
}

// The moves are made again under the game's rules, so any that don't make sense are left out.
pub fn Entry.survey(self, clues: Clues) -> Survey {
  var survey = Survey(clues)
  for dab in @dabs { survey.paint(dab.square, dab.paint) }
  for index, pin in @pins {
    if pin is some(place) and index < clues.snapshots.size { survey.pin(index, place) }
  }

  survey
}

// The entry that was touched last is at the end. A flight stays `finished` if it's played again.
pub data Logbook { entries: List<Entry> = [], finished: List<FlightId> = [] }
Logbook is Json

pub fn Logbook.entry(self, flight: FlightId) -> Entry {
  // A flight never opens with another's work, and one that hasn't been played opens blank.
  claim result.flight == flight
  claim if @entries.any(entry => entry.flight == flight) {
    @entries.has(result)
  } else {
    result == Entry { flight }
  }

  @entries.first_where(entry => entry.flight == flight) else Entry { flight }
}

pub fn Logbook.record(edit self, entry: Entry, is_finished: Bool) {
  // Playing one flight never loses the work on another.
  claim every other in old @entries { other.flight == entry.flight or @entries.has(other) }
  claim every other: FlightId {
    other == entry.flight or @entry(other) == (old self).entry(other)
  }

  claim @entries.last() == entry and @entry(entry.flight) == entry

  // No tick is ever taken off, and only finishing a flight earns one.
  claim every flight: FlightId {
    @finished.has(flight) == (old @finished.has(flight) or (is_finished and flight == entry.flight))
  }

  @entries.retain(other => other.flight != entry.flight)
  @entries.push(entry)
  if is_finished and not @finished.has(entry.flight) { @finished.push(entry.flight) }
}

pub fn Logbook.latest_flight(self) -> FlightId { @entries.last()?.flight else FlightId {} }

pub fn Logbook.latest_flight_in(self, wind: Wind) -> FlightId {
  @entries.last_where(entry => entry.flight.wind == wind)?.flight else FlightId { wind }
}
