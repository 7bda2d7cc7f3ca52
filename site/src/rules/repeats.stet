// Settles which entry a flight gets when several name it. Damage to an entry's wind or number can
// leave it under the name of another flight.
import ./flight_id { FlightId }
import ./logbook { Entry }
import ./setter { set_puzzle }

pub fn repeated_flights(entries: [Entry]) -> Set<FlightId> {
  claim every flight: FlightId {
    result.has(flight) == (entries.count(entry => entry.flight == flight) > 1)
  }

  var seen = Set<FlightId>(), repeated = Set<FlightId>()
  for done, entry in entries {
    invariant every flight: FlightId {
      count = entries[..done].count(other => other.flight == flight)
      seen.has(flight) == (count > 0) and repeated.has(flight) == (count > 1)
    }

    if seen.has(entry.flight) { repeated.add(entry.flight) }
    seen.add(entry.flight)
  }

  repeated
}

// Picks the one whose moves can all be made in that flight's puzzle, or none if that doesn't tell
// them apart.
pub fn rightful_entry(flight: FlightId, entries: [Entry]) -> Entry? {
  claim if result is some(entry) { entry.flight == flight }

  clues = set_puzzle(flight.wind, flight.number).clues
  playable = entries.filter(entry => entry.flight == flight and entry.is_playable(clues))
  first = try playable.first()
  if playable.all(entry => entry == first) { first } else { none }
}
