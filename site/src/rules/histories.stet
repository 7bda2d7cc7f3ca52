// Undo and Redo for the flights that aren't open. They aren't saved.
import ./flight_id { FlightId }
import ./logbook { Logbook }
import ./survey { Survey }
import ./workbench { Workbench }

// Each step of a history is a whole map, so it only suits the work that it was left with.
pub type Histories { flights: Map<FlightId, Workbench> = Map() }

pub fn Histories.new() -> Histories { Histories {} }

pub fn Histories.put_away(edit self, flight: FlightId, take bench: Workbench) {
  claim identical(@flights.get(flight), some(old bench))

  // However many flights are opened, none pushes another's history out.
  claim every other: FlightId {
    other == flight or identical(@flights.get(other), (old @flights).get(other))
  }

  @flights[flight] = bench
}

pub fn Histories.take_out(edit self, flight: FlightId, work: Survey) -> Workbench {
  // A flight gets back its own history, and never one that was left with another map.
  claim if (old @flights).get(flight) is some(left) and left.kept == work {
    identical(result, left)
  } else {
    result.kept == work and not result.can_undo() and not result.can_redo()
  }

  claim every other: FlightId {
    other == flight or identical(@flights.get(other), (old @flights).get(other))
  }

  if @flights.swap_remove(flight) is some(left) and left.kept == work { return left }
  Workbench(work)
}

// Another tab's change ends a flight's Undo and Redo, even if that tab later takes it back.
pub fn Histories.forget_changed(edit self, book: Logbook) {
  @flights.retain((flight, left) => book.entry(flight).survey(left.kept.clues) == left.kept)
}
