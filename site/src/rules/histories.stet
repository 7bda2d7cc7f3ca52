// Undo and Redo for the flights that aren't open. They aren't saved.
import extra/undo { History }
import ./flight_id { FlightId }
import ./logbook { Logbook }
import ./survey { Survey }

// Each step of a history is a whole map, so it only suits the work that it was left with.
data Left { work: Survey, history: History<Survey> }

pub type Histories { flights: Map<FlightId, Left> = Map() }

pub fn Histories.new() -> Histories { Histories {} }

pub fn Histories.put_away(
  edit self,
  flight: FlightId,
  work: Survey,
  take history: History<Survey>,
) {
  claim identical(@flights.get(flight), some(Left { work, history: old history }))

  // However many flights are opened, none pushes another's history out.
  claim every other: FlightId {
    other == flight or identical(@flights.get(other), (old @flights).get(other))
  }

  @flights[flight] = Left { work, history }
}

pub fn Histories.take_out(edit self, flight: FlightId, work: Survey) -> History<Survey> {
  // A flight gets back its own history, and never one that was left with another map.
  claim if (old @flights).get(flight) is some(left) and left.work == work {
    identical(result, left.history)
  } else {
    not result.can_undo() and not result.can_redo()
  }

  claim every other: FlightId {
    other == flight or identical(@flights.get(other), (old @flights).get(other))
  }

  if @flights.swap_remove(flight) is some(left) and left.work == work { return left.history }
  History<Survey>.new()
}

// Another tab's change ends a flight's Undo and Redo, even if that tab later takes it back.
pub fn Histories.forget_changed(edit self, book: Logbook) {
  @flights.retain((flight, left) => book.entry(flight).survey(left.work.clues) == left.work)
}
