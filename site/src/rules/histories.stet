// Undo and Redo for the flights that aren't open. They aren't saved.
import extra/undo { History }
import ./flight_id { FlightId }
import ./logbook { Logbook }
import ./survey { Survey }

// Each step of a history is a whole map, so it only suits the work that it was left with.
data Left { work: Survey, history: History<Survey> }

pub type Histories { flights: Map<FlightId, Left> = Map() }

pub fn Histories.new() -> Histories { Histories {} }

pub fn Histories.put_away(
  edit self,
  flight: FlightId,
  work: Survey,
  take history: History<Survey>,
) {
  @flights[flight] = Left { work, history }
}

// Gives an empty history unless the flight was left with this very work.
pub fn Histories.take_out(edit self, flight: FlightId, work: Survey) -> History<Survey> {
  if @flights.swap_remove(flight) is some(left) and left.work == work { return left.history }
  History<Survey>.new()
}

// Another tab's change ends a flight's Undo and Redo, even if that tab later takes it back.
pub fn Histories.forget_changed(edit self, book: Logbook) {
  @flights.retain((flight, left) => book.entry(flight).survey(left.work.clues) == left.work)
}
