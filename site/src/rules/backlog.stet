// The logbook that's stored, and the work and the ticks that are waiting to be saved over it.
// They're kept apart, since other tabs may change what's stored before there's room.
import ./clues { Clues }
import ./flight_id { FlightId }
import ./logbook { Entry, Logbook }

data Unsaved { entry: Entry, clues: Clues }

pub type Backlog {
  stored: Logbook,
  work: Map<FlightId, Unsaved> = Map(),
  ticks: List<FlightId> = [],
}
  claim every flight, unsaved in @work { unsaved.entry.flight == flight }

pub fn Backlog.new(take stored: Logbook) -> Backlog { Backlog { stored } }

spec fn Backlog.entry(self, flight: FlightId) -> Entry {
  @work.get(flight)?.entry else @stored.entry(flight)
}

spec fn Backlog.has_tick(self, flight: FlightId) -> Bool {
  @ticks.has(flight) or @stored.finished.has(flight)
}

// This is what the tab shows, and what it tries to save.
pub fn Backlog.book(self) -> Logbook {
  claim every flight: FlightId {
    result.entry(flight) == @entry(flight) and result.finished.has(flight) == @has_tick(flight)
  }

  claim result.unread == @stored.unread

  var book = copy @stored
  for _, unsaved in @work {
    invariant every flight: FlightId {
      book.entry(flight) == if _rest.has(flight) { @stored.entry(flight) } else { @entry(flight) }
    }

    book.record(unsaved.entry, false)
  }

  // Even adding nothing would copy a long list of ticks, on every move.
  if not @ticks.is_empty() {
    book.finished.extend(@ticks.filter(tick => not @stored.finished.has(tick)))
  }

  book
}

pub fn Backlog.record(edit self, entry: Entry, clues: Clues, is_finished: Bool) {
  claim every flight: FlightId {
    if flight == entry.flight {
      @entry(flight) == entry and @has_tick(flight) == (is_finished or (old self).has_tick(flight))
    } else {
      @entry(flight) == (old self).entry(flight)
        and @has_tick(flight) == (old self).has_tick(flight)
    }
  }

  @work[entry.flight] = Unsaved { entry, clues }
  if is_finished and not @ticks.has(entry.flight) { @ticks.push(entry.flight) }
}

// Takes in what's stored now.
pub fn Backlog.take_in(edit self, take newer: Logbook) {
  // No tick is lost, whether it's this tab's or another's, and none is made up.
  claim every flight: FlightId {
    @has_tick(flight) == ((old @ticks).has(flight) or (old newer).finished.has(flight))
  }

  // Unsaved moves give way only to another tab's change to that map. All else is as it was stored.
  claim every flight: FlightId {
    if (old @work).get(flight) is some(unsaved)
        and not is_overtaken(unsaved, old @stored, old newer) {
      @entry(flight) == Entry { ..unsaved.entry, tally: @entry(flight).tally }
    } else {
      @entry(flight) == (old newer).entry(flight)
    }
  }

  @work.retain((_, unsaved) => not is_overtaken(unsaved, @stored, newer))
  for flight, edit unsaved in @work {
    unsaved.entry.tally.add_rise(@stored.entry(flight).tally, newer.entry(flight).tally)
  }

  @stored = newer
}

// No tab ever removes an entry, so one that has gone was cleared or damaged, and not played.
fn is_overtaken(unsaved: Unsaved, older: Logbook, newer: Logbook) -> Bool {
  flight = unsaved.entry.flight
  newer.entries.any(entry => entry.flight == flight)
    and not newer.entry(flight).has_same_map(older.entry(flight), unsaved.clues)
}
