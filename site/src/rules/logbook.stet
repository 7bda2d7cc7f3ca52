// What's kept between visits. An entry has the player's moves and not the puzzle, which is set
// again from its flight's wind and number.
import json { Json }
import ./chart { Square, alike_is_equal, squares }
import ./clues { Clues }
import ./flight_id { FlightId }
import ./snapshot { Placement }
import ./survey { Cross, Paint, Survey, ink_pins_and_crosses_are_all }
import ./tally { Tally }

pub data Dab { square: Square, paint: Paint }

pub data Entry {
  flight: FlightId,
  dabs: List<Dab> = [],
  pins: List<Placement?> = [],
  crosses: List<Cross> = [],
  tally: Tally = Tally {},
}

Entry is Json

// The entry has the survey's pins and crosses, and a dab for each square that was painted and for
// no other.
spec fn Entry.holds(self, survey: Survey) -> Bool {
  @pins == survey.pins
    and @crosses == survey.crosses
    and (every dab in @dabs { survey.ink.at(dab.square) == dab.paint })
    and every square: Square {
      survey.ink.at(square) is none
        or square == survey.clues.landmark
        or @dabs.any(dab => dab.square == square)
    }
}

pub fn Entry.of(flight: FlightId, survey: Survey, tally: Tally) -> Entry {
  claim result.flight == flight and result.tally == tally and result.holds(survey)

  dabs = squares(survey.ink.side).filter_map(square => {
    Dab { square, paint: try Paint.of(try survey.ink.at(square)) }
  })

  Entry { flight, dabs, pins: survey.pins, crosses: survey.crosses, tally }
}

// The moves are made again under the game's rules, so any that don't make sense are left out.
pub fn Entry.survey(self, clues: Clues) -> Survey {
  claim result.clues == clues
  claim every saved: Survey {
    if saved.clues == clues and @holds(saved) { result == saved }
  }

  // The crosses come first, since paint or a pin may have left some where they no longer fit.
  var survey = Survey(clues)
  for done, Cross { snapshot, place } in @crosses {
    invariant every saved: Survey {
      if saved.clues == clues and @holds(saved) { survey.crosses == @crosses[..done] }
    }

    if snapshot < clues.snapshots.size { survey.cross_off(snapshot, place) }
  }

  for done, dab in @dabs {
    invariant every saved: Survey {
      if saved.clues == clues and @holds(saved) {
        survey.ink.is_part_of(saved.ink)
          and every i in 0..done { survey.ink.at(@dabs[i].square) == @dabs[i].paint }
      }
    }

    survey.paint(dab.square, dab.paint)
  }

  prove every saved: Survey {
    if saved.clues == clues and @holds(saved) { survey.ink == saved.ink }
  } by {
    alike_is_equal(survey.ink, saved.ink)
  }

  for index, pin in @pins {
    invariant every saved: Survey {
      if saved.clues == clues and @holds(saved) {
        survey.ink == saved.ink
          and survey.chart.is_part_of(saved.chart)
          and every i in 0..@pins.size {
            survey.pins[i] == if i < index { @pins[i] } else { none }
          }
      }
    }

    if pin is some(place) and index < clues.snapshots.size { survey.pin(index, place) }
  }

  prove every saved: Survey {
    if saved.clues == clues and @holds(saved) { survey == saved }
  } by {
    ink_pins_and_crosses_are_all(survey, saved)
  }

  survey
}

// Whether they give the same paint, pins and crosses, whatever their tallies.
pub fn Entry.has_same_map(self, other: Entry, clues: Clues) -> Bool {
  claim result == (@survey(clues) == other.survey(clues))

  self == other or @survey(clues) == other.survey(clues)
}

// Whether `survey` would make every one of the moves.
pub fn Entry.is_playable(self, clues: Clues) -> Bool {
  survey = @survey(clues)
  (@pins.is_empty() or @pins == survey.pins)
    and @crosses == survey.crosses
    and @dabs.all(dab => survey.ink.at(dab.square) == dab.paint)
}

// The entry that was touched last is at the end. A flight stays `finished` if it's played again.
pub data Logbook {
  entries: List<Entry> = [],
  finished: List<FlightId> = [],
  // The damaged text that this was read from, until that has been kept somewhere else.
  unread: Text? = none,
}

Logbook is Json

pub spec fn Logbook.has_no_flight_twice(self) -> Bool {
  every flight: FlightId { @entries.count(entry => entry.flight == flight) <= 1 }
}

pub fn Logbook.entry(self, flight: FlightId) -> Entry {
  // A flight never opens with another's work, and one that hasn't been played opens blank.
  claim result.flight == flight
  claim if @entries.any(entry => entry.flight == flight) {
    @entries.has(result)
  } else {
    result == Entry { flight }
  }

  @entries.first_where(entry => entry.flight == flight) else Entry { flight }
}

pub fn Logbook.record(edit self, entry: Entry, is_finished: Bool) {
  // Playing one flight never loses the work on another.
  claim every other in old @entries { other.flight == entry.flight or @entries.has(other) }
  claim every other: FlightId {
    other == entry.flight or @entry(other) == (old self).entry(other)
  }

  claim @entries.last() == entry and @entry(entry.flight) == entry
  claim if (old self).has_no_flight_twice() { @has_no_flight_twice() }
  claim @unread == old @unread

  // No tick is ever taken off, and only finishing a flight earns one.
  claim every flight: FlightId {
    @finished.has(flight) == (old @finished.has(flight) or (is_finished and flight == entry.flight))
  }

  @entries.retain(other => other.flight != entry.flight)
  @entries.push(entry)
  if is_finished and not @finished.has(entry.flight) { @finished.push(entry.flight) }
}

// Saving a flight and opening it again gives back the same paint, pins, crosses, map and tally,
// whatever else the logbook has. This is never run.
pub fn a_save_brings_back_the_same_work(
  take book: Logbook,
  flight: FlightId,
  survey: Survey,
  tally: Tally,
  is_finished: Bool,
) -> Bool {
  claim result

  book.record(Entry.of(flight, survey, tally), is_finished)
  saved = book.entry(flight)
  saved.survey(survey.clues) == survey and saved.tally == tally
}

pub proof fn reads_back_from_json(book: Logbook) {
  claim json.try_decode<Logbook>(json.encode(book)) == book
}
