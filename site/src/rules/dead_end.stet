// Finds where the trouble lies, when the player's work leaves no flight.
import ./overlay { Overlay, is_flight, is_on_a_flight, keep_within_reach, keeps }
import ./snapshot { Placement }
import ./survey { Survey }

// These are the indexes of the two ends of some consecutive snapshots.
pub data Run { first: Size, last: Size } where first <= last

// Each snapshot of the run could go in a place that's open to it, a drift away from the one before.
spec fn can_be_placed(survey: Survey, run: Run) -> Bool {
  opaque

  any places: List<Placement> { is_flight(places) and is_open_to(survey, run, places) }
}

spec fn is_open_to(survey: Survey, run: Run, places: [Placement]) -> Bool {
  places.size == run.last - run.first + 1
    and every i in 0..places.size { survey.is_open(run.first + i, places[i]) }
}

// The run can't be placed, but every shorter one can, and so can every earlier one of its length.
pub spec fn Run.is_dead_end_of(self, survey: Survey) -> Bool {
  @last < survey.pins.size and not can_be_placed(survey, self) and every other: Run {
    if other.last < survey.pins.size and other.comes_before(self) { can_be_placed(survey, other) }
  }
}

spec fn Run.comes_before(self, other: Run) -> Bool {
  @last - @first < other.last - other.first
    or (@last - @first == other.last - other.first and @first < other.first)
}

// Panics if the survey leaves some flight.
pub fn find_dead_end(survey: Survey) -> Run {
  claim result.is_dead_end_of(survey)

  open = List.filled_by(survey.pins.size, i => survey.open_places(i))
  for drifts in 0..open.size {
    invariant every run: Run {
      if run.last < open.size and run.last - run.first < drifts { can_be_placed(survey, run) }
    }

    for first in 0..open.size - drifts {
      invariant every run: Run {
        if run.first < first and run.last - run.first == drifts { can_be_placed(survey, run) }
      }

      run = Run { first, last: first + drifts }
      if is_blocked(survey, open, run) { return run }
    }
  }

  panic("if no flight is left, the whole series can't be placed")
}

fn is_blocked(survey: Survey, open: [Overlay], run: Run) -> Bool {
  proved require run.last < open.size == survey.pins.size
  proved require every i in 0..open.size {
    every place: Placement { open[i].has(place) == survey.is_open(i, place) }
  }

  claim result == not can_be_placed(survey, run)

  var overlays: List<Overlay> = open[run.first..run.last + 1]
  keep_within_reach(edit overlays)
  prove overlays[0].is_empty() or is_on_a_flight(overlays, 0, overlays[0][0])
  overlays[0].is_empty()
}
