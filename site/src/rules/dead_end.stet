// Finds where the trouble lies, when the player's work leaves no flight.
import ./overlay { Overlay, is_flight, keep_within_reach, keeps }
import ./snapshot { Placement }
import ./survey { Survey }

// These are the indexes of the two ends of some consecutive snapshots.
pub data Run { first: Size, last: Size } where first <= last

// Each snapshot of the run could go in a place that's open to it, a drift away from the one before.
spec fn can_be_placed(survey: Survey, run: Run) -> Bool {
  any places: List<Placement> {
    places.size == run.last - run.first + 1
      and is_flight(places)
      and every i in 0..places.size { survey.is_open(run.first + i, places[i]) }
  }
}

// The run can't be placed, but every shorter one can, and so can every earlier one of its length.
pub spec fn Run.is_dead_end_of(self, survey: Survey) -> Bool {
  @last < survey.pins.size and not can_be_placed(survey, self) and every other: Run {
    if other.last < survey.pins.size and other.comes_before(self) { can_be_placed(survey, other) }
  }
}

spec fn Run.comes_before(self, other: Run) -> Bool {
  @last - @first < other.last - other.first
    or (@last - @first == other.last - other.first and @first < other.first)
}

// This is only for a survey that leaves no flight.
pub fn find_dead_end(survey: Survey) -> Run {
  require survey.overlays().any(overlay => overlay.is_empty())
  claim result.is_dead_end_of(survey)

  open = List.filled_by(survey.pins.size, i => survey.open_places(i))
  for drifts in 0..open.size - 1 {
    for first in 0..open.size - drifts {
      if is_blocked(open[first..first + drifts + 1]) { return Run { first, last: first + drifts } }
    }
  }

  Run { first: 0, last: open.size - 1 }
}

fn is_blocked(overlays: [Overlay]) -> Bool {
  var within_reach: List<Overlay> = overlays
  keep_within_reach(edit within_reach)
  within_reach.any(overlay => overlay.is_empty())
}
