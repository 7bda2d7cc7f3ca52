// Works a puzzle out as a person would, a step at a time and without guessing. The setter uses this
// to decide what it may blur, and a hint is just the next deduction.
import ./chart { Square, squares }
import ./clues { Answer, Clues }
import ./overlay { Overlay, keeps }
import ./snapshot { Placement }
import ./survey { Paint, Survey, ink_pins_and_crosses_are_all }

// How much reasoning a puzzle may ask for. Each skill takes in the ones before it.
pub type Skill = placing | comparing | trying

// Nobody wants to weigh up more places than this for one snapshot.
const most_places_to_weigh = 4

pub type Finding =
  // The snapshot's overlay is down to one place.
  | only_place(Placement)
  // No other snapshot could show this square clearly, and this one could only from here.
  | only_view(Placement, Square)
  // Wherever the snapshot goes, it shows the same thing on this square.
  | same_everywhere(Square, Paint)

// A step is read straight off the overlays.
pub data Step { snapshot: Size, finding: Finding }

pub type Deduction =
  | step(Step)
  // This looks ahead. Each of the snapshot's other places would leave another with nowhere to go.
  | only_way_on(snapshot: Size, place: Placement)

pub spec fn Step.is_true_of(self, answer: Answer) -> Bool {
  @snapshot < answer.flight.size and match @finding {
    :only_place(place) | :only_view(place, _) => answer.flight[@snapshot] == place
    :same_everywhere(square, paint) => answer.land.at(square) == paint
  }
}

// The reason that a hint gives for the step is true of these overlays, and there's a move to make.
pub spec fn Step.has_true_reason(self, survey: Survey, overlays: [Overlay]) -> Bool {
  if not (@snapshot < overlays.size == survey.pins.size) { return false }
  overlay = overlays[@snapshot]
  picture = survey.clues.snapshots[@snapshot]
  survey.pins[@snapshot] is none and match @finding {
    :only_place(place) => overlay.has(place) and overlay.all(other => other == place)
    :only_view(place, square) => overlay.has(place)
      and picture.shows(place, square) is not none
      and is_only_view(@snapshot, place, square, survey.clues, overlays)
    :same_everywhere(square, paint) => survey.chart.at(square) is none
      and not overlay.is_empty()
      and overlay.all(place => picture.shows(place, square) == paint)
  }
}

pub spec fn Deduction.is_true_of(self, answer: Answer) -> Bool {
  match self {
    :step(step) => step.is_true_of(answer)
    :only_way_on(snapshot, place) =>
      snapshot < answer.flight.size and answer.flight[snapshot] == place
  }
}

pub spec fn Deduction.has_true_reason(self, survey: Survey, overlays: [Overlay]) -> Bool {
  match self {
    :step(step) => step.has_true_reason(survey, overlays)
    :only_way_on(snapshot, place) => snapshot < overlays.size == survey.pins.size
      and survey.pins[snapshot] is none
      and overlays[snapshot].has(place)
      and overlays[snapshot].all(
        other => other == place or strands_another(survey, snapshot, other)
      )
  }
}

// No other snapshot shows the square from any of its places, and nor does this one from elsewhere.
spec fn is_only_view(
  snapshot: Size,
  place: Placement,
  square: Square,
  clues: Clues,
  overlays: [Overlay],
) -> Bool {
  overlays.size == clues.snapshots.size and every i in 0..overlays.size {
    every other in overlays[i] {
      clues.snapshots[i].shows(other, square) is none or (i == snapshot and other == place)
    }
  }
}

// With the snapshot pinned there, some other would have no place.
spec fn strands_another(survey: Survey, snapshot: Size, place: Placement) -> Bool {
  every pinned: Survey {
    if is_with_pin(pinned, survey, snapshot, place) {
      any other in 0..pinned.pins.size { other != snapshot and pinned.overlays()[other].is_empty() }
    }
  }
}

pub spec fn is_with_pin(after: Survey, before: Survey, snapshot: Size, place: Placement) -> Bool {
  after.clues == before.clues
    and after.ink == before.ink
    and after.crosses == before.crosses
    and every i in 0..after.pins.size {
      after.pins[i] == if i == snapshot { some(place) } else { before.pins[i] }
    }
}

// The answer obeys the rules, and nothing in the survey has ruled it out.
spec fn is_still_possible(answer: Answer, survey: Survey) -> Bool {
  answer.explains(survey.clues) and survey.agrees_with(answer)
}

// Returns the easiest that there is, or none if the skill doesn't find one.
pub fn next_deduction(survey: Survey, skill: Skill) -> Deduction? {
  claim every answer: Answer {
    if result is some(next) and is_still_possible(answer, survey) { next.is_true_of(answer) }
  }

  claim if result is some(next) { next.has_true_reason(survey, survey.overlays()) }

  // Placing never compares places, and only trying looks ahead.
  claim match result {
    some(:step(step)) => step.finding is :only_place(_) or skill != :placing
    some(:only_way_on(_, _)) => skill == :trying
    none => true
  }

  overlays = survey.overlays()
  if find_only_place(survey, overlays) is some(step) { return :step(step) }
  if skill == :placing { return none }
  if find_same_everywhere(survey, overlays) is some(step) { return :step(step) }
  if find_only_view(survey, overlays) is some(step) { return :step(step) }
  if skill == :comparing { return none }
  find_only_way_on(survey, overlays)
}

fn find_only_place(survey: Survey, overlays: [Overlay]) -> Step? {
  proved require overlays == survey.overlays()
  claim if result is some(step) { step.has_true_reason(survey, overlays) }
  claim every answer: Answer {
    if result is some(step) and keeps(overlays, answer.flight) { step.is_true_of(answer) }
  }

  for snapshot, overlay in overlays {
    if survey.pins[snapshot] is none and overlay is [place] {
      return Step { snapshot, finding: :only_place(place) }
    }
  }

  none
}

fn find_same_everywhere(survey: Survey, overlays: [Overlay]) -> Step? {
  proved require overlays == survey.overlays()
  claim if result is some(step) { step.has_true_reason(survey, overlays) }
  claim every answer: Answer {
    if result is some(step) and answer.explains(survey.clues) and keeps(overlays, answer.flight) {
      step.is_true_of(answer)
    }
  }

  for snapshot, overlay in overlays {
    if not (2 <= overlay.size <= most_places_to_weigh) { continue }
    picture = survey.clues.snapshots[snapshot]
    for square in overlay[0].squares() {
      terrain = picture.shows(overlay[0], square) else continue
      paint = Paint.of(terrain) else continue
      if survey.chart.at(square) is none
          and overlay.all(place => picture.shows(place, square) == terrain) {
        return Step { snapshot, finding: :same_everywhere(square, paint) }
      }
    }
  }

  none
}

fn find_only_view(survey: Survey, overlays: [Overlay]) -> Step? {
  proved require overlays == survey.overlays()
  claim if result is some(step) { step.has_true_reason(survey, overlays) }
  claim every answer: Answer {
    if result is some(step) and answer.explains(survey.clues) and keeps(overlays, answer.flight) {
      step.is_true_of(answer)
    }
  }

  for square in squares(survey.clues.side) {
    (snapshot, place) = only_view_of(square, survey.clues, overlays) else continue
    if survey.pins[snapshot] is none {
      return Step { snapshot, finding: :only_view(place, square) }
    }
  }

  none
}

// Returns the snapshot and the placement that show the square clearly, if there's just one.
fn only_view_of(square: Square, clues: Clues, overlays: [Overlay]) -> (Size, Placement)? {
  require overlays.size == clues.snapshots.size
  claim if result is some((snapshot, place)) {
    snapshot < overlays.size
      and overlays[snapshot].has(place)
      and clues.snapshots[snapshot].shows(place, square) is not none
      and is_only_view(snapshot, place, square, clues, overlays)
  }

  views = List.filled_by(
    overlays.size,
    i => overlays[i].filter(place => clues.snapshots[i].shows(place, square) is not none),
  )
  snapshot = try views.find_where(places => not places.is_empty())
  if views[snapshot + 1..].any(places => not places.is_empty()) { return none }
  [place] = views[snapshot] else return none
  (snapshot, place)
}

fn find_only_way_on(survey: Survey, overlays: [Overlay]) -> Deduction? {
  proved require overlays == survey.overlays()
  claim if result is some(next) { next.has_true_reason(survey, overlays) }
  claim every answer: Answer {
    if result is some(next)
        and is_still_possible(answer, survey)
        and keeps(overlays, answer.flight) {
      next.is_true_of(answer)
    }
  }

  for snapshot, overlay in overlays {
    if not (2 <= overlay.size <= most_places_to_weigh) { continue }
    if overlay.filter(place => not leaves_no_flight(survey, snapshot, place)) is [place] {
      return :only_way_on(snapshot, place)
    }
  }

  none
}

fn leaves_no_flight(survey: Survey, snapshot: Size, place: Placement) -> Bool {
  require snapshot < survey.pins.size
  claim every answer: Answer {
    if result and is_still_possible(answer, survey) { answer.flight[snapshot] != place }
  }

  claim if result { strands_another(survey, snapshot, place) }

  var tried = copy survey
  if not tried.pin(snapshot, place) { return false }
  prove every pinned: Survey {
    if is_with_pin(pinned, survey, snapshot, place) { pinned == tried }
  } by {
    ink_pins_and_crosses_are_all(pinned, tried)
  }

  tried.overlays().any(overlay => overlay.is_empty())
}

// Makes the move that was deduced. Returns false if the survey wouldn't take it.
fn act_on(edit survey: Survey, next: Deduction) -> Bool {
  claim survey.clues == old survey.clues
  claim every answer: Answer {
    if is_still_possible(answer, old survey) and next.is_true_of(answer) {
      survey.agrees_with(answer)
    }
  }

  match next {
    :only_way_on(snapshot, place) => survey.pin(snapshot, place)
    :step(step) => match step.finding {
      :only_place(place) | :only_view(place, _) => survey.pin(step.snapshot, place)
      :same_everywhere(square, paint) => survey.paint(square, paint)
    }
  }
}

// Goes as far as the skill allows. Whatever it paints or pins is so in every possible answer.
pub fn deduce(clues: Clues, skill: Skill) -> Survey {
  claim result.clues == clues
  claim every answer: Answer {
    if answer.explains(clues) { result.agrees_with(answer) }
  }

  var survey = Survey(clues)
  while next_deduction(survey, skill) is some(next) {
    // No move rules out a possible answer. This is why a puzzle that's fully deduced has only one.
    invariant every answer: Answer {
      if answer.explains(clues) { survey.agrees_with(answer) }
    }

    if not act_on(edit survey, next) { panic("a deduction is always a move that can be made") }
  }

  survey
}
