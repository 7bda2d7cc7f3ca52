// A hint points out a mistake if there is one, and otherwise gives the next step of the reasoning.
import ./chart { Square, longest_side, squares }
import ./dead_end { Run, find_dead_end }
import ./deduction { Step, is_with_pin, next_deduction }
import ./puzzle { Puzzle }
import ./survey { Cross, Survey, ink_pins_and_crosses_are_all }

pub type Hint =
  | wrong_pin(Size)
  | wrong_paint(Square)
  | wrong_cross(Cross)
  | step(Step)
  // This is how a hint looks ahead. A pin there would leave the run no way to be placed.
  | dead_end(Cross, Run)

pub fn find_hint(puzzle: Puzzle, survey: Survey) -> Hint? {
  require survey.clues == puzzle.clues
  spec answer = puzzle.answer

  // A hint never misleads.
  claim match result {
    some(:wrong_pin(i)) => survey.pins[i] is not none and survey.pins[i] != answer.flight[i]
    some(:wrong_paint(square)) =>
      survey.chart.at(square) is not none and survey.chart.at(square) != answer.land.at(square)
    some(:wrong_cross(cross)) =>
      survey.crosses.has(cross) and answer.flight[cross.snapshot] == cross.place
    some(:step(step)) => step.is_true_of(answer)
    some(:dead_end(cross, _)) => answer.flight[cross.snapshot] != cross.place
    none => true
  }

  // Its reason is true, and its move can be made. It never passes over a mistake.
  claim match result {
    some(:wrong_pin(_)) => true
    some(:wrong_paint(square)) =>
      square.is_within(survey.chart.side) and not survey.is_fixed(square)
    some(:wrong_cross(cross)) => survey.crossed_places(cross.snapshot).has(cross.place)
      and every i in 0..cross.snapshot { not survey.is_crossed(i, answer.flight[i]) }
    some(:step(step)) =>
      survey.agrees_with(answer) and step.has_true_reason(survey, survey.overlays())
    some(:dead_end(cross, run)) => survey.agrees_with(answer)
      and survey.can_place(cross.snapshot, cross.place)
      and survey.overlays()[cross.snapshot].has(cross.place)
      and is_dead_end_after(run, survey, cross)
    none => survey.agrees_with(answer)
  }

  claim if result is some(:step(step)) {
    match step.finding {
      :only_place(place) | :only_view(place, _) => survey.can_place(step.snapshot, place)
      :same_everywhere(square, _) =>
        square.is_within(survey.chart.side) and not survey.is_fixed(square)
    }
  }

  for i, pin in survey.pins {
    if pin is some(place) and place != puzzle.answer.flight[i] { return :wrong_pin(i) }
  }

  for square in squares(longest_side) {
    if not is_right(survey, puzzle, square) { return :wrong_paint(square) }
  }

  for snapshot, place in puzzle.answer.flight {
    if survey.is_crossed(snapshot, place) { return :wrong_cross(Cross { snapshot, place }) }
  }

  prove survey.agrees_with(answer)
  match try next_deduction(survey, :trying) {
    :step(step) => :step(step)
    :only_way_on(snapshot, way_on) => {
      place = survey.overlays()[snapshot].first_where(other => other != way_on)
        else panic("a deduction only looks ahead if there's more than one place")
      cross = Cross { snapshot, place }
      :dead_end(cross, dead_end_after(survey, cross))
    }
  }
}

fn dead_end_after(survey: Survey, cross: Cross) -> Run {
  require cross.snapshot < survey.pins.size and survey.can_place(cross.snapshot, cross.place)
  claim is_dead_end_after(result, survey, cross)

  var tried = copy survey
  tried.pin(cross.snapshot, cross.place)
  prove every pinned: Survey {
    if is_with_pin(pinned, survey, cross.snapshot, cross.place) { pinned == tried }
  } by {
    ink_pins_and_crosses_are_all(pinned, tried)
  }

  find_dead_end(tried)
}

// With the snapshot pinned where the cross would go, this is the run that a warning would name.
spec fn is_dead_end_after(run: Run, survey: Survey, cross: Cross) -> Bool {
  opaque

  every pinned: Survey {
    if is_with_pin(pinned, survey, cross.snapshot, cross.place) { run.is_dead_end_of(pinned) }
  }
}

fn is_right(survey: Survey, puzzle: Puzzle, square: Square) -> Bool {
  survey.chart.at(square) is none or survey.chart.at(square) == puzzle.answer.land.at(square)
}
