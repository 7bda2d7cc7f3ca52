// The advice that's different during a trial.
import ./advice { Advice, about_trouble, listed }
import ./rules/chart { Square, squares }
import ./rules/clues { Answer }
import ./rules/snapshot { Placement }
import ./rules/trial { Trial }

const until_it_ends = "That can’t be changed until you keep or drop the trial."

// Reads out what the trial has added to the map, for someone who can't see it.
pub fn about_trial(trial: Trial) -> Text {
  added = squares(trial.survey.chart.side)
    .filter(square => trial.survey.chart.at(square) != trial.before.chart.at(square))
  "On trial: {listed([supposed_pin(trial)] + added.map(square => square.name()))}."
}

fn supposed_pin(trial: Trial) -> Text {
  "snapshot {trial.snapshot + 1} on {trial.place.middle().name()}"
}

type Culprit = earlier_work | supposed_pin | pin_or_later_move

// Says how far back the warning on a trial's map goes.
fn culprit(trial: Trial) -> Culprit {
  // A right place that's supposed on right work is never blamed by itself, and nor is that work. A
  // finished map has no warning to explain.
  claim every answer: Answer {
    if answer.explains(trial.before.clues)
        and trial.before.agrees_with(answer)
        and answer.flight[trial.snapshot] == trial.place {
      result == :pin_or_later_move
        or trial.before.chart == answer.land
        or trial.start.chart == answer.land
    }
  }

  if about_trouble(trial.before, trial.before.overlays()) is not none { return :earlier_work }
  if about_trouble(trial.start, trial.start.overlays()) is not none { return :supposed_pin }
  :pin_or_later_move
}

// Hint is off, and trouble that was there already says nothing about the supposed place.
pub fn about_trouble_on_trial(trial: Trial, trouble: Advice) -> Advice {
  supposed = supposed_pin(trial)
  detail = match culprit(trial) {
    :earlier_work =>
      "Something was wrong before this trial. Drop it, and then undo or ask for a hint."
    :supposed_pin =>
      "If your other work is right, supposing {supposed} was wrong. Rule it out, drop it or undo."
    :pin_or_later_move => "If your earlier work is right, supposing {supposed} was wrong, or a later move was. Rule it out only if those moves were forced."
  }

  Advice { ..trouble, detail }
}

// Returns none unless the snapshot is on a pin or a cross that the trial can't change.
pub fn about_settled_snapshot(trial: Trial, index: Size, laid: Placement?) -> Advice? {
  name = "Snapshot {index + 1}"
  if trial.start.pins[index] is some(place) {
    state = if index == trial.snapshot { "is on trial" } else { "is pinned" }
    return Advice { headline: "{name} {state} on {place.middle().name()}.", detail: until_it_ends }
  }

  if not trial.start.is_crossed(index, try laid) { return none }
  Advice { headline: "{name} is crossed off here.", detail: until_it_ends }
}

// Returns none for the windmill, and for a square that the trial's later moves have filled.
pub fn about_settled_square(trial: Trial, square: Square) -> Advice? {
  if trial.start.chart.at(square) is none or square == trial.start.clues.landmark { return none }
  source = if trial.start.pin_showing(square) is some(index) {
    "comes from snapshot {index + 1}"
  } else {
    "was painted before this trial"
  }

  Advice { headline: "{square.name()} {source}.", detail: until_it_ends }
}
