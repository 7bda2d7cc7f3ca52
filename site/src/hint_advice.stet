// Puts a hint into words, along with the reason for it.
import ./advice { Advice }
import ./rules/chart { Square }
import ./rules/dead_end { Run }
import ./rules/deduction { Step }
import ./rules/hint { Hint }
import ./rules/survey { Survey }

pub fn about_hint(hint: Hint, survey: Survey) -> Advice {
  match hint {
    :wrong_pin(index) =>
      tip("Snapshot {index + 1} wasn’t taken like that.", "Unpin it, and look again.")
    :wrong_paint(square) => {
      painted = survey.chart.at(square)?.name else "blank"
      tip("{square.name()} isn’t {painted}.", "Rub it out, and look again.", square: square)
    }
    :wrong_cross(cross) => tip(
      "Snapshot {cross.snapshot + 1} shouldn’t be crossed off here.",
      "Restore it, and look again.",
    )
    :step(step) => about_step(step, has_crosses_in_play(survey))
    :dead_end(cross, run) => tip(
      "Cross off snapshot {cross.snapshot + 1} here.",
      "With it here, {about_run(run)}{proviso(has_crosses_in_play(survey))}.",
    )
  }
}

// Without one of these, every overlay is what the map and the drift alone would make it.
fn has_crosses_in_play(survey: Survey) -> Bool {
  survey.indexes().any(index => not survey.crossed_places(index).is_empty())
}

fn proviso(has_crosses: Bool) -> Str {
  if has_crosses { ", given your crosses" } else { "" }
}

fn about_run(run: Run) -> Text {
  if run.first == run.last {
    return "snapshot {run.first + 1} would have nowhere left to go"
  }

  "the camera couldn’t have drifted from snapshot {run.first + 1} to snapshot {run.last + 1}"
}

fn about_step(step: Step, has_crosses: Bool) -> Advice {
  number = step.snapshot + 1
  pin_it = "Pin snapshot {number} here."
  given = proviso(has_crosses)
  match step.finding {
    :only_place(_) if has_crosses => tip(pin_it, "Given your crosses, it has no other place left.")
    :only_place(_) =>
      tip(pin_it, "It’s the only place that fits the map and is within the camera’s reach.")
    :only_view(_, square) => tip(
      pin_it,
      "Every square is clear in some snapshot, and nothing else could show {square.name()}{given}.",
      square: square,
    )
    :same_everywhere(square, paint) => tip(
      "Paint {paint.name} on {square.name()}.",
      "That’s what snapshot {number} shows there, from each of its places{given}.",
      square: square,
    )
  }
}

fn tip(headline: Str, detail: Str, square: Square? = none) -> Advice {
  Advice { tone: :hint, headline, detail, square }
}
