// Puts a hint into words, along with the reason for it.
import ./advice { Advice }
import ./rules/chart { Square }
import ./rules/deduction { Step }
import ./rules/hint { Hint }
import ./rules/survey { Survey }

pub fn about_hint(hint: Hint, survey: Survey) -> Advice {
  match hint {
    :wrong_pin(index) =>
      tip("Snapshot {index + 1} wasn’t taken like that.", "Unpin it, and look again.")
    :wrong_paint(square) => {
      painted = survey.chart.at(square)?.name else "blank"
      tip("{square.name()} isn’t {painted}.", "Rub it out, and look again.", square: square)
    }
    :step(step) => about_step(step)
  }
}

fn about_step(step: Step) -> Advice {
  number = step.snapshot + 1
  pin_it = "Pin snapshot {number} here."
  match step.finding {
    :only_place(_) =>
      tip(pin_it, "It’s the only place that fits the map and is within the camera’s reach.")
    :only_view(_, square) => tip(
      pin_it,
      "Every square is clear in some snapshot, and nothing else could show {square.name()}.",
      square: square,
    )
    :only_way_on(_) =>
      tip(pin_it, "Anywhere else, it would leave another snapshot with nowhere to go.")
    :same_everywhere(square, paint) => tip(
      "Paint {paint.name} on {square.name()}.",
      "That’s what snapshot {number} shows there, from each of its places.",
      square: square,
    )
  }
}

fn tip(headline: Str, detail: Str, square: Square? = none) -> Advice {
  Advice { tone: :hint, headline, detail, square }
}
