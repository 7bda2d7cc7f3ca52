// Puts the state of the game into words.
import ./rules/overlay { Overlay }
import ./rules/snapshot { Placement }
import ./rules/survey { Survey }

pub type Tone = plain | good | bad

pub data Advice { tone: Tone = :plain, headline: Text, detail: Text }

// Gives "a", "a and b", or "a, b and c".
pub fn listed(items: [Text]) -> Text {
  if items.size < 2 { return items.join("") }
  "{items[..items.size - 1].join(", ")} and {items[items.size - 1]}"
}

pub fn about_snapshot(survey: Survey, index: Size, overlay: Overlay, laid: Placement?) -> Advice {
  name = "Snapshot {index + 1}"
  if survey.pins[index] is some(place) {
    return Advice {
      headline: "{name} is pinned on {place.middle().name()}.",
      detail: "Pick another, or unpin this one to move it.",
    }
  }

  if laid is some(place) { return about_place(survey, index, overlay, place) }
  if overlay.size == 1 {
    return Advice {
      headline: "{name} can only go in one place.",
      detail: "Press the red marker on the map to lay it there.",
    }
  }

  Advice {
    headline: "{name} could go in {overlay.size} places.",
    detail: "Press a red marker to try one, or pick a snapshot that has fewer.",
  }
}

fn about_place(survey: Survey, index: Size, overlay: Overlay, place: Placement) -> Advice {
  name = "Snapshot {index + 1}"
  clashes = survey.clues.snapshots[index].clashes(place, survey.chart)
  if clashes.any(square => survey.chart.at(square) is none) {
    return Advice {
      tone: :bad,
      headline: "{name} doesn’t fit here.",
      detail: "There’s only one windmill, and it’s on {survey.clues.landmark.name()}.",
    }
  }

  if not clashes.is_empty() {
    return Advice {
      tone: :bad,
      headline: "{name} doesn’t fit here.",
      detail: "It clashes with the map on {listed(clashes.map(square => square.name()))}.",
    }
  }

  if not overlay.has(place) {
    return Advice {
      tone: :bad,
      headline: "{name} fits here, but it’s out of reach.",
      detail: "The camera drifts only one or two squares between shots, and never stays put.",
    }
  }

  if overlay.size == 1 {
    return Advice {
      tone: :good,
      headline: "{name} fits here, and has no other place.",
      detail: "Pin it to copy its fields to the map.",
    }
  }

  Advice {
    headline: "{name} fits here.",
    detail: "But this is one of {overlay.size} places, so it may belong somewhere else.",
  }
}
