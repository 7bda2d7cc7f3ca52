// Puts the state of the game into words.
import ./rules/chart { Chart, Square, alike_is_equal, squares }
import ./rules/clues { Answer }
import ./rules/dead_end { Run, find_dead_end }
import ./rules/overlay { Overlay }
import ./rules/snapshot { Placement }
import ./rules/survey { Paint, Survey }
import ./rules/tally { Tally }

pub type Tone = plain | good | bad | hint

// If the advice is about one square, the map picks that out.
pub data Advice { tone: Tone = :plain, headline: Text, detail: Text, square: Square? = none }

// Gives "a", "a and b", or "a, b and c".
pub fn listed(items: [Text]) -> Text {
  if items.size < 2 { return items.join("") }
  "{items[..items.size - 1].join(", ")} and {items[items.size - 1]}"
}

// `shown` is the snapshot's overlay, or none if the player has turned those off.
pub fn about_snapshot(survey: Survey, index: Size, shown: Overlay?, laid: Placement?) -> Advice {
  name = "Snapshot {index + 1}"
  if survey.pins[index] is some(place) {
    return Advice {
      headline: "{name} is pinned on {place.middle().name()}.",
      detail: "Pick another, or unpin this one to move it.",
    }
  }

  if laid is some(place) {
    if about_clash(survey, index, place) is some(clash) { return clash }
    if not survey.is_crossed(index, place) { return about_fit(name, shown, place) }
    return Advice {
      headline: "{name} is crossed off here.",
      detail: "Restore it if you think that it could have been taken here after all.",
    }
  }

  overlay = shown else return Advice {
    headline: "Where was snapshot {index + 1} taken?",
    detail: "Drag it onto the map, and turn it until it matches what’s there.",
  }

  if overlay.size == 1 {
    return Advice {
      headline: "{name} can only go in one place.",
      detail: "Press the red marker on the map to lay it there.",
    }
  }

  Advice {
    headline: "{name} could go in {overlay.size} places.",
    detail: "Press a red marker to try one, or pick a snapshot that has fewer.",
  }
}

fn about_clash(survey: Survey, index: Size, place: Placement) -> Advice? {
  clashes = survey.clues.snapshots[index].clashes(place, survey.chart)
  if clashes.is_empty() { return none }
  detail = if clashes.any(square => survey.chart.at(square) is none) {
    "There’s only one windmill, and it’s on {survey.clues.landmark.name()}."
  } else {
    "It clashes with the map on {listed(clashes.map(square => square.name()))}."
  }

  Advice { tone: :bad, headline: "Snapshot {index + 1} doesn’t fit here.", detail }
}

fn about_fit(name: Str, shown: Overlay?, place: Placement) -> Advice {
  overlay = shown else return Advice {
    headline: "{name} fits here.",
    detail: "Pin it if you’re sure. It has to be one or two squares from the shots before and after it.",
  }

  if not overlay.has(place) {
    return Advice {
      tone: :bad,
      headline: "{name} fits here, but it’s out of reach.",
      detail: "The camera drifts only one or two squares between shots, and never stays put.",
    }
  }

  if overlay.size == 1 {
    return Advice {
      tone: :good,
      headline: "{name} fits here, and has no other place.",
      detail: "Pin it to copy its fields to the map.",
    }
  }

  Advice {
    headline: "{name} fits here.",
    detail: "But this is one of {overlay.size} places, so it may belong somewhere else.",
  }
}

pub fn about_brush(paint: Paint?) -> Advice {
  terrain = paint else return Advice {
    headline: "Rubbing out.",
    detail: "Press or drag over squares that you’ve painted.",
  }

  Advice {
    headline: "Painting {terrain.name}.",
    detail: "Press or drag over the squares that you’re sure of.",
  }
}

pub fn about_fixed_square(survey: Survey, square: Square) -> Advice {
  index = survey.pin_showing(square) else return about_landmark
  if square == survey.clues.landmark { return about_landmark }
  Advice {
    headline: "{square.name()} comes from snapshot {index + 1}.",
    detail: "Unpin that snapshot if you want to change it.",
  }
}

const about_landmark = Advice {
  headline: "The windmill stays where it is.",
  detail: "It’s the one thing that you know for certain.",
}

// Reads the map out, for someone who can't see it.
pub fn about_map(chart: Chart) -> Text {
  known = squares(chart.side).filter_map(square => "{square.name()} {(try chart.at(square)).name}")
  "{chart.side} by {chart.side} squares, with {listed(known)}."
}

pub fn about_square(survey: Survey, shown: List<Overlay>?, square: Square) -> Text {
  state = "{square.name()}: {survey.chart.at(square)?.name else "blank"}."
  overlays = shown else return state

  // When a mistake leaves no flight, every overlay is empty, which says nothing about this square.
  if overlays.any(overlay => overlay.is_empty()) { return state }
  numbers = witnesses(survey, overlays, square).map(index => "{index + 1}")
  match numbers.size {
    0 => "{state} No snapshot can show it."
    1 => "{state} Only snapshot {numbers[0]} can show it."
    2..=4 => "{state} Snapshots {listed(numbers)} can show it."
    else => "{state} {numbers.size} snapshots can show it."
  }
}

// Lists the snapshots that show the square clearly from some place in their overlays.
fn witnesses(survey: Survey, overlays: [Overlay], square: Square) -> List<Size> {
  require overlays.size == survey.pins.size
  claim every i: Size {
    result.has(i)
      == (i < overlays.size
        and any place in overlays[i] { survey.clues.snapshots[i].shows(place, square) is not none })
  }

  survey.indexes().filter(
    i => overlays[i].any(place => survey.clues.snapshots[i].shows(place, square) is not none)
  )
}

// Says so if the rules alone show that something on an unsolved map is wrong.
pub fn about_trouble(survey: Survey, overlays: [Overlay]) -> Advice? {
  // Someone who has made no mistake is never told that they have.
  claim every answer: Answer {
    if overlays == survey.overlays()
        and answer.explains(survey.clues)
        and survey.agrees_with(answer) {
      result is none or survey.chart == answer.land
    }
  }

  if overlays.any(overlay => overlay.is_empty()) {
    Run { first, last } = find_dead_end(survey)
    if first == last {
      return trouble("Snapshot {first + 1} has nowhere left to go.")
    }

    return trouble(
      "The camera couldn’t have drifted from snapshot {first + 1} to snapshot {last + 1}."
    )
  }

  all_squares = squares(survey.chart.side)
  if all_squares.first_where(square => witnesses(survey, overlays, square).is_empty())
      is some(unseen) {
    return trouble("No snapshot can show {unseen.name()} now.")
  }

  if survey.chart.filled_count() < all_squares.size { return none }
  prove every answer: Answer {
    if survey.agrees_with(answer) { survey.chart == answer.land }
  } by {
    alike_is_equal(survey.chart, answer.land)
  }

  trouble("The map is full, but no one flight could have seen it all.")
}

fn trouble(headline: Str) -> Advice {
  Advice {
    tone: :bad,
    headline,
    detail: "A pin, a painted square or a cross has to be wrong. Undo, or ask for a hint.",
  }
}

pub fn about_finish(tally: Tally) -> Advice {
  hints = counted(tally.hints, "hint", "hints")
  wrong_pins = counted(tally.wrong_pins, "wrong pin", "wrong pins")
  Advice {
    tone: :good,
    headline: if tally == Tally {} { "A perfect survey!" } else { "The map is complete!" },
    detail: "You rebuilt the countryside with {hints} and {wrong_pins}.",
  }
}

fn counted(count: Size, one: Str, many: Str) -> Text {
  if count == 0 { "no {many}" } else { count.with_noun(one, many) }
}
