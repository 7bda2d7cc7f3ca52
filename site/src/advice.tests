import ./rules/sketches { small_answer, small_clues }
import ./rules/snapshot { Placement }

expect listed(["A1"]) == "A1" and listed(["1", "2", "3"]) == "1, 2 and 3"

fn trouble_with(survey: Survey) -> Text? { about_trouble(survey, survey.overlays())?.headline }

test "there's no trouble with a map that's right so far" {
  var survey = Survey(small_clues)
  survey.pin(0, small_answer.flight[0])
  expect trouble_with(survey) is none
}

test "two shots from the same spot are trouble, though both fit" {
  var clues = small_clues
  clues.snapshots = [clues.snapshots[2], clues.snapshots[2]]
  var survey = Survey(clues)
  for index in 0..2 { expect survey.pin(index, Placement { x: 2, y: 2, turn: 3 }) }
  expect trouble_with(survey) == "The camera couldn’t have drifted from snapshot 1 to snapshot 2."
}

test "a cross on a snapshot's only place is trouble, and the advice allows for that" {
  var survey = Survey(small_clues)
  expect survey.cross_off(0, small_answer.flight[0])
  expect about_trouble(survey, survey.overlays()) == Advice {
    tone: :bad,
    headline: "Snapshot 1 has nowhere left to go.",
    detail: "A pin, a painted square or a cross has to be wrong. Undo, or ask for a hint.",
  }
}

test "a square that's left out of every snapshot is trouble" {
  var clues = small_clues
  clues.snapshots.truncate(1)
  expect trouble_with(Survey(clues)) == "No snapshot can show D1 now."
}

type Index = Int where 0 <= it < 4
type Guess = paint(Square, Paint) | pin(Index, Placement) | pin_rightly(Index)

test "a caption that names the snapshots for a square never leaves out one that's pinned over it" (
  guesses: List<Guess>,
) {
  var survey = Survey(small_clues)
  for guess in guesses {
    match guess {
      :paint(square, paint) => survey.paint(square, paint)
      :pin(index, place) => survey.pin(index, place)
      :pin_rightly(index) => survey.pin(index, small_answer.flight[index])
    }
  }

  overlays = survey.overlays()
  for square in squares(small_clues.side) {
    index = survey.pin_showing(square) else continue
    (_, rest) = about_square(survey, overlays, square).cut('.')
    named = rest else ""
    expect named.contains("{index + 1}") or (named == "" and trouble_with(survey) is not none)
  }
}
