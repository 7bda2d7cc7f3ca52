import ./chart { squares }
import ./sketches { sketch_of, small_answer, small_clues, square_at }

const flight = small_answer.flight

test "a survey starts with only the landmark" {
  expect sketch_of(Survey(small_clues).chart) == ".... X... .... ...."
}

test "pinning a snapshot copies its clear fields, the right way round" {
  var survey = Survey(small_clues)
  expect survey.pin(0, flight[0])
  expect sketch_of(survey.chart) == "TT~. XR~. =R.. ...."
}

test "a snapshot can't be pinned twice, or over paint that it clashes with" {
  var survey = Survey(small_clues)
  expect survey.pin(1, flight[1]) and not survey.pin(1, flight[1])
  expect survey.paint(square_at("A1"), :water)
  expect not survey.pin(0, flight[0])
}

test "unpinning leaves what was painted, and what other snapshots show" {
  var survey = Survey(small_clues)
  survey.paint(square_at("A1"), :woods)
  survey.pin(0, flight[0])
  survey.pin(1, flight[1])
  survey.unpin(0)
  expect sketch_of(survey.chart) == "T.~= XR~= .R~. ...."
}

test "paint can't cover the landmark or a pinned snapshot, but can cover a blurred corner" {
  var survey = Survey(small_clues)
  expect not survey.paint(square_at("A2"), none)
  survey.pin(0, flight[0])
  expect not survey.paint(square_at("B1"), :crops)
  expect survey.paint(square_at("C3"), :crops)
}

test "a crossed place can't be pinned or crossed again until it's restored" {
  var survey = Survey(small_clues)
  expect survey.cross_off(1, flight[1]) and not survey.overlays()[1].has(flight[1])
  expect not survey.pin(1, flight[1]) and not survey.cross_off(1, flight[1])
  expect survey.restore(1, flight[1]) and not survey.restore(1, flight[1])
  expect survey == Survey(small_clues)
}

test "only a loose snapshot can be crossed off, and only where it fits" {
  var survey = Survey(small_clues)
  expect not survey.cross_off(0, flight[1])
  expect survey.pin(1, flight[1]) and not survey.cross_off(1, flight[1].turned())
}

test "a cross outlasts pins and unpins, and is listed only while it fits a loose snapshot" {
  var survey = Survey(small_clues)
  wrong = flight[1].turned()
  expect survey.cross_off(1, wrong)
  index = each(0, 1)
  expect survey.pin(index, flight[index]) and survey.crossed_places(1) == []
  survey.unpin(index)
  expect survey.crossed_places(1) == [wrong]
}

type Index = Int where 0 <= it < 4
type Move = paint(Square, Paint?) | pin(Index, Placement) | pin_rightly(Index) | unpin(Index)

test "after any moves, the map is just the ink and the pinned snapshots" (moves: List<Move>) {
  var survey = Survey(small_clues)
  for move in moves {
    match move {
      :paint(square, paint) => survey.paint(square, paint)
      :pin(index, place) => survey.pin(index, place)
      :pin_rightly(index) => survey.pin(index, flight[index])
      :unpin(index) => survey.unpin(index)
    }

    var expected = copy survey.ink
    for i, pin in survey.pins {
      place = pin else continue
      for square in squares(4) {
        if small_clues.snapshots[i].shows(place, square) is some(seen) {
          expected.set(square, seen)
        }
      }
    }

    expect survey.chart == expected
  }
}
