import ./flight_id { FlightNumber }
import ./setter { Wind, set_puzzle }
import ./sketches { small_answer, small_clues, square_at }
import ./snapshot { Placement }
import ./survey { Paint }

test "a mistake is pointed out before any step" {
  puzzle = Puzzle.of(small_clues, small_answer, :placing) else panic("it's a fair puzzle")
  var survey = Survey(small_clues)
  survey.paint(square_at("A1"), :woods)
  expect find_hint(puzzle, survey) is some(:step(_))
  survey.paint(square_at("A4"), :water)
  expect find_hint(puzzle, survey) == :wrong_paint(square_at("A4"))
  expect survey.pin(2, small_answer.flight[2].turned())
  expect find_hint(puzzle, survey) == :wrong_pin(2)
}

test "a wrong cross is pointed out after wrong paint, lowest number first" {
  puzzle = Puzzle.of(small_clues, small_answer, :placing) else panic("it's a fair puzzle")
  var survey = Survey(small_clues)
  for index in [2, 1] { expect survey.cross_off(index, small_answer.flight[index]) }
  expect find_hint(puzzle, survey)
    == :wrong_cross(Cross { snapshot: 1, place: small_answer.flight[1] })
  survey.paint(square_at("A4"), :water)
  expect find_hint(puzzle, survey) == :wrong_paint(square_at("A4"))
}

fn follow(edit survey: Survey, hint: Hint) {
  match hint {
    :wrong_pin(i) => survey.unpin(i)
    :wrong_paint(square) => expect survey.paint(square, none)
    :wrong_cross(cross) => expect survey.restore(cross.snapshot, cross.place)
    :dead_end(cross, _) => expect survey.cross_off(cross.snapshot, cross.place)
    :step(step) => match step.finding {
      :same_everywhere(square, paint) => expect survey.paint(square, paint)
      :only_place(place) | :only_view(place, _) => expect survey.pin(step.snapshot, place)
    }
  }
}

fn first_dead_end(survey: Survey, index: Size) -> Placement? {
  survey.overlays()[index].first_where(place => {
    var pinned = copy survey
    pinned.pin(index, place) and pinned.overlays()[index].is_empty()
  })
}

// The rows are those of the table in README.md. A hint is always the easiest step that there is.
test "each wind's hints call for the reasoning that it promises" (
  wind: Wind,
  number: FlightNumber,
) {
  set_time_limit(120s)
  puzzle = set_puzzle(wind, number)
  var survey = Survey(puzzle.clues), compares = 0, looks_ahead = 0
  while find_hint(puzzle, survey) is some(hint) {
    match hint {
      :step(step) => if step.finding is not :only_place(_) { compares += 1 }
      :dead_end(cross, _) => {
        looks_ahead += 1
        expect cross.place == first_dead_end(survey, cross.snapshot)
      }
      else => panic("no mistake has been made")
    }

    follow(edit survey, hint)
  }

  expect puzzle.is_solved_by(survey)
  expect match wind {
    :zephyr => compares == 0 and looks_ahead == 0
    :breeze => compares > 0 and looks_ahead == 0
    :gust => compares + looks_ahead > 0
    :gale => looks_ahead > 0
  }
}

type Guess =
  | paint(Square, Paint)
  | pin(snapshot: u8, choice: u8)
  | cross_off(snapshot: u8, choice: u8)
  | cross_off_wrongly(snapshot: u8)

test "whatever has been guessed, the hints lead to the whole map" (
  wind: Wind,
  number: u8,
  guesses: List<Guess>,
) {
  set_time_limit(120s)
  puzzle = set_puzzle(wind, number)
  var survey = Survey(puzzle.clues)
  for guess in guesses {
    match guess {
      :paint(square, paint) => survey.paint(square, paint)
      :pin(snapshot, choice) => {
        index = Int(snapshot) % wind.shots
        places = survey.fitting(index)
        if not places.is_empty() { survey.pin(index, places[Int(choice) % places.size]) }
      }
      :cross_off(snapshot, choice) => {
        index = Int(snapshot) % wind.shots
        places = survey.overlays()[index]
        if not places.is_empty() { survey.cross_off(index, places[Int(choice) % places.size]) }
      }
      :cross_off_wrongly(snapshot) => {
        index = Int(snapshot) % wind.shots
        survey.cross_off(index, puzzle.answer.flight[index])
      }
    }
  }

  while find_hint(puzzle, survey) is some(hint) {
    before = survey.overlays()
    follow(edit survey, hint)

    // A step adds detail, so no overlay gains a place.
    for i, overlay in survey.overlays() {
      expect hint is not (:step(_) | :dead_end(_, _)) or overlay.all(place => before[i].has(place))
    }
  }

  expect survey.chart == puzzle.answer.land
}
