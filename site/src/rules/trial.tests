import ./sketches { small_answer, small_clues, square_at }

const flight = small_answer.flight

// It has a pin, a painted square and a cross from before, and supposes the second snapshot.
fn small_trial() -> Trial {
  var survey = Survey(small_clues)
  expect survey.cross_off(2, flight[2].turned()) and survey.paint(square_at("D4"), :woods)
  expect survey.pin(0, flight[0])
  Trial.of(survey, 1, flight[1]) else panic("it fits there")
}

test "a trial refuses any change to its first pin or to earlier work" {
  trial = small_trial()
  var next = copy trial.survey
  match each("first pin", "earlier pin", "erase", "repaint", "restore") {
    "first pin" => next.unpin(1)
    "earlier pin" => next.unpin(0)
    "erase" => expect next.paint(square_at("D4"), none)
    "repaint" => expect next.paint(square_at("D4"), :water)
    else => expect next.restore(2, flight[2].turned())
  }

  expect not trial.allows(next)
}

test "a trial takes new pins, paint and crosses, and gives them back" {
  var trial = small_trial()
  var next = copy trial.survey
  expect next.paint(square_at("A4"), :crops) and next.cross_off(3, flight[3])
  expect next.pin(2, flight[2])
  trial.change(next)
  expect trial.survey == next and trial.ruled_out() == small_trial().ruled_out()
  trial.change(small_trial().survey)
  expect trial == small_trial()
}

test "a place that's been ruled out can't be supposed" {
  survey = small_trial().ruled_out()
  expect survey.pins[1] is none and Trial.of(survey, 1, flight[1]) is none
}
