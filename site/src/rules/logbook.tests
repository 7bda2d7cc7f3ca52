import ./sketches { small_answer, small_clues, square_at }

test "an entry brings back the same survey, with the paint that's under a pin" {
  var survey = Survey(small_clues)
  survey.paint(square_at("A1"), :woods)
  survey.paint(square_at("D4"), :water)
  survey.pin(0, small_answer.flight[0])
  expect Entry.of(FlightId {}, survey, Tally {}).survey(small_clues) == survey
}

test "any entry at all gives a survey that still has its landmark" (entry: Entry) {
  expect entry.survey(small_clues).chart.at(small_clues.landmark) == :windmill
}
