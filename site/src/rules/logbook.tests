import ./sketches { small_answer, small_clues, square_at }

test "an entry brings back the same survey, with the paint that's under a pin" {
  var survey = Survey(small_clues)
  survey.paint(square_at("A1"), :woods)
  survey.paint(square_at("D4"), :water)
  survey.pin(0, small_answer.flight[0])
  expect Entry.of(FlightId {}, survey, Tally {}).survey(small_clues) == survey
}

test "any entry at all gives a survey that still has its landmark" (entry: Entry) {
  expect entry.survey(small_clues).chart.at(small_clues.landmark) == :windmill
}

test "an entry brings back a cross that no longer fits, and one whose snapshot is pinned" {
  var survey = Survey(small_clues)
  for index in [2, 1] {
    expect survey.cross_off(index, small_answer.flight[index].turned())
  }

  expect survey.pin(1, small_answer.flight[1]) and survey.crossed_places(2) == []
  expect Entry.of(FlightId {}, survey, Tally {}).survey(small_clues) == survey
}

test "a cross that the rules don't allow is left out" {
  sound = Cross { snapshot: 1, place: small_answer.flight[1] }
  unsound = each(sound, Cross { ..sound, snapshot: 0 }, Cross { ..sound, snapshot: 4 })
  entry = Entry { flight: FlightId {}, crosses: [sound, unsound] }
  expect entry.survey(small_clues).crosses == [sound] and not entry.is_playable(small_clues)
}
