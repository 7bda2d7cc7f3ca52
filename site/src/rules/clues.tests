import ./sketches { small_answer, small_clues, snapshot_of, square_at }

expect small_answer.check(small_clues)

test "an answer has to match each clear field" {
  var answer = small_answer
  answer.land.set(square_at("D4"), :water)
  expect not answer.check(small_clues)
}

test "an answer has to have the windmill at the landmark" {
  expect not small_answer.check(Clues { ..small_clues, landmark: square_at("A3") })
}

test "every square has to be clear in some snapshot" {
  var clues = small_clues
  clues.snapshots[1] = snapshot_of(".~. R~= R~.")
  expect not small_answer.check(clues)
}

test "the camera can't stay put between two shots" {
  var clues = small_clues, answer = small_answer
  clues.snapshots.push(small_clues.snapshots[3])
  answer.flight.push(small_answer.flight[3])
  expect not answer.check(clues)
}
