import ./sketches { sketch_of, small_answer, small_clues, snapshot_of, square_at }

test "the small puzzle is deduced one placement after another" {
  expect next_deduction(Survey(small_clues), :placing)
    == :step(Step { snapshot: 0, finding: :only_place(small_answer.flight[0]) })
  expect deduce(small_clues, :placing).chart == small_answer.land
}

// The windmill is in the middle of the top edge, so the first snapshot is to its left or its right.
fn forked(snapshots: [Str]) -> Clues {
  Clues { side: 5, landmark: square_at("C1"), snapshots: snapshots.map(snapshot_of) }
}

test "a square is painted if a snapshot shows the same there from each of its places" {
  clues = forked(["XT~ TR= ~=R"])
  expect next_deduction(Survey(clues), :placing) is none
  expect next_deduction(Survey(clues), :comparing)
    == :step(Step { snapshot: 0, finding: :same_everywhere(square_at("C2"), :woods) })
}

test "a blurred corner settles nothing" {
  survey = Survey(forked(["XT. RR= ~=R"]))
  expect find_same_everywhere(survey, survey.overlays()) is none
}

test "a snapshot goes where it has to be for a square to be seen at all" {
  expect next_deduction(Survey(forked(["XT= RR= ~=R"])), :comparing) == :step(Step {
    snapshot: 0,
    finding: :only_view(Placement { x: 1, y: 1, turn: 1 }, square_at("A1")),
  })
}

test "a place is ruled out if it leaves another snapshot with nowhere to go" {
  // The second snapshot is right under the windmill, and has woods to the right of it.
  survey = Survey(forked(["XT= R~= ~=R", ".XT =R~ =~="]))
  expect survey.overlays()[0].size == 2
  expect find_only_way_on(survey, survey.overlays())
    == :only_way_on(0, Placement { x: 3, y: 1, turn: 0 })
}

test "nothing is guessed when the clues leave two answers" {
  // With the windmill in the very middle, any answer could be turned round it.
  clues = Clues { side: 3, landmark: square_at("B2"), snapshots: [snapshot_of("T~= RX= ~TR")] }
  expect sketch_of(deduce(clues, :trying).chart) == "... .X. ..."
}
