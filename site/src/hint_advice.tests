import ./rules/deduction { Finding }
import ./rules/sketches { small_answer, small_clues, square_at }
import ./rules/snapshot { Placement }
import ./rules/survey { Cross }

// Gives the words, and the square that's ringed on the map.
fn said(hint: Hint) -> (Text, Text?) {
  var survey = Survey(small_clues)
  survey.paint(square_at("D2"), :roofs)
  advice = about_hint(hint, survey)
  ("{advice.headline} {advice.detail}", advice.square?.name())
}

fn for_third(finding: Finding) -> Hint { :step(Step { snapshot: 2, finding }) }

const place = Placement { x: 1, y: 2, turn: 1 }

fn dead_end(first: Size, last: Size) -> Hint {
  :dead_end(Cross { snapshot: 2, place }, Run { first, last })
}

test "each step is given its own reason, which names the right snapshot and square" {
  expect said(for_third(:only_place(place)))
    == (
      "Pin snapshot 3 here. It’s the only place that fits the map and is within the camera’s reach.",
      none,
    )
  expect said(for_third(:only_view(place, square_at("A4"))))
    == (
      "Pin snapshot 3 here. Every square is clear in some snapshot, and nothing else could show A4.",
      "A4",
    )
  expect said(dead_end(1, 1))
    == ("Cross off snapshot 3 here. With it here, snapshot 2 would have nowhere left to go.", none)
  expect said(dead_end(0, 3))
    == (
      "Cross off snapshot 3 here. With it here, the camera couldn’t have drifted from snapshot 1 to snapshot 4.",
      none,
    )
  expect said(for_third(:same_everywhere(square_at("C2"), :water)))
    == ("Paint water on C2. That’s what snapshot 3 shows there, from each of its places.", "C2")
}

test "a mistake is named, and the right answer isn't given away" {
  expect said(:wrong_pin(1))
    == ("Snapshot 2 wasn’t taken like that. Unpin it, and look again.", none)
  expect said(:wrong_paint(square_at("D2")))
    == ("D2 isn’t roofs. Rub it out, and look again.", "D2")
  expect said(:wrong_cross(Cross { snapshot: 1, place }))
    == ("Snapshot 2 shouldn’t be crossed off here. Restore it, and look again.", none)
}

test "a reason allows for a cross on any snapshot, until that cross makes no difference" {
  var survey = Survey(small_clues)
  expect survey.cross_off(1, small_answer.flight[1].turned())
  hints = [
    for_third(:only_place(place)),
    for_third(:only_view(place, square_at("A4"))),
    for_third(:same_everywhere(square_at("C2"), :water)),
    dead_end(1, 1),
  ]
  expect hints.map(hint => about_hint(hint, survey).detail) == [
    "Given your crosses, it has no other place left.",
    "Every square is clear in some snapshot, and nothing else could show A4, given your crosses.",
    "That’s what snapshot 3 shows there, from each of its places, given your crosses.",
    "With it here, snapshot 2 would have nowhere left to go, given your crosses.",
  ]

  expect survey.pin(1, small_answer.flight[1])
  expect hints.all(hint => about_hint(hint, survey) == about_hint(hint, Survey(small_clues)))
}
