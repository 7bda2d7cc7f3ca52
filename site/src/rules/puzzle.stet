// A puzzle that's fit to play. The page can't hold one that breaks these rules.
import ./chart { Square, alike_is_equal, squares }
import ./clues { Answer, Clues }
import ./deduction { Skill, deduce }
import ./survey { Survey }

pub type Puzzle { pub readonly clues: Clues, pub readonly answer: Answer }
  // The snapshots are true pictures from one flight, and each square is clear in at least one.
  claim @answer.explains(@clues)
  claim @clues.snapshots.all(snapshot => snapshot.is_blurred_only_at_corners())
  // No other map, and no other flight, could have given the same snapshots.
  claim every other: Answer {
    if other.explains(@clues) { is_same(other, @answer) }
  }

spec fn is_same(a: Answer, b: Answer) -> Bool {
  a.flight == b.flight and every square: Square {
    if square.is_within(a.land.side) { a.land.at(square) == b.land.at(square) }
  }
}

// With this skill, the deduction pins every snapshot and fills every square.
pub spec fn is_deducible(clues: Clues, skill: Skill) -> Bool {
  deduce(clues, skill) returns _ and is_complete(deduce(clues, skill))
}

spec fn is_complete(survey: Survey) -> Bool {
  survey.pins.all(pin => pin is not none) and every square: Square {
    if square.is_within(survey.clues.side) { survey.chart.at(square) is not none }
  }
}

// Returns none unless the answer obeys the rules, and all of it can be deduced with this skill.
pub fn Puzzle.of(clues: Clues, answer: Answer, skill: Skill) -> Puzzle? {
  claim if result is some(puzzle) { puzzle.clues == clues and puzzle.answer == answer }
  claim (result is not none)
    == (answer.explains(clues)
      and clues.snapshots.all(snapshot => snapshot.is_blurred_only_at_corners())
      and is_deducible(clues, skill))

  if not clues.snapshots.all(snapshot => snapshot.is_blurred_only_at_corners()) { return none }
  if not answer.check(clues) { return none }
  survey = deduce(clues, skill)
  if survey.pins.any(pin => pin is none) { return none }
  if squares(clues.side).any(square => survey.chart.at(square) is none) { return none }
  Puzzle { clues, answer }
}

pub fn Puzzle.is_solved_by(self, survey: Survey) -> Bool {
  // You win exactly when every square is right, whether by pins or by paint.
  claim result
    == (survey.chart.side == @clues.side and every square: Square {
      if square.is_within(@clues.side) { survey.chart.at(square) == @answer.land.at(square) }
    })

  // Nobody wins with a blank square, or loses with a map that explains the snapshots.
  claim every square: Square {
    if result and square.is_within(@clues.side) { survey.chart.at(square) is not none }
  }

  claim every other: Answer {
    if other.explains(@clues) and survey.chart == other.land { result }
  }

  proof alike_is_equal(survey.chart, @answer.land)
  survey.chart == @answer.land
}

// Counts the pins that a move has put where their snapshots weren't taken.
pub fn Puzzle.new_wrong_pins(self, before: Survey, after: Survey) -> Size {
  after.indexes().count(i => {
    after.pins[i] is some(place) and place != before.pins[i] and place != @answer.flight[i]
  })
}

// Gives the survey that has every snapshot pinned where it was taken.
pub fn Puzzle.solution(self) -> Survey {
  claim result.clues == @clues and @is_solved_by(result) and result.crosses.is_empty()
  claim every i in 0..result.pins.size { result.pins[i] == @answer.flight[i] }

  var survey = Survey(@clues)
  for index, place in @answer.flight {
    invariant survey.clues == @clues and survey.agrees_with(@answer)
    invariant every i in 0..survey.pins.size { (survey.pins[i] is none) == (i >= index) }

    survey.pin(index, place)
  }

  survey
}
