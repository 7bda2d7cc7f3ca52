import ./sketches { chart_of, small_answer, small_clues, snapshot_of, square_at }
import ./snapshot { Placement }

expect Puzzle.of(small_clues, small_answer, :placing) is not none

test "only a corner may be blurred" {
  var clues = small_clues
  clues.snapshots[3] = snapshot_of("X.~ =R~ ==.")
  expect small_answer.check(clues) and Puzzle.of(clues, small_answer, :trying) is none
}

test "clues that have two answers aren't a puzzle" {
  clues = Clues { side: 3, landmark: square_at("B2"), snapshots: [snapshot_of("T~= RX= ~TR")] }
  answer = Answer { land: chart_of("T~= RX= ~TR"), flight: [Placement { x: 1, y: 1 }] }
  expect answer.check(clues) and Puzzle.of(clues, answer, :trying) is none
}
