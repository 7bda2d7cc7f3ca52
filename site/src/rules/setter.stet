// Sets puzzles. It proposes them at random, and `Puzzle.of` decides which are fit to play.
import random { Rng }
import ./chart { Chart, Side }
import ./clues { Answer, Clues }
import ./countryside
import ./deduction { Skill, next_deduction }
import ./overlay { placements }
import ./puzzle { Puzzle, is_deducible }
import ./snapshot { Placement, corners, is_one_drift, photograph }
import ./survey { Survey }

// A stronger wind carries the kite over more land, and blurs more corners. Its puzzles can be
// solved with `skill`, and can't be with `too_easy`.
pub table Wind | label: Str | side: Side | shots: Size | most_blurs: Size | skill: Skill
    | too_easy: Skill? {
  zephyr | "Zephyr" | 5 | 6  | 7  | :placing   | none
  breeze | "Breeze" | 6 | 9  | 14 | :comparing | :placing
  gust   | "Gust"   | 7 | 12 | 20 | :trying    | :placing
  gale   | "Gale"   | 8 | 16 | 32 | :trying    | :comparing
}

// This is what README.md promises of each wind. It's spelled out again, so that a slip in the
// table above can't change the promise too.
spec fn suits(clues: Clues, wind: Wind) -> Bool {
  size = (clues.side, clues.snapshots.size)
  match wind {
    :zephyr => size == (5, 6) and is_deducible(clues, :placing)
    :breeze =>
      size == (6, 9) and is_deducible(clues, :comparing) and not is_deducible(clues, :placing)
    :gust => size == (7, 12) and is_deducible(clues, :trying) and not is_deducible(clues, :placing)
    :gale =>
      size == (8, 16) and is_deducible(clues, :trying) and not is_deducible(clues, :comparing)
  }
}

// The same wind and number always give the same puzzle.
pub fn set_puzzle(wind: Wind, number: Int) -> Puzzle {
  claim suits(result.clues, wind)

  var rng = random.stream(number, Int(wind))
  loop {
    sharp = try_sharp_puzzle(wind, edit rng) else continue
    puzzle = blur(sharp, wind, edit rng)
    lesser_skill = wind.too_easy else return puzzle
    if Puzzle.of(puzzle.clues, puzzle.answer, lesser_skill) is none { return puzzle }
  }
}

spec fn is_within_limits(clues: Clues, wind: Wind) -> Bool {
  clues.side == wind.side and clues.snapshots.size == wind.shots and is_deducible(clues, wind.skill)
}

fn try_sharp_puzzle(wind: Wind, edit rng: Rng) -> Puzzle? {
  claim if result is some(puzzle) { is_within_limits(puzzle.clues, wind) }

  flight = try try_flight(wind, edit rng)
  (land, landmark) = countryside.invent(wind.side, edit rng)
  snapshots = flight.map(place => photograph(land, place))
  accept(Clues { side: wind.side, landmark, snapshots }, Answer { land, flight }, wind)
}

// However hard a puzzle gets, it opens with a snapshot that has just one place.
fn accept(clues: Clues, answer: Answer, wind: Wind) -> Puzzle? {
  if next_deduction(Survey(clues), :placing) is none { return none }
  Puzzle.of(clues, answer, wind.skill)
}

// Lets the camera wander, mostly toward land that it hasn't seen. Returns none if it misses some.
fn try_flight(wind: Wind, edit rng: Rng) -> List<Placement>? {
  claim if result is some(flight) { flight.size == wind.shots }

  spots = placements(wind.side).filter(place => place.turn == 0)
  var flight = List<Placement>(), seen = Chart(wind.side)
  var choices = copy spots
  for _ in 0..wind.shots {
    spot = choices[try rng.weighted(choices.map(choice => appeal(choice, seen)))]
    flight.push(Placement { ..spot, turn: rng.below(4) })
    for square in spot.squares() { seen.set(square, :crops) }
    choices = spots.filter(
      next => is_one_drift(spot, next) and flight.all(past => past.middle() != next.middle())
    )
  }

  if seen.filled_count() == wind.side * wind.side { flight } else { none }
}

// An unseen corner counts for most, since only one spot has a view of it.
fn appeal(spot: Placement, seen: Chart) -> F64 {
  var score = 1.0
  for square in spot.squares() {
    if seen.at(square) is not none { continue }
    edges = [square.x, square.y].count(coordinate => coordinate == 0 or coordinate == seen.side - 1)
    score *= [1.5, 2.5, 20.0][edges]
  }

  score
}

// Tries the corners in a random order, and blurs each one that the puzzle can do without.
fn blur(sharp: Puzzle, wind: Wind, edit rng: Rng) -> Puzzle {
  proved require is_within_limits(sharp.clues, wind)
  claim is_within_limits(result.clues, wind)

  var order = List.filled_by(4 * wind.shots, i => (i / 4, corners[i % 4]))
  rng.shuffle(edit order)

  var puzzle = copy sharp, blurs = 0
  for (snapshot, corner) in order {
    var clues = copy puzzle.clues
    clues.snapshots[snapshot].fields[corner] = none
    puzzle = accept(clues, sharp.answer, wind) else continue
    blurs += 1
    if blurs == wind.most_blurs { break }
  }

  puzzle
}
