import ./chart { Terrain }
import ./sketches { sketch_of }

test "each wind's puzzles have its size, some blur, and an opening" (wind: Wind, number: u16) {
  set_time_limit(120s)
  clues = set_puzzle(wind, number).clues
  blurs = clues.snapshots.sum(snapshot => snapshot.fields.count(field => field is none))
  expect clues.side == wind.side and clues.snapshots.size == wind.shots
  expect 1 <= blurs <= wind.most_blurs
  expect Survey(clues).overlays().any(overlay => overlay.size == 1)
}

test "a stronger wind asks for more reasoning" {
  breeze = set_puzzle(:breeze, 1)
  expect Puzzle.of(breeze.clues, breeze.answer, :placing) is none
  gale = set_puzzle(:gale, 1)
  expect Puzzle.of(gale.clues, gale.answer, :comparing) is none
}

// Saved games and shared links hold only a wind and a number, so they rely on this.
test "a numbered flight is always over the same land" {
  expect sketch_of(set_puzzle(:zephyr, 1).answer.land) == "===TT =X=RR ~TTR~ ~~~TT RR~~~"
  expect sketch_of(set_puzzle(:gale, 1).answer.land)
    == "R~RR==== RRR===TT ===RRTTT =~~~R==T =~=~~~TT ~~RR=~TT =TTR=~~~ XTTTT~~~"
}

// This model shares no code with the rules. It turns a picture by shuffling its fields.
type Picture = [Terrain?; 9]

fn turn_clockwise(picture: Picture) -> Picture {
  var turned = picture
  for to, from in [6, 3, 0, 7, 4, 1, 8, 5, 2] { turned[to] = picture[from] }
  turned
}

// Returns the land with the picture laid on it, or none if they clash.
fn lay(
  picture: Picture,
  x: Int,
  y: Int,
  land: Map<(Int, Int), Terrain>,
) -> Map<(Int, Int), Terrain>? {
  var laid = copy land
  for field, seen in picture {
    terrain = seen else continue
    spot = (x + field % 3 - 1, y + field / 3 - 1)
    if (if land.get(spot) is some(known) { known != terrain } else { terrain == :windmill }) {
      return none
    }

    laid[spot] = terrain
  }

  laid
}

// Tries every flight, and counts those that see the whole map.
fn count_answers(clues: Clues, path: [(Int, Int)], land: Map<(Int, Int), Terrain>) -> Int {
  if path.size == clues.snapshots.size {
    return if land.size == clues.side * clues.side { 1 } else { 0 }
  }

  var count = 0, picture = clues.snapshots[path.size].fields
  for _ in 0..4 {
    picture = turn_clockwise(picture)
    for x in 1..clues.side - 1 {
      for y in 1..clues.side - 1 {
        if path.last() is some((from_x, from_y))
            and (from_x - x).abs() + (from_y - y).abs() is not 1..=2 {
          continue
        }

        count += count_answers(clues, path + [(x, y)], lay(picture, x, y, land) else continue)
      }
    }
  }

  count
}

test "a search of every flight finds exactly one answer" {
  for wind in [Wind.zephyr, Wind.breeze] {
    for number in 1..=10 {
      clues = set_puzzle(wind, number).clues
      var land = Map<(Int, Int), Terrain>()
      land[(clues.landmark.x, clues.landmark.y)] = :windmill
      expect count_answers(clues, [], land) == 1
    }
  }
}
