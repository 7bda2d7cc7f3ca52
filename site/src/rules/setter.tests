import codec
import sha256 { sha256 }
import ./chart { Terrain }
import ./sketches { sketch_of, sketch_of_snapshot }

test "each wind's puzzles have its size, some blur, and an opening" (wind: Wind, number: u16) {
  set_time_limit(120s)
  clues = set_puzzle(wind, number).clues
  blurs = clues.snapshots.sum(snapshot => snapshot.fields.count(field => field is none))
  expect clues.side == wind.side and clues.snapshots.size == wind.shots
  expect 1 <= blurs <= wind.most_blurs
  expect Survey(clues).overlays().any(overlay => overlay.size == 1)
}

test "a stronger wind asks for more reasoning" {
  breeze = set_puzzle(:breeze, 1)
  expect Puzzle.of(breeze.clues, breeze.answer, :placing) is none
  gale = set_puzzle(:gale, 1)
  expect Puzzle.of(gale.clues, gale.answer, :comparing) is none
}

// Saved games and shared links hold only a wind and a number, so they rely on this.
test "a numbered flight is always over the same land" {
  expect sketch_of(set_puzzle(:zephyr, 1).answer.land) == "===TT =X=RR ~TTR~ ~~~TT RR~~~"
  expect sketch_of(set_puzzle(:gale, 1).answer.land)
    == "R~RR==== RRR===TT ===RRTTT =~~~R==T =~=~~~TT ~~RR=~TT =TTR=~~~ XTTTT~~~"
}

// Writes out a whole puzzle: its land, and then each snapshot with its place and its turn.
fn written_out(puzzle: Puzzle) -> List<Text> {
  var lines: List<Text> = [sketch_of(puzzle.answer.land)]
  for i, place in puzzle.answer.flight {
    snapshot = sketch_of_snapshot(puzzle.clues.snapshots[i])
    lines.push("{snapshot} on {place.middle().name()}, turn {place.turn}")
  }

  lines
}

test "the first flight always has the same snapshots, blurs and places" {
  expect written_out(set_puzzle(:zephyr, 1)) == [
    "===TT =X=RR ~TTR~ ~~~TT RR~~~",
    ".R. RR= TT. on D2, turn 2",
    ".~T ~TR ~T~ on D4, turn 3",
    "~T. ~~~ RR~ on B4, turn 0",
    "~== TX= T== on B2, turn 3",
    "~TX ~T= .RR on C3, turn 3",
    "RTT R=X T=. on C2, turn 2",
  ]
}

// The first dozen flights, a dozen from across the series, and the last.
fn sample_numbers() -> List<Int> {
  List.filled_by(12, i => i + 1) + List.filled_by(12, i => 777 * (i + 1)) + [9999]
}

fn fingerprint(wind: Wind) -> Text {
  lines = sample_numbers().flat_map(number => written_out(set_puzzle(wind, number)))
  codec.hex(sha256(lines.join("\n"))[..8])
}

// If this fails, people's saves and links would open other puzzles. So undo the change to the
// setter, the countryside or the deduction, and don't update these.
test "each wind's flights always have the same land, snapshots, blurs and places" {
  set_time_limit(120s)
  expect Wind.all.map(wind => (wind.name, fingerprint(wind))) == [
    ("zephyr", "10d8ca423822f071"),
    ("breeze", "513785616ae24634"),
    ("gust", "7219848df9b32f73"),
    ("gale", "43b2acf867d4e2a6"),
  ]
}

// This model shares no code with the rules. It turns a picture by shuffling its fields.
type Picture = [Terrain?; 9]

fn turn_clockwise(picture: Picture) -> Picture {
  var turned = picture
  for to, from in [6, 3, 0, 7, 4, 1, 8, 5, 2] { turned[to] = picture[from] }
  turned
}

// Returns the land with the picture laid on it, or none if they clash.
fn lay(
  picture: Picture,
  x: Int,
  y: Int,
  land: Map<(Int, Int), Terrain>,
) -> Map<(Int, Int), Terrain>? {
  var laid = copy land
  for field, seen in picture {
    terrain = seen else continue
    spot = (x + field % 3 - 1, y + field / 3 - 1)
    if (if land.get(spot) is some(known) { known != terrain } else { terrain == :windmill }) {
      return none
    }

    laid[spot] = terrain
  }

  laid
}

// Tries every flight, and counts those that see the whole map.
fn count_answers(clues: Clues, path: [(Int, Int)], land: Map<(Int, Int), Terrain>) -> Int {
  if path.size == clues.snapshots.size {
    return if land.size == clues.side * clues.side { 1 } else { 0 }
  }

  var count = 0, picture = clues.snapshots[path.size].fields
  for _ in 0..4 {
    picture = turn_clockwise(picture)
    for x in 1..clues.side - 1 {
      for y in 1..clues.side - 1 {
        if path.last() is some((from_x, from_y))
            and (from_x - x).abs() + (from_y - y).abs() is not 1..=2 {
          continue
        }

        count += count_answers(clues, path + [(x, y)], lay(picture, x, y, land) else continue)
      }
    }
  }

  count
}

test "a search of every flight finds exactly one answer" {
  for wind in [Wind.zephyr, Wind.breeze] {
    for number in 1..=10 {
      clues = set_puzzle(wind, number).clues
      var land = Map<(Int, Int), Terrain>()
      land[(clues.landmark.x, clues.landmark.y)] = :windmill
      expect count_answers(clues, [], land) == 1
    }
  }
}
