// Makes up a stretch of farmland, with a stream, some hamlets and woods, and a windmill.
import random { Rng }
import ./chart { Chart, Side, Square, Terrain, squares }

// Returns the land and its landmark.
pub fn invent(side: Side, edit rng: Rng) -> (Chart, Square) {
  var land = Chart(side)
  run_stream(edit land, edit rng)
  landmark = any_blank_square(land, edit rng)
  land.set(landmark, :windmill)

  area = side * side
  scatter(edit land, :roofs, total: area / 5, largest_patch: 3, edit rng)
  scatter(edit land, :woods, total: area / 4, largest_patch: 4, edit rng)
  scatter(edit land, :water, total: area / 20, largest_patch: 2, edit rng)
  for square in squares(side) {
    if land.at(square) is none { land.set(square, :crops) }
  }

  (land, landmark)
}

// The stream crosses the map from one edge to the opposite one, and wanders as it goes.
fn run_stream(edit land: Chart, edit rng: Rng) {
  runs_across = rng.chance(0.5)
  var lane = rng.between(1, land.side - 2), has_just_bent = false
  for along in 0..land.side {
    bend = if has_just_bent { 0 } else { rng.between(-2, 2) }
    next_lane = (lane + bend).clamp(0, land.side - 1)
    for wet in min(lane, next_lane)..=max(lane, next_lane) {
      land.set(
        if runs_across { Square { x: along, y: wet } } else { Square { x: wet, y: along } },
        :water,
      )
    }

    has_just_bent = next_lane != lane
    lane = next_lane
  }
}

// Gives a terrain to `total` blank squares, in small patches.
fn scatter(edit land: Chart, terrain: Terrain, total: Int, largest_patch: Int, edit rng: Rng) {
  var left = total
  while left > 0 {
    var square = any_blank_square(land, edit rng)
    for _ in 0..min(left, rng.between(1, largest_patch)) {
      land.set(square, terrain)
      left -= 1
      beside = blank_squares(land).filter(other => are_neighbors(square, other))
      square = rng.choice(beside) else break
    }
  }
}

fn are_neighbors(a: Square, b: Square) -> Bool { (a.x - b.x).abs() + (a.y - b.y).abs() == 1 }

fn blank_squares(land: Chart) -> List<Square> {
  squares(land.side).filter(square => land.at(square) is none)
}

fn any_blank_square(land: Chart, edit rng: Rng) -> Square {
  rng.choice(blank_squares(land)) else panic("a good part of the land is left for crops")
}
