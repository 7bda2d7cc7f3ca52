import ./art/markers { marker_point }
import ./art/tiles { tile_width }
import ./rules/overlay { placements }

expect point_on_map(50.0, 950.0, 1000.0, 6) == Point { x: 0.0, y: 6.0 }

test "the margin isn't a square" {
  expect Point { x: 4.9, y: 0.1 }.square(5) == Square { x: 4, y: 0 }
  expect Point { x: 5.0, y: 0.1 }.square(5) is none and Point { x: 2.0, y: -0.1 }.square(5) is none
}

test "a snapshot stays on the map wherever it's aimed" (x: F64, y: F64, side: Side, turn: Turn) {
  place = Point { x, y }.placement(side, [], turn)
  expect place.is_within(side) and place.turn == turn
}

test "a snapshot turns to the nearest marker on its square" {
  overlay = [Placement { x: 1, y: 2, turn: 1 }, Placement { x: 1, y: 2, turn: 2 }]
  expect Point { x: 1.8, y: 2.6 }.placement(5, overlay, 0) == overlay[0]
  expect Point { x: 1.2, y: 2.5 }.placement(5, overlay, 0) == overlay[1]
  expect Point { x: 2.2, y: 2.5 }.placement(5, overlay, 3) == Placement { x: 2, y: 2, turn: 3 }
}

test "every marker can be pressed, even when all the others are there too" {
  for side in 5..=8 {
    for place in placements(side) {
      (x, y) = marker_point(place)
      point = Point { x: x / tile_width, y: y / tile_width }
      expect point.placement(side, placements(side), 0) == place
    }
  }
}
