test "a turn from west to north is a quarter turn clockwise" {
  west = Pose { x: 1.0, y: 1.0, turn: 3.0 }
  expect west.toward(Pose { ..west, turn: 0.0 }, 0.5).turn == 3.5
}

test "a photo comes to rest within half a second of each move" (moves: List<(Bool, Placement?)>) {
  var photo: Photo? = none
  for (is_second, laid) in moves {
    for _ in 0..30 {
      photo = glide(photo, if is_second { 1 } else { 0 }, laid, 1.0 / 60.0)
    }

    expect is_at_rest(photo, laid)
  }
}
