import ./sketches { chart_of, snapshot_of, square_at }

const land = chart_of("TT~= XR~= =R~T ==TT")

expect square_at("C4") == Square { x: 2, y: 3 } and square_at("C4").name() == "C4"

test "a picture has to be turned by its placement's turn to lie on the map" {
  expect photograph(land, Placement { x: 1, y: 1, turn: 0 }) == snapshot_of("TT~ XR~ =R~")
  expect photograph(land, Placement { x: 1, y: 1, turn: 1 }) == snapshot_of("~~~ TRR TX=")
  expect photograph(land, Placement { x: 1, y: 1, turn: 2 }) == snapshot_of("~R= ~RX ~TT")
  expect photograph(land, Placement { x: 2, y: 2, turn: 3 }) == snapshot_of("=RR T~~ TT=")
}

test "a mirror image doesn't fit, however it's turned" (turn: Turn) {
  expect not snapshot_of("~TT ~RX ~R=").fits(Placement { x: 1, y: 1, turn }, land)
}

test "a blurred corner fits anything, and a clear one doesn't" {
  expect snapshot_of(".T. XR~ .R.").fits(Placement { x: 1, y: 1 }, land)
  expect not snapshot_of(".T. XR~ .RT").fits(Placement { x: 1, y: 1 }, land)
}

test "a blank square takes anything but a second windmill" {
  blank = chart_of(".... X... .... ....")
  expect snapshot_of("T~= R~= R~T").fits(Placement { x: 2, y: 1 }, blank)
  expect not snapshot_of("TT~ XR~ =R~").fits(Placement { x: 2, y: 1 }, blank)
}

test "a snapshot can't hang over the edge" {
  expect not snapshot_of("TTT TTT TTT").fits(Placement { x: 3, y: 1 }, Chart(4))
}

test "the camera drifts one or two squares, and never stays put" {
  from = Placement { x: 3, y: 3 }
  for (x, y) in [(4, 3), (3, 1), (2, 4)] { expect is_one_drift(from, Placement { x, y }) }
  for (x, y) in [(3, 3), (6, 3), (5, 4)] {
    expect not is_one_drift(from, Placement { x, y, turn: 1 })
  }
}
