// Once the map is whole, the kite flies over it again and retakes each shot.
import browser
import ../rules/snapshot { Placement }
import ./drawing { Pen, at, fill, kite_red, line_path, quarter_turn, square_path, stroke }
import ./motion { Pose, pose_of }
import ./photo { photo_width }
import ./sheet { on_pose }

const seconds_a_shot = 0.7

// The kite comes in from beyond the map's corner, and leaves the same way.
const far_off = Pose { x: -2.5, y: -2.5, turn: 0.0 }

pub fn replay_seconds(shots: Size) -> F64 { F64(shots + 1) * seconds_a_shot }

pub fn shots_taken(seconds: F64, shots: Size) -> Size {
  (seconds / seconds_a_shot).to_int_clamped(0, shots)
}

pub fn draw_replay(pen: Pen, flight: [Placement], seconds: F64) {
  stops = [far_off] + flight.map(pose_of) + [far_off]
  taken = shots_taken(seconds, flight.size)
  share = min(seconds / seconds_a_shot - F64(taken), 1.0)
  if taken > 0 { draw_flash(pen, stops[taken], 1.0 - share) }

  // The camera rests after each shot, and then drifts on.
  moving = max(share - 0.3, 0.0) / 0.7
  pose = stops[taken].toward(stops[taken + 1], moving * moving * (3.0 - 2.0 * moving))
  on_pose(pen, pose, angle: pose.turn * quarter_turn, () => {
    square_path(pen, photo_width, 4.0)
    stroke(pen, 6.0, "white")
  })

  on_pose(pen, pose, angle: 0.5 + 0.16 * (3.0 * seconds).sin(), () => draw_kite(pen, seconds))
}

fn draw_flash(pen: Pen, pose: Pose, brightness: F64) {
  on_pose(pen, pose, () => {
    square_path(pen, photo_width, 4.0)
    fill(pen, "rgb(255 255 255 / {0.45 * brightness * brightness})")
  })
}

const tips = [(0.0, -42.0), (38.0, 0.0), (0.0, 72.0), (-38.0, 0.0)]

fn draw_kite(pen: Pen, seconds: F64) {
  at(pen, 34.0, 30.0, () => {
    line_path(pen, tips)
    fill(pen, "rgb(10 20 30 / 0.28)")
  })

  draw_tail(pen, seconds)
  line_path(pen, tips)
  pen.close_path()
  stroke(pen, 7.0, "white")
  for panel, tip in tips {
    line_path(pen, [(0.0, 0.0), tip, tips[(panel + 1) % 4]])
    fill(pen, if panel % 2 == 0 { kite_red } else { "#ffd45e" })
  }
}

fn draw_tail(pen: Pen, seconds: F64) {
  points = List.filled_by(25, i => {
    along = F64(i)
    (0.8 * along * (0.35 * along - 7.0 * seconds).sin(), 72.0 + 5.0 * along)
  })

  line_path(pen, points)
  stroke(pen, 2.5, "white")
  for bow in 6..points.size by 6 {
    (x, y) = points[bow]
    line_path(pen, [
      (x - 11.0, y - 6.0),
      (x + 11.0, y + 6.0),
      (x + 11.0, y - 6.0),
      (x - 11.0, y + 6.0),
    ])
    pen.close_path()
    stroke(pen, 3.0, "white")
    fill(pen, kite_red)
  }
}
