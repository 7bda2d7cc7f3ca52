// Eases what's drawn toward the state of the game, so that snapshots glide and spin into place.
import ../rules/snapshot { Placement }

// This is a placement that may be partway between two others. `turn` counts quarter turns.
pub data Pose { x: F64, y: F64, turn: F64 }

pub fn pose_of(place: Placement) -> Pose {
  Pose { x: F64(place.x), y: F64(place.y), turn: F64(place.turn) }
}

// Goes a share of the way to another pose, and turns the short way round.
pub fn Pose.toward(self, goal: Pose, share: F64) -> Pose {
  Pose {
    x: @x + (goal.x - @x) * share,
    y: @y + (goal.y - @y) * share,
    turn: @turn + @turn_to(goal) * share,
  }
}

fn Pose.turn_to(self, goal: Pose) -> F64 {
  gap = goal.turn - @turn
  gap - 4.0 * (gap / 4.0).round()
}

fn Pose.is_at(self, goal: Pose) -> Bool {
  (goal.x - @x).abs() + (goal.y - @y).abs() + @turn_to(goal).abs() < 0.01
}

// The photo on the map. It lingers for a moment after it's been pinned or picked up.
pub data Photo { index: Size, pose: Pose, opacity: F64 }

const fade_seconds = 0.2

// Returns the photo a little later, given the snapshot that's selected and where it's laid.
pub fn glide(photo: Photo?, selected: Size, laid: Placement?, seconds: F64) -> Photo? {
  fade = seconds / fade_seconds
  goal = laid.map(pose_of) else {
    leaving = try photo
    return if leaving.opacity > fade {
      Photo { ..leaving, opacity: leaving.opacity - fade }
    } else {
      none
    }
  }

  // A photo that's just been laid comes in the way that it was printed, and then turns.
  var next = Photo { index: selected, pose: Pose { ..goal, turn: 0.0 }, opacity: 0.0 }
  if photo is some(shown) and shown.index == selected { next = shown }
  next.pose = next.pose.toward(goal, 1.0 - (-18.0 * seconds).exp())
  if next.pose.is_at(goal) { next.pose = goal }
  next.opacity = min(next.opacity + fade, 1.0)
  next
}

pub fn is_at_rest(photo: Photo?, laid: Placement?) -> Bool {
  place = laid else return photo is none
  photo is some(shown) and shown.opacity == 1.0 and shown.pose == pose_of(place)
}
