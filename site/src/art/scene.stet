// Draws the map with everything that's on it.
import browser
import ../rules/chart { Chart, Side, Square, squares }
import ../rules/overlay { Overlay }
import ../rules/snapshot { Placement, Snapshot }
import ../rules/survey { Survey }
import ./drawing {
  Pen, at, fill, fill_circle, ink, kite_red, line_path, paper, pin_blue, quarter_turn, square_path,
  stroke, trial_violet, write,
}
import ./markers { draw_cross, draw_faint_marker, draw_marker, draw_tint }
import ./motion { Photo, is_at_rest }
import ./photo { draw_photo, photo_width }
import ./replay { draw_replay, shots_taken }
import ./sheet { draw_map, middle_of, on_pose, sheet_pen }

pub data Scene {
  survey: Survey,
  kept: Survey,  // Whatever the survey has beyond this is on trial.
  selected: Size,
  overlay: Overlay,
  out_of_reach: Overlay,
  crossed: Overlay,
  laid: Placement?,
  cursor: Square?,
  hinted: Square?,
}

pub fn paint_scene(canvas: HTMLCanvasElement, scene: Scene, photo: Photo?) {
  survey = scene.survey
  pen = sheet_pen(canvas, survey.chart.side) else return
  draw_map(pen, survey.chart)
  draw_stitches(pen, survey.chart, scene.kept.chart)
  draw_dog_ears(pen, survey)
  draw_pins(pen, survey.pins, scene.kept.pins, scene.selected, survey.chart.side)
  if survey.pins[scene.selected] is some(place) {
    is_kept = scene.kept.pins[scene.selected] is not none
    draw_frame(pen, place, if is_kept { kite_red } else { trial_violet })
    draw_loose_photo(pen, scene, photo)
  } else {
    draw_overlay(pen, scene, photo)
  }

  if scene.cursor is some(square) { draw_ring(pen, square, 3.5, pin_blue) }
  if scene.hinted is some(square) { draw_ring(pen, square, 8.0, "#e89a00") }
}

// The red markers and the crosses go over the photo, so that they can still be pressed.
fn draw_overlay(pen: Pen, scene: Scene, photo: Photo?) {
  draw_tint(pen, scene.overlay, scene.survey.chart)
  for place in scene.out_of_reach { draw_faint_marker(pen, place) }
  draw_loose_photo(pen, scene, photo)
  for place in scene.overlay {
    draw_marker(pen, place, color: if place == scene.laid { pin_blue } else { kite_red })
  }

  for place in scene.crossed {
    draw_cross(
      pen,
      place,
      if scene.kept.is_crossed(scene.selected, place) { ink } else { trial_violet },
    )
  }
}

// Paints the finished map, `seconds` into the replay of its flight.
pub fn paint_replay(canvas: HTMLCanvasElement, survey: Survey, seconds: F64) {
  pen = sheet_pen(canvas, survey.chart.side) else return
  draw_map(pen, survey.chart, spin: seconds * quarter_turn)
  pins = survey.pins[..shots_taken(seconds, survey.pins.size)]
  draw_pins(pen, pins, pins, none, survey.chart.side)
  draw_replay(pen, survey.pins.filter_map(pin => pin), seconds)
}

// A square that only a trial has filled is tacked on, round its edge so that markers stay clear.
fn draw_stitches(pen: Pen, chart: Chart, kept: Chart) {
  for square in squares(chart.side) {
    if chart.at(square) == kept.at(square) { continue }
    at(pen, middle_of(square.x), middle_of(square.y), () => {
      square_path(pen, 88.0, 4.0)
      fill(pen, "rgb(240 215 255 / 0.25)")
      stroke(pen, 8.0, "rgb(255 255 255 / 0.85)")
      pen.set_line_dash([9.0, 12.5])
      stroke(pen, 5.0, trial_violet)
    })
  }
}

// A square that was painted by hand has a corner turned down, until a pinned snapshot confirms it.
fn draw_dog_ears(pen: Pen, survey: Survey) {
  for square in squares(survey.chart.side) {
    if survey.ink.at(square) is none or survey.is_fixed(square) { continue }
    at(pen, middle_of(square.x), middle_of(square.y), () => {
      line_path(pen, [(-49.0, 27.0), (-27.0, 49.0), (-49.0, 49.0)])
      fill(pen, paper)
      line_path(pen, [(-49.0, 27.0), (-27.0, 49.0), (-27.0, 27.0)])
      fill(pen, "#dccfae")
    })
  }
}

fn draw_ring(pen: Pen, square: Square, width: F64, color: Str) {
  at(pen, middle_of(square.x), middle_of(square.y), () => {
    square_path(pen, 92.0, 8.0)
    stroke(pen, width + 4.5, "white")
    stroke(pen, width, color)
  })
}

// A pin stands at each pinned snapshot's middle, and thread joins those that follow each other. A
// pin that isn't among the kept ones is on trial, and is a violet diamond.
fn draw_pins(pen: Pen, pins: [Placement?], kept: [Placement?], selected: Size?, side: Side) {
  for i in 1..pins.size {
    (some(from), some(to)) = (pins[i - 1], pins[i]) else continue
    line_path(pen, [(middle_of(from.x), middle_of(from.y)), (middle_of(to.x), middle_of(to.y))])
    stroke(pen, 6.0, "rgb(255 255 255 / 0.75)")
    stroke(pen, 2.5, if kept[i - 1] is none or kept[i] is none { trial_violet } else { pin_blue })
  }

  for i, pin in pins {
    place = pin else continue

    // A larger map has smaller squares, but its numbers still have to be read.
    at(pen, middle_of(place.x), middle_of(place.y), scale: (F64(side) / 5.0).sqrt(), () => {
      if kept[i] is none {
        line_path(pen, [(0.0, -20.0), (20.0, 0.0), (0.0, 20.0), (-20.0, 0.0)])
        pen.close_path()
        stroke(pen, 6.0, "white")
        fill(pen, trial_violet)
      } else {
        fill_circle(pen, 0.0, 0.0, 16.0, "white")
        fill_circle(pen, 0.0, 0.0, 13.5, if i == selected { kite_red } else { pin_blue })
      }

      write(pen, "{i + 1}", 0.0, 1.0, 16.0, "white")
    })
  }
}

fn draw_frame(pen: Pen, place: Placement, color: Str) {
  at(pen, middle_of(place.x), middle_of(place.y), () => {
    square_path(pen, photo_width, 4.0)
    stroke(pen, 10.0, "white")
    stroke(pen, 4.0, color)
  })
}

fn draw_loose_photo(pen: Pen, scene: Scene, photo: Photo?) {
  Photo { index, pose, opacity } = photo else return
  snapshot = scene.survey.clues.snapshots.get(index) else return
  on_pose(pen, pose, angle: pose.turn * quarter_turn, () => {
    pen.global_alpha = opacity
    for spread in 1..=5 {
      square_path(pen, photo_width + 16.0 + 5.0 * F64(spread), 3.0 * F64(spread))
      fill(pen, "rgb(20 30 40 / 0.08)")
    }

    square_path(pen, photo_width + 16.0, 3.0)
    fill(pen, "#fffefa")
    draw_photo(pen, snapshot, index)
  })

  if scene.laid is some(place) and is_at_rest(photo, place) {
    draw_verdicts(pen, snapshot, place, scene.survey.chart)
  }
}

// The photo hides the map, so each field gets a tick if it matches, and a cross if it clashes.
fn draw_verdicts(pen: Pen, snapshot: Snapshot, place: Placement, chart: Chart) {
  for square in place.squares() {
    seen = snapshot.shows(place, square) else continue
    at(pen, middle_of(square.x) + 32.0, middle_of(square.y) - 32.0, () => {
      if not chart.allows(square, seen) {
        draw_badge(pen, "#b3140a", [(-5.0, -5.0), (5.0, 5.0), (0.0, 0.0), (5.0, -5.0), (-5.0, 5.0)])
      } else if chart.at(square) is not none {
        draw_badge(pen, "#14803c", [(-6.0, 0.5), (-2.0, 5.0), (6.0, -4.5)])
      }
    })
  }
}

fn draw_badge(pen: Pen, color: Str, sign: [(F64, F64)]) {
  fill_circle(pen, 0.0, 0.0, 15.0, "white")
  fill_circle(pen, 0.0, 0.0, 12.5, color)
  line_path(pen, sign)
  stroke(pen, 3.0, "white")
}
