// Draws overlays. Each possible position is a little kite, on the square where the snapshot's
// middle would go, that points the way that its top would face.
import browser
import ../rules/chart { Chart, Side, Square, squares }
import ../rules/snapshot { Placement }
import ./drawing {
  Pen, at, fill, fill_box, fill_circle, fresh_pen, ink, kite_red, line_path, paper, quarter_turn,
  stroke,
}
import ./sheet { middle_of }
import ./tiles { draw_grid, tile_width }

// How far a marker's middle is from the middle of its square.
const marker_offset = 22.0

// Gives a point on the marker, from the map's top left corner.
pub fn marker_point(place: Placement) -> (F64, F64) {
  angle = F64(place.turn) * quarter_turn
  (
    middle_of(place.x) + marker_offset * angle.sin(),
    middle_of(place.y) - marker_offset * angle.cos(),
  )
}

pub fn draw_marker(pen: Pen, place: Placement, color: Str = kite_red, edge: Str = "white") {
  on_marker(pen, place, 1.0, () => {
    stroke(pen, 5.0, edge)
    fill(pen, color)
    line_path(pen, [(0.0, -19.0), (0.0, 17.0), (-11.0, 6.0)])
    fill(pen, "rgb(0 0 0 / 0.16)")
  })

  fill_circle(pen, middle_of(place.x), middle_of(place.y), 6.5, "white")
  fill_circle(pen, middle_of(place.x), middle_of(place.y), 4.0, ink)
}

// This is for a placement that fits the map, but that the camera couldn't have drifted to.
pub fn draw_faint_marker(pen: Pen, place: Placement) {
  on_marker(pen, place, 0.55, () => {
    fill(pen, "rgb(255 255 255 / 0.6)")
    stroke(pen, 2.5, "rgb(90 80 60 / 0.5)")
  })
}

// This is for a placement that has been crossed off. Its stem shows which way it faces.
pub fn draw_cross(pen: Pen, place: Placement, color: Str) {
  (x, y) = marker_point(place)
  at(pen, x, y, angle: F64(place.turn) * quarter_turn, () => {
    for (extra, shade) in [(5.0, "white"), (0.0, color)] {
      line_path(pen, [(0.0, 0.0), (0.0, marker_offset)])
      stroke(pen, 2.0 + extra, shade)
      line_path(pen, [(-9.0, -12.0), (9.0, 6.0), (0.0, -3.0), (9.0, -12.0), (-9.0, 6.0)])
      stroke(pen, 6.5 + extra, shade)
    }
  })
}

// Sets the pen on a marker, with the kite's outline as its path.
fn on_marker(pen: Pen, place: Placement, scale: F64, draw: fn()) {
  (x, y) = marker_point(place)
  at(pen, x, y, angle: F64(place.turn) * quarter_turn, scale: scale, () => {
    line_path(pen, [(0.0, -19.0), (11.0, 6.0), (0.0, 17.0), (-11.0, 6.0)])
    pen.close_path()
    draw()
  })
}

// Tints each blank square by the share of the overlay's placements that cover it.
pub fn draw_tint(pen: Pen, overlay: [Placement], chart: Chart) {
  for square in squares(chart.side) {
    covering = overlay.count(place => place.field_on(square) is not none)
    if covering == 0 or chart.at(square) is not none { continue }
    strength = 0.04 + 0.16 * F64(covering) / F64(overlay.size)
    fill_square(pen, square, "rgb(226 92 50 / {strength})")
  }
}

fn fill_square(pen: Pen, square: Square, color: Str) {
  fill_box(
    pen,
    F64(square.x) * tile_width,
    F64(square.y) * tile_width,
    tile_width,
    tile_width,
    color,
  )
}

// Paints the small copy of its overlay that each print carries.
pub fn paint_inset(canvas: HTMLCanvasElement, overlay: [Placement], side: Side) {
  pen = fresh_pen(canvas, F64(side) * tile_width) else return
  for square in squares(side) {
    color = if overlay.any(place => place.middle() == square) {
      kite_red
    } else if overlay.any(place => place.field_on(square) is not none) {
      "#f6c4b4"
    } else {
      "#e6e2d8"
    }

    fill_square(pen, square, color)
  }

  draw_grid(pen, side, paper)
}

pub type MarkerKind = red | faint | crossed

// Paints one square with a marker on it, for the help dialog.
pub fn paint_marker_key(canvas: HTMLCanvasElement, kind: MarkerKind) {
  pen = fresh_pen(canvas, tile_width) else return
  place = Placement { x: 1, y: 1, turn: 1 }
  pen.translate(-tile_width, -tile_width)
  fill_square(pen, place.middle(), paper)
  match kind {
    :red => draw_marker(pen, place)
    :faint => draw_faint_marker(pen, place)
    :crossed => draw_cross(pen, place, ink)
  }
}
