// Draws the sheet of paper that the map is on. The origin is the map's top left corner.
import browser
import ../rules/chart { Chart, Side, Square, column_name, squares }
import ./drawing { Pen, at, fill_box, fresh_pen, ink, paper, stroke, write }
import ./motion { Pose }
import ./tiles { draw_grid, draw_tile, draw_windmill, tile_width }

// The margin has the columns' letters and the rows' numbers. It's this share of the sheet's width.
pub const margin_share = 0.05

pub fn sheet_pen(canvas: HTMLCanvasElement, side: Side) -> Pen? {
  pen = try fresh_pen(canvas, sheet_width(side))
  fill_box(pen, 0.0, 0.0, sheet_width(side), sheet_width(side), paper)
  pen.translate(margin(side), margin(side))
  pen
}

fn sheet_width(side: Side) -> F64 { F64(side) * tile_width / (1.0 - 2.0 * margin_share) }

fn margin(side: Side) -> F64 { sheet_width(side) * margin_share }

// Where the middle of a column or a row is drawn.
pub fn middle_of(coordinate: Int) -> F64 { (F64(coordinate) + 0.5) * tile_width }

// Runs `draw` with the origin at a pose's middle.
pub fn on_pose(pen: Pen, pose: Pose, draw: fn(), angle: F64 = 0.0) {
  at(pen, (pose.x + 0.5) * tile_width, (pose.y + 0.5) * tile_width, angle: angle, draw)
}

// `spin` is how far the windmill's sails have turned.
pub fn draw_map(pen: Pen, chart: Chart, spin: F64 = 0.0) {
  for square in squares(chart.side) {
    at(pen, middle_of(square.x), middle_of(square.y), () => {
      draw_square(pen, chart, square)
      if chart.at(square) == :windmill { draw_windmill(pen, spin) }
    })
  }

  draw_grid(pen, chart.side, "rgb(90 70 30 / 0.18)")
  draw_border(pen, chart.side)
}

fn draw_square(pen: Pen, chart: Chart, square: Square) {
  terrain = chart.at(square) else return
  draw_tile(pen, terrain, 8 * square.y + square.x, (right, down) => {
    // A bank or a hedge is only drawn where the land is known to change.
    x = (square.x + right).clamp(0, chart.side - 1)
    y = (square.y + down).clamp(0, chart.side - 1)
    chart.allows(Square { x, y }, terrain)
  })
}

fn draw_border(pen: Pen, side: Side) {
  pen.begin_path()
  pen.rect(0, 0, F64(side) * tile_width, F64(side) * tile_width)
  stroke(pen, margin(side) / 14.0, ink)

  outside = -margin(side) / 2.0
  for i in 0..side {
    write(pen, column_name(i), middle_of(i), outside, margin(side) * 0.55, "#77694c")
    write(pen, "{i + 1}", outside, middle_of(i), margin(side) * 0.55, "#77694c")
  }
}
