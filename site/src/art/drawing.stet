// Small helpers that all the drawings share.
import browser
import math { tau }

pub type Pen = CanvasRenderingContext2D

pub const quarter_turn = tau / 4.0

pub const ink = "#33302b"
pub const paper = "#fbf5e6"
pub const kite_red = "#d8352a"
pub const pin_blue = "#22405e"
pub const trial_violet = "#9418d6"

// Wipes a square canvas, and gives a pen for which it's `units` across.
pub fn fresh_pen(canvas: HTMLCanvasElement, units: F64) -> Pen? {
  pen = try canvas.get_context("2d")
  pen.reset()
  pen.scale(F64(canvas.width) / units, F64(canvas.width) / units)
  pen.line_cap = :round
  pen.line_join = :round
  pen.text_align = :center
  pen.text_baseline = :middle
  pen
}

// Runs `draw` with the origin moved, and then puts the pen back as it was.
pub fn at(pen: Pen, x: F64, y: F64, draw: fn(), angle: F64 = 0.0, scale: F64 = 1.0) {
  pen.save()
  pen.translate(x, y)
  pen.rotate(angle)
  pen.scale(scale, scale)
  draw()
  pen.restore()
}

pub fn fill_circle(pen: Pen, x: F64, y: F64, radius: F64, color: Str) {
  pen.begin_path()
  pen.arc(x, y, radius, 0, tau)
  fill(pen, color)
}

pub fn fill_box(pen: Pen, x: F64, y: F64, width: F64, height: F64, color: Str) {
  pen.fill_style = color
  pen.fill_rect(x, y, width, height)
}

// Begins a path that's a square round the origin.
pub fn square_path(pen: Pen, width: F64, radius: F64) {
  pen.begin_path()
  straight = width / 2.0 - radius
  for quarter, (x, y) in [(1.0, 1.0), (-1.0, 1.0), (-1.0, -1.0), (1.0, -1.0)] {
    start = F64(quarter) * quarter_turn
    pen.arc(x * straight, y * straight, radius, start, start + quarter_turn)
  }

  pen.close_path()
}

// Begins a path through the points.
pub fn line_path(pen: Pen, points: [(F64, F64)]) {
  pen.begin_path()
  for (x, y) in points { pen.line_to(x, y) }
}

pub fn fill(pen: Pen, color: Str) {
  pen.fill_style = color
  pen.fill()
}

pub fn stroke(pen: Pen, width: F64, color: Str) {
  pen.line_width = width
  pen.stroke_style = color
  pen.stroke()
}

pub fn write(pen: Pen, text: Str, x: F64, y: F64, size: F64, color: Str) {
  pen.font = "700 {size}px Georgia, 'Liberation Serif', serif"
  pen.fill_style = color
  pen.fill_text(text, x, y)
}

// Gives a number from -1 to 1 that looks random, but is the same each time that a thing is drawn.
pub fn wobble(seed: Int, part: Int) -> F64 {
  noise = (F64(seed) * 12.9898 + F64(part) * 78.233).sin() * 43758.5453
  2.0 * (noise - noise.floor()) - 1.0
}
