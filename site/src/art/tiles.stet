// Draws one square of land as it looks from the air. A tile is 100 across, round the origin. None
// has a right way up, so a tile never gives away how its snapshot was turned.
import browser
import ../rules/chart { Terrain }
import ./drawing {
  Pen, at, fill, fill_box, fill_circle, fresh_pen, line_path, quarter_turn, square_path, stroke,
  wobble,
}

pub const tile_width = 100.0

const meadow = "#b5cc7a"
const shadow = "rgb(30 35 15 / 0.28)"

// `seed` varies the details. `continues(right, down)` says whether the same terrain is next door.
pub fn draw_tile(pen: Pen, terrain: Terrain, seed: Int, continues: fn(Int, Int) -> Bool) {
  fill_box(pen, -50.0, -50.0, tile_width, tile_width, meadow)
  match terrain {
    :woods => {
      draw_ground(pen, 4.0, "#2f6040", continues)
      draw_trees(pen, seed)
    }
    :water => {
      draw_ground(pen, 3.0, "#e9e2b4", continues)
      draw_ground(pen, 6.5, "#7cc3dd", continues)
      draw_ground(pen, 12.0, "#4ba0d2", continues)
      draw_ripples(pen, seed)
    }
    :crops => for quarter in 0..4 { draw_strip(pen, quarter, seed) }
    :roofs => {
      draw_ground(pen, 4.0, "#e6d3bd", continues)
      for quarter in 0..4 { draw_house(pen, quarter, seed) }
    }
    :windmill => draw_windmill(pen, 0.0)
  }
}

// The right, lower, left and upper neighbors, which is the order in which the pen turns.
const neighbors = [(1, 0), (0, 1), (-1, 0), (0, -1)]

// Fills the tile, less a rounded margin wherever the terrain ends, so that like squares join up.
fn draw_ground(pen: Pen, margin: F64, color: Str, continues: fn(Int, Int) -> Bool) {
  edge = 50.0 - margin
  pen.begin_path()
  for quarter, (right, down) in neighbors {
    joins_first = continues(right, down)
    joins_second = continues(-down, right)
    at(pen, 0.0, 0.0, angle: F64(quarter) * quarter_turn, () => {
      match (joins_first, joins_second) {
        (true, true) if continues(right - down, down + right) => pen.line_to(50, 50)
        (true, true) => pen.arc(50, 50, margin, -quarter_turn, -2.0 * quarter_turn, true)
        (true, false) => pen.line_to(50, edge)
        (false, true) => pen.line_to(edge, 50)
        (false, false) => pen.arc(20, 20, edge - 20.0, 0, quarter_turn)
      }
    })
  }

  fill(pen, color)
}

const tree_spots = [
  (-27.0, -26.0), (2.0, -30.0), (28.0, -24.0), (-30.0, 3.0), (30.0, 4.0), (-25.0, 28.0),
  (3.0, 30.0), (28.0, 28.0), (0.0, 0.0),
]

fn draw_trees(pen: Pen, seed: Int) {
  for tree, (spot_x, spot_y) in tree_spots {
    x = spot_x + 4.0 * wobble(seed, tree)
    y = spot_y + 4.0 * wobble(seed, tree + 10)
    radius = 15.0 + 2.5 * wobble(seed, tree + 20)
    hue = 125.0 + 20.0 * wobble(seed, tree + 30)
    fill_circle(pen, x, y, radius + 2.0, shadow)
    fill_circle(pen, x, y, radius, "hsl({hue} 38% 35%)")
    fill_circle(pen, x - 2.0, y - 2.0, radius * 0.66, "hsl({hue - 8.0} 38% 42%)")
    fill_circle(pen, x - 4.0, y - 4.0, radius * 0.3, "hsl({hue - 18.0} 42% 51%)")
  }
}

fn draw_ripples(pen: Pen, seed: Int) {
  (x, y) = (12.0 * wobble(seed, 0), 12.0 * wobble(seed, 1))
  for ring in 1..=3 {
    start = 3.0 * wobble(seed, ring + 10)
    for half in [0.0, 2.0 * quarter_turn] {
      pen.begin_path()
      pen.arc(x, y, 7.5 * F64(ring), start + half, start + half + 1.5)
      stroke(pen, 1.8, "rgb(255 255 255 / {0.6 - 0.14 * F64(ring)})")
    }
  }
}

// Four strips make a patchwork, each with its furrows across the last one's.
fn draw_strip(pen: Pen, quarter: Int, seed: Int) {
  hue = 45.0 + 4.0 * wobble(seed, quarter)
  lightness = 64.0 + 6.0 * wobble(seed, quarter + 10)
  at(pen, 0.0, 0.0, angle: F64(quarter) * quarter_turn, () => {
    fill_box(pen, 0.0, 0.0, 47.5, 47.5, "hsl({hue} 80% {lightness}%)")
    for furrow in 0..5 {
      fill_box(
        pen,
        3.0,
        4.5 + 9.0 * F64(furrow),
        41.5,
        2.6,
        "hsl({hue - 5.0} 66% {lightness - 12.0}%)",
      )
    }
  })
}

fn draw_house(pen: Pen, quarter: Int, seed: Int) {
  hue = 10.0 + 7.0 * wobble(seed, quarter)
  length = 38.0 + 3.0 * wobble(seed, quarter + 10)
  at(pen, 0.0, 0.0, angle: F64(quarter) * quarter_turn, () => {
    at(pen, 20.0, 21.0, angle: 0.12 * wobble(seed, quarter + 20), () => {
      left = -length / 2.0
      fill_box(pen, left - 1.5, -15.5, length + 3.0, 31.0, shadow)
      fill_box(pen, left, -14.0, length, 14.0, "hsl({hue} 66% 58%)")
      fill_box(pen, left, 0.0, length, 14.0, "hsl({hue} 60% 44%)")
      fill_box(pen, left, -0.8, length, 1.6, "hsl({hue} 70% 72%)")
      fill_box(pen, 9.0 * wobble(seed, quarter + 30), 4.0, 5.0, 5.0, "#f3e6d4")
    })
  })
}

pub fn draw_windmill(pen: Pen, spin: F64) {
  fill_circle(pen, 0.0, 0.0, 47.0, "#6d5a9c")
  fill_circle(pen, 0.0, 0.0, 20.0, "#43366b")
  for sail in 0..4 {
    at(pen, 0.0, 0.0, angle: (F64(sail) + 0.5) * quarter_turn + spin, () => {
      fill_box(pen, 10.0, 0.0, 34.0, 13.0, "#fffdf6")
      for slat in 1..5 {
        fill_box(pen, 9.5 + 6.8 * F64(slat), 0.0, 1.0, 13.0, "#b9ab94")
      }

      line_path(pen, [(0.0, 0.0), (44.0, 0.0)])
      stroke(pen, 3.0, "#e3c796")
    })
  }

  fill_circle(pen, 0.0, 0.0, 6.0, "#fffdf6")
}

// A blurred field is the same haze whatever is under it.
pub fn draw_haze(pen: Pen, seed: Int) {
  pen.save()
  square_path(pen, tile_width, 0.0)
  fill(pen, "#c3c6c2")
  pen.clip()
  for smear in 0..6 {
    (x, y) = (38.0 * wobble(seed, smear), 38.0 * wobble(seed, smear + 10))
    tint = if smear % 3 == 0 { "140 146 146" } else { "246 246 242" }
    for ring in 1..=6 {
      fill_circle(pen, x, y, 7.0 * F64(ring), "rgb({tint} / 0.13)")
    }
  }

  pen.restore()
}

// Rules the lines between `side` by `side` tiles, whose top left corner is at the origin.
pub fn draw_grid(pen: Pen, side: Int, color: Str) {
  width = F64(side) * tile_width
  for line in 1..side {
    offset = F64(line) * tile_width - 0.75
    fill_box(pen, offset, 0.0, 1.5, width, color)
    fill_box(pen, 0.0, offset, width, 1.5, color)
  }
}

pub fn paint_swatch(canvas: HTMLCanvasElement, terrain: Terrain) {
  pen = fresh_pen(canvas, tile_width) else return
  pen.translate(tile_width / 2.0, tile_width / 2.0)
  draw_tile(pen, terrain, 0, (_, _) => true)
}
