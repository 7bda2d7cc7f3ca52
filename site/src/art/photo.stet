// Draws a snapshot, as it was printed, round the origin.
import browser
import ../rules/snapshot { Snapshot }
import ./drawing { Pen, at, fill, fresh_pen, kite_red, line_path, stroke }
import ./tiles { draw_grid, draw_haze, draw_tile, tile_width }

pub const photo_width = 3.0 * tile_width

// The details come from the snapshot's index and not from the map, so they give nothing away.
pub fn draw_photo(pen: Pen, snapshot: Snapshot, index: Int) {
  for field, seen in snapshot.fields {
    (x, y) = (field % 3, field / 3)
    seed = 100 + 9 * index + field
    at(pen, F64(x - 1) * tile_width, F64(y - 1) * tile_width, () => {
      terrain = seen else return draw_haze(pen, seed)
      draw_tile(pen, terrain, seed, (right, down) => {
        next_door = snapshot.fields[3 * (y + down).clamp(0, 2) + (x + right).clamp(0, 2)]
        next_door is none or next_door == terrain
      })
    })
  }

  at(pen, -photo_width / 2.0, -photo_width / 2.0, () => draw_grid(pen, 3, "rgb(255 255 255 / 0.5)"))
  draw_top_mark(pen)
}

// A red arrow marks the top edge. The overlay's markers point the same way.
fn draw_top_mark(pen: Pen) {
  top = -photo_width / 2.0
  line_path(pen, [(-19.0, top + 22.0), (0.0, top + 1.0), (19.0, top + 22.0)])
  pen.close_path()
  stroke(pen, 6.0, "white")
  fill(pen, kite_red)
}

pub fn paint_print(canvas: HTMLCanvasElement, snapshot: Snapshot, index: Int) {
  pen = fresh_pen(canvas, photo_width) else return
  pen.translate(photo_width / 2.0, photo_width / 2.0)
  draw_photo(pen, snapshot, index)
}
