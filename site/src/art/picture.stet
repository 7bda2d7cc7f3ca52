// The small pictures, each of which stays the same for as long as its canvas is on the page.
import browser
import ../rules/chart { Side, Terrain }
import ../rules/overlay { Overlay }
import ../rules/snapshot { Snapshot }
import ./markers { MarkerKind, paint_inset, paint_marker_key }
import ./photo { paint_print }
import ./tiles { paint_swatch }

pub type Picture =
  | print(Snapshot, index: Int)
  | inset(Overlay, Side)
  | swatch(Terrain)
  | marker(MarkerKind)

// This is for a canvas's `on.mount`. It paints again whenever the browser gives the canvas back
// blank, as it does after restarting its graphics.
pub fn keep_painted(canvas: HTMLCanvasElement, picture: Picture) {
  loop {
    match picture {
      :print(snapshot, index) => paint_print(canvas, snapshot, index)
      :inset(overlay, side) => paint_inset(canvas, overlay, side)
      :swatch(terrain) => paint_swatch(canvas, terrain)
      :marker(kind) => paint_marker_key(canvas, kind)
    }

    _ = await canvas.next_contextrestored()
  }
}
