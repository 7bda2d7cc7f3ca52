// Helps page tests to point at the map, and to read it back from the canvas.
//
// The first flight's land is below, in the letters of rules/sketches.tests. Its snapshots were
// taken over D2, D4, B4, B2, C3 and C2.
//
//       A B C D E
//     1 = = = T T
//     2 = X = R R
//     3 ~ T T R ~
//     4 ~ ~ ~ T T
//     5 R R ~ ~ ~
import test_tabs { BrowserTab, TestColor, css, open_tab, wait }
import ./rules/sketches { square_at }

pub const first_land = "===TT =X=RR ~TTR~ ~~~TT RR~~~"
pub const blank_map = "..... .X... ..... ..... ....."

// These are offsets from a square's middle, as shares of its width.
pub table Facing | right: F64 | down: F64 {
  north          | 0.0        | -0.22
  east           | 0.22       | 0.0
  south          | 0.0        | 0.22
  west           | -0.22      | 0.0
}

pub fn open_game(address: Str = "/") -> BrowserTab {
  tab = open_tab(address)
  wait(100ms)
  tab
}

// Gives a point of the map's canvas, whose margin is a twentieth of its width.
fn spot(tab: BrowserTab, x: F64, y: F64, side: Int) -> (F64, F64) {
  width = tab.bounding_box(css("#map")).width
  (width * (0.05 + 0.9 * (x + 0.5) / F64(side)), width * (0.05 + 0.9 * (y + 0.5) / F64(side)))
}

pub fn color_in(tab: BrowserTab, name: Str, right: F64, down: F64, side: Int = 5) -> TestColor {
  square = square_at(name)
  (x, y) = spot(tab, F64(square.x) + right, F64(square.y) + down, side)
  tab.color_at(css("#map"), x, y)
}

// Lists the red markers on the map, each as its square and the way that it points.
pub fn markers(tab: BrowserTab) -> List<Text> {
  wait(500ms)
  var found = List<Text>()
  for name in ["B2", "C2", "D2", "B3", "C3", "D3", "B4", "C4", "D4"] {
    for facing in Facing.all {
      color = color_in(tab, name, facing.right, facing.down)
      if color.r > 170 and color.g < 58 and color.b < 46 { found.push("{name} {facing.name}") }
    }
  }

  found
}

pub fn places(tab: BrowserTab) -> List<Text> { tab.texts(css(".places")) }
