// Brushes, the eraser and strokes.
import random
import test_tabs { BrowserTab, css }
import ./helpers {
  advice, blank_map, color_in, drawn_map, map_in_words, markers, open_game, open_on_touch_screen,
  pin_on, places, point_to, press_all, press_on, spot, suppose_on,
}

with test_tabs

test "each brush paints its own terrain, and the eraser rubs it out" {
  tab = open_game()
  for (brush, square) in [("Woods", "A1"), ("Water", "E1"), ("Crops", "A5"), ("Roofs", "D4")] {
    tab.click(brush)
    press_on(tab, square)
  }

  expect drawn_map(tab) == "T...~ .X... ..... ...R. =...."
  expect tab.texts(css(".progress")) == ["5 of 25 squares"]
  tab.click("Erase")
  press_on(tab, "E1")
  expect drawn_map(tab) == "T.... .X... ..... ...R. =...."
}

test "paint shrinks an overlay, and rubbing it out brings the places back" {
  tab = open_game()
  tab.click("Snapshot 4")
  tab.click("Water")
  press_on(tab, "A3")
  expect markers(tab) == ["B2 west"] and places(tab)[3] == "1 place"
  tab.click("Erase")
  press_on(tab, "A3")
  expect markers(tab) == ["B2 north", "B2 east", "B2 south", "B2 west"]
}

test "a quick stroke paints every square that it crosses but the windmill, and is one step to undo" {
  tab = open_game()
  tab.click("Crops")
  point_to(tab, "A2")
  tab.pointer_down()
  point_to(tab, "E2")
  tab.pointer_up()
  point_to(tab, "E5")
  expect drawn_map(tab) == "..... =X=== ..... ..... ....."
  tab.click("Undo")
  expect drawn_map(tab) == blank_map and tab.is_disabled("Undo")
  tab.click("Redo")
  expect drawn_map(tab) == "..... =X=== ..... ..... ....."
}

test "a painted square has a corner turned down until a pinned snapshot confirms it" {
  tab = open_game()
  tab.click("Water")
  press_on(tab, "B4")
  _ = drawn_map(tab)
  expect color_in(tab, "B4", -0.32, 0.32).r == 0xdc
  pin_on(tab, 5, "C3", :west)
  _ = drawn_map(tab)
  expect color_in(tab, "B4", -0.32, 0.32).r == 0x4b
}

test "only the main button paints, and a stroke that's interrupted is over" {
  tab = open_on_touch_screen("/")
  tab.click("Roofs")
  tab.right_click(css("#map"))

  ((left, y), (right, _)) = (spot(tab, 0.0, 4.0, 5), spot(tab, 4.0, 4.0, 5))
  tab.finger_down(css("#map"), left, y)
  tab.cancel_touch()
  point_to(tab, "E1")
  expect drawn_map(tab) == "..... .X... ..... ..... R...."

  // A second finger begins its own stroke, and doesn't draw a line from the first.
  tab.finger_down(css("#map"), left, y)
  tab.finger_down(css("#map"), right, y, finger: 2)
  tab.finger_move(css("#map"), left + 5.0, y)
  expect drawn_map(tab) == "..... .X... ..... ..... R...R"
}

// A finger that's canceled never moves again, but a mouse or a pen goes on as the same pointer.
test "a stroke ends when the browser cancels its pointer, though that pointer moves on" {
  tab = open_game()
  tab.click("Roofs")
  point_to(tab, "A5")
  tab.pointer_down()
  point_to(tab, "B5")
  tab.fire_event(css("#map"), "pointercancel")
  point_to(tab, "E5")
  expect drawn_map(tab) == "..... .X... ..... ..... RR..."
}

test "a stroke that's let go off the map is over" {
  tab = open_game()
  tab.click("Roofs")
  point_to(tab, "A1")
  tab.pointer_down()
  (x, y) = spot(tab, 0.0, -1.0, 5)
  tab.point_at(css("#map"), x, y)
  tab.pointer_up()
  point_to(tab, "E5")
  expect drawn_map(tab) == "R.... .X... ..... ..... ....."
}

// A context menu takes the release, so all that the map hears is that it has lost the pointer.
test "a stroke ends when its pointer is lost, though the map never hears it let go" {
  tab = open_game()
  tab.click("Roofs")
  point_to(tab, "A5")
  tab.pointer_down()
  point_to(tab, "B5")
  tab.fire_event(css("#map"), "lostpointercapture")
  point_to(tab, "E5")
  expect drawn_map(tab) == "..... .X... ..... ..... RR..."
}

test "a finger can lay a snapshot and paint a stroke" {
  tab = open_on_touch_screen("/", window: (390, 900))
  tab.tap(css("#map"))
  expect advice(tab).starts_with("Snapshot 5 fits here")
  tab.tap("Pin")
  tab.tap("Water")
  ((from_x, y), (to_x, _)) = (spot(tab, 2.0, 4.0, 5), spot(tab, 4.0, 4.0, 5))
  tab.finger_down(css("#map"), from_x, y)
  tab.finger_move(css("#map"), to_x, y)
  tab.finger_up()
  expect drawn_map(tab) == "..... .X=R. .TTR. .~~.. ..~~~"
}

// What the advice says after a stroke that meets squares which can't be painted.

test "the page says why a square can't be painted" {
  tab = open_game()
  pin_on(tab, 5, "C3", :west)
  tab.click("Water")
  press_on(tab, "B2")
  expect advice(tab).starts_with("The windmill stays where it is.")
  press_on(tab, "D2")
  expect advice(tab).starts_with("D2 comes from snapshot 5.")
}

table Brush | key: Str {
  woods     | "1"
  water     | "2"
  crops     | "3"
  roofs     | "4"
  eraser    | "e"
}

fn stroke(tab: BrowserTab, brush: Brush, squares: [Str]) {
  tab.press(brush.key)
  point_to(tab, squares[0])
  tab.pointer_down()
  for square in squares[1..] { point_to(tab, square) }
  tab.pointer_up()
}

test "a stroke that ends on a pinned square gives its warning, and otherwise the note" {
  tab = open_game()
  pin_on(tab, 5, "C3", :west)
  stroke(tab, :woods, ["A5", "B5", "B4"])
  expect advice(tab)
    == "Snapshot 3 has nowhere left to go. A pin, a painted square or a cross has to be wrong. Undo, or ask for a hint."

  note = "B4 comes from snapshot 5. Unpin that snapshot if you want to change it."
  stroke(tab, :woods, ["B4"])
  expect advice(tab) == note
  tab.click("Undo")
  stroke(tab, :roofs, ["A5", "B5", "B4"])
  expect advice(tab) == note
}

test "a stroke that ends on a supposed square gives the trial's warning" {
  tab = open_game()
  suppose_on(tab, 5, "C3", :west)
  stroke(tab, :woods, ["A5", "B5", "B4"])
  expect advice(tab)
    == "Snapshot 3 has nowhere left to go. If your earlier work is right, supposing snapshot 5 on C3 was wrong, or a later move was. Rule it out only if those moves were forced."
}

// Half of these are the windmill or snapshot 5's, and A1 may have been painted before a trial.
const some_squares = "A1 A2 A5 B5 E4 C1 B2 B2 B4 C2 D3 C4".words().list()

test "any stroke that changes the map and leaves a warning shows it, and any other keeps its note" {
  set_time_limit(240s)
  var rng = random.new(1)
  tab = open_game()
  tab.set_frame_rate(4)
  stroke(tab, each(Brush.crops, Brush.water), ["A1"])
  press_all(tab, each("m", "n p", "n s"))
  var warnings = 0
  for _ in 0..16 {
    brush = Brush.all[rng.below(Brush.all.size)]
    path = List.filled_by(1 + rng.below(3), _ => some_squares[rng.below(some_squares.size)])
    before = map_in_words(tab)
    stroke(tab, brush, path)
    (words, is_changed) = (advice(tab), map_in_words(tab) != before)

    // Taking up the brush again clears any note, and a press on one square gives that one's.
    tab.press(brush.key)
    (plain, is_warned) = (advice(tab), tab.count(css(".coach.tone-bad")) == 1)
    stroke(tab, brush, path[path.size - 1..])
    if is_changed and is_warned {
      expect (path, words) == (path, plain)
      warnings += 1
    } else if advice(tab) != plain {
      expect (path, words) == (path, advice(tab))
    }

    if is_changed { tab.press("ctrl+z") }
  }

  expect warnings >= 3
}
