// What the advice says after a stroke of paint that meets squares which can't be painted.
import random
import test_tabs { BrowserTab, css }
import ./helpers { advice, map_in_words, open_game, pin_on, point_to, press_all, suppose_on }

with test_tabs

table Brush | key: Str {
  woods     | "1"
  water     | "2"
  crops     | "3"
  roofs     | "4"
  eraser    | "e"
}

fn stroke(tab: BrowserTab, brush: Brush, squares: [Str]) {
  tab.press(brush.key)
  point_to(tab, squares[0])
  tab.pointer_down()
  for square in squares[1..] { point_to(tab, square) }
  tab.pointer_up()
}

test "a stroke that ends on a pinned square gives its warning, and otherwise the note" {
  tab = open_game()
  pin_on(tab, 5, "C3", :west)
  stroke(tab, :woods, ["A5", "B5", "B4"])
  expect advice(tab)
    == "Snapshot 3 has nowhere left to go. A pin, a painted square or a cross has to be wrong. Undo, or ask for a hint."

  note = "B4 comes from snapshot 5. Unpin that snapshot if you want to change it."
  stroke(tab, :woods, ["B4"])
  expect advice(tab) == note
  tab.click("Undo")
  stroke(tab, :roofs, ["A5", "B5", "B4"])
  expect advice(tab) == note
}

test "a stroke that ends on a supposed square gives the trial's warning" {
  tab = open_game()
  suppose_on(tab, 5, "C3", :west)
  stroke(tab, :woods, ["A5", "B5", "B4"])
  expect advice(tab)
    == "Snapshot 3 has nowhere left to go. If your earlier work is right, supposing snapshot 5 on C3 was wrong, or a later move was. Rule it out only if those moves were forced."
}

// Half of these are the windmill or snapshot 5's, and A1 may have been painted before a trial.
const some_squares = "A1 A2 A5 B5 E4 C1 B2 B2 B4 C2 D3 C4".words().list()

test "any stroke that changes the map and leaves a warning shows it, and any other keeps its note" {
  set_time_limit(240s)
  var rng = random.new(1)
  tab = open_game()
  tab.set_frame_rate(4)
  stroke(tab, each(Brush.crops, Brush.water), ["A1"])
  press_all(tab, each("m", "n p", "n s"))
  var warnings = 0
  for _ in 0..16 {
    brush = Brush.all[rng.below(Brush.all.size)]
    path = List.filled_by(1 + rng.below(3), _ => some_squares[rng.below(some_squares.size)])
    before = map_in_words(tab)
    stroke(tab, brush, path)
    (words, is_changed) = (advice(tab), map_in_words(tab) != before)

    // Taking up the brush again clears any note, and a press on one square gives that one's.
    tab.press(brush.key)
    (plain, is_warned) = (advice(tab), tab.count(css(".coach.tone-bad")) == 1)
    stroke(tab, brush, path[path.size - 1..])
    if is_changed and is_warned {
      expect (path, words) == (path, plain)
      warnings += 1
    } else if advice(tab) != plain {
      expect (path, words) == (path, advice(tab))
    }

    if is_changed { tab.press("ctrl+z") }
  }

  expect warnings >= 3
}
