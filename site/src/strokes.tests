// What the advice says after a stroke of paint that meets squares which can't be painted.
import test_tabs { BrowserTab }
import ./playing { advice, open_game, pin_on, point_to, suppose_on }

with test_tabs

fn stroke(tab: BrowserTab, brush: Str, squares: [Str]) {
  tab.click(brush)
  point_to(tab, squares[0])
  tab.pointer_down()
  for square in squares[1..] { point_to(tab, square) }
  tab.pointer_up()
}

test "a stroke that ends on a pinned square gives its warning, and otherwise the note" {
  tab = open_game()
  pin_on(tab, 5, "C3", :west)
  stroke(tab, "Woods", ["A5", "B5", "B4"])
  expect advice(tab)
    == "Snapshot 3 has nowhere left to go. A pin, a painted square or a cross has to be wrong. Undo, or ask for a hint."

  note = "B4 comes from snapshot 5. Unpin that snapshot if you want to change it."
  stroke(tab, "Woods", ["B4"])
  expect advice(tab) == note
  tab.click("Undo")
  stroke(tab, "Roofs", ["A5", "B5", "B4"])
  expect advice(tab) == note
}

test "a stroke that ends on a supposed square gives the trial's warning" {
  tab = open_game()
  suppose_on(tab, 5, "C3", :west)
  stroke(tab, "Woods", ["A5", "B5", "B4"])
  expect advice(tab)
    == "Snapshot 3 has nowhere left to go. If your earlier work is right, supposing snapshot 5 on C3 was wrong, or a later move was. Rule it out only if those moves were forced."
}
