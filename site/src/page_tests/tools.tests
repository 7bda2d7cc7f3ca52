import test_tabs { css }
import ./helpers {
  advice, blank_map, clear_map, color_in, drawn_map, markers, open_game, open_on_touch_screen,
  pin_on, places, point_to, press_on, spot,
}

with test_tabs

test "each brush paints its own terrain, and the eraser rubs it out" {
  tab = open_game()
  for (brush, square) in [("Woods", "A1"), ("Water", "E1"), ("Crops", "A5"), ("Roofs", "D4")] {
    tab.click(brush)
    press_on(tab, square)
  }

  expect drawn_map(tab) == "T...~ .X... ..... ...R. =...."
  expect tab.texts(css(".progress")) == ["5 of 25 squares"]
  tab.click("Erase")
  press_on(tab, "E1")
  expect drawn_map(tab) == "T.... .X... ..... ...R. =...."
}

test "paint shrinks an overlay, and rubbing it out brings the places back" {
  tab = open_game()
  tab.click("Snapshot 4")
  tab.click("Water")
  press_on(tab, "A3")
  expect markers(tab) == ["B2 west"] and places(tab)[3] == "1 place"
  tab.click("Erase")
  press_on(tab, "A3")
  expect markers(tab) == ["B2 north", "B2 east", "B2 south", "B2 west"]
}

test "a quick stroke paints every square that it crosses but the windmill, and is one step to undo" {
  tab = open_game()
  tab.click("Crops")
  point_to(tab, "A2")
  tab.pointer_down()
  point_to(tab, "E2")
  tab.pointer_up()
  point_to(tab, "E5")
  expect drawn_map(tab) == "..... =X=== ..... ..... ....."
  tab.click("Undo")
  expect drawn_map(tab) == blank_map and tab.is_disabled("Undo")
  tab.click("Redo")
  expect drawn_map(tab) == "..... =X=== ..... ..... ....."
}

test "the page says why a square can't be painted" {
  tab = open_game()
  pin_on(tab, 5, "C3", :west)
  tab.click("Water")
  press_on(tab, "B2")
  expect advice(tab).starts_with("The windmill stays where it is.")
  press_on(tab, "D2")
  expect advice(tab).starts_with("D2 comes from snapshot 5.")
}

test "starting over clears the map, and can be undone" {
  tab = open_game()
  expect tab.is_disabled("Start over")
  pin_on(tab, 5, "C3", :west)
  clear_map(tab)
  expect drawn_map(tab) == blank_map
  tab.click("Undo")
  expect places(tab)[4] == "On C3"
}

test "the caption names the snapshots that can show the square under the pointer" {
  tab = open_game()
  pin_on(tab, 5, "C3", :west)
  point_to(tab, "A1")
  expect tab.texts(css(".square")) == ["A1: blank. Only snapshot 4 can show it."]
  point_to(tab, "B3")
  expect tab.texts(css(".square")) == ["B3: woods. Snapshots 3, 4, 5 and 6 can show it."]
}

test "after a mistake, the caption doesn't say that no snapshot can show what a pinned one does" {
  tab = open_game()
  pin_on(tab, 5, "C3", :west)
  tab.click("Water")
  press_on(tab, "A1")
  point_to(tab, "C3")
  expect advice(tab).starts_with("Snapshot 4 has nowhere left to go.")
  expect tab.texts(css(".square")) == ["C3: woods."]
}

test "paint that leaves a snapshot nowhere to go is pointed out" {
  tab = open_game()
  tab.click("Water")
  press_on(tab, "C3")
  expect advice(tab).starts_with("Snapshot 5 has nowhere left to go.")
  tab.click("Undo")
  expect advice(tab).starts_with("Painting water.")
}

test "after a pin that can't be right, its snapshot stays picked" {
  tab = open_game()
  pin_on(tab, 3, "D4", :north)
  expect places(tab)[2] == "On D4" and tab.is_visible("Unpin")
}

test "a painted square has a corner turned down until a pinned snapshot confirms it" {
  tab = open_game()
  tab.click("Water")
  press_on(tab, "B4")
  _ = drawn_map(tab)
  expect color_in(tab, "B4", -0.32, 0.32).r == 0xdc
  pin_on(tab, 5, "C3", :west)
  _ = drawn_map(tab)
  expect color_in(tab, "B4", -0.32, 0.32).r == 0x4b
}

test "only the main button paints, and a stroke that's interrupted is over" {
  tab = open_on_touch_screen("/")
  tab.click("Roofs")
  tab.right_click(css("#map"))

  ((left, y), (right, _)) = (spot(tab, 0.0, 4.0, 5), spot(tab, 4.0, 4.0, 5))
  tab.finger_down(css("#map"), left, y)
  tab.cancel_touch()
  point_to(tab, "E1")
  expect drawn_map(tab) == "..... .X... ..... ..... R...."

  // A second finger begins its own stroke, and doesn't draw a line from the first.
  tab.finger_down(css("#map"), left, y)
  tab.finger_down(css("#map"), right, y, finger: 2)
  tab.finger_move(css("#map"), left + 5.0, y)
  expect drawn_map(tab) == "..... .X... ..... ..... R...R"
}

// A finger that's canceled never moves again, but a mouse or a pen goes on as the same pointer.
test "a stroke ends when the browser cancels its pointer, though that pointer moves on" {
  tab = open_game()
  tab.click("Roofs")
  point_to(tab, "A5")
  tab.pointer_down()
  point_to(tab, "B5")
  tab.fire_event(css("#map"), "pointercancel")
  point_to(tab, "E5")
  expect drawn_map(tab) == "..... .X... ..... ..... RR..."
}

test "a stroke that's let go off the map is over" {
  tab = open_game()
  tab.click("Roofs")
  point_to(tab, "A1")
  tab.pointer_down()
  (x, y) = spot(tab, 0.0, -1.0, 5)
  tab.point_at(css("#map"), x, y)
  tab.pointer_up()
  point_to(tab, "E5")
  expect drawn_map(tab) == "R.... .X... ..... ..... ....."
}

// A context menu takes the release, so all that the map hears is that it has lost the pointer.
test "a stroke ends when its pointer is lost, though the map never hears it let go" {
  tab = open_game()
  tab.click("Roofs")
  point_to(tab, "A5")
  tab.pointer_down()
  point_to(tab, "B5")
  tab.fire_event(css("#map"), "lostpointercapture")
  point_to(tab, "E5")
  expect drawn_map(tab) == "..... .X... ..... ..... RR..."
}
