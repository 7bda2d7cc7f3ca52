import test_tabs { css, wait }
import ./helpers {
  advice, blank_map, color_in, drawn_map, markers, open_game, pin_on, places, point_to, press_on,
  reload_game,
}

with test_tabs

test "pressing a marker lays the snapshot there, turned the way that the marker points" {
  tab = open_game()
  expect drawn_map(tab) == blank_map and tab.is_disabled("Pin")
  press_on(tab, "C3", facing: :west)
  expect drawn_map(tab) == "..... .X=R. .TTR. .~~.. ....."
  expect advice(tab).starts_with("Snapshot 5 fits here, and has no other place.")
}

test "pinning a snapshot fills the map, shrinks the other overlays and moves on to the next" {
  tab = open_game()
  pin_on(tab, 5, "C3", :west)
  expect drawn_map(tab) == "..... .X=R. .TTR. .~~.. ....."
  expect places(tab) == ["1 place", "1 place", "1 place", "1 place", "On C3", "1 place"]
  expect advice(tab).starts_with("Snapshot 6 can only go in one place.")
  expect markers(tab) == ["C2 south"]
}

test "a snapshot that clashes is crossed where it does, and can't be pinned" {
  tab = open_game()
  pin_on(tab, 5, "C3", :west)
  tab.click("Snapshot 4")
  press_on(tab, "B2", facing: :west)
  tab.click("Turn")
  expect advice(tab) == "Snapshot 4 doesn’t fit here. It clashes with the map on B3 and C3."
  expect tab.is_disabled("Pin")

  _ = drawn_map(tab)
  (cross, tick) = (color_in(tab, "B3", 0.41, -0.32), color_in(tab, "C2", 0.41, -0.32))
  expect (cross.r, cross.g) == (0xb3, 0x14) and (tick.r, tick.g) == (0x14, 0x80)
}

test "a snapshot is ticked and crossed in the far corner of the largest map too" {
  tab = open_game(address: "/?wind=gale&flight=1")
  tab.click("Overlays")
  tab.click("Woods")
  for name in ["H7", "G8"] { press_on(tab, name, side: 8) }
  tab.click("Snapshot 4")
  press_on(tab, "H8", side: 8)
  expect advice(tab) == "Snapshot 4 doesn’t fit here. It clashes with the map on G8."

  wait(500ms)
  cross = color_in(tab, "G8", 0.41, -0.32, side: 8)
  tick = color_in(tab, "H7", 0.41, -0.32, side: 8)
  expect (cross.r, cross.g) == (0xb3, 0x14) and (tick.r, tick.g) == (0x14, 0x80)
}

test "the advice explains a second windmill, and a place that's out of reach" {
  tab = open_game()
  press_on(tab, "D4")
  expect advice(tab) == "Snapshot 5 doesn’t fit here. There’s only one windmill, and it’s on B2."
  tab.click("Snapshot 3")
  press_on(tab, "D4")
  expect advice(tab).starts_with("Snapshot 3 fits here, but it’s out of reach.")
}

test "pressing a faint marker lays the snapshot the way that it points, where it does fit" {
  tab = open_game()
  tab.click("Woods")
  press_on(tab, "E4")
  tab.click("Snapshot 3")
  press_on(tab, "D4", facing: :east)
  expect advice(tab).starts_with("Snapshot 3 fits here, but it’s out of reach.")
}

test "a snapshot follows a drag, stops at the map's edge, and stays where it's let go" {
  tab = open_game()
  tab.click("Snapshot 2")
  point_to(tab, "D2")
  tab.pointer_down()
  point_to(tab, "A5", facing: :south)
  tab.pointer_up()
  point_to(tab, "D2")
  tab.click("Pin")
  expect places(tab)[1] == "On B4"
}

test "Next place goes through the overlay and round again" {
  tab = open_game()
  tab.click("Snapshot 6")
  for _ in 0..3 { tab.click("Next place") }
  expect advice(tab).ends_with("But this is one of 2 places, so it may belong somewhere else.")
  tab.click("Pin")
  expect places(tab)[5] == "On C2"
}

test "a pinned snapshot won't move until it's unpinned, which clears its fields" {
  tab = open_game()
  pin_on(tab, 5, "C3", :west)
  tab.click("Snapshot 5")
  press_on(tab, "D4")
  expect advice(tab).starts_with("Snapshot 5 is pinned on C3.")
  tab.click("Unpin")
  tab.click("Snapshot 1")
  expect drawn_map(tab) == blank_map and places(tab)[0] == "23 places"
}

test "unpinning is a step of its own to undo and redo" {
  tab = open_game()
  pin_on(tab, 5, "C3", :west)
  tab.click("Snapshot 5")
  tab.click("Unpin")
  tab.click("Undo")
  expect places(tab)[4] == "On C3"
  tab.click("Redo")
  expect places(tab)[4] == "1 place"
}

test "with the overlays off, nothing gives a snapshot's place away, and it's turned by hand" {
  tab = open_game()
  tab.click("Overlays")
  reload_game(tab)
  expect markers(tab).is_empty() and places(tab).join("") == "" and tab.is_disabled("Next place")
  expect advice(tab).starts_with("Where was snapshot 5 taken?")

  press_on(tab, "C3", facing: :west)
  expect tab.is_disabled("Pin") and tab.texts(css(".square")) == ["C3: blank."]
  for _ in 0..3 { tab.click("Turn") }
  expect advice(tab).starts_with("Snapshot 5 fits here. Pin it if you’re sure.")
  tab.click("Pin")
  tab.click("Overlays")
  expect markers(tab) == ["C2 south"]
}
