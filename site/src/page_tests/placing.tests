// Laying, turning, pinning and unpinning a snapshot.
import test_tabs { BrowserTab, css, wait }
import ../rules/setter { set_puzzle }
import ../rules/sketches { snapshot_of }
import ./helpers {
  advice, blank_map, color_in, drawn_map, drawn_print, go_by, markers, open_game, pin_on, places,
  point_to, press_on, wait_for_puzzle,
}

with test_tabs

test "pressing a marker lays the snapshot there, turned the way that the marker points" {
  tab = open_game()
  expect drawn_map(tab) == blank_map and tab.is_disabled("Pin")
  press_on(tab, "C3", facing: :west)
  expect drawn_map(tab) == "..... .X=R. .TTR. .~~.. ....."
  expect advice(tab).starts_with("Snapshot 5 fits here, and has no other place.")
}

test "pinning a snapshot fills the map, shrinks the other overlays and moves on to the next" {
  tab = open_game()
  pin_on(tab, 5, "C3", :west)
  expect drawn_map(tab) == "..... .X=R. .TTR. .~~.. ....."
  expect places(tab) == ["1 place", "1 place", "1 place", "1 place", "On C3", "1 place"]
  expect advice(tab).starts_with("Snapshot 6 can only go in one place.")
  expect markers(tab) == ["C2 south"]
}

test "a snapshot that clashes is crossed where it does, and can't be pinned" {
  tab = open_game()
  pin_on(tab, 5, "C3", :west)
  tab.click("Snapshot 4")
  press_on(tab, "B2", facing: :west)
  tab.click("Turn")
  expect advice(tab) == "Snapshot 4 doesn’t fit here. It clashes with the map on B3 and C3."
  expect tab.is_disabled("Pin")

  _ = drawn_map(tab)
  (cross, tick) = (color_in(tab, "B3", 0.41, -0.32), color_in(tab, "C2", 0.41, -0.32))
  expect (cross.r, cross.g) == (0xb3, 0x14) and (tick.r, tick.g) == (0x14, 0x80)
}

test "a snapshot is ticked and crossed in the far corner of the largest map too" {
  tab = open_game(address: "/?wind=gale&flight=1")
  tab.click("Overlays")
  tab.click("Woods")
  for name in ["H7", "G8"] { press_on(tab, name, side: 8) }
  tab.click("Snapshot 4")
  press_on(tab, "H8", side: 8)
  expect advice(tab) == "Snapshot 4 doesn’t fit here. It clashes with the map on G8."

  wait(500ms)
  cross = color_in(tab, "G8", 0.41, -0.32, side: 8)
  tick = color_in(tab, "H7", 0.41, -0.32, side: 8)
  expect (cross.r, cross.g) == (0xb3, 0x14) and (tick.r, tick.g) == (0x14, 0x80)
}

test "the advice explains a second windmill, and a place that's out of reach" {
  tab = open_game()
  press_on(tab, "D4")
  expect advice(tab) == "Snapshot 5 doesn’t fit here. There’s only one windmill, and it’s on B2."
  tab.click("Snapshot 3")
  press_on(tab, "D4")
  expect advice(tab).starts_with("Snapshot 3 fits here, but it’s out of reach.")
}

test "pressing a faint marker lays the snapshot the way that it points, where it does fit" {
  tab = open_game()
  tab.click("Woods")
  press_on(tab, "E4")
  tab.click("Snapshot 3")
  press_on(tab, "D4", facing: :east)
  expect advice(tab).starts_with("Snapshot 3 fits here, but it’s out of reach.")
}

test "a snapshot follows a drag, stops at the map's edge, and stays where it's let go" {
  tab = open_game()
  tab.click("Snapshot 2")
  point_to(tab, "D2")
  tab.pointer_down()
  point_to(tab, "A5", facing: :south)
  tab.pointer_up()
  point_to(tab, "D2")
  tab.click("Pin")
  expect places(tab)[1] == "On B4"
}

test "Next place goes through the overlay and round again" {
  tab = open_game()
  tab.click("Snapshot 6")
  for _ in 0..3 { tab.click("Next place") }
  expect advice(tab).ends_with("But this is one of 2 places, so it may belong somewhere else.")
  tab.click("Pin")
  expect places(tab)[5] == "On C2"
}

test "a pinned snapshot won't move until it's unpinned, which clears its fields" {
  tab = open_game()
  pin_on(tab, 5, "C3", :west)
  tab.click("Snapshot 5")
  press_on(tab, "D4")
  expect advice(tab).starts_with("Snapshot 5 is pinned on C3.")
  tab.click("Unpin")
  tab.click("Snapshot 1")
  expect drawn_map(tab) == blank_map and places(tab)[0] == "23 places"
}

test "the first flight's six snapshots are pegged out in order" {
  expect open_game().texts(css(".peg")) == ["1", "2", "3", "4", "5", "6"]
}

test "each print shows its own snapshot, and is redrawn for the next flight" {
  tab = open_game()
  expect [1, 5].map(number => drawn_print(tab, number)) == [".R. RR= TT.", "~TX ~T= .RR"]

  go_by(tab, "Later flight")
  for index, snapshot in set_puzzle(:zephyr, 2).clues.snapshots {
    expect snapshot_of(drawn_print(tab, index + 1)) == snapshot
  }
}

test "a pinned print turns to match the map" {
  tab = open_game()
  pin_on(tab, 5, "C3", :west)
  expect tab.attribute(css(".pinned .photo"), "style")?.contains("rotate: 270deg") == true
}

test "after a pin that can't be right, its snapshot stays picked" {
  tab = open_game()
  pin_on(tab, 3, "D4", :north)
  expect places(tab)[2] == "On D4" and tab.is_visible("Unpin")
}

test "a double click on Pin doesn't undo itself" {
  tab = open_game()
  tab.click("Snapshot 4")
  press_on(tab, "B2", facing: :north)
  tab.double_click("Pin")
  expect places(tab)[3] == "On B2"
}

// Dragging a print to the map.

fn lift(tab: BrowserTab, print: Str) {
  tab.point_at(print, 40.0, 40.0)
  tab.pointer_down()
  tab.point_at(print, 60.0, 60.0)
}

test "a print can be dragged onto the map" {
  tab = open_game()
  lift(tab, "Snapshot 6")
  expect tab.count(css(".carried")) == 1
  point_to(tab, "C2", facing: :south)
  tab.pointer_up()
  expect tab.count(css(".carried")) == 0
  wait(500ms)
  tab.click("Pin")
  expect places(tab)[5] == "On C2"
}

test "a print that's dropped off the map, or whose drag is canceled, isn't laid" {
  tab = open_game()
  lift(tab, "Snapshot 6")
  point_to(tab, "C2")
  tab.point_at(css("h1"), 5.0, 5.0)
  tab.pointer_up()
  expect drawn_map(tab) == blank_map

  lift(tab, "Snapshot 4")
  point_to(tab, "B2")
  tab.press("escape")
  tab.pointer_up()
  expect drawn_map(tab) == blank_map and advice(tab).starts_with("Snapshot 4 could go in 4 places.")
}

test "a print that's pressed as another flight opens isn't lifted there" {
  tab = open_game(address: "/?wind=gale&flight=1")
  tab.finger_down("Snapshot 16", 40.0, 40.0)
  tab.press_in("Zephyr", "enter")
  wait(2s)
  expect tab.count(css(".carried")) == 0 and advice(tab).starts_with("Snapshot 5 can only go")
}

test "whatever is in hand as another flight opens, that flight starts afresh" {
  set_time_limit(120s)
  tab = open_game(address: "/?wind=breeze&flight=1")
  print = each("Snapshot 2", "Snapshot 9")
  match each("pressed", "lifted", "laid") {
    "pressed" => {
      tab.point_at(print, 40.0, 40.0)
      tab.pointer_down()
    }
    "lifted" => lift(tab, print)
    else => {
      lift(tab, print)
      point_to(tab, "C3")
    }
  }

  tab.press_in("Zephyr", "enter")
  wait_for_puzzle(tab)
  point_to(tab, "D2")
  tab.pointer_up()
  expect drawn_map(tab) == blank_map and advice(tab).starts_with("Snapshot 5 can only go")
}
