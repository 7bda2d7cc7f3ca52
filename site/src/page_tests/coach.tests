import test_tabs { css, wait }
import ./helpers {
  Facing, advice, blank_map, clear_map, color_in, drawn_map, first_land, is_black, open_game,
  paint_first_flight, pin_on, places, point_to, press_on, solve_first_flight,
}

with test_tabs

test "a hint lays the right snapshot in its place, and leaves it to be pinned" {
  tab = open_game()
  tab.click("Snapshot 1")
  tab.click("Hint")
  expect advice(tab).starts_with("Pin snapshot 5 here. It’s the only place")
  expect places(tab)[4] == "1 place"
  tab.click("Pin")
  expect places(tab)[4] == "On C3"
}

test "a hint that looks ahead says what to cross off, and the next one allows for that cross" {
  set_time_limit(120s)
  tab = open_game(address: "/?wind=gale&flight=6")
  pin_on(tab, 16, "F7", :north, side: 8)
  expect places(tab)[12..15] == ["77 places", "38 places", "2 places"]
  tab.click("Hint")
  expect advice(tab)
    == "Cross off snapshot 15 here. With it here, the camera couldn’t have drifted from snapshot 13 to snapshot 15."
  tab.click("Cross off")
  wait(500ms)
  expect is_black(color_in(tab, "D7", Facing.west.right, 0.0, side: 8))
  expect places(tab)[12..15] == ["65 places", "24 places", "1 place"]
  tab.click("Hint")
  expect advice(tab) == "Pin snapshot 15 here. Given your crosses, it has no other place left."
  tab.click("Pin")
  expect places(tab)[14] == "On F5"
  expect tab.attribute(css("li:nth-child(15) .photo"), "style") == "rotate: 270deg;"
}

test "a hint finds a wrong pin, and then wrong paint" {
  tab = open_game()
  pin_on(tab, 4, "B2", :north)
  tab.click("Woods")
  press_on(tab, "E5")
  tab.click("Hint")
  expect advice(tab) == "Snapshot 4 wasn’t taken like that. Unpin it, and look again."
  tab.click("Unpin")
  tab.click("Hint")
  expect advice(tab) == "E5 isn’t woods. Rub it out, and look again."
  press_on(tab, "E5")
  expect drawn_map(tab) == blank_map
}

test "filling the map wins, and shows where the snapshot that wasn't needed was taken" {
  set_time_limit(120s)
  tab = open_game()
  solve_first_flight(tab)
  expect advice(tab)
    == "A perfect survey! You rebuilt the countryside with no hints and no wrong pins."
  expect places(tab) == ["On D2", "On D4", "On B4", "On B2", "On C3", "On C2"]
  wait(8s)
  expect drawn_map(tab) == first_land
}

test "hints and wrong pins are counted, though they're undone, until the map is played again" {
  set_time_limit(120s)
  tab = open_game()
  tab.click("Hint")
  tab.click("Hint")
  pin_on(tab, 4, "B2", :north)
  tab.click("Hint")
  tab.click("Undo")
  solve_first_flight(tab)
  expect advice(tab)
    == "The map is complete! You rebuilt the countryside with 2 hints and 1 wrong pin."

  clear_map(tab, button: "Play it again")
  expect drawn_map(tab) == blank_map and tab.is_disabled("Undo")
  solve_first_flight(tab)
  expect advice(tab).starts_with("A perfect survey!")
}

test "a map can be won by paint alone, but not while one square is wrong" {
  tab = open_game()
  paint_first_flight(tab, left_blank: "A1")
  press_on(tab, "A1")
  expect advice(tab).starts_with("Snapshot 4 has nowhere left to go.")
  tab.click("Crops")
  press_on(tab, "A1")
  expect advice(tab).starts_with("A perfect survey!")

  expect tab.is_disabled("Erase")
  press_on(tab, "A1")
  expect advice(tab).starts_with("A perfect survey!")
}

test "a double click on Pin doesn't undo itself" {
  tab = open_game()
  tab.click("Snapshot 4")
  press_on(tab, "B2", facing: :north)
  tab.double_click("Pin")
  expect places(tab)[3] == "On B2"
}

test "the square that a hint is about stays ringed while the pointer moves" {
  tab = open_game()
  tab.click("Woods")
  press_on(tab, "E5")
  tab.click("Hint")
  point_to(tab, "A1")
  wait(100ms)
  ring = color_in(tab, "E5", 0.0, -0.46)
  expect (ring.r, ring.g, ring.b) == (0xe8, 0x9a, 0x00)
}
