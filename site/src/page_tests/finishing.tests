// Winning, the tally, and the replay of the flight.
import test_tabs { wait }
import ./helpers {
  Facing, advice, blank_map, clear_map, color_in, drawn_map, first_land, is_ticked, markers,
  open_game, paint_first_flight, pin_on, places, press_all, press_on, solve_first_flight,
}

with test_tabs

test "the first game in README.md goes as it says" {
  set_time_limit(120s)
  tab = open_game()
  expect tab.address() == "/?wind=zephyr&flight=1" and drawn_map(tab) == blank_map
  expect places(tab)[4] == "1 place" and markers(tab) == ["C3 west"]
  press_on(tab, "C3", facing: :west)
  expect advice(tab).starts_with("Snapshot 5 fits here, and has no other place.")
  tab.click("Pin")
  expect places(tab).count(text => text == "1 place") == 5
  for (number, name, facing) in [
    (6, "C2", Facing.south),
    (4, "B2", Facing.west),
    (3, "B4", Facing.north),
    (2, "D4", Facing.west),
    (1, "D2", Facing.south),
  ] {
    expect tab.attribute("Snapshot {number}", "aria-pressed") == "true"
    expect markers(tab) == ["{name} {facing.name}"]
    press_on(tab, name, facing: facing)
    tab.click("Pin")
  }

  expect advice(tab)
    == "A perfect survey! You rebuilt the countryside with no hints and no wrong pins."
  expect is_ticked(tab) and tab.is_enabled("Next flight")
}

test "filling the map wins, and shows where the snapshot that wasn't needed was taken" {
  set_time_limit(120s)
  tab = open_game()
  solve_first_flight(tab)
  expect advice(tab)
    == "A perfect survey! You rebuilt the countryside with no hints and no wrong pins."
  expect places(tab) == ["On D2", "On D4", "On B4", "On B2", "On C3", "On C2"]
  wait(8s)
  expect drawn_map(tab) == first_land
}

test "a map can be won by paint alone, but not while one square is wrong" {
  tab = open_game()
  paint_first_flight(tab, left_blank: "A1")
  press_on(tab, "A1")
  expect advice(tab).starts_with("Snapshot 4 has nowhere left to go.")
  tab.click("Crops")
  press_on(tab, "A1")
  expect advice(tab).starts_with("A perfect survey!")

  expect tab.is_disabled("Erase")
  press_on(tab, "A1")
  expect advice(tab).starts_with("A perfect survey!")
}

test "hints and wrong pins are counted, though they're undone, until the map is played again" {
  set_time_limit(120s)
  tab = open_game()
  tab.click("Hint")
  tab.click("Hint")
  pin_on(tab, 4, "B2", :north)
  tab.click("Hint")
  tab.click("Undo")
  solve_first_flight(tab)
  expect advice(tab)
    == "The map is complete! You rebuilt the countryside with 2 hints and 1 wrong pin."

  clear_map(tab, button: "Play it again")
  expect drawn_map(tab) == blank_map and tab.is_disabled("Undo")
  solve_first_flight(tab)
  expect advice(tab).starts_with("A perfect survey!")
}

test "no key changes a finished map" {
  tab = open_game()
  solve_first_flight(tab)
  press_all(tab, "p ctrl+z h e up enter")
  expect advice(tab).starts_with("A perfect survey!")
}

test "the kite flies over the finished map, and leaves a pin where each shot was taken" {
  set_time_limit(120s)
  tab = open_game()
  solve_first_flight(tab)
  wait(800ms)
  expect tab.is_disabled("Watch the flight")
  expect color_in(tab, "B4", 0.11, 0.0).b > 200
  wait(5s)
  expect not tab.is_disabled("Watch the flight")
  for name in ["D4", "B4", "B2", "C3", "C2"] {
    pin = color_in(tab, name, 0.11, 0.0)
    expect (pin.r, pin.g, pin.b) == (0x22, 0x40, 0x5e)
  }
}

test "picking a snapshot cuts the replay short" {
  tab = open_game()
  solve_first_flight(tab)
  tab.click("Snapshot 3")
  expect not tab.is_disabled("Watch the flight") and drawn_map(tab) == first_land
}

test "someone who wants less motion only gets the replay if they ask" {
  tab = open_game()
  tab.set_reduced_motion(true)
  solve_first_flight(tab)
  tab.click("Watch the flight")
  expect tab.is_disabled("Watch the flight")
}
