import test_tabs { wait }
import ./helpers { color_in, drawn_map, first_land, open_game, solve_first_flight }

with test_tabs

test "the kite flies over the finished map, and leaves a pin where each shot was taken" {
  set_time_limit(120s)
  tab = open_game()
  solve_first_flight(tab)
  wait(800ms)
  expect tab.is_disabled("Watch the flight")
  expect color_in(tab, "B4", 0.11, 0.0).b > 200
  wait(5s)
  expect not tab.is_disabled("Watch the flight")
  for name in ["D4", "B4", "B2", "C3", "C2"] {
    pin = color_in(tab, name, 0.11, 0.0)
    expect (pin.r, pin.g, pin.b) == (0x22, 0x40, 0x5e)
  }
}

test "picking a snapshot cuts the replay short" {
  tab = open_game()
  solve_first_flight(tab)
  tab.click("Snapshot 3")
  expect not tab.is_disabled("Watch the flight") and drawn_map(tab) == first_land
}

test "someone who wants less motion only gets the replay if they ask" {
  tab = open_game()
  tab.set_reduced_motion(true)
  solve_first_flight(tab)
  tab.click("Watch the flight")
  expect tab.is_disabled("Watch the flight")
}
