// Work, tallies and ticks outlast a reload, a crash and a new release.
import test_tabs { css, open_blank_tab }
import ./helpers {
  advice, clear_map, cross_off_on, drawn_map, first_release_save, go_by, is_ticked, open_game,
  pin_on, places, press_on, reload_game, solve_first_flight, stored_logbook, visit_game,
}

with test_tabs

test "paint, pins and the tally all outlast a reload" {
  tab = open_game()
  tab.click("Hint")
  tab.click("Pin")
  tab.click("Roofs")
  press_on(tab, "A5")
  reload_game(tab)
  expect drawn_map(tab) == "..... .X=R. .TTR. .~~.. R...." and places(tab)[4] == "On C3"
  clear_map(tab)
  solve_first_flight(tab)
  expect advice(tab).ends_with("with 1 hint and no wrong pins.")
}

test "the logbook and the bookmarks are stored as just this text" {
  tab = open_game()
  pin_on(tab, 5, "C3", :west)
  tab.click("Woods")
  press_on(tab, "E1")
  cross_off_on(tab, 4, "B2", :west)
  expect tab.stored(:local, "bookmarks") == `{"flights":[{"wind":"zephyr","number":1}]}`
  expect stored_logbook(tab)
    == `{"entries":[{"flight":{"wind":"zephyr","number":1},"dabs":[{"square":{"x":4,"y":0},"paint":"woods"}],"pins":[null,null,null,null,{"x":2,"y":2,"turn":3},null],"crosses":[{"snapshot":3,"place":{"x":1,"y":1,"turn":3}}],"tally":{"hints":0,"wrong_pins":0}}],"finished":[]}`
}

// A test can't kill its browser. This takes what that may lose, which is anything in `:local`.
test "paint, pins, the tally and a tick all outlast a browser that's killed" {
  set_time_limit(120s)
  tab = open_game()
  solve_first_flight(tab)
  clear_map(tab, button: "Play it again")
  tab.click("Hint")
  tab.click("Pin")
  tab.click("Roofs")
  press_on(tab, "A5")
  for key in tab.stored_keys(:local) { tab.store(:local, key, none, is_heard: false) }
  reload_game(tab)
  expect drawn_map(tab) == "..... .X=R. .TTR. .~~.. R...." and places(tab)[4] == "On C3"
  expect is_ticked(tab)
  clear_map(tab)
  solve_first_flight(tab)
  expect advice(tab).ends_with("with 1 hint and no wrong pins.")
}

test "a save from the first release opens with its paint, pins, tally and tick" {
  set_time_limit(120s)
  tab = open_blank_tab()
  tab.store(:local, "logbook", first_release_save)
  visit_game(tab, "/")
  expect tab.texts(css("#map-in-words")) == ["8 by 8 squares, with H2 woods and A8 windmill."]

  go_by(tab, "Zephyr")
  expect drawn_map(tab) == "..... .X=R. .TTR. .~~.. ....." and is_ticked(tab)
  clear_map(tab)
  solve_first_flight(tab)
  expect advice(tab).ends_with("with 3 hints and 2 wrong pins.")

  // The new work has taken its place, and the flight that wasn't touched has come along.
  reload_game(tab)
  expect advice(tab).ends_with("with 3 hints and 2 wrong pins.")
  go_by(tab, "Gale")
  expect tab.texts(css("#map-in-words")) == ["8 by 8 squares, with H2 woods and A8 windmill."]
}

test "a finished flight is ticked, even while it's played again" {
  tab = open_game()
  expect not is_ticked(tab)
  solve_first_flight(tab)
  reload_game(tab)
  expect advice(tab).starts_with("A perfect survey!")
  clear_map(tab, button: "Play it again")
  expect is_ticked(tab)
}
