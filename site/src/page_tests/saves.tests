import test_tabs { css, open_blank_tab, wait }
import ./helpers {
  advice, blank_map, clear_map, cross_off_on, drawn_map, first_release_save, follow_hints, go_by,
  is_ticked, open_game, pin_on, places, play_unheard, press_all, press_on, reload_game,
  solve_first_flight, visit_game,
}

with test_tabs

test "paint, pins and the tally all outlast a reload" {
  tab = open_game()
  tab.click("Hint")
  tab.click("Pin")
  tab.click("Roofs")
  press_on(tab, "A5")
  reload_game(tab)
  expect drawn_map(tab) == "..... .X=R. .TTR. .~~.. R...." and places(tab)[4] == "On C3"
  clear_map(tab)
  solve_first_flight(tab)
  expect advice(tab).ends_with("with 1 hint and no wrong pins.")
}

// A test can't kill its browser. This takes what that may lose, which is anything in `:local`.
test "paint, pins, the tally and a tick all outlast a browser that's killed" {
  set_time_limit(120s)
  tab = open_game()
  solve_first_flight(tab)
  clear_map(tab, button: "Play it again")
  tab.click("Hint")
  tab.click("Pin")
  tab.click("Roofs")
  press_on(tab, "A5")
  for key in tab.stored_keys(:local) { tab.store(:local, key, none, is_heard: false) }
  reload_game(tab)
  expect drawn_map(tab) == "..... .X=R. .TTR. .~~.. R...." and places(tab)[4] == "On C3"
  expect is_ticked(tab)
  clear_map(tab)
  solve_first_flight(tab)
  expect advice(tab).ends_with("with 1 hint and no wrong pins.")
}

test "a save from the first release opens with its paint, pins, tally and tick" {
  set_time_limit(120s)
  tab = open_blank_tab()
  tab.store(:local, "logbook", first_release_save)
  visit_game(tab, "/")
  expect tab.texts(css("#map-in-words")) == ["8 by 8 squares, with H2 woods and A8 windmill."]

  go_by(tab, "Zephyr")
  expect drawn_map(tab) == "..... .X=R. .TTR. .~~.. ....." and is_ticked(tab)
  clear_map(tab)
  solve_first_flight(tab)
  expect advice(tab).ends_with("with 3 hints and 2 wrong pins.")

  // The new work has taken its place, and the flight that wasn't touched has come along.
  reload_game(tab)
  expect advice(tab).ends_with("with 3 hints and 2 wrong pins.")
  go_by(tab, "Gale")
  expect tab.texts(css("#map-in-words")) == ["8 by 8 squares, with H2 woods and A8 windmill."]
}

test "each flight keeps its own work, and the page opens on the latest" {
  tab = open_game()
  pin_on(tab, 5, "C3", :west)
  for button in ["Gust", "Later flight", "Zephyr"] { go_by(tab, button) }
  expect places(tab)[4] == "On C3"
  go_by(tab, "Gust")
  expect open_game().address() == "/?wind=gust&flight=2"
}

test "the page opens on the flight that was played last, though another was opened since" {
  first = open_game()
  _ = open_game(address: "/?wind=breeze&flight=1")
  pin_on(first, 5, "C3", :west)
  expect open_game().address() == "/?wind=zephyr&flight=1"
}

test "a finished flight is ticked, even while it's played again" {
  tab = open_game()
  expect not is_ticked(tab)
  solve_first_flight(tab)
  reload_game(tab)
  expect advice(tab).starts_with("A perfect survey!")
  clear_map(tab, button: "Play it again")
  expect is_ticked(tab)
}

test "flights that are finished in two tabs each keep their tick, and no other gets one" {
  set_time_limit(120s)
  (first, second) = (open_game(), open_game(address: "/?wind=zephyr&flight=3"))
  first.set_frame_rate(4)
  second.set_frame_rate(4)
  pin_on(first, 5, "C3", :west)
  follow_hints(second)
  follow_hints(first)
  second.close()

  var ticked = List<Text>()
  for flight in ["zephyr&flight=1", "zephyr&flight=2", "zephyr&flight=3", "breeze&flight=1"] {
    visit_game(first, "/?wind={flight}")
    if is_ticked(first) { ticked.push(flight) }
  }

  expect ticked == ["zephyr&flight=1", "zephyr&flight=3"]
}

test "two tabs on one flight follow each other, and Undo can't erase the other's work" {
  (first, second) = (open_game(), open_game())
  pin_on(first, 5, "C3", :west)
  wait(1s)
  pin_on(second, 4, "B2", :west)
  wait(1s)
  expect places(first)[3..5] == ["On B2", "On C3"] and first.is_disabled("Undo")
}

test "a tab on another flight leaves this one's Undo alone" {
  (first, second) = (open_game(), open_game(address: "/?wind=breeze&flight=1"))
  pin_on(first, 5, "C3", :west)
  second.click("Hint")
  second.click("Pin")
  wait(1s)
  first.click("Undo")
  expect drawn_map(first) == blank_map
}

test "starting over can be undone after a hint in another tab, and that hint counts" {
  set_time_limit(120s)
  (first, second) = (open_game(), open_game())
  pin_on(first, 5, "C3", :west)
  clear_map(first)
  wait(1s)
  second.click("Hint")
  wait(1s)
  expect first.is_enabled("Undo")
  first.click("Undo")
  expect places(first)[4] == "On C3"
  clear_map(first)
  solve_first_flight(first)
  expect advice(first).ends_with("with 1 hint and no wrong pins.")
}

test "whatever another tab does that leaves the map as it is, this one keeps its Undo and its hand" {
  set_time_limit(120s)
  (first, second) = (open_game(), open_game())
  pin_on(first, 5, "C3", :west)
  first.click("Next place")
  wait(1s)
  second.click(each("Hint", "Next place", "Overlays", "Woods", "Later flight", "Breeze"))
  wait(1s)
  reload_game(second)
  expect first.is_enabled("Undo") and advice(first).starts_with("Snapshot 6 fits here")
}

test "opening a flight doesn't erase what another tab has just done there" {
  tab = open_game()
  play_unheard(tab, "/?wind=zephyr&flight=2", "n p")
  go_by(tab, "Later flight")
  reload_game(tab)
  expect tab.count(css(".pinned")) == 1
}

test "nothing that's done in a tab that's behind erases what another has just done" {
  set_time_limit(120s)
  tab = open_game()
  press_all(tab, "n p 4 up up p up p ctrl+z")
  play_unheard(tab, "/", "n p")
  match each("hint", "paint", "pin", "unpin", "cross off", "undo", "redo", "start over") {
    "hint" => tab.click("Hint")
    "paint" => press_on(tab, "A5")
    "pin" => pin_on(tab, 3, "B4", :north)
    "unpin" => press_all(tab, "[ p")
    "cross off" => cross_off_on(tab, 3, "B4", :north)
    "undo" => tab.click("Undo")
    "redo" => tab.click("Redo")
    else => clear_map(tab)
  }

  both_pins: List<Text> = ["On D2", "1 place", "1 place", "1 place", "On C3", "1 place"]
  expect places(tab) == both_pins
  reload_game(tab)
  expect places(tab) == both_pins
}

test "the game goes on if its save is unreadable, or there's no room for one" {
  tab = open_game()
  tab.store(:local, "logbook", "\{\"entries\": 7")
  tab.store(:unsent, "logbook", "\{\"entries\": 7")
  reload_game(tab)
  tab.set_storage_full(true)
  pin_on(tab, 5, "C3", :west)
  pin_on(tab, 4, "B2", :west)
  expect places(tab)[3..5] == ["On B2", "On C3"]
}
