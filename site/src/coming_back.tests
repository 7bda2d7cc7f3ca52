// Undo and Redo carry on when the player comes back to a flight.
import test_tabs { BrowserTab, role, wait }
import ./playing {
  advice, blank_map, clear_map, cross_off_on, drawn_map, first_places, open_game, pin_on, places,
  play_unheard, press_on, solve_first_flight, suppose_on, wait_for_puzzle,
}

with test_tabs

fn go(tab: BrowserTab, button: Str) {
  tab.click(button)
  wait_for_puzzle(tab)
}

fn go_away_and_back(tab: BrowserTab) {
  go(tab, "Later flight")
  go(tab, "Earlier flight")
}

fn has_no_history(tab: BrowserTab) -> Bool { tab.is_disabled("Undo") and tab.is_disabled("Redo") }

test "pins can be undone after a look at the next flight, which has nothing to undo" {
  set_time_limit(120s)
  tab = open_game()
  pin_on(tab, 5, "C3", :west)
  pin_on(tab, 4, "B2", :west)
  go(tab, "Later flight")
  expect has_no_history(tab)
  go(tab, "Earlier flight")
  tab.click("Undo")
  expect places(tab)[3..5] == ["1 place", "On C3"]
  expect tab.attribute("Snapshot 4", "aria-pressed") == "true"
  tab.click("Undo")
  expect places(tab) == first_places and tab.is_disabled("Undo")
}

test "a cross and paint can be redone and undone after a look at another wind" {
  set_time_limit(120s)
  tab = open_game()
  cross_off_on(tab, 6, "B3", :west)
  tab.click("Water")
  press_on(tab, "E5")
  tab.click("Undo")
  go(tab, "Gale")
  go(tab, "Zephyr")
  expect places(tab) == ["23 places", "21 places", "9 places", "4 places", "1 place", "1 place"]
  tab.click("Redo")
  expect drawn_map(tab) == "..... .X... ..... ..... ....~"
  expect places(tab) == ["22 places", "20 places", "9 places", "4 places", "1 place", "1 place"]
  for _ in 0..2 { tab.click("Undo") }
  expect drawn_map(tab) == blank_map and places(tab)[5] == "2 places"
}

test "two flights each have their own Undo and Redo" {
  set_time_limit(120s)
  tab = open_game()
  pin_on(tab, 5, "C3", :west)
  go(tab, "Gale")
  pin_on(tab, 12, "B7", :east, side: 8)
  go(tab, "Zephyr")
  tab.click("Undo")
  expect drawn_map(tab) == blank_map
  go(tab, "Gale")
  expect places(tab)[11] == "On B7" and tab.is_disabled("Redo")
  tab.click("Undo")
  expect not places(tab).any(text => text.starts_with("On "))
  go(tab, "Zephyr")
  tab.click("Redo")
  expect places(tab)[4] == "On C3"
}

test "Start over can be undone after twelve other flights, and that's saved, though Undo isn't" {
  set_time_limit(120s)
  tab = open_game()
  tab.set_frame_rate(4)
  pin_on(tab, 5, "C3", :west)
  clear_map(tab)
  for button in ["Later flight", "Earlier flight"] {
    for _ in 0..12 { go(tab, button) }
  }

  expect places(tab) == first_places
  tab.click("Undo")
  expect places(tab)[4] == "On C3"
  tab.reload()
  wait_for_puzzle(tab)
  expect places(tab)[4] == "On C3" and has_no_history(tab)
}

test "coming back adds nothing to the tally, and undoes neither a finish nor Play it again" {
  set_time_limit(120s)
  tab = open_game()
  pin_on(tab, 6, "B3", :west)
  tab.click("Undo")
  go_away_and_back(tab)
  tab.click("Redo")
  expect places(tab)[5] == "On B3"
  tab.click("Undo")
  solve_first_flight(tab)
  expect advice(tab).ends_with("with no hints and 1 wrong pin.")

  saved = tab.stored(:unsent, "logbook")
  go_away_and_back(tab)
  tab.press("ctrl+z")
  expect advice(tab).starts_with("The map is complete!") and tab.is_visible(role(:img, "Finished"))
  expect tab.stored(:unsent, "logbook") == saved

  clear_map(tab, button: "Play it again")
  go_away_and_back(tab)
  expect drawn_map(tab) == blank_map and tab.is_visible(role(:img, "Finished"))
  expect has_no_history(tab)
}

test "leaving drops a trial, and Undo and Redo are as they were before it" {
  set_time_limit(120s)
  tab = open_game()
  pin_on(tab, 5, "C3", :west)
  pin_on(tab, 4, "B2", :west)
  tab.click("Undo")
  suppose_on(tab, 3, "B4", :north)
  tab.click("Woods")
  press_on(tab, "E5")
  expect tab.is_visible("Drop")
  go_away_and_back(tab)
  expect not tab.is_visible("Drop") and drawn_map(tab) == "..... .X=R. .TTR. .~~.. ....."
  tab.click("Redo")
  expect places(tab)[3] == "On B2"
  for _ in 0..2 { tab.click("Undo") }
  expect places(tab) == first_places and tab.is_disabled("Undo")
}

test "Undo outlasts coming back before the other flight has opened" {
  tab = open_game()
  pin_on(tab, 5, "C3", :west)
  tab.click("Gale")
  tab.press("ctrl+z")
  go(tab, "Zephyr")
  expect places(tab)[4] == "On C3"
  tab.click("Undo")
  expect places(tab) == first_places
}

test "another tab's change ends the Undo of a flight that's been left, even if it's taken back" {
  set_time_limit(120s)
  (first, second) = (open_game(), open_game())
  pin_on(first, 5, "C3", :west)
  go(first, "Later flight")
  wait(1s)
  pin_on(second, 4, "B2", :west)
  wait(1s)
  is_taken_back = each(false, true)
  if is_taken_back { second.click("Undo") }
  wait(1s)
  go(first, "Earlier flight")
  expect has_no_history(first)
  expect places(first)[3..5] == [if is_taken_back { "1 place" } else { "On B2" }, "On C3"]
}

test "another tab's hint, or its move on another flight, leaves the Undo of one that's been left" {
  set_time_limit(120s)
  (first, second) = (open_game(), open_game())
  pin_on(first, 5, "C3", :west)
  go(first, "Later flight")
  wait(1s)
  second.click("Hint")
  go(second, "Later flight")
  for key in ["n", "p"] { second.press(key) }
  wait(1s)
  go(first, "Earlier flight")
  first.click("Undo")
  expect places(first) == first_places
  solve_first_flight(first)
  expect advice(first).ends_with("with 1 hint and no wrong pins.")
}

test "Undo after coming back can't erase what another tab did there unheard" {
  set_time_limit(120s)
  tab = open_game()
  pin_on(tab, 5, "C3", :west)
  go(tab, "Later flight")
  play_unheard(tab, "/", "n p")
  saved = tab.stored(:unsent, "logbook")
  go(tab, "Earlier flight")
  tab.press("ctrl+z")
  expect places(tab)[0] == "On D2" and has_no_history(tab)
  expect tab.stored(:unsent, "logbook") == saved
}

test "Undo outlasts a look at another flight when there's no room to save" {
  tab = open_game()
  tab.set_storage_full(true)
  pin_on(tab, 5, "C3", :west)
  go_away_and_back(tab)
  expect places(tab)[4] == "On C3"
  tab.click("Undo")
  expect places(tab) == first_places
}
