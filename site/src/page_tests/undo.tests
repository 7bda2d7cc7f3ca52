// Undo and Redo, and that they carry on when the player comes back to a flight.
import random
import test_tabs { BrowserTab }
import ./helpers {
  advice, blank_map, clear_map, cross_off_on, drawn_map, first_places, go_away_and_back, go_by,
  has_no_history, is_on_trial, is_ticked, map_in_words, open_game, pin_on, places, point_to,
  press_all, press_on, reload_game, solve_first_flight, stored_logbook, suppose_on, whole_history,
}

with test_tabs

test "unpinning is a step of its own to undo and redo" {
  tab = open_game()
  pin_on(tab, 5, "C3", :west)
  tab.click("Snapshot 5")
  tab.click("Unpin")
  tab.click("Undo")
  expect places(tab)[4] == "On C3"
  tab.click("Redo")
  expect places(tab)[4] == "1 place"
}

test "each square that's painted by key is its own step to undo" {
  tab = open_game()
  press_all(tab, "1 up up up p 2 right p 3 right p 4 right right p")
  expect drawn_map(tab) == ".T~=R .X... ..... ..... ....."
  press_all(tab, "ctrl+z ctrl+z ctrl+shift+z")
  expect drawn_map(tab) == ".T~=. .X... ..... ..... ....."
  press_all(tab, "e left space")
  expect drawn_map(tab) == ".T~.. .X... ..... ..... ....."
}

test "pins can be undone after a look at the next flight, which has nothing to undo" {
  set_time_limit(120s)
  tab = open_game()
  pin_on(tab, 5, "C3", :west)
  pin_on(tab, 4, "B2", :west)
  go_by(tab, "Later flight")
  expect has_no_history(tab)
  go_by(tab, "Earlier flight")
  tab.click("Undo")
  expect places(tab)[3..5] == ["1 place", "On C3"]
  expect tab.attribute("Snapshot 4", "aria-pressed") == "true"
  tab.click("Undo")
  expect places(tab) == first_places and tab.is_disabled("Undo")
}

test "a cross and paint can be redone and undone after a look at another wind" {
  set_time_limit(120s)
  tab = open_game()
  cross_off_on(tab, 6, "B3", :west)
  tab.click("Water")
  press_on(tab, "E5")
  tab.click("Undo")
  go_by(tab, "Gale")
  go_by(tab, "Zephyr")
  expect places(tab) == ["23 places", "21 places", "9 places", "4 places", "1 place", "1 place"]
  tab.click("Redo")
  expect drawn_map(tab) == "..... .X... ..... ..... ....~"
  expect places(tab) == ["22 places", "20 places", "9 places", "4 places", "1 place", "1 place"]
  for _ in 0..2 { tab.click("Undo") }
  expect drawn_map(tab) == blank_map and places(tab)[5] == "2 places"
}

test "two flights each have their own Undo and Redo" {
  set_time_limit(120s)
  tab = open_game()
  pin_on(tab, 5, "C3", :west)
  go_by(tab, "Gale")
  pin_on(tab, 12, "B7", :east, side: 8)
  go_by(tab, "Zephyr")
  tab.click("Undo")
  expect drawn_map(tab) == blank_map
  go_by(tab, "Gale")
  expect places(tab)[11] == "On B7" and tab.is_disabled("Redo")
  tab.click("Undo")
  expect not places(tab).any(text => text.starts_with("On "))
  go_by(tab, "Zephyr")
  tab.click("Redo")
  expect places(tab)[4] == "On C3"
}

test "Start over can be undone after twelve other flights, and that's saved, though Undo isn't" {
  set_time_limit(120s)
  tab = open_game()
  tab.set_frame_rate(4)
  pin_on(tab, 5, "C3", :west)
  clear_map(tab)
  for button in ["Later flight", "Earlier flight"] {
    for _ in 0..12 { go_by(tab, button) }
  }

  expect places(tab) == first_places
  tab.click("Undo")
  expect places(tab)[4] == "On C3"
  reload_game(tab)
  expect places(tab)[4] == "On C3" and has_no_history(tab)
}

test "coming back adds nothing to the tally, and undoes neither a finish nor Play it again" {
  set_time_limit(120s)
  tab = open_game()
  pin_on(tab, 6, "B3", :west)
  tab.click("Undo")
  go_away_and_back(tab)
  tab.click("Redo")
  expect places(tab)[5] == "On B3"
  tab.click("Undo")
  solve_first_flight(tab)
  expect advice(tab).ends_with("with no hints and 1 wrong pin.")

  saved = stored_logbook(tab)
  go_away_and_back(tab)
  tab.press("ctrl+z")
  expect advice(tab).starts_with("The map is complete!") and is_ticked(tab)
  expect stored_logbook(tab) == saved

  clear_map(tab, button: "Play it again")
  go_away_and_back(tab)
  expect drawn_map(tab) == blank_map and is_ticked(tab)
  expect has_no_history(tab)
}

test "leaving drops a trial, and Undo and Redo are as they were before it" {
  set_time_limit(120s)
  tab = open_game()
  pin_on(tab, 5, "C3", :west)
  pin_on(tab, 4, "B2", :west)
  tab.click("Undo")
  suppose_on(tab, 3, "B4", :north)
  tab.click("Woods")
  press_on(tab, "E5")
  expect is_on_trial(tab)
  go_away_and_back(tab)
  expect not is_on_trial(tab) and drawn_map(tab) == "..... .X=R. .TTR. .~~.. ....."
  tab.click("Redo")
  expect places(tab)[3] == "On B2"
  for _ in 0..2 { tab.click("Undo") }
  expect places(tab) == first_places and tab.is_disabled("Undo")
}

test "Undo outlasts coming back before the other flight has opened" {
  tab = open_game()
  pin_on(tab, 5, "C3", :west)
  tab.click("Gale")
  tab.press("ctrl+z")
  go_by(tab, "Zephyr")
  expect places(tab)[4] == "On C3"
  tab.click("Undo")
  expect places(tab) == first_places
}

const moves = [
  "n p", "] n p", "[ p", "] n x", "1 up p", "2 left p", "e up p", "h", "n s", "n s n p k", "ctrl+z",
  "ctrl+z", "ctrl+shift+z",
]

// Opening a flight picks a snapshot afresh, so both tabs take up the same one before a move.
fn play(tab: BrowserTab, number: Int, keys: Str) {
  tab.click("Snapshot {number}")
  tab.press("escape")
  point_to(tab, "C3")
  press_all(tab, keys)
}

test "a tab that goes to and fro has the same maps, Undo and Redo as tabs that never left" {
  set_time_limit(120s)
  var rng = random.new(each(0..2))
  tab = open_game()
  twins = [
    open_game(browser: "first twin"),
    open_game(address: "/?wind=zephyr&flight=2", browser: "second twin"),
  ]

  for one in [tab, twins[0], twins[1]] { one.set_frame_rate(4) }
  for visit in 0..8 {
    twin = twins[visit % 2]
    for _ in 0..3 {
      (number, keys) = (1 + rng.below(6), moves[rng.below(moves.size)])
      for either in [tab, twin] { play(either, number, keys) }
      expect (map_in_words(tab), places(tab)) == (map_in_words(twin), places(twin))
    }

    // Leaving drops a trial.
    twin.press("d")
    saved = stored_logbook(tab)
    go_by(tab, if visit % 2 == 0 { "Later flight" } else { "Earlier flight" })
    expect stored_logbook(tab) == saved
  }

  for twin in twins {
    history = whole_history(tab)
    expect not history.is_empty() and history == whole_history(twin)
    go_by(tab, "Later flight")
  }
}
