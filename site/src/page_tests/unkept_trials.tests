// A trial that isn't kept leaves no mark, in this tab or any other.
import random
import test_tabs
import ./helpers {
  first_places, go_by, is_on_trial, map_in_words, open_game, places, press_all, stored_logbook,
  whole_history,
}

with test_tabs

test "opening another flight drops a trial" {
  tab = open_game()
  press_all(tab, "n s")
  for button in ["Later flight", "Earlier flight"] {
    go_by(tab, button)
    expect not is_on_trial(tab) and tab.is_disabled("Undo")
  }

  expect places(tab) == first_places
}

const moves = [
  "n p", "] n p", "[ p", "] n x", "x", "1 up p", "2 left p", "e down p", "e up p", "h", "s",
  "ctrl+z", "ctrl+shift+z",
]

test "whatever is done in a trial, dropping it leaves the map, the save, Undo and Redo" {
  set_time_limit(120s)
  var rng = random.new(each(0..4))
  (tab, twin) =
    (open_game(address: "/?wind=gust"), open_game(address: "/?wind=gust", browser: "twin"))
  for either in [tab, twin] {
    either.set_frame_rate(4)
    press_all(either, "n p 1 up up p ctrl+z ] n x ] n p ctrl+z")
  }

  expect tab.is_enabled("Undo") and tab.is_enabled("Redo")
  saved = stored_logbook(tab)
  for _ in 0..25 {
    if not is_on_trial(tab) { press_all(tab, "n s") }
    expect is_on_trial(tab)
    press_all(tab, moves[rng.below(moves.size)])
  }

  tab.press("d")
  expect stored_logbook(tab) == saved
  expect (map_in_words(tab), places(tab)) == (map_in_words(twin), places(twin))
  expect whole_history(tab) == whole_history(twin)
}
