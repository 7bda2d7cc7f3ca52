// A trial that isn't kept leaves no mark, in this tab or any other.
import random
import test_tabs { wait }
import ./helpers {
  advice, blank_map, cross_off_on, drawn_map, first_places, go_by, is_on_trial, map_in_words,
  open_game, pin_on, places, play_unheard, press_all, reload_game, solve_first_flight,
  stored_logbook, suppose_on, whole_history,
}

with test_tabs

test "a trial isn't saved, and a reload or another tab's cross drops it" {
  set_time_limit(120s)
  (first, second) = (open_game(), open_game())
  suppose_on(first, 5, "C3", :west)
  pin_on(first, 4, "B2", :west)
  wait(1s)
  expect drawn_map(second) == blank_map
  reload_game(first)
  expect drawn_map(first) == blank_map

  suppose_on(first, 5, "C3", :west)
  expect is_on_trial(first)
  cross_off_on(second, 6, "B3", :west)
  wait(1s)
  expect not is_on_trial(first) and first.is_disabled("Undo")
  for tab in [first, second] {
    expect places(tab) == ["23 places", "21 places", "9 places", "4 places", "1 place", "1 place"]
  }
}

test "opening another flight drops a trial" {
  tab = open_game()
  press_all(tab, "n s")
  for button in ["Later flight", "Earlier flight"] {
    go_by(tab, button)
    expect not is_on_trial(tab) and tab.is_disabled("Undo")
  }

  expect places(tab) == first_places
}

test "a trial outlasts a hint in another tab, and that hint counts" {
  set_time_limit(120s)
  (first, second) = (open_game(), open_game())
  press_all(first, "n s")
  second.click("Hint")
  wait(1s)
  first.click("Keep")
  expect places(first)[4] == "On C3"
  first.click("Undo")
  solve_first_flight(first)
  expect advice(first).ends_with("with 1 hint and no wrong pins.")
}

test "another tab's change drops a trial, even if it's the very pin that was supposed" {
  (first, second) = (open_game(), open_game())
  press_all(first, "n s")
  press_all(second, "n p")
  wait(1s)
  expect not is_on_trial(first) and places(first)[4] == "On C3"
}

test "no move in a trial erases what another tab has done unheard" {
  set_time_limit(120s)
  tab = open_game()
  press_all(tab, "n s n")
  play_unheard(tab, "/", "] n x")
  saved = stored_logbook(tab)
  tab.press(each("k", "r", "d", "p", "x", "ctrl+z"))
  expect not is_on_trial(tab) and places(tab)[4..] == ["1 place", "1 place"]
  expect stored_logbook(tab) == saved
}

const moves = [
  "n p", "] n p", "[ p", "] n x", "x", "1 up p", "2 left p", "e down p", "e up p", "h", "s",
  "ctrl+z", "ctrl+shift+z",
]

test "whatever is done in a trial, dropping it leaves the map, the save, Undo and Redo" {
  set_time_limit(120s)
  var rng = random.new(each(0..4))
  (tab, twin) =
    (open_game(address: "/?wind=gust"), open_game(address: "/?wind=gust", browser: "twin"))
  for either in [tab, twin] {
    either.set_frame_rate(4)
    press_all(either, "n p 1 up up p ctrl+z ] n x ] n p ctrl+z")
  }

  expect tab.is_enabled("Undo") and tab.is_enabled("Redo")
  saved = stored_logbook(tab)
  for _ in 0..25 {
    if not is_on_trial(tab) { press_all(tab, "n s") }
    expect is_on_trial(tab)
    press_all(tab, moves[rng.below(moves.size)])
  }

  tab.press("d")
  expect stored_logbook(tab) == saved
  expect (map_in_words(tab), places(tab)) == (map_in_words(twin), places(twin))
  expect whole_history(tab) == whole_history(twin)
}
