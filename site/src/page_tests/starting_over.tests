// Start over and Play it again, and the question that they ask first.
import test_tabs { css, wait }
import ./helpers {
  advice, blank_map, clear_map, drawn_map, first_places, is_ticked, open_game, open_on_touch_screen,
  pin_on, places, press_all, reload_game, shows_question, solve_first_flight, spot, stored_logbook,
}

with test_tabs

test "Start over asks first, the keys do nothing meanwhile, and clearing can be undone" {
  set_time_limit(120s)
  tab = open_game()
  pin_on(tab, 5, "C3", :west)
  tab.click("Next place")
  tab.click("Start over")
  expect tab.texts(css("dialog button")) == ["Keep it", "Clear the map"]
  expect tab.is_focused("Keep it")
  press_all(tab, "p h escape")
  expect not shows_question(tab) and places(tab)[4..] == ["On C3", "1 place"]
  expect advice(tab).starts_with("Snapshot 6 fits here")

  clear_map(tab)
  expect places(tab) == first_places
  tab.click("Undo")
  expect places(tab)[4] == "On C3"
  clear_map(tab)
  solve_first_flight(tab)
  expect advice(tab).starts_with("A perfect survey!")
}

test "keeping the map leaves the save, Undo, Redo and the snapshot that's lying there" {
  set_time_limit(120s)
  tab = open_game()
  press_all(tab, "n p n p ctrl+z n")
  (screen, saved) = (tab.screen(), stored_logbook(tab))
  expect tab.is_enabled("Undo") and tab.is_enabled("Redo") and tab.is_enabled("Pin")
  tab.click("Start over")
  press_all(tab, "p h n t e 1 ] left ctrl+z ctrl+shift+z")
  match each("button", "escape", "held escape") {
    "button" => tab.click("Keep it")
    "escape" => tab.press("escape")
    else => {
      tab.key_down("escape")
      tab.key_repeat("escape")
      tab.key_up("escape")
    }
  }

  tab.hover(css("h1"))
  wait(1s)
  expect tab.screen() == screen and stored_logbook(tab) == saved
  tab.click("Pin")
  expect places(tab)[4..] == ["On C3", "On C2"]
}

test "the keys do nothing after a press beside the question either" {
  tab = open_game()
  press_all(tab, "n p n")
  saved = stored_logbook(tab)
  tab.click("Start over")
  tab.point_at(css("dialog"), each(8.0, -40.0), 8.0)
  tab.pointer_down()
  tab.pointer_up()
  press_all(tab, "p h ctrl+z")
  expect shows_question(tab) and stored_logbook(tab) == saved
  tab.press("escape")
  expect advice(tab).starts_with("Snapshot 6 fits here")
}

test "Play it again asks first, Enter keeps the map, and the tick outlasts clearing it" {
  set_time_limit(120s)
  tab = open_game()
  solve_first_flight(tab)
  tab.click("Play it again")
  expect tab.has_text(
    css("dialog"),
    "The tick stays, but clearing the finished map can’t be undone.",
  )
  tab.press("enter")
  expect not shows_question(tab) and advice(tab).starts_with("A perfect survey!")
  reload_game(tab)
  expect advice(tab).starts_with("A perfect survey!")

  clear_map(tab, button: "Play it again")
  expect drawn_map(tab) == blank_map and is_ticked(tab)
}

test "the question closes if a finger that was already down paints on" {
  tab = open_on_touch_screen("/")
  tab.click("Roofs")
  ((left, y), (right, _)) = (spot(tab, 0.0, 4.0, 5), spot(tab, 1.0, 4.0, 5))
  tab.finger_down(css("#map"), left, y)
  map = tab.bounding_box(css("#map"))
  tab.press_in("Start over", "enter")
  question = tab.bounding_box(css("dialog"))
  tab.finger_move(css("dialog"), map.x + right - question.x, map.y + y - question.y)
  tab.finger_up()
  expect not shows_question(tab) and drawn_map(tab) == "..... .X... ..... ..... RR..."
}

test "starting over clears the map, and can be undone" {
  tab = open_game()
  expect tab.is_disabled("Start over")
  pin_on(tab, 5, "C3", :west)
  clear_map(tab)
  expect drawn_map(tab) == blank_map
  tab.click("Undo")
  expect places(tab)[4] == "On C3"
}
