// The game goes on when there's no room to save. What other tabs do meanwhile is in two_tabs.tests.
import test_tabs { css, wait }
import ./helpers {
  first_places, go_away_and_back, go_to, open_game, open_with_unsaved_pin, pin_on, pinned, places,
  shows_failed_save_notice, stored_logbook,
}

with test_tabs

test "the notice that a save has failed has a curly apostrophe, and can be dismissed" {
  tab = open_game()
  tab.set_storage_full(true)
  pin_on(tab, 5, "C3", :west)
  wait(1s)
  expect shows_failed_save_notice(tab)
  expect not tab.screen().contains("'")
  tab.click("Dismiss")
  expect not tab.has_text(css("body"), "be saved")
}

test "Undo outlasts a look at another flight when there's no room to save" {
  tab = open_game()
  tab.set_storage_full(true)
  pin_on(tab, 5, "C3", :west)
  go_away_and_back(tab)
  expect places(tab)[4] == "On C3"
  tab.click("Undo")
  expect places(tab) == first_places
}

test "unsaved work is saved though room was made by clearing the save, or the save is damaged" {
  set_time_limit(120s)
  tab = open_with_unsaved_pin()
  damaged = (stored_logbook(tab) else "").replace("turn", "torn")
  tab.store(:unsent, "logbook", each(none, some(damaged)), is_heard: each(true, false))
  pin_on(tab, 3, "B4", :north)
  go_to(tab, "zephyr", 1)
  expect pinned(tab) == ["3", "4", "5"]
}
