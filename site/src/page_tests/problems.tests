import test_tabs { css, wait }
import ./helpers { open_game, pin_on, shows_failed_save_notice }

with test_tabs

test "the notice that a save has failed has a curly apostrophe, and can be dismissed" {
  tab = open_game()
  tab.set_storage_full(true)
  pin_on(tab, 5, "C3", :west)
  wait(1s)
  expect shows_failed_save_notice(tab)
  expect not tab.screen().contains("'")
  tab.click("Dismiss")
  expect not tab.has_text(css("body"), "be saved")
}
