import test_tabs
import ./playing { advice, blank_map, drawn_map, open_game, pin_on, places, press_on }

with test_tabs

test "a hint lays the right snapshot in its place, and leaves it to be pinned" {
  tab = open_game()
  tab.click("Snapshot 1")
  tab.click("Hint")
  expect advice(tab).starts_with("Pin snapshot 5 here. It’s the only place")
  expect places(tab)[4] == "1 place"
  tab.click("Pin")
  expect places(tab)[4] == "On C3"
}

test "a hint finds a wrong pin, and then wrong paint" {
  tab = open_game()
  pin_on(tab, 4, "B2", :north)
  tab.click("Woods")
  press_on(tab, "E5")
  tab.click("Hint")
  expect advice(tab) == "Snapshot 4 wasn’t taken like that. Unpin it, and look again."
  tab.click("Unpin")
  tab.click("Hint")
  expect advice(tab) == "E5 isn’t woods. Rub it out, and look again."
  press_on(tab, "E5")
  expect drawn_map(tab) == blank_map
}
