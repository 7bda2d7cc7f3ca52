// Work that there was no room to save is saved once there is, whatever other tabs do meanwhile.
import test_tabs { BrowserTab, css, role, wait }
import ./playing { advice, open_game, pin_on, places, press_all, wait_for_puzzle }

with test_tabs

fn shows_notice(tab: BrowserTab) -> Bool {
  wait(100ms)
  tab.has_text(css("body"), "Your changes couldn’t be saved on this device.")
}

fn go_to(tab: BrowserTab, number: Int) {
  tab.visit("/?wind=zephyr&flight={number}")
  wait_for_puzzle(tab)
}

fn is_ticked(tab: BrowserTab) -> Bool { tab.is_visible(role(:img, "Finished")) }

fn pinned(tab: BrowserTab) -> List<Text> { tab.texts(css(".pinned .peg")) }

// Snapshot 5 is pinned and saved, and snapshot 4 is pinned but not saved. There's room again.
fn open_with_unsaved_pin() -> BrowserTab {
  tab = open_game()
  tab.set_frame_rate(4)
  pin_on(tab, 5, "C3", :west)
  tab.set_storage_full(true)
  pin_on(tab, 4, "B2", :west)
  expect shows_notice(tab)
  tab.click("Dismiss")
  tab.set_storage_full(false)
  tab
}

test "after a failed save and another tab's hint elsewhere, a map is finished, ticked and saved" {
  set_time_limit(120s)
  first = open_with_unsaved_pin()
  second = open_game(address: "/?wind=zephyr&flight=2")
  second.click("Hint")
  second.close()
  pin_on(first, 3, "B4", :north)
  pin_on(first, 2, "D4", :west)
  pin_on(first, 1, "D2", :south)
  expect not shows_notice(first)

  go_to(first, 1)
  expect advice(first).starts_with("A perfect survey!") and is_ticked(first)
  go_to(first, 2)
  for _ in 0..6 { press_all(first, "n p") }
  expect advice(first).ends_with("with 1 hint and no wrong pins.")
}

test "after a failed save, another tab's change to the same map wins, and the tabs follow each other" {
  set_time_limit(120s)
  first = open_with_unsaved_pin()
  second = open_game()
  pin_on(second, 3, "B4", :north)
  wait(1s)
  expect pinned(first) == ["3", "5"] and pinned(second) == ["3", "5"]
  pin_on(first, 2, "D4", :west)
  wait(1s)
  expect pinned(first) == ["2", "3", "5"] and pinned(second) == ["2", "3", "5"]
  go_to(first, 1)
  expect pinned(first) == ["2", "3", "5"]
}

test "a tab that had no room for a bookmark goes on keeping them after another tab has kept one" {
  set_time_limit(120s)
  first = open_game()
  first.set_storage_full(true)
  first.click("Gust")
  wait_for_puzzle(first)
  first.set_storage_full(false)
  open_game(address: "/?wind=breeze&flight=2").close()
  first.click("Later flight")
  wait_for_puzzle(first)
  expect not shows_notice(first)

  last = open_game()
  expect last.address() == "/?wind=gust&flight=2"
  last.click("Breeze")
  wait_for_puzzle(last)
  expect last.address() == "/?wind=breeze&flight=2"
}
