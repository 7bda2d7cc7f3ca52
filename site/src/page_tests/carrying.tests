import test_tabs { BrowserTab, css, wait }
import ./helpers { advice, blank_map, drawn_map, open_game, places, point_to, wait_for_puzzle }

with test_tabs

fn lift(tab: BrowserTab, print: Str) {
  tab.point_at(print, 40.0, 40.0)
  tab.pointer_down()
  tab.point_at(print, 60.0, 60.0)
}

test "a print can be dragged onto the map" {
  tab = open_game()
  lift(tab, "Snapshot 6")
  expect tab.count(css(".carried")) == 1
  point_to(tab, "C2", facing: :south)
  tab.pointer_up()
  expect tab.count(css(".carried")) == 0
  wait(500ms)
  tab.click("Pin")
  expect places(tab)[5] == "On C2"
}

test "a print that's dropped off the map, or whose drag is canceled, isn't laid" {
  tab = open_game()
  lift(tab, "Snapshot 6")
  point_to(tab, "C2")
  tab.point_at(css("h1"), 5.0, 5.0)
  tab.pointer_up()
  expect drawn_map(tab) == blank_map

  lift(tab, "Snapshot 4")
  point_to(tab, "B2")
  tab.press("escape")
  tab.pointer_up()
  expect drawn_map(tab) == blank_map and advice(tab).starts_with("Snapshot 4 could go in 4 places.")
}

test "a print that's pressed as another flight opens isn't lifted there" {
  tab = open_game(address: "/?wind=gale&flight=1")
  tab.finger_down("Snapshot 16", 40.0, 40.0)
  tab.press_in("Zephyr", "enter")
  wait(2s)
  expect tab.count(css(".carried")) == 0 and advice(tab).starts_with("Snapshot 5 can only go")
}

test "whatever is in hand as another flight opens, that flight starts afresh" {
  set_time_limit(120s)
  tab = open_game(address: "/?wind=breeze&flight=1")
  print = each("Snapshot 2", "Snapshot 9")
  match each("pressed", "lifted", "laid") {
    "pressed" => {
      tab.point_at(print, 40.0, 40.0)
      tab.pointer_down()
    }
    "lifted" => lift(tab, print)
    else => {
      lift(tab, print)
      point_to(tab, "C3")
    }
  }

  tab.press_in("Zephyr", "enter")
  wait_for_puzzle(tab)
  point_to(tab, "D2")
  tab.pointer_up()
  expect drawn_map(tab) == blank_map and advice(tab).starts_with("Snapshot 5 can only go")
}
