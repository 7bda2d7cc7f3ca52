import test_tabs { BrowserTab, css, open_blank_tab, wait }
import ./playing {
  advice, drawn_map, follow_hints, open_game, pin_on, point_to, spot, wait_for_puzzle,
}

with test_tabs

test "the first flight's six snapshots are pegged out in order" {
  expect open_game().texts(css(".peg")) == ["1", "2", "3", "4", "5", "6"]
}

test "the largest puzzle fits across a small phone, with the selected print in sight" {
  tab = open_blank_tab()
  tab.resize(340, 700)
  tab.set_reduced_motion(true)
  tab.visit("/?wind=gale&flight=1")
  wait_for_puzzle(tab)
  for _ in 0..4 {
    for _ in 0..4 { tab.press("]") }
    wait(100ms)
    print = tab.bounding_box(css(".print[aria-pressed=true]"))
    expect 0.0 <= print.x and print.x + print.width <= 340.0
  }

  expect not tab.overflows_horizontally(css("html"))
}

test "a small laptop has room for the whole caption" {
  tab = open_game()
  tab.resize(1366, 650)
  pin_on(tab, 5, "C3", :west)
  point_to(tab, "B3")
  expect tab.texts(css(".square")) == ["B3: woods. Snapshots 3, 4, 5 and 6 can show it."]
  expect not tab.overflows_horizontally(css(".square"))
}

test "in any window, a long caption is whole, and doesn't push the tools about" {
  set_time_limit(120s)
  tab = open_game(address: "/?wind=gale&flight=1")
  tab.set_frame_rate(4)
  follow_hints(tab, side: 8)
  tab.click("Snapshot 1")
  for width in [340, 390, 600, 768, 844, 1024, 1366, 1920] {
    for height in [390, 650, 800, 1024] {
      tab.resize(width, height)
      tab.point_at(css("#map"), 5.0, 5.0)
      room = tools_below_map(tab)
      point_to(tab, "C6", side: 8)
      expect tab.texts(css(".square")) == ["C6: roofs. Snapshots 12, 13, 14 and 15 can show it."]
      expect not tab.overflows_horizontally(css(".square")) and tools_below_map(tab) == room
    }
  }
}

fn tools_below_map(tab: BrowserTab) -> F64 {
  (tab.bounding_box(css(".tools")).y - tab.bounding_box(css("#map")).y).round()
}

test "a finger can lay a snapshot and paint a stroke" {
  tab = open_blank_tab()
  tab.add_touch_screen()
  tab.resize(390, 900)
  tab.visit("/")
  wait_for_puzzle(tab)
  tab.tap(css("#map"))
  expect advice(tab).starts_with("Snapshot 5 fits here")
  tab.tap("Pin")
  tab.tap("Water")
  ((from_x, y), (to_x, _)) = (spot(tab, 2.0, 4.0, 5), spot(tab, 4.0, 4.0, 5))
  tab.finger_down(css("#map"), from_x, y)
  tab.finger_move(css("#map"), to_x, y)
  tab.finger_up()
  expect drawn_map(tab) == "..... .X=R. .TTR. .~~.. ..~~~"
}

test "the page survives being used at random" {
  set_time_limit(120s)
  tab = open_game()
  tab.set_frame_rate(4)
  tab.run_random_steps(70)
}
