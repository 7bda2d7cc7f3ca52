// The page fits windows of every size.
import test_tabs { BrowserTab, css, open_blank_tab, role, wait }
import ./helpers {
  Facing, advice, follow_hints, is_ticked, lay_by_finger, open_game, open_on_small_phone, pin_on,
  point_to, press_all, reload_game, visit_game,
}

with test_tabs

test "the largest puzzle fits across a small phone, with the selected print in sight" {
  tab = open_blank_tab()
  tab.resize(340, 700)
  tab.set_reduced_motion(true)
  visit_game(tab, "/?wind=gale&flight=1")
  for _ in 0..4 {
    for _ in 0..4 { tab.press("]") }
    wait(100ms)
    print = tab.bounding_box(css(".print[aria-pressed=true]"))
    expect 0.0 <= print.x and print.x + print.width <= 340.0
  }

  expect not tab.overflows_horizontally(css("html"))
}

test "a small laptop has room for the whole caption" {
  tab = open_game()
  tab.resize(1366, 650)
  pin_on(tab, 5, "C3", :west)
  point_to(tab, "B3")
  expect tab.texts(css(".square")) == ["B3: woods. Snapshots 3, 4, 5 and 6 can show it."]
  expect not tab.overflows_horizontally(css(".square"))
}

test "in any window, a long caption is whole, and doesn't push the tools about" {
  set_time_limit(120s)
  tab = open_game(address: "/?wind=gale&flight=1")
  tab.set_frame_rate(4)
  follow_hints(tab, side: 8)
  tab.click("Snapshot 1")
  for width in [340, 390, 600, 768, 844, 1024, 1366, 1920] {
    for height in [390, 650, 800, 1024] {
      tab.resize(width, height)
      tab.point_at(css("#map"), 5.0, 5.0)
      room = tools_below_map(tab)
      point_to(tab, "C6", side: 8)
      expect tab.texts(css(".square")) == ["C6: roofs. Snapshots 12, 13, 14 and 15 can show it."]
      expect not tab.overflows_horizontally(css(".square")) and tools_below_map(tab) == room
    }
  }
}

fn tools_below_map(tab: BrowserTab) -> F64 {
  (tab.bounding_box(css(".tools")).y - tab.bounding_box(css("#map")).y).round()
}

// Scrolls the map to the top of the window. The warning's headline has to be in sight too.
fn expect_in_sight_with_map(tab: BrowserTab, buttons: [Str]) {
  wait(500ms)
  tab.scroll_by(css(".caption"), 0.0, tab.bounding_box(css("#map")).y.floor())
  wait(500ms)
  parts = [css("#map"), css(".print[aria-pressed=true]"), css(".coach strong")]
  for target in parts + buttons.map(button => role(:button, button)) {
    box = tab.bounding_box(target)
    expect 0.0 <= box.x and box.x + box.width <= 375.0
    expect 0.0 <= box.y and box.y + box.height <= 667.0
  }
}

test "a small phone shows the map, the print and the buttons together, and a trial wins by itself" {
  set_time_limit(120s)
  tab = open_on_small_phone("/")
  expect_in_sight_with_map(tab, ["Next place", "Turn", "Pin", "Cross off", "Suppose", "Undo"])
  lay_by_finger(tab, 5, "C3", :west)
  tab.tap("Suppose")
  expect_in_sight_with_map(tab, ["Pin", "Cross off", "Keep", "Rule out", "Drop", "Undo"])
  for (number, name, facing) in [
    (4, "B2", Facing.west),
    (3, "B4", Facing.north),
    (2, "D4", Facing.west),
    (1, "D2", Facing.south),
  ] {
    lay_by_finger(tab, number, name, facing)
    tab.tap("Pin")
  }

  expect advice(tab).starts_with("A perfect survey!")
  reload_game(tab)
  expect advice(tab).starts_with("A perfect survey!") and is_ticked(tab)
}

test "on a small phone, a gale's longest warning doesn't push a trial's buttons out of sight" {
  set_time_limit(120s)
  tab = open_on_small_phone("/?wind=gale&flight=6")
  press_all(tab, "h p h s")
  expect advice(tab).starts_with("The camera couldn’t have drifted from snapshot 13")
  expect_in_sight_with_map(tab, ["Unpin", "Cross off", "Keep", "Rule out", "Drop", "Undo"])
  expect not tab.overflows_horizontally(css("html"))
}

test "on a phone or a tablet, a trial's buttons take two rows" {
  set_time_limit(120s)
  tab = open_on_small_phone("/")
  press_all(tab, "n s [")
  for (width, height) in [
    (340, 700), (375, 667), (430, 932), (667, 375), (768, 1024), (1024, 768),
  ] {
    tab.resize(width, height)
    rows = tab.bounding_boxes(css(".coach button")).map(box => box.y.round().to_int())
    expect (width, Set.of(rows).size) == (width, 2)
  }
}
