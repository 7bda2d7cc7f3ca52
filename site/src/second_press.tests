// A second tap on one spot of the screen goes to the button that it was aimed at, or to nothing.
import test_tabs { BrowserTab, css, role, wait }
import ./playing { advice, lay_by_finger, map_in_words, open_on_phone, places, press_all, press_on }

with test_tabs

// This is in pixels from the window's corner, so it stays put if the page moves.
data Spot { x: F64, y: F64 }

fn middle_of(tab: BrowserTab, button: Str) -> Spot {
  box = tab.bounding_box(role(:button, button))
  Spot { x: box.x + box.width / 2.0, y: box.y + box.height / 2.0 }
}

fn scrolled(tab: BrowserTab) -> F64 { 0.0 - tab.bounding_box(css("html")).y }

fn scroll_to(tab: BrowserTab, top: F64) {
  for _ in 0..2 {
    tab.scroll_by(css(".coach"), 0.0, top - scrolled(tab))
    wait(600ms)
  }
}

fn tap_at(tab: BrowserTab, spot: Spot, times: Int = 1) {
  for _ in 0..times {
    tab.finger_down(css("html"), spot.x, spot.y + scrolled(tab))
    tab.finger_up()
    wait(400ms)
  }
}

test "two taps on Undo take two dabs off a trial, and two on Redo put them back" {
  set_time_limit(120s)
  (width, height, top) = each(
    (375, 667, 45.0),
    (375, 667, 0.0),
    (390, 780, 45.0),
    (390, 780, 0.0),
    (844, 390, 45.0),
    (844, 390, 0.0),
  )

  tab = open_on_phone("/", width, height)
  press_all(tab, "n s 1")
  bare = map_in_words(tab)
  for square in ["A5", "B5"] { press_on(tab, square) }
  painted = map_in_words(tab)
  scroll_to(tab, top)

  tap_at(tab, middle_of(tab, "Undo"), times: 2)
  expect places(tab) == ["1 place", "1 place", "1 place", "1 place", "On C3?", "1 place"]
  expect map_in_words(tab) == bare and scrolled(tab) == top
  tap_at(tab, middle_of(tab, "Redo"), times: 2)
  expect map_in_words(tab) == painted and scrolled(tab) == top
}

test "four taps on Turn take a snapshot all the way round" {
  tab = open_on_phone("/", 375, 667)
  lay_by_finger(tab, 5, "C3", :west)
  tab.tap("Pin")
  lay_by_finger(tab, 4, "B2", :west)
  scroll_to(tab, 0.0)
  tap_at(tab, middle_of(tab, "Turn"), times: 4)
  expect scrolled(tab) == 0.0
  expect advice(tab)
    == "Snapshot 4 fits here, and has no other place. Pin it to copy its fields to the map."
}

test "a second tap on Hint leaves the hint in sight, and Pin works at once where it now is" {
  tab = open_on_phone("/", 844, 390)
  tap_at(tab, middle_of(tab, "Hint"), times: 2)
  headline = tab.bounding_box(css(".coach strong"))
  expect tab.texts(css(".coach strong")) == ["Pin snapshot 5 here."]
  expect 0.0 <= headline.y and headline.y + headline.height <= 390.0
  tap_at(tab, middle_of(tab, "Pin"))
  expect places(tab)[4] == "On C3"
}
