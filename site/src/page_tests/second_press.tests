// A second tap on one spot of the screen goes to the button that it was aimed at, or to nothing.
import test_tabs { BoundingBox, BrowserTab, css, role, wait }
import ./helpers {
  advice, lay_by_finger, map_in_words, open_on_phone, places, press_all, press_on, reload_game,
  scrolled, stored_logbook,
}

with test_tabs

// This is in pixels from the window's corner, so it stays put if the page moves.
data Spot { x: F64, y: F64 }

fn middle_of(tab: BrowserTab, button: Str) -> Spot {
  box = tab.bounding_box(role(:button, button))
  Spot { x: box.x + box.width / 2.0, y: box.y + box.height / 2.0 }
}

fn Spot.is_in(self, box: BoundingBox) -> Bool {
  box.x <= @x <= box.x + box.width and box.y <= @y <= box.y + box.height
}

fn scroll_to(tab: BrowserTab, top: F64) {
  for _ in 0..2 {
    tab.scroll_by(css(".coach"), 0.0, top - scrolled(tab))
    wait(600ms)
  }
}

fn tap_at(tab: BrowserTab, spot: Spot, times: Int = 1) {
  for _ in 0..times {
    tab.finger_down(css("html"), spot.x, spot.y + scrolled(tab))
    tab.finger_up()
    wait(400ms)
  }
}

test "two taps on Undo take two dabs off a trial, and two on Redo put them back" {
  set_time_limit(120s)
  (width, height, top) = each(
    (375, 667, 45.0),
    (375, 667, 0.0),
    (390, 780, 45.0),
    (390, 780, 0.0),
    (844, 390, 45.0),
    (844, 390, 0.0),
  )

  tab = open_on_phone("/", width, height)
  press_all(tab, "n s 1")
  bare = map_in_words(tab)
  for square in ["A5", "B5"] { press_on(tab, square) }
  painted = map_in_words(tab)
  scroll_to(tab, top)

  tap_at(tab, middle_of(tab, "Undo"), times: 2)
  expect places(tab) == ["1 place", "1 place", "1 place", "1 place", "On C3?", "1 place"]
  expect map_in_words(tab) == bare and scrolled(tab) == top
  tap_at(tab, middle_of(tab, "Redo"), times: 2)
  expect map_in_words(tab) == painted and scrolled(tab) == top
}

test "four taps on Turn take a snapshot all the way round" {
  tab = open_on_phone("/", 375, 667)
  lay_by_finger(tab, 5, "C3", :west)
  tab.tap("Pin")
  lay_by_finger(tab, 4, "B2", :west)
  scroll_to(tab, 0.0)
  tap_at(tab, middle_of(tab, "Turn"), times: 4)
  expect scrolled(tab) == 0.0
  expect advice(tab)
    == "Snapshot 4 fits here, and has no other place. Pin it to copy its fields to the map."
}

test "a second tap on Hint leaves the hint in sight, and Pin works at once where it now is" {
  tab = open_on_phone("/", 844, 390)
  tap_at(tab, middle_of(tab, "Hint"), times: 2)
  headline = tab.bounding_box(css(".coach strong"))
  expect tab.texts(css(".coach strong")) == ["Pin snapshot 5 here."]
  expect 0.0 <= headline.y and headline.y + headline.height <= 390.0
  tap_at(tab, middle_of(tab, "Pin"))
  expect places(tab)[4] == "On C3"
}

test "the spot that Hint has left works again after a second, and keys work all along" {
  tab = open_on_phone("/", 375, 667)
  scroll_to(tab, 2000.0)
  spot = middle_of(tab, "Hint")
  tap_at(tab, spot, times: 2)
  expect advice(tab).starts_with("Pin snapshot 5 here.")
  if each(true, false) {
    tab.press_in("Pin", "enter")
    expect places(tab)[4] == "On C3"
  } else {
    // Snapshot 5's print is there now, and picking it ends the hint.
    wait(300ms)
    tap_at(tab, spot)
    expect advice(tab).starts_with("Snapshot 5 fits here")
  }
}

test "a button that's still under the finger after the page has moved takes a second tap" {
  tab = open_on_phone("/", 844, 390)
  scroll_to(tab, 40.0)
  spot = middle_of(tab, "Hint")
  tap_at(tab, spot)
  expect scrolled(tab) > 40.0 and spot.is_in(tab.bounding_box(role(:button, "Hint")))
  tab.press("escape")
  tap_at(tab, spot)
  expect advice(tab).starts_with("Pin snapshot 5 here.")
}

// In each of these, the keys leave the button about to change the advice.
const repeated_presses = [
  ("n s 1 down down down left p right p", "Undo"),
  ("n s 1 down down down left p", "Undo"),
  ("n s 1 down down down left p ctrl+z", "Redo"),
  ("n x h x", "Undo"),
  ("n x ctrl+z", "Redo"),
  ("h", "Turn"),
  ("n t t t", "Turn"),
  ("n t", "Next place"),
]

const other_presses = [
  ("m", "Hint"),
  ("n", "Cross off"),
  ("[ n", "Pin"),
  ("[ n", "Suppose"),
  ("n s", "Rule out"),
  ("[ n s", "Keep"),
  ("[ n s", "Drop"),
  ("n x h", "Snapshot 5"),
  ("n x h", "Woods"),
]

// The advice is under the buttons on the first two, and pushes them about on the last.
const screens = [(375, 667), (568, 320), (844, 390), (667, 375)]

// Starts afresh, and scrolls as far up or down as leaves the button in sight. Gives its middle.
fn prepare(tab: BrowserTab, keys: Str, button: Str, height: Int, is_scrolled_down: Bool) -> Spot {
  tab.store(:unsent, "logbook", none, is_heard: false)
  reload_game(tab)
  press_all(tab, keys)
  box = tab.bounding_box(role(:button, button))
  top = scrolled(tab) + box.y
  scroll_to(tab, (if is_scrolled_down { top } else { top + box.height - F64(height) }).round())
  middle_of(tab, button)
}

test "Undo, Redo, Turn and Next place never scroll the page, on any screen and from either end" {
  set_time_limit(480s)
  (width, height) = screens[each(0..screens.size)]
  tab = open_on_phone("/", width, height)
  tab.set_frame_rate(4)
  for (keys, button) in repeated_presses {
    for is_scrolled_down in [false, true] {
      spot = prepare(tab, keys, button, height, is_scrolled_down)
      (top, words) = (scrolled(tab), advice(tab))
      tap_at(tab, spot)
      expect (keys, button, scrolled(tab)) == (keys, button, top) and advice(tab) != words
    }
  }
}

fn state_of(tab: BrowserTab) -> (Text, Text?, F64) {
  (tab.screen(), stored_logbook(tab), scrolled(tab))
}

test "once any button has moved from under a finger, a second tap there does nothing" {
  set_time_limit(480s)
  (width, height) = screens[each(0..screens.size)]
  tab = open_on_phone("/", width, height)
  tab.set_frame_rate(4)
  var misses = 0
  for (keys, button) in repeated_presses[..] + other_presses {
    for is_scrolled_down in [false, true] {
      middle = prepare(tab, keys, button, height, is_scrolled_down)
      spot = Spot { ..middle, y: middle.y + 12.0 }
      landmark = tab.bounding_box(role(:button, "Turn"))
      tap_at(tab, spot)
      if tab.bounding_box(role(:button, "Turn")) == landmark { continue }
      if tab.is_visible(role(:button, button))
          and spot.is_in(tab.bounding_box(role(:button, button))) {
        continue
      }

      // Stet drops some second taps by itself, but only for half a second.
      wait(400ms)
      before = state_of(tab)
      tap_at(tab, Spot { ..spot, x: spot.x + 3.0 })
      expect (keys, button, state_of(tab)) == (keys, button, before)
      misses += 1
    }
  }

  expect misses >= 5
}
