// When the page scrolls by itself, and when the line of prints does.
import random
import test_tabs { BrowserTab, css, wait }
import ./helpers {
  advice, lay_by_finger, open_game, open_on_small_phone, open_on_touch_screen, press_all, press_on,
  scrolled, wait_for_puzzle,
}

with test_tabs

const headline = css(".coach strong")

fn is_in_sight(tab: BrowserTab, target: Str, height: F64 = 667.0) -> Bool {
  box = tab.bounding_box(target)
  0.0 <= box.y and box.y + box.height <= height
}

fn expect_with_map(tab: BrowserTab, words: Str) {
  wait(600ms)
  expect tab.texts(headline) == [words]
  expect is_in_sight(tab, headline) and is_in_sight(tab, css("#map"))
}

fn scrolled_at_rest(tab: BrowserTab) -> F64 {
  wait(600ms)
  scrolled(tab)
}

fn scroll_to_top(tab: BrowserTab) {
  tab.scroll_by(css(".caption"), 0.0, -2000.0)
  expect scrolled_at_rest(tab) == 0.0 and not is_in_sight(tab, headline)
}

test "on a small phone, a hint and a bad pin's warning come into sight with the whole map" {
  set_time_limit(120s)
  tab = open_on_small_phone("/")
  tab.set_reduced_motion(each(true, false))
  expect not is_in_sight(tab, headline)
  tab.tap("Hint")
  expect_with_map(tab, "Pin snapshot 5 here.")
  scroll_to_top(tab)
  lay_by_finger(tab, 4, "B2", :north)
  tab.tap("Pin")
  expect_with_map(tab, "Snapshot 5 has nowhere left to go.")
}

test "asking for the same hint again shows it, whichever way the page was scrolled" {
  set_time_limit(120s)
  tab = open_on_small_phone("/")
  tab.tap("Hint")
  for distance in [-2000.0, 2000.0] {
    tab.scroll_by(css(".caption"), 0.0, distance)
    wait(600ms)
    expect not (is_in_sight(tab, headline) and is_in_sight(tab, css("#map")))
    tab.tap("Hint")
    expect_with_map(tab, "Pin snapshot 5 here.")
  }
}

test "any button that gives a warning shows it, but for those that are pressed again and again" {
  set_time_limit(120s)
  tab = open_on_small_phone("/")
  stranded = "Snapshot 5 has nowhere left to go."
  (keys, button, words) = each(
    ("n s", "Rule out", stranded),
    ("n", "Cross off", stranded),
    ("[ n", "Suppose", stranded),
    ("[ n s", "Keep", stranded),
    ("n x h", "Snapshot 4", stranded),
    ("n x h", "Woods", stranded),
  )

  press_all(tab, keys)
  expect scrolled_at_rest(tab) == 0.0
  tab.tap(button)
  expect_with_map(tab, words)
}

test "a gale's two lines of headline fit with the whole map" {
  set_time_limit(120s)
  tab = open_on_small_phone("/?wind=gale&flight=6")
  press_all(tab, "h p h")
  tab.tap("Suppose")
  expect_with_map(tab, "The camera couldn’t have drifted from snapshot 13 to snapshot 15.")
}

test "a good move, a stroke of paint, a standing warning and another flight leave the page still" {
  set_time_limit(120s)
  tab = open_on_small_phone("/")
  for button in ["Next place", "Pin", "Undo", "Redo"] {
    tab.tap(button)
    expect scrolled_at_rest(tab) == 0.0
  }

  tab.press("1")
  press_on(tab, "A5")
  expect advice(tab).contains("has to be wrong") and scrolled_at_rest(tab) == 0.0
  tab.tap("Snapshot 4")
  expect scrolled_at_rest(tab) == 0.0
  for button in ["Later flight", "Earlier flight"] {
    tab.tap(button)
    wait_for_puzzle(tab)
  }

  expect advice(tab).contains("has to be wrong") and scrolled_at_rest(tab) == 0.0
}

test "the page stays still if the headline and the map are already in sight" {
  tab = open_game()
  tab.resize(375, 750)
  tab.scroll_by(css(".caption"), 0.0, 20.0)
  expect scrolled_at_rest(tab) == 20.0
    and not is_in_sight(tab, css(".coach [role=status]"), height: 750.0)
  tab.click("Hint")
  expect scrolled_at_rest(tab) == 20.0 and is_in_sight(tab, headline, height: 750.0)
}

test "in a window that's too low for both, the headline comes into sight" {
  tab = open_on_small_phone("/")
  tab.resize(375, 520)
  tab.tap("Hint")
  wait(600ms)
  expect is_in_sight(tab, headline, height: 520.0)
}

// The line of prints.

fn open_gale_by_touch(width: Int, height: Int) -> BrowserTab {
  open_on_touch_screen("/?wind=gale&flight=1", window: (width, height))
}

fn is_within_line(tab: BrowserTab, number: Int) -> Bool {
  (print, line) = (tab.bounding_box("Snapshot {number}"), tab.bounding_box(css("#tray")))
  line.x <= print.x and print.x + print.width <= line.x + line.width
}

test "turning a tablet leaves the picked print in sight" {
  tab = open_gale_by_touch(1024, 768)
  expect tab.attribute("Snapshot 12", "aria-pressed") == "true"
  tab.resize(768, 1024)
  wait(100ms)
  expect is_within_line(tab, 12)
}

test "turning a phone leaves the picked print in sight" {
  tab = open_gale_by_touch(844, 390)
  tab.tap("Snapshot 14")
  tab.resize(390, 844)
  wait(100ms)
  expect is_within_line(tab, 14)
}

// Some of these differ only in ways that leave the line as wide as it was.
const windows = [
  (340, 700), (390, 844), (844, 390), (600, 800), (768, 800), (768, 1024), (1024, 768),
]

test "after any change of width the picked print is in sight, wherever the line was" {
  set_time_limit(120s)
  tab = open_gale_by_touch(1280, 800)
  tab.set_frame_rate(10)
  var rng = random.new(1)
  for (from_width, from_height) in windows {
    for (width, height) in windows {
      if width == from_width { continue }
      tab.resize(from_width, from_height)
      number = rng.below(16) + 1
      tab.press_in("Snapshot {number}", "enter")

      // The line is left on its way to that print, or the player scrolls it to one end.
      if rng.below(2) == 0 {
        tab.scroll_by(css("#tray"), if number > 8 { -2000.0 } else { 2000.0 }, 0.0)
      }

      tab.resize(width, height)
      wait(500ms)
      expect is_within_line(tab, number)
    }
  }
}

test "the picked print is in sight when a shorter window turns the rows into one line" {
  tab = open_gale_by_touch(844, 600)
  tab.resize(844, 390)
  wait(100ms)
  expect is_within_line(tab, 12)
}

// A phone's window changes its height whenever the address bar comes or goes.
test "the player can scroll away from the picked print, and a change of height leaves the line there" {
  tab = open_gale_by_touch(1024, 768)
  tab.resize(768, 1024)
  wait(1s)
  tab.scroll_by(css("#tray"), -2000.0, 0.0)
  wait(1s)
  tab.resize(768, 970)
  wait(1s)
  expect is_within_line(tab, 1) and not is_within_line(tab, 12)
}
