import test_tabs { BrowserTab, css, wait }
import ./helpers {
  advice, lay_by_finger, open_game, open_on_small_phone, press_all, press_on, scrolled,
  wait_for_puzzle,
}

with test_tabs

const headline = css(".coach strong")

fn is_in_sight(tab: BrowserTab, target: Str, height: F64 = 667.0) -> Bool {
  box = tab.bounding_box(target)
  0.0 <= box.y and box.y + box.height <= height
}

fn expect_with_map(tab: BrowserTab, words: Str) {
  wait(600ms)
  expect tab.texts(headline) == [words]
  expect is_in_sight(tab, headline) and is_in_sight(tab, css("#map"))
}

fn scrolled_at_rest(tab: BrowserTab) -> F64 {
  wait(600ms)
  scrolled(tab)
}

fn scroll_to_top(tab: BrowserTab) {
  tab.scroll_by(css(".caption"), 0.0, -2000.0)
  expect scrolled_at_rest(tab) == 0.0 and not is_in_sight(tab, headline)
}

test "on a small phone, a hint and a bad pin's warning come into sight with the whole map" {
  set_time_limit(120s)
  tab = open_on_small_phone("/")
  tab.set_reduced_motion(each(true, false))
  expect not is_in_sight(tab, headline)
  tab.tap("Hint")
  expect_with_map(tab, "Pin snapshot 5 here.")
  scroll_to_top(tab)
  lay_by_finger(tab, 4, "B2", :north)
  tab.tap("Pin")
  expect_with_map(tab, "Snapshot 5 has nowhere left to go.")
}

test "asking for the same hint again shows it, whichever way the page was scrolled" {
  set_time_limit(120s)
  tab = open_on_small_phone("/")
  tab.tap("Hint")
  for distance in [-2000.0, 2000.0] {
    tab.scroll_by(css(".caption"), 0.0, distance)
    wait(600ms)
    expect not (is_in_sight(tab, headline) and is_in_sight(tab, css("#map")))
    tab.tap("Hint")
    expect_with_map(tab, "Pin snapshot 5 here.")
  }
}

test "any button that gives a warning shows it, but for those that are pressed again and again" {
  set_time_limit(120s)
  tab = open_on_small_phone("/")
  stranded = "Snapshot 5 has nowhere left to go."
  (keys, button, words) = each(
    ("n s", "Rule out", stranded),
    ("n", "Cross off", stranded),
    ("[ n", "Suppose", stranded),
    ("[ n s", "Keep", stranded),
    ("n x h", "Snapshot 4", stranded),
    ("n x h", "Woods", stranded),
  )

  press_all(tab, keys)
  expect scrolled_at_rest(tab) == 0.0
  tab.tap(button)
  expect_with_map(tab, words)
}

test "a gale's two lines of headline fit with the whole map" {
  set_time_limit(120s)
  tab = open_on_small_phone("/?wind=gale&flight=6")
  press_all(tab, "h p h")
  tab.tap("Suppose")
  expect_with_map(tab, "The camera couldn’t have drifted from snapshot 13 to snapshot 15.")
}

test "a good move, a stroke of paint, a standing warning and another flight leave the page still" {
  set_time_limit(120s)
  tab = open_on_small_phone("/")
  for button in ["Next place", "Pin", "Undo", "Redo"] {
    tab.tap(button)
    expect scrolled_at_rest(tab) == 0.0
  }

  tab.press("1")
  press_on(tab, "A5")
  expect advice(tab).contains("has to be wrong") and scrolled_at_rest(tab) == 0.0
  tab.tap("Snapshot 4")
  expect scrolled_at_rest(tab) == 0.0
  for button in ["Later flight", "Earlier flight"] {
    tab.tap(button)
    wait_for_puzzle(tab)
  }

  expect advice(tab).contains("has to be wrong") and scrolled_at_rest(tab) == 0.0
}

test "the page stays still if the headline and the map are already in sight" {
  tab = open_game()
  tab.resize(375, 750)
  tab.scroll_by(css(".caption"), 0.0, 20.0)
  expect scrolled_at_rest(tab) == 20.0
    and not is_in_sight(tab, css(".coach [role=status]"), height: 750.0)
  tab.click("Hint")
  expect scrolled_at_rest(tab) == 20.0 and is_in_sight(tab, headline, height: 750.0)
}

test "in a window that's too low for both, the headline comes into sight" {
  tab = open_on_small_phone("/")
  tab.resize(375, 520)
  tab.tap("Hint")
  wait(600ms)
  expect is_in_sight(tab, headline, height: 520.0)
}
