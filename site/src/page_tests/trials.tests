// Suppose, and the three ways to end a trial. What another tab does to one is in two_tabs.tests.
import random
import test_tabs { BrowserTab, TestColor, css, wait }
import ./helpers {
  advice, blank_map, color_in, cross_off_on, crosses, drawn_map, first_places, go_by, is_on_trial,
  is_ticked, lay_on, map_in_words, markers_where, open_game, paint_first_flight, pin_on, places,
  point_to, press_all, press_on, reload_game, solve_first_flight, stored_logbook, suppose_on,
  whole_history,
}

with test_tabs

fn paint_on(tab: BrowserTab, brush: Str, name: Str) {
  tab.click(brush)
  press_on(tab, name)
}

test "a dead end is supposed and ruled out at no cost, and Hint and Start over are off meanwhile" {
  set_time_limit(120s)
  tab = open_game()
  suppose_on(tab, 4, "B2", :north)
  tab.press("h")
  expect advice(tab)
    == "Snapshot 5 has nowhere left to go. If your other work is right, supposing snapshot 4 on B2 was wrong. Rule it out, drop it or undo."
  expect tab.is_disabled("Hint") and tab.is_disabled("Start over")
  tab.click("Rule out")
  expect not is_on_trial(tab) and drawn_map(tab) == blank_map and crosses(tab) == ["B2 north"]
  expect places(tab) == ["23 places", "21 places", "9 places", "3 places", "1 place", "2 places"]
  tab.click("Undo")
  expect places(tab) == first_places and tab.is_disabled("Undo")
  solve_first_flight(tab)
  expect advice(tab).starts_with("A perfect survey!")
}

test "a trial's warning names its dead end, as the hint does after a drop" {
  set_time_limit(120s)
  tab = open_game(address: "/?wind=gale&flight=6")
  pin_on(tab, 16, "F7", :north, side: 8)
  suppose_on(tab, 15, "D7", :west, side: 8)
  expect advice(tab)
    .starts_with("The camera couldn’t have drifted from snapshot 13 to snapshot 15. ")
  tab.click("Drop")
  tab.click("Hint")
  expect advice(tab).starts_with("Cross off snapshot 15 here.")
  expect advice(tab).ends_with("from snapshot 13 to snapshot 15.")
}

test "a trial isn't blamed for trouble that was there before it" {
  tab = open_game()
  cross_off_on(tab, 5, "C3", :west)
  suppose_on(tab, 4, "B2", :west)
  expect advice(tab)
    == "Snapshot 5 has nowhere left to go. Something was wrong before this trial. Drop it, and then undo or ask for a hint."
}

test "a square that no snapshot can show is warned of, and blames a trial only if it's the trial's doing" {
  set_time_limit(120s)
  tab = open_game(address: "/?wind=zephyr&flight=2")
  pin_on(tab, 3, "D4", :east)
  expect not places(tab).has("0 places")
  expect advice(tab)
    == "No snapshot can show A4 now. A pin, a painted square or a cross has to be wrong. Undo, or ask for a hint."
  suppose_on(tab, 5, "C3", :south)
  expect advice(tab)
    == "Snapshot 4 has nowhere left to go. Something was wrong before this trial. Drop it, and then undo or ask for a hint."
  tab.click("Drop")
  tab.click("Undo")
  suppose_on(tab, 3, "D4", :east)
  expect advice(tab)
    == "No snapshot can show A4 now. If your other work is right, supposing snapshot 3 on D4 was wrong. Rule it out, drop it or undo."
}

test "a slip after a right supposition isn't blamed on that alone" {
  set_time_limit(120s)
  tab = open_game()
  suppose_on(tab, 5, "C3", :west)
  paint_on(tab, "Woods", "A5")
  expect advice(tab)
    == "Snapshot 3 has nowhere left to go. If your earlier work is right, supposing snapshot 5 on C3 was wrong, or a later move was. Rule it out only if those moves were forced."
  tab.click("Drop")
  suppose_on(tab, 4, "B2", :north)
  blame = "If your other work is right, supposing snapshot 4 on B2 was wrong. Rule it out, drop it or undo."
  expect advice(tab) == "Snapshot 5 has nowhere left to go. {blame}"

  // A later move doesn't excuse a pin that was a dead end by itself.
  paint_on(tab, "Water", "E5")
  expect advice(tab) == "Snapshot 3 has nowhere left to go. {blame}"
}

test "Drop, or undoing the whole trial, puts everything back, with Undo and Redo" {
  set_time_limit(120s)
  tab = open_game()
  pin_on(tab, 5, "C3", :west)
  pin_on(tab, 4, "B2", :west)
  tab.click("Undo")
  before = map_in_words(tab)
  suppose_on(tab, 3, "B4", :north)
  expect tab.is_disabled("Redo")
  paint_on(tab, "Woods", "E5")
  for number in [5, 3] {
    tab.click("Snapshot {number}")
    tab.press("p")
    expect tab.is_disabled("Unpin")
  }

  tab.click("Snapshot 1")
  for button in each<List<Text>>(["Drop"], ["Undo", "Undo"]) { tab.click(button) }
  expect not is_on_trial(tab) and map_in_words(tab) == before
  expect places(tab) == ["1 place", "1 place", "1 place", "1 place", "On C3", "1 place"]
  expect advice(tab).starts_with("Snapshot 3 fits here, and has no other place.")
  tab.click("Redo")
  expect places(tab)[3] == "On B2"
  for _ in 0..2 { tab.click("Undo") }
  expect places(tab) == first_places and tab.is_disabled("Undo")
}

test "earlier paint and crosses can't be changed in a trial, and the page says why" {
  set_time_limit(120s)
  tab = open_game()
  paint_on(tab, "Water", "E5")
  cross_off_on(tab, 1, "D2", :north)
  suppose_on(tab, 3, "B4", :north)
  until_it_ends = "That can’t be changed until you keep or drop the trial."
  for brush in ["Erase", "Woods"] {
    paint_on(tab, brush, "E5")
    expect advice(tab) == "E5 was painted before this trial. {until_it_ends}"
  }

  press_on(tab, "A5")
  expect advice(tab) == "A5 comes from snapshot 3. {until_it_ends}"
  lay_on(tab, 1, "D2", :north)
  tab.press("x")
  expect tab.is_disabled("Restore")
  expect advice(tab) == "Snapshot 1 is crossed off here. {until_it_ends}"
  tab.click("Undo")
  expect not is_on_trial(tab)
}

test "the advice says that a snapshot is on trial until it's kept, and then that it's pinned" {
  tab = open_game()
  point_to(tab, "C3")
  expect tab.texts(css(".square")) == ["C3: blank. 6 snapshots can show it."]
  suppose_on(tab, 5, "C3", :west)
  tab.click("Snapshot 5")
  expect advice(tab)
    == "Snapshot 5 is on trial on C3. That can’t be changed until you keep or drop the trial."
  tab.click("Keep")
  expect advice(tab) == "Snapshot 5 is pinned on C3. Pick another, or unpin this one to move it."
  tab.click("Erase")
  expect advice(tab) == "Rubbing out. Press or drag over squares that you’ve painted."
}

test "a trial's own pins, paint and crosses can be taken back, undone and redone" {
  set_time_limit(120s)
  tab = open_game()
  suppose_on(tab, 5, "C3", :west)
  (map, counts) = (map_in_words(tab), places(tab))
  lay_on(tab, 4, "B2", :west)
  expect tab.is_disabled("Suppose")
  press_all(tab, "s p")
  tab.click("Snapshot 4")
  tab.click("Unpin")
  tab.click("Cross off")
  expect advice(tab).starts_with("Snapshot 4 has nowhere left to go.")
  lay_on(tab, 4, "B2", :west)
  tab.click("Restore")
  for brush in ["Woods", "Erase"] { paint_on(tab, brush, "E5") }
  expect (map_in_words(tab), places(tab)) == (map, counts)

  for _ in 0..6 { tab.click("Undo") }
  expect is_on_trial(tab) and (map_in_words(tab), places(tab)) == (map, counts)
  tab.click("Redo")
  expect places(tab)[3] == "On B2?"
}

fn is_violet(color: TestColor) -> Bool { (color.r, color.g, color.b) == (0x94, 0x18, 0xd6) }

// Of the squares that are named, lists those that are violet at an offset from their middle.
fn violet_among(tab: BrowserTab, names: Str, right: F64, down: F64) -> Text {
  wait(500ms)
  names.words().list().filter(name => is_violet(color_in(tab, name, right, down))).join(" ")
}

test "what a trial adds looks different from earlier work, until it's kept" {
  set_time_limit(120s)
  tab = open_game()
  pin_on(tab, 3, "B4", :north)
  paint_on(tab, "Woods", "E1")
  cross_off_on(tab, 1, "D2", :north)
  suppose_on(tab, 4, "B2", :west)
  pin_on(tab, 6, "C2", :south)
  paint_on(tab, "Water", "E5")
  cross_off_on(tab, 2, "D4", :west)
  cross_off_on(tab, 1, "D2", :south)
  expect violet_among(tab, "A1 A3 B2 D1 E1 A5 D5 E5", 0.44, 0.42) == "A1 D1 E5"
  expect violet_among(tab, "B4 B2 C2", 0.02, 0.13) == "B2 C2"
  expect markers_where(tab, is_violet).has("D2 south")
  expect tab.texts(css(".on-trial .places")) == ["On B2?", "On C2?"] and places(tab)[2] == "On B4"
  expect map_in_words(tab)
    .ends_with("On trial: snapshot 4 on B2, A1, B1, C1, D1, A2, C2, D2, C3, D3 and E5.")

  tab.click("Keep")
  expect violet_among(tab, "A1 D1 E5", 0.44, 0.42) == ""
  expect violet_among(tab, "B2 C2", 0.02, 0.13) == "" and crosses(tab) == ["D2 south"]
  expect tab.count(css(".on-trial")) == 0 and places(tab)[3] == "On B2"
}

test "Keep makes a trial one move, and only then do its wrong pins count" {
  set_time_limit(120s)
  tab = open_game()
  suppose_on(tab, 5, "C3", :west)
  pin_on(tab, 4, "B2", :west)
  tab.click("Keep")
  expect places(tab)[3..5] == ["On B2", "On C3"]
  tab.click("Undo")
  expect places(tab) == first_places and tab.is_disabled("Undo")
  suppose_on(tab, 6, "B3", :west)
  tab.click("Keep")
  tab.click("Undo")
  solve_first_flight(tab)
  expect advice(tab).ends_with("with no hints and 1 wrong pin.")
}

test "Keep counts neither a wrong pin that was taken off nor one from before the trial" {
  set_time_limit(120s)
  tab = open_game()
  suppose_on(tab, 3, "B4", :north)
  pin_on(tab, 1, "D2", :north)
  tab.press("p")
  expect tab.count(css(".pinned")) == 1
  tab.click("Keep")
  tab.click("Undo")

  pin_on(tab, 1, "D2", :north)
  suppose_on(tab, 3, "B4", :north)
  tab.click("Keep")
  for _ in 0..2 { tab.click("Undo") }
  solve_first_flight(tab)
  expect advice(tab).ends_with("with no hints and 1 wrong pin.")
}

test "asking for the same hint again after a dropped trial isn't another hint" {
  set_time_limit(120s)
  tab = open_game()
  press_all(tab, "h s d h")
  solve_first_flight(tab)
  expect advice(tab).ends_with("with 1 hint and no wrong pins.")
}

test "a trial that's finished by paint, or by its first pin, is kept at once" {
  set_time_limit(120s)
  tab = open_game()
  if each(true, false) {
    suppose_on(tab, 5, "C3", :west)
    paint_first_flight(tab)
  } else {
    pin_on(tab, 4, "B2", :west)
    pin_on(tab, 3, "B4", :north)
    pin_on(tab, 2, "D4", :west)
    pin_on(tab, 5, "C3", :west)
    suppose_on(tab, 1, "D2", :south)
  }

  expect not is_on_trial(tab) and advice(tab).starts_with("A perfect survey!")
  reload_game(tab)
  expect tab.is_visible("Next flight") and is_ticked(tab)
}

test "S supposes, and K, R and D end the trial" {
  set_time_limit(120s)
  tab = open_game()
  (key, fifth) = each(("k", "On C3"), ("r", "0 places"), ("d", "1 place"))
  tab.press(key)
  expect places(tab) == first_places
  tab.press("n")

  // The keys still work once the button that has the focus has been turned off.
  if each(true, false) { tab.press("s") } else { tab.click("Suppose") }
  expect is_on_trial(tab)
  tab.press(key)
  expect not is_on_trial(tab) and places(tab)[4] == fifth
}

// A trial that isn't kept leaves no mark.

test "opening another flight drops a trial" {
  tab = open_game()
  press_all(tab, "n s")
  for button in ["Later flight", "Earlier flight"] {
    go_by(tab, button)
    expect not is_on_trial(tab) and tab.is_disabled("Undo")
  }

  expect places(tab) == first_places
}

const moves = [
  "n p", "] n p", "[ p", "] n x", "x", "1 up p", "2 left p", "e down p", "e up p", "h", "s",
  "ctrl+z", "ctrl+shift+z",
]

test "whatever is done in a trial, dropping it leaves the map, the save, Undo and Redo" {
  set_time_limit(120s)
  var rng = random.new(each(0..4))
  (tab, twin) =
    (open_game(address: "/?wind=gust"), open_game(address: "/?wind=gust", browser: "twin"))
  for either in [tab, twin] {
    either.set_frame_rate(4)
    press_all(either, "n p 1 up up p ctrl+z ] n x ] n p ctrl+z")
  }

  expect tab.is_enabled("Undo") and tab.is_enabled("Redo")
  saved = stored_logbook(tab)
  for _ in 0..25 {
    if not is_on_trial(tab) { press_all(tab, "n s") }
    expect is_on_trial(tab)
    press_all(tab, moves[rng.below(moves.size)])
  }

  tab.press("d")
  expect stored_logbook(tab) == saved
  expect (map_in_words(tab), places(tab)) == (map_in_words(twin), places(twin))
  expect whole_history(tab) == whole_history(twin)
}
