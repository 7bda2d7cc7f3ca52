// Tabs that share one storage follow each other, and none erases another's work.
import json
import random
import test_tabs { BrowserTab, css, wait }
import ../rules/flight_id { FlightId }
import ../rules/logbook { Logbook }
import ./helpers {
  advice, blank_map, clear_map, cross_off_on, drawn_map, first_places, first_release_save,
  follow_hints, go_by, go_to, has_no_history, is_on_trial, is_ticked, lay_on, map_in_words,
  open_game, open_with_unsaved_pin, pin_on, pinned, places, play_unheard, press_all, press_on,
  reload_game, shows_failed_save_notice, shows_question, solve_first_flight, stored_logbook,
  suppose_on, visit_game,
}

with test_tabs

test "two tabs on one flight follow each other, and Undo can't erase the other's work" {
  (first, second) = (open_game(), open_game())
  pin_on(first, 5, "C3", :west)
  wait(1s)
  pin_on(second, 4, "B2", :west)
  wait(1s)
  expect places(first)[3..5] == ["On B2", "On C3"] and first.is_disabled("Undo")
}

test "flights that are finished in two tabs each keep their tick, and no other gets one" {
  set_time_limit(120s)
  (first, second) = (open_game(), open_game(address: "/?wind=zephyr&flight=3"))
  first.set_frame_rate(4)
  second.set_frame_rate(4)
  pin_on(first, 5, "C3", :west)
  follow_hints(second)
  follow_hints(first)
  second.close()

  var ticked = List<Text>()
  for flight in ["zephyr&flight=1", "zephyr&flight=2", "zephyr&flight=3", "breeze&flight=1"] {
    visit_game(first, "/?wind={flight}")
    if is_ticked(first) { ticked.push(flight) }
  }

  expect ticked == ["zephyr&flight=1", "zephyr&flight=3"]
}

test "the page opens on the flight that was played last, though another was opened since" {
  first = open_game()
  _ = open_game(address: "/?wind=breeze&flight=1")
  pin_on(first, 5, "C3", :west)
  expect open_game().address() == "/?wind=zephyr&flight=1"
}

test "a cross and its removal both follow between tabs" {
  (first, second) = (open_game(), open_game())
  cross_off_on(first, 6, "B3", :west)
  wait(1s)
  expect places(second)[5] == "1 place"
  lay_on(second, 6, "B3", :west)
  second.click("Restore")
  wait(1s)
  expect places(first) == first_places
}

// A tab that hasn't heard of the other's save yet.

test "opening a flight doesn't erase what another tab has just done there" {
  tab = open_game()
  play_unheard(tab, "/?wind=zephyr&flight=2", "n p")
  go_by(tab, "Later flight")
  reload_game(tab)
  expect tab.count(css(".pinned")) == 1
}

test "nothing that's done in a tab that's behind erases what another has just done" {
  set_time_limit(120s)
  tab = open_game()
  press_all(tab, "n p 4 up up p up p ctrl+z")
  play_unheard(tab, "/", "n p")
  match each("hint", "paint", "pin", "unpin", "cross off", "undo", "redo", "start over") {
    "hint" => tab.click("Hint")
    "paint" => press_on(tab, "A5")
    "pin" => pin_on(tab, 3, "B4", :north)
    "unpin" => press_all(tab, "[ p")
    "cross off" => cross_off_on(tab, 3, "B4", :north)
    "undo" => tab.click("Undo")
    "redo" => tab.click("Redo")
    else => clear_map(tab)
  }

  both_pins: List<Text> = ["On D2", "1 place", "1 place", "1 place", "On C3", "1 place"]
  expect places(tab) == both_pins
  reload_game(tab)
  expect places(tab) == both_pins
}

// Undo and Redo.

test "a tab on another flight leaves this one's Undo alone" {
  (first, second) = (open_game(), open_game(address: "/?wind=breeze&flight=1"))
  pin_on(first, 5, "C3", :west)
  second.click("Hint")
  second.click("Pin")
  wait(1s)
  first.click("Undo")
  expect drawn_map(first) == blank_map
}

test "starting over can be undone after a hint in another tab, and that hint counts" {
  set_time_limit(120s)
  (first, second) = (open_game(), open_game())
  pin_on(first, 5, "C3", :west)
  clear_map(first)
  wait(1s)
  second.click("Hint")
  wait(1s)
  expect first.is_enabled("Undo")
  first.click("Undo")
  expect places(first)[4] == "On C3"
  clear_map(first)
  solve_first_flight(first)
  expect advice(first).ends_with("with 1 hint and no wrong pins.")
}

test "whatever another tab does that leaves the map as it is, this one keeps its Undo and its hand" {
  set_time_limit(120s)
  (first, second) = (open_game(), open_game())
  pin_on(first, 5, "C3", :west)
  first.click("Next place")
  wait(1s)
  second.click(each("Hint", "Next place", "Overlays", "Woods", "Later flight", "Breeze"))
  wait(1s)
  reload_game(second)
  expect first.is_enabled("Undo") and advice(first).starts_with("Snapshot 6 fits here")
}

test "another tab's change ends the Undo of a flight that's been left, even if it's taken back" {
  set_time_limit(120s)
  (first, second) = (open_game(), open_game())
  pin_on(first, 5, "C3", :west)
  go_by(first, "Later flight")
  wait(1s)
  pin_on(second, 4, "B2", :west)
  wait(1s)
  is_taken_back = each(false, true)
  if is_taken_back { second.click("Undo") }
  wait(1s)
  go_by(first, "Earlier flight")
  expect has_no_history(first)
  expect places(first)[3..5] == [if is_taken_back { "1 place" } else { "On B2" }, "On C3"]
}

test "another tab's hint, or its move on another flight, leaves the Undo of one that's been left" {
  set_time_limit(120s)
  (first, second) = (open_game(), open_game())
  pin_on(first, 5, "C3", :west)
  go_by(first, "Later flight")
  wait(1s)
  second.click("Hint")
  go_by(second, "Later flight")
  press_all(second, "n p")
  wait(1s)
  go_by(first, "Earlier flight")
  first.click("Undo")
  expect places(first) == first_places
  solve_first_flight(first)
  expect advice(first).ends_with("with 1 hint and no wrong pins.")
}

test "Undo after coming back can't erase what another tab did there unheard" {
  set_time_limit(120s)
  tab = open_game()
  pin_on(tab, 5, "C3", :west)
  go_by(tab, "Later flight")
  play_unheard(tab, "/", "n p")
  saved = stored_logbook(tab)
  go_by(tab, "Earlier flight")
  tab.press("ctrl+z")
  expect places(tab)[0] == "On D2" and has_no_history(tab)
  expect stored_logbook(tab) == saved
}

// Trials.

test "a trial isn't saved, and a reload or another tab's cross drops it" {
  set_time_limit(120s)
  (first, second) = (open_game(), open_game())
  suppose_on(first, 5, "C3", :west)
  pin_on(first, 4, "B2", :west)
  wait(1s)
  expect drawn_map(second) == blank_map
  reload_game(first)
  expect drawn_map(first) == blank_map

  suppose_on(first, 5, "C3", :west)
  expect is_on_trial(first)
  cross_off_on(second, 6, "B3", :west)
  wait(1s)
  expect not is_on_trial(first) and first.is_disabled("Undo")
  for tab in [first, second] {
    expect places(tab) == ["23 places", "21 places", "9 places", "4 places", "1 place", "1 place"]
  }
}

test "a trial outlasts a hint in another tab, and that hint counts" {
  set_time_limit(120s)
  (first, second) = (open_game(), open_game())
  press_all(first, "n s")
  second.click("Hint")
  wait(1s)
  first.click("Keep")
  expect places(first)[4] == "On C3"
  first.click("Undo")
  solve_first_flight(first)
  expect advice(first).ends_with("with 1 hint and no wrong pins.")
}

test "another tab's change drops a trial, even if it's the very pin that was supposed" {
  (first, second) = (open_game(), open_game())
  press_all(first, "n s")
  press_all(second, "n p")
  wait(1s)
  expect not is_on_trial(first) and places(first)[4] == "On C3"
}

test "no move in a trial erases what another tab has done unheard" {
  set_time_limit(120s)
  tab = open_game()
  press_all(tab, "n s n")
  play_unheard(tab, "/", "] n x")
  saved = stored_logbook(tab)
  tab.press(each("k", "r", "d", "p", "x", "ctrl+z"))
  expect not is_on_trial(tab) and places(tab)[4..] == ["1 place", "1 place"]
  expect stored_logbook(tab) == saved
}

// Start over's question.

test "the question closes when another tab changes the map" {
  set_time_limit(120s)
  (first, second) = (open_game(), open_game())
  pin_on(first, 5, "C3", :west)
  first.click("Start over")
  wait(1s)
  expect shows_question(first)
  pin_on(second, 4, "B2", :west)
  wait(1s)
  expect not shows_question(first)
  for tab in [first, second] { expect places(tab)[3..5] == ["On B2", "On C3"] }
  clear_map(first)
  expect places(first) == first_places
}

test "agreeing clears nothing if another tab has changed the map unheard" {
  set_time_limit(120s)
  tab = open_game()
  pin_on(tab, 5, "C3", :west)
  tab.click("Start over")
  play_unheard(tab, "/", "] ] ] n p")
  tab.click("Clear the map")
  expect not shows_question(tab) and places(tab)[3..5] == ["On B2", "On C3"]
  reload_game(tab)
  expect places(tab)[3..5] == ["On B2", "On C3"]
}

test "the question stays while another tab takes a hint, or plays another flight" {
  set_time_limit(120s)
  (first, second) = (open_game(), open_game())
  pin_on(first, 5, "C3", :west)
  first.click("Start over")
  wait(1s)
  second.click("Hint")
  go_by(second, "Later flight")
  second.click("Hint")
  second.click("Pin")
  wait(1s)
  first.click("Clear the map")
  expect places(first) == first_places
}

// Work that there was no room to save.

test "after a failed save and another tab's hint elsewhere, a map is finished, ticked and saved" {
  set_time_limit(120s)
  first = open_with_unsaved_pin()
  second = open_game(address: "/?wind=zephyr&flight=2")
  second.click("Hint")
  second.close()
  pin_on(first, 3, "B4", :north)
  pin_on(first, 2, "D4", :west)
  pin_on(first, 1, "D2", :south)
  expect not shows_failed_save_notice(first)

  go_to(first, "zephyr", 1)
  expect advice(first).starts_with("A perfect survey!") and is_ticked(first)
  go_to(first, "zephyr", 2)
  for _ in 0..6 { press_all(first, "n p") }
  expect advice(first).ends_with("with 1 hint and no wrong pins.")
}

test "after a failed save, another tab's change to the same map wins, and the tabs follow each other" {
  set_time_limit(120s)
  first = open_with_unsaved_pin()
  second = open_game()
  pin_on(second, 3, "B4", :north)
  wait(1s)
  expect pinned(first) == ["3", "5"] and pinned(second) == ["3", "5"]
  pin_on(first, 2, "D4", :west)
  wait(1s)
  expect pinned(first) == ["2", "3", "5"] and pinned(second) == ["2", "3", "5"]
  go_to(first, "zephyr", 1)
  expect pinned(first) == ["2", "3", "5"]
}

test "unsaved work and its Undo outlast another tab's hint, and both tabs' tallies count" {
  set_time_limit(120s)
  first = open_game()
  first.set_storage_full(true)
  pin_on(first, 6, "B3", :west)
  first.click("Undo")
  pin_on(first, 5, "C3", :west)
  first.set_storage_full(false)
  second = open_game()
  second.click("Hint")
  wait(1s)
  expect pinned(first) == ["5"] and first.is_enabled("Undo")

  pin_on(first, 4, "B2", :west)
  wait(1s)
  expect pinned(second) == ["4", "5"]
  pin_on(second, 3, "B4", :north)
  pin_on(second, 2, "D4", :west)
  pin_on(second, 1, "D2", :south)
  wait(1s)
  for tab in [first, second] {
    expect advice(tab)
      == "The map is complete! You rebuilt the countryside with 1 hint and 1 wrong pin."
  }
}

test "a move in a trial saves nothing, even once there's room, and Keep saves it all" {
  set_time_limit(120s)
  first = open_game()
  first.set_storage_full(true)
  pin_on(first, 5, "C3", :west)
  suppose_on(first, 4, "B2", :west)
  first.set_storage_full(false)
  pin_on(first, 3, "B4", :north)
  second = open_game()
  expect pinned(second) == []
  first.click("Keep")
  wait(1s)
  expect pinned(second) == ["3", "4", "5"]
  first.click("Undo")
  wait(1s)
  expect pinned(second) == ["5"]
}

test "a tab that had no room for a bookmark goes on keeping them after another tab has kept one" {
  set_time_limit(120s)
  first = open_game()
  first.set_storage_full(true)
  go_by(first, "Gust")
  first.set_storage_full(false)
  open_game(address: "/?wind=breeze&flight=2").close()
  go_by(first, "Later flight")
  expect not shows_failed_save_notice(first)

  last = open_game()
  expect last.address() == "/?wind=gust&flight=2"
  go_by(last, "Breeze")
  expect last.address() == "/?wind=breeze&flight=2"
}

test "a hint in one flight saves the work and the tick of another" {
  set_time_limit(120s)
  first = open_game()
  first.set_frame_rate(4)
  first.set_storage_full(true)
  solve_first_flight(first)
  go_by(first, "Later flight")
  first.set_storage_full(false)

  // A tick is earned for good, even if another tab's work then takes the map's place.
  is_same_map = each(false, true)
  second = open_game(address: "/?wind=zephyr&flight={if is_same_map { 1 } else { 3 }}")
  press_all(second, "n p")
  second.close()
  first.click("Hint")
  go_to(first, "zephyr", 1)
  expect is_ticked(first) and pinned(first).size == if is_same_map { 1 } else { 6 }
}

test "a tab that's behind and has unsaved work saves it, unless the other changed that map" {
  set_time_limit(120s)
  tab = open_with_unsaved_pin()
  (number, keys, pins) = each((2, "n p", "3 4 5"), (1, "h", "3 4 5"), (1, "n p", "1 5"))
  play_unheard(tab, "/?wind=zephyr&flight={number}", keys)
  pin_on(tab, 3, "B4", :north)
  go_to(tab, "zephyr", 1)
  expect pinned(tab).join(" ") == pins
  expect stored_book(tab).entry(FlightId {}).tally.hints == if keys == "h" { 1 } else { 0 }
  go_to(tab, "zephyr", 2)
  expect pinned(tab).size == if number == 2 { 1 } else { 0 }
}

test "unsaved work gives way to a first-release tab's change, while there's no newer logbook" {
  tab = open_game()
  tab.set_storage_full(true)
  pin_on(tab, 4, "B2", :west)
  tab.set_storage_full(false)
  tab.store(:local, "logbook", first_release_save)
  wait(1s)
  expect pinned(tab) == ["5"]
}

fn stored_book(tab: BrowserTab) -> Logbook {
  json.try_decode<Logbook>(stored_logbook(tab) else "\{}") else panic("the save is sound")
}

// The rest of this file compares two tabs with a plain model of the README's rules.
data Work { painted: Set<Text> = Set(), hints: Int = 0 }

// `unsaved` has the paint that the tab has added to each flight, and the hints that it has taken.
data Player { flight: Int = 0, unsaved: [Work; 2] = [Work {}; 2], has_had_hint: Bool = false }

data Model { saved: [Work; 2] = [Work {}; 2], players: [Player; 2] = [Player {}; 2] }

fn Model.save(edit self, who: Int) {
  for flight in 0..2 {
    work = replace(edit @players[who].unsaved[flight], Work {})
    @saved[flight].hints += work.hints
    for square in work.painted { @saved[flight].painted.add(square) }
    if work.painted.size > 0 {
      edit other = @players[1 - who]
      other.unsaved[flight] = Work {}
      if other.flight == flight { other.has_had_hint = false }
    }
  }
}

// Neither of the first two flights has its windmill on one of these.
const edge_squares = "A1 B1 C1 D1 E1 A2 E2 A3 E3 A4 E4 A5 B5 C5 D5 E5".words().list()

test "two tabs that play two flights while the storage fills and empties agree with a model" {
  set_time_limit(120s)
  var rng = random.new(each(0..6))
  tabs = [open_game(), open_game()]
  for tab in tabs { tab.set_frame_rate(4) }
  var model = Model {}
  for square in edge_squares {
    (who, is_full) = (rng.below(2), rng.below(2) == 0)
    tab = tabs[who]
    for either in tabs { either.set_storage_full(is_full) }
    edit player = model.players[who]
    if rng.below(3) == 0 {
      go_by(tab, if player.flight == 0 { "Later flight" } else { "Earlier flight" })
      player = Player { flight: 1 - player.flight, unsaved: player.unsaved }
    }

    if rng.below(3) == 0 {
      tab.press("h")
      if not player.has_had_hint { player.unsaved[player.flight].hints += 1 }
      player.has_had_hint = true
    } else {
      tab.press("4")
      press_on(tab, square)
      player.unsaved[player.flight].painted.add(square)
      player.has_had_hint = false
    }

    if not is_full { model.save(who) }
    wait(500ms)
    for index, shown in model.players {
      words = map_in_words(tabs[index])
      painted = [model.saved[shown.flight].painted, shown.unsaved[shown.flight].painted]
      expect edge_squares.filter(name => words.contains("{name} roofs"))
        == edge_squares.filter(name => painted.any(set => set.has(name)))
    }

    for flight, work in model.saved {
      entry = stored_book(tab).entry(FlightId { number: flight + 1 })
      expect Work {
        painted: Set.of(entry.dabs.map(dab => dab.square.name())),
        hints: entry.tally.hints,
      } == work
    }
  }
}
