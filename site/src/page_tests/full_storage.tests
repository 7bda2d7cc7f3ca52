// Work that there was no room to save is saved once there is, whatever other tabs do meanwhile.
import json
import random
import test_tabs { BrowserTab, css, wait }
import ./helpers {
  advice, go_by, go_to, is_ticked, map_in_words, open_game, pin_on, play_unheard, press_all,
  press_on, shows_failed_save_notice, solve_first_flight, stored_logbook,
}
import ../rules/flight_id { FlightId }
import ../rules/logbook { Logbook }

with test_tabs

fn pinned(tab: BrowserTab) -> List<Text> { tab.texts(css(".pinned .peg")) }

// Snapshot 5 is pinned and saved, and snapshot 4 is pinned but not saved. There's room again.
fn open_with_unsaved_pin() -> BrowserTab {
  tab = open_game()
  tab.set_frame_rate(4)
  pin_on(tab, 5, "C3", :west)
  tab.set_storage_full(true)
  pin_on(tab, 4, "B2", :west)
  expect shows_failed_save_notice(tab)
  tab.click("Dismiss")
  tab.set_storage_full(false)
  tab
}

test "after a failed save and another tab's hint elsewhere, a map is finished, ticked and saved" {
  set_time_limit(120s)
  first = open_with_unsaved_pin()
  second = open_game(address: "/?wind=zephyr&flight=2")
  second.click("Hint")
  second.close()
  pin_on(first, 3, "B4", :north)
  pin_on(first, 2, "D4", :west)
  pin_on(first, 1, "D2", :south)
  expect not shows_failed_save_notice(first)

  go_to(first, "zephyr", 1)
  expect advice(first).starts_with("A perfect survey!") and is_ticked(first)
  go_to(first, "zephyr", 2)
  for _ in 0..6 { press_all(first, "n p") }
  expect advice(first).ends_with("with 1 hint and no wrong pins.")
}

test "after a failed save, another tab's change to the same map wins, and the tabs follow each other" {
  set_time_limit(120s)
  first = open_with_unsaved_pin()
  second = open_game()
  pin_on(second, 3, "B4", :north)
  wait(1s)
  expect pinned(first) == ["3", "5"] and pinned(second) == ["3", "5"]
  pin_on(first, 2, "D4", :west)
  wait(1s)
  expect pinned(first) == ["2", "3", "5"] and pinned(second) == ["2", "3", "5"]
  go_to(first, "zephyr", 1)
  expect pinned(first) == ["2", "3", "5"]
}

test "a tab that had no room for a bookmark goes on keeping them after another tab has kept one" {
  set_time_limit(120s)
  first = open_game()
  first.set_storage_full(true)
  go_by(first, "Gust")
  first.set_storage_full(false)
  open_game(address: "/?wind=breeze&flight=2").close()
  go_by(first, "Later flight")
  expect not shows_failed_save_notice(first)

  last = open_game()
  expect last.address() == "/?wind=gust&flight=2"
  go_by(last, "Breeze")
  expect last.address() == "/?wind=breeze&flight=2"
}

test "a hint in one flight saves the work and the tick of another" {
  set_time_limit(120s)
  first = open_game()
  first.set_frame_rate(4)
  first.set_storage_full(true)
  solve_first_flight(first)
  go_by(first, "Later flight")
  first.set_storage_full(false)

  // A tick is earned for good, even if another tab's work then takes the map's place.
  is_same_map = each(false, true)
  second = open_game(address: "/?wind=zephyr&flight={if is_same_map { 1 } else { 3 }}")
  press_all(second, "n p")
  second.close()
  first.click("Hint")
  go_to(first, "zephyr", 1)
  expect is_ticked(first) and pinned(first).size == if is_same_map { 1 } else { 6 }
}

test "a tab that's behind and has unsaved work saves it, unless the other changed that map" {
  set_time_limit(120s)
  tab = open_with_unsaved_pin()
  (number, keys, pins) = each((2, "n p", "3 4 5"), (1, "h", "3 4 5"), (1, "n p", "1 5"))
  play_unheard(tab, "/?wind=zephyr&flight={number}", keys)
  pin_on(tab, 3, "B4", :north)
  go_to(tab, "zephyr", 1)
  expect pinned(tab).join(" ") == pins
  expect stored_book(tab).entry(FlightId {}).tally.hints == if keys == "h" { 1 } else { 0 }
  go_to(tab, "zephyr", 2)
  expect pinned(tab).size == if number == 2 { 1 } else { 0 }
}

test "unsaved work is saved though room was made by clearing the save, or the save is damaged" {
  set_time_limit(120s)
  tab = open_with_unsaved_pin()
  damaged = (stored_logbook(tab) else "").replace("turn", "torn")
  tab.store(:unsent, "logbook", each(none, some(damaged)), is_heard: each(true, false))
  pin_on(tab, 3, "B4", :north)
  go_to(tab, "zephyr", 1)
  expect pinned(tab) == ["3", "4", "5"]
}

fn stored_book(tab: BrowserTab) -> Logbook {
  json.try_decode<Logbook>(stored_logbook(tab) else "\{}") else panic("the save is sound")
}

// The rest of this file compares two tabs with a plain model of the README's rules.
data Work { painted: Set<Text> = Set(), hints: Int = 0 }

// `unsaved` has the paint that the tab has added to each flight, and the hints that it has taken.
data Player { flight: Int = 0, unsaved: [Work; 2] = [Work {}; 2], has_had_hint: Bool = false }

data Model { saved: [Work; 2] = [Work {}; 2], players: [Player; 2] = [Player {}; 2] }

fn Model.save(edit self, who: Int) {
  for flight in 0..2 {
    work = replace(edit @players[who].unsaved[flight], Work {})
    @saved[flight].hints += work.hints
    for square in work.painted { @saved[flight].painted.add(square) }
    if work.painted.size > 0 {
      edit other = @players[1 - who]
      other.unsaved[flight] = Work {}
      if other.flight == flight { other.has_had_hint = false }
    }
  }
}

// Neither of the first two flights has its windmill on one of these.
const edge_squares = "A1 B1 C1 D1 E1 A2 E2 A3 E3 A4 E4 A5 B5 C5 D5 E5".words().list()

test "two tabs that play two flights while the storage fills and empties agree with a model" {
  set_time_limit(120s)
  var rng = random.new(each(0..6))
  tabs = [open_game(), open_game()]
  for tab in tabs { tab.set_frame_rate(4) }
  var model = Model {}
  for square in edge_squares {
    (who, is_full) = (rng.below(2), rng.below(2) == 0)
    tab = tabs[who]
    for either in tabs { either.set_storage_full(is_full) }
    edit player = model.players[who]
    if rng.below(3) == 0 {
      go_by(tab, if player.flight == 0 { "Later flight" } else { "Earlier flight" })
      player = Player { flight: 1 - player.flight, unsaved: player.unsaved }
    }

    if rng.below(3) == 0 {
      tab.press("h")
      if not player.has_had_hint { player.unsaved[player.flight].hints += 1 }
      player.has_had_hint = true
    } else {
      tab.press("4")
      press_on(tab, square)
      player.unsaved[player.flight].painted.add(square)
      player.has_had_hint = false
    }

    if not is_full { model.save(who) }
    wait(500ms)
    for index, shown in model.players {
      words = map_in_words(tabs[index])
      painted = [model.saved[shown.flight].painted, shown.unsaved[shown.flight].painted]
      expect edge_squares.filter(name => words.contains("{name} roofs"))
        == edge_squares.filter(name => painted.any(set => set.has(name)))
    }

    for flight, work in model.saved {
      entry = stored_book(tab).entry(FlightId { number: flight + 1 })
      expect Work {
        painted: Set.of(entry.dabs.map(dab => dab.square.name())),
        hints: entry.tally.hints,
      } == work
    }
  }
}
