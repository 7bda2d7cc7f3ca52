// What the player sees when their save has been damaged.
import test_tabs { BrowserTab, css, wait }
import ./helpers {
  advice, blank_map, clear_map, drawn_map, first_places, first_release_save, follow_hints, go_to,
  is_ticked, map_in_words, open_game, pin_on, places, press_all, press_on, reload_game,
  shows_damage_notice, solve_first_flight, stored_logbook,
}

with test_tabs

// Finishes Zephyr 1, pins a snapshot in Zephyr 2 after a hint, and paints a square in Gale 1.
fn play_three_flights() -> BrowserTab {
  tab = open_game()
  tab.set_frame_rate(4)
  solve_first_flight(tab)
  go_to(tab, "zephyr", 2)
  tab.click("Hint")
  tab.click("Pin")
  go_to(tab, "gale", 1)
  tab.click("Woods")
  press_on(tab, "H2", side: 8)
  tab
}

// Changes the first `sound` in the save while the page isn't listening, and gives the damaged text.
fn damage(tab: BrowserTab, sound: Str, damaged: Str) -> Text {
  saved = stored_logbook(tab) else ""
  (before, some(after)) = saved.cut_text(sound) else panic("{sound} isn't in the save")
  text = "{before}{damaged}{after}"
  tab.store(:unsent, "logbook", text, is_heard: false)
  text
}

fn is_kept(tab: BrowserTab, text: Str) -> Bool {
  tab.stored_keys(:unsent).any(key => tab.stored(:unsent, key) == text)
}

test "damaged paint costs only its own flight, and the page says so" {
  set_time_limit(120s)
  tab = play_three_flights()
  _ = damage(tab, "woods", "marsh")
  go_to(tab, "gale", 1)
  expect shows_damage_notice(tab) and map_in_words(tab) == "8 by 8 squares, with A8 windmill."
  go_to(tab, "zephyr", 1)
  expect is_ticked(tab) and advice(tab).starts_with("A perfect survey!")
  go_to(tab, "zephyr", 2)
  expect places(tab)[4] == "On C3"
  for _ in 0..5 { press_all(tab, "n p") }
  expect advice(tab).ends_with("with 1 hint and no wrong pins.")
}

test "after a move, the notice doesn't come back, and the other flights and the damaged text stay" {
  set_time_limit(120s)
  tab = play_three_flights()
  damaged = damage(tab, "woods", "marsh")
  go_to(tab, "gale", 1)
  tab.click("Water")
  press_on(tab, "H2", side: 8)
  go_to(tab, "gale", 1)
  expect not shows_damage_notice(tab)
  expect map_in_words(tab) == "8 by 8 squares, with H2 water and A8 windmill."
  go_to(tab, "zephyr", 1)
  expect is_ticked(tab) and advice(tab).starts_with("A perfect survey!")
  go_to(tab, "zephyr", 2)
  expect places(tab)[4] == "On C3" and is_kept(tab, damaged)
}

test "a flight whose tally is damaged opens blank, and keeps its tick" {
  set_time_limit(120s)
  tab = play_three_flights()
  _ = damage(tab, `"hints":0`, `"hints":"many"`)
  go_to(tab, "zephyr", 1)
  expect shows_damage_notice(tab) and drawn_map(tab) == blank_map and places(tab) == first_places
  expect is_ticked(tab)
  go_to(tab, "zephyr", 2)
  expect places(tab)[4] == "On C3"
}

test "a save with no flight left in it gives a notice over a blank map, until a move is saved" {
  set_time_limit(120s)
  tab = open_game()
  expect not shows_damage_notice(tab)
  for key in ["logbook", "bookmarks", "shows overlays"] { tab.store(:local, key, `{"entries": 7`) }
  if each(true, false) { tab.store(:unsent, "logbook", `{"entries": 7`) }
  go_to(tab, "zephyr", 1)
  expect shows_damage_notice(tab) and drawn_map(tab) == blank_map
  pin_on(tab, 5, "C3", :west)
  go_to(tab, "zephyr", 1)
  expect places(tab)[4] == "On C3"
    and not shows_damage_notice(tab)
    and is_kept(tab, `{"entries": 7`)
}

// The first release's save has a pin and a tick in Zephyr 1, and woods in Gale 1.
fn open_with(newer: Str?, older: Str? = none) -> BrowserTab {
  tab = open_game()
  tab.store(:unsent, "logbook", newer, is_heard: false)
  tab.store(:local, "logbook", older, is_heard: false)
  go_to(tab, "zephyr", 1)
  tab
}

const marshy_save = first_release_save.replace("woods", "marsh")

test "a save from the first release gives a notice only if it's damaged" {
  is_damaged = each(false, true)
  tab = open_with(none, older: if is_damaged { marshy_save } else { first_release_save })
  expect shows_damage_notice(tab) == is_damaged and places(tab)[4] == "On C3" and is_ticked(tab)
  pin_on(tab, 4, "B2", :west)
  go_to(tab, "zephyr", 1)
  expect not shows_damage_notice(tab) and places(tab)[3..5] == ["On B2", "On C3"] and is_ticked(tab)
}

test "the first release's work stands in only if no flight is left in the newer save" {
  set_time_limit(120s)
  tab = open_with(`{"entries": 7`, older: first_release_save)
  expect shows_damage_notice(tab) and places(tab)[4] == "On C3"
  tab.click("Hint")
  _ = damage(tab, `"hints":4`, `"hints":-4`)
  go_to(tab, "zephyr", 1)
  expect shows_damage_notice(tab) and places(tab) == first_places
}

test "a damaged tick costs only that tick, and finishing again earns it back" {
  set_time_limit(120s)
  tab = play_three_flights()
  _ = damage(tab, `"finished":[{"wind":"zephyr"`, `"finished":[{"wind":"calm"`)
  go_to(tab, "zephyr", 2)
  expect shows_damage_notice(tab) and places(tab)[4] == "On C3"
  tab.click("Hint")
  go_to(tab, "zephyr", 1)
  expect not shows_damage_notice(tab) and not is_ticked(tab)
  expect advice(tab).starts_with("A perfect survey!")
  clear_map(tab, button: "Play it again")
  solve_first_flight(tab)
  expect is_ticked(tab)
}

fn ticked_zephyrs(tab: BrowserTab) -> List<Int> {
  var ticked = List<Int>()
  for number in 1..=3 {
    go_to(tab, "zephyr", number)
    if is_ticked(tab) { ticked.push(number) }
  }

  ticked
}

test "damage just before the ticks costs none of them, and gives none to a flight that's only begun" {
  set_time_limit(120s)
  tab = open_game()
  tab.set_frame_rate(4)
  solve_first_flight(tab)
  clear_map(tab, button: "Play it again")
  go_to(tab, "zephyr", 2)
  follow_hints(tab)
  go_to(tab, "zephyr", 3)
  tab.click("Hint")

  (sound, damaged, hints) = each(
    (`"finished"`, `"finishes"`, "2 hints"),
    (`0}}],"finished":[`, "#################", "1 hint"),
  )
  text = damage(tab, sound, damaged)
  go_to(tab, "zephyr", 1)
  expect shows_damage_notice(tab) and drawn_map(tab) == blank_map
  go_to(tab, "zephyr", 2)
  expect advice(tab).starts_with("The map is complete!")
  expect ticked_zephyrs(tab) == [1, 2]

  press_all(tab, "h p")
  expect ticked_zephyrs(tab) == [1, 2] and is_kept(tab, text) and not shows_damage_notice(tab)
  for _ in 0..5 { press_all(tab, "n p") }
  expect advice(tab).ends_with("with {hints} and no wrong pins.")
}

test "the notice waits to be dismissed, and covers no control" {
  set_time_limit(120s)
  tab = open_with(marshy_save)
  wait(1m)
  for (width, height) in [
    (340, 700), (390, 844), (844, 390), (768, 1024), (1024, 768), (1920, 1080),
  ] {
    tab.resize(width, height)
    notice = tab.bounding_box(css(".toast"))
    controls = tab.bounding_boxes(css("header button, main button, main input, #map"))
    expect not controls.any(control => control.overlaps(notice))
  }

  expect shows_damage_notice(tab)
  tab.click("Dismiss")
  wait(1s)
  expect not shows_damage_notice(tab)
}

test "damage that comes while the page is open is told of and kept, beside any from before" {
  set_time_limit(120s)
  tab = open_with(marshy_save)
  tab.click("Dismiss")
  tab.click("Hint")
  second = damage(tab, `"finished":[{"wind":"zephyr"`, `"finished":[{"wind":"calm"`)
  if each(true, false) {
    tab.store(:unsent, "logbook", none, is_heard: false)
    tab.store(:unsent, "logbook", second)
  }

  pin_on(tab, 4, "B2", :west)
  expect shows_damage_notice(tab) and places(tab)[3..5] == ["On B2", "On C3"]
  expect is_kept(tab, marshy_save) and is_kept(tab, second)
}

test "each damaged text is kept whole, under a key of its own" {
  set_time_limit(120s)
  tab = open_game()
  pin_on(tab, 5, "C3", :west)
  first = damage(tab, "turn", "torn")
  reload_game(tab)
  pin_on(tab, 4, "B2", :west)
  second = damage(tab, "turn", "torn")
  reload_game(tab)
  tab.click("Hint")
  expect tab.stored(:unsent, "logbook.unread") == first
  expect tab.stored(:unsent, "logbook.unread.2") == second
}

test "with no room for a copy, the damaged text isn't saved over" {
  tab = open_with(marshy_save)
  tab.set_storage_full(true)
  pin_on(tab, 4, "B2", :west)
  expect places(tab)[3..5] == ["On B2", "On C3"] and is_kept(tab, marshy_save)
  tab.set_storage_full(false)
  pin_on(tab, 3, "B4", :north)
  go_to(tab, "zephyr", 1)
  expect places(tab)[2..5] == ["On B4", "On B2", "On C3"]
  expect not shows_damage_notice(tab) and is_kept(tab, marshy_save)
}

test "the game goes on if its save is unreadable, or there's no room for one" {
  tab = open_game()
  tab.store(:local, "logbook", "\{\"entries\": 7")
  tab.store(:unsent, "logbook", "\{\"entries\": 7")
  reload_game(tab)
  tab.set_storage_full(true)
  pin_on(tab, 5, "C3", :west)
  pin_on(tab, 4, "B2", :west)
  expect places(tab)[3..5] == ["On B2", "On C3"]
}
