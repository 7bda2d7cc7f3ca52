// Choosing a flight, and which one the page opens on.
import test_tabs { css, open_tab, wait }
import ../rules/setter { Wind, set_puzzle }
import ../rules/sketches { snapshot_of }
import ./helpers {
  advice, drawn_map, drawn_print, follow_hints, go_by, go_to, open_game, pin_on, places,
  solve_first_flight, wait_for_puzzle,
}

with test_tabs

test "each wind has its own size of map, and its flight goes in the address" {
  tab = open_game()
  for (wind, squares, shots) in [("Gale", 64, 16), ("Gust", 49, 12), ("Breeze", 36, 9)] {
    go_by(tab, wind)
    expect tab.texts(css(".progress")) == ["1 of {squares} squares"] and places(tab).size == shots
    tab.click("Snapshot {shots}")
  }

  go_by(tab, "Later flight")
  expect tab.address() == "/?wind=breeze&flight=2" and tab.is_visible("Flight 2")
}

test "a link opens its flight, and one that makes no sense opens the first" {
  expect places(open_game(address: "/?wind=gust&flight=31")).size == 12
  tab = open_tab("/?wind=gust&flight=-4", browser: "another")
  wait_for_puzzle(tab)
  expect tab.address() == "/?wind=zephyr&flight=1" and tab.is_disabled("Earlier flight")
}

test "of two quick choices, the second is the one that opens" {
  tab = open_game()
  tab.click("Gale")
  tab.click("Breeze")
  wait(2s)
  expect places(tab).size == 9
}

test "the next flight starts with a clean map and nothing to undo" {
  tab = open_game()
  solve_first_flight(tab)
  wait(1s)
  go_by(tab, "Next flight")
  expect tab.is_visible("Flight 2") and tab.is_disabled("Undo")
  expect drawn_map(tab).replace(" ", "").replace(".", "") == "X"
}

test "a finished map offers a stronger wind, and the last gale offers neither that nor a next flight" {
  set_time_limit(120s)
  tab = open_game()
  tab.set_frame_rate(4)
  solve_first_flight(tab)
  wait(1s)
  go_by(tab, "Try a breeze")
  expect tab.address() == "/?wind=breeze&flight=1" and places(tab).size == 9
  expect tab.is_disabled("Undo")

  go_to(tab, "gale", 9999)
  follow_hints(tab, side: 8)
  expect advice(tab).ends_with("with 19 hints and no wrong pins.")
  expect tab.is_disabled("Next flight") and not tab.has_text(css("main"), "Try a")
}

test "each flight keeps its own work, and the page opens on the latest" {
  tab = open_game()
  pin_on(tab, 5, "C3", :west)
  for button in ["Gust", "Later flight", "Zephyr"] { go_by(tab, button) }
  expect places(tab)[4] == "On C3"
  go_by(tab, "Gust")
  expect open_game().address() == "/?wind=gust&flight=2"
}

// The rules' tests run as native code, and the page runs as JavaScript.
test "the page sets the same flights as the rules' tests hold fixed" {
  set_time_limit(120s)
  for wind in Wind.all {
    tab = open_game(address: "/?wind={wind.name}&flight=9999")
    drawn = List.filled_by(places(tab).size, index => snapshot_of(drawn_print(tab, index + 1)))
    expect drawn == set_puzzle(wind, 9999).clues.snapshots and tab.is_disabled("Later flight")
    tab.close()
  }
}
