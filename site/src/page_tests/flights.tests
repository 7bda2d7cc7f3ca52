import test_tabs { css, open_tab, wait }
import ../rules/setter { set_puzzle }
import ./helpers {
  advice, color_in, drawn_map, follow_hints, go_by, open_game, pin_on, places, solve_first_flight,
  wait_for_puzzle,
}

with test_tabs

test "each wind has its own size of map, and its flight goes in the address" {
  tab = open_game()
  for (wind, squares, shots) in [("Gale", 64, 16), ("Gust", 49, 12), ("Breeze", 36, 9)] {
    go_by(tab, wind)
    expect tab.texts(css(".progress")) == ["1 of {squares} squares"] and places(tab).size == shots
    tab.click("Snapshot {shots}")
  }

  go_by(tab, "Later flight")
  expect tab.address() == "/?wind=breeze&flight=2" and tab.is_visible("Flight 2")
}

test "a link opens its flight, and one that makes no sense opens the first" {
  expect places(open_game(address: "/?wind=gust&flight=31")).size == 12
  tab = open_tab("/?wind=gust&flight=-4", browser: "another")
  wait_for_puzzle(tab)
  expect tab.address() == "/?wind=zephyr&flight=1" and tab.is_disabled("Earlier flight")
}

test "of two quick choices, the second is the one that opens" {
  tab = open_game()
  tab.click("Gale")
  tab.click("Breeze")
  wait(2s)
  expect places(tab).size == 9
}

test "the next flight starts with a clean map and nothing to undo" {
  tab = open_game()
  solve_first_flight(tab)
  wait(1s)
  go_by(tab, "Next flight")
  expect tab.is_visible("Flight 2") and tab.is_disabled("Undo")
  expect drawn_map(tab).replace(" ", "").replace(".", "") == "X"
}

test "a gale can be played to the end by doing what each hint says" {
  set_time_limit(120s)
  tab = open_game(address: "/?wind=gale&flight=1")
  tab.set_frame_rate(4)
  follow_hints(tab, side: 8)
  expect advice(tab).ends_with("and no wrong pins.")
  tab.click("Snapshot 1")
  expect drawn_map(tab, side: 8)
    == "R~RR==== RRR===TT ===RRTTT =~~~R==T =~=~~~TT ~~RR=~TT =TTR=~~~ XTTTT~~~"

  // Each shot has its pin. The first is red, since it's picked.
  for index, place in set_puzzle(:gale, 1).answer.flight {
    pin = color_in(tab, place.middle().name(), 0.0, 0.14, side: 8)
    expect (pin.r, pin.g, pin.b) == if index == 0 { (0xd8, 0x35, 0x2a) } else { (0x22, 0x40, 0x5e) }
  }
}

test "each flight keeps its own work, and the page opens on the latest" {
  tab = open_game()
  pin_on(tab, 5, "C3", :west)
  for button in ["Gust", "Later flight", "Zephyr"] { go_by(tab, button) }
  expect places(tab)[4] == "On C3"
  go_by(tab, "Gust")
  expect open_game().address() == "/?wind=gust&flight=2"
}
