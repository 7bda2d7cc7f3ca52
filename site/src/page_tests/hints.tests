// Hints and warnings. Those in a trial are in trials.tests.
import test_tabs { css, wait }
import ../rules/setter { set_puzzle }
import ./helpers {
  Facing, advice, blank_map, color_in, drawn_map, follow_hints, is_black, open_game, pin_on, places,
  point_to, press_on,
}

with test_tabs

test "a hint lays the right snapshot in its place, and leaves it to be pinned" {
  tab = open_game()
  tab.click("Snapshot 1")
  tab.click("Hint")
  expect advice(tab).starts_with("Pin snapshot 5 here. It’s the only place")
  expect places(tab)[4] == "1 place"
  tab.click("Pin")
  expect places(tab)[4] == "On C3"
}

test "a hint that looks ahead says what to cross off, and the next one allows for that cross" {
  set_time_limit(120s)
  tab = open_game(address: "/?wind=gale&flight=6")
  pin_on(tab, 16, "F7", :north, side: 8)
  expect places(tab)[12..15] == ["77 places", "38 places", "2 places"]
  tab.click("Hint")
  expect advice(tab)
    == "Cross off snapshot 15 here. With it here, the camera couldn’t have drifted from snapshot 13 to snapshot 15."
  tab.click("Cross off")
  wait(500ms)
  expect is_black(color_in(tab, "D7", Facing.west.right, 0.0, side: 8))
  expect places(tab)[12..15] == ["65 places", "24 places", "1 place"]
  tab.click("Hint")
  expect advice(tab) == "Pin snapshot 15 here. Given your crosses, it has no other place left."
  tab.click("Pin")
  expect places(tab)[14] == "On F5"
  expect tab.attribute(css("li:nth-child(15) .photo"), "style") == "rotate: 270deg;"
}

test "a hint finds a wrong pin, and then wrong paint" {
  tab = open_game()
  pin_on(tab, 4, "B2", :north)
  tab.click("Woods")
  press_on(tab, "E5")
  tab.click("Hint")
  expect advice(tab) == "Snapshot 4 wasn’t taken like that. Unpin it, and look again."
  tab.click("Unpin")
  tab.click("Hint")
  expect advice(tab) == "E5 isn’t woods. Rub it out, and look again."
  press_on(tab, "E5")
  expect drawn_map(tab) == blank_map
}

test "the square that a hint is about stays ringed while the pointer moves" {
  tab = open_game()
  tab.click("Woods")
  press_on(tab, "E5")
  tab.click("Hint")
  point_to(tab, "A1")
  wait(100ms)
  ring = color_in(tab, "E5", 0.0, -0.46)
  expect (ring.r, ring.g, ring.b) == (0xe8, 0x9a, 0x00)
}

test "a gale can be played to the end by doing what each hint says" {
  set_time_limit(120s)
  tab = open_game(address: "/?wind=gale&flight=1")
  tab.set_frame_rate(4)
  follow_hints(tab, side: 8)
  expect advice(tab).ends_with("and no wrong pins.")
  tab.click("Snapshot 1")
  expect drawn_map(tab, side: 8)
    == "R~RR==== RRR===TT ===RRTTT =~~~R==T =~=~~~TT ~~RR=~TT =TTR=~~~ XTTTT~~~"

  // Each shot has its pin. The first is red, since it's picked.
  for index, place in set_puzzle(:gale, 1).answer.flight {
    pin = color_in(tab, place.middle().name(), 0.0, 0.14, side: 8)
    expect (pin.r, pin.g, pin.b) == if index == 0 { (0xd8, 0x35, 0x2a) } else { (0x22, 0x40, 0x5e) }
  }
}

test "paint that leaves a snapshot nowhere to go is pointed out" {
  tab = open_game()
  tab.click("Water")
  press_on(tab, "C3")
  expect advice(tab).starts_with("Snapshot 5 has nowhere left to go.")
  tab.click("Undo")
  expect advice(tab).starts_with("Painting water.")
}
