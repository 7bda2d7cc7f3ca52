import test_tabs { css }
import ./playing { color_in, markers, open_game, places }

with test_tabs

test "each print counts its places" {
  expect places(open_game())
    == ["23 places", "21 places", "9 places", "4 places", "1 place", "2 places"]
}

test "the easiest snapshot is picked first, and picking another shows its overlay" {
  tab = open_game()
  expect tab.attribute("Snapshot 5", "aria-pressed") == "true"
  expect markers(tab) == ["C3 west"]
  tab.click("Snapshot 6")
  expect markers(tab) == ["C2 south", "B3 west"]
}

test "a place that fits but is out of reach has a faint marker, and one that clashes has none" {
  tab = open_game()
  tab.click("Snapshot 3")
  expect markers(tab).count(marker => marker.starts_with("D4")) == 0
  expect color_in(tab, "D4", 0.0, -0.22).b > color_in(tab, "D4", 0.3, 0.3).b + 10
  expect color_in(tab, "C2", 0.0, -0.22) == color_in(tab, "C2", 0.3, 0.3)
}

test "a print's inset marks where its middle could be, and what it could cover" {
  tab = open_game()
  inset = css(".tray li:nth-child(4) .inset")
  step = tab.bounding_box(inset).width / 5.0
  greens = [1.5, 2.5, 3.5].map(at => tab.color_at(inset, at * step, at * step).g)
  expect greens == [0x35, 0xc4, 0xe2]
}
