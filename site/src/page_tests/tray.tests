import random
import test_tabs { BrowserTab, css, wait }
import ./helpers {
  color_in, go_by, letter_for, markers, open_game, open_on_touch_screen, pin_on, places,
}
import ../rules/setter { Wind, set_puzzle }
import ../rules/sketches { snapshot_of }

with test_tabs

test "each print counts its places" {
  expect places(open_game())
    == ["23 places", "21 places", "9 places", "4 places", "1 place", "2 places"]
}

test "the easiest snapshot is picked first, and picking another shows its overlay" {
  tab = open_game()
  expect tab.attribute("Snapshot 5", "aria-pressed") == "true"
  expect markers(tab) == ["C3 west"]
  tab.click("Snapshot 6")
  expect markers(tab) == ["C2 south", "B3 west"]
}

test "a place that fits but is out of reach has a faint marker, and one that clashes has none" {
  tab = open_game()
  tab.click("Snapshot 3")
  expect markers(tab).count(marker => marker.starts_with("D4")) == 0
  expect color_in(tab, "D4", 0.0, -0.22).b > color_in(tab, "D4", 0.3, 0.3).b + 10
  expect color_in(tab, "C2", 0.0, -0.22) == color_in(tab, "C2", 0.3, 0.3)
}

test "a print's inset marks where its middle could be, and what it could cover" {
  tab = open_game()
  inset = css(".tray li:nth-child(4) .inset")
  step = tab.bounding_box(inset).width / 5.0
  greens = [1.5, 2.5, 3.5].map(at => tab.color_at(inset, at * step, at * step).g)
  expect greens == [0x35, 0xc4, 0xe2]
}

fn drawn_print(tab: BrowserTab, number: Int) -> Text {
  photo = css(".tray li:nth-child({number}) .photo")
  step = tab.bounding_box(photo).width / 3.0
  letters = List.filled_by(9, field => {
    letter_for(tab.color_at(photo, (F64(field % 3) + 0.8) * step, (F64(field / 3) + 0.66) * step))
  })

  letters.chunks(3).map(row => row.join("")).join(" ")
}

test "each print shows its own snapshot, and is redrawn for the next flight" {
  tab = open_game()
  expect [1, 5].map(number => drawn_print(tab, number)) == [".R. RR= TT.", "~TX ~T= .RR"]

  go_by(tab, "Later flight")
  for index, snapshot in set_puzzle(:zephyr, 2).clues.snapshots {
    expect snapshot_of(drawn_print(tab, index + 1)) == snapshot
  }
}

// The rules' tests run as native code, and the page runs as JavaScript.
test "the page sets the same flights as the rules' tests hold fixed" {
  set_time_limit(120s)
  for wind in Wind.all {
    tab = open_game(address: "/?wind={wind.name}&flight=9999")
    drawn = List.filled_by(places(tab).size, index => snapshot_of(drawn_print(tab, index + 1)))
    expect drawn == set_puzzle(wind, 9999).clues.snapshots and tab.is_disabled("Later flight")
    tab.close()
  }
}

test "a pinned print turns to match the map" {
  tab = open_game()
  pin_on(tab, 5, "C3", :west)
  expect tab.attribute(css(".pinned .photo"), "style")?.contains("rotate: 270deg") == true
}

fn open_gale_by_touch(width: Int, height: Int) -> BrowserTab {
  open_on_touch_screen("/?wind=gale&flight=1", window: (width, height))
}

fn is_within_line(tab: BrowserTab, number: Int) -> Bool {
  (print, line) = (tab.bounding_box("Snapshot {number}"), tab.bounding_box(css("#tray")))
  line.x <= print.x and print.x + print.width <= line.x + line.width
}

test "turning a tablet leaves the picked print in sight" {
  tab = open_gale_by_touch(1024, 768)
  expect tab.attribute("Snapshot 12", "aria-pressed") == "true"
  tab.resize(768, 1024)
  wait(100ms)
  expect is_within_line(tab, 12)
}

test "turning a phone leaves the picked print in sight" {
  tab = open_gale_by_touch(844, 390)
  tab.tap("Snapshot 14")
  tab.resize(390, 844)
  wait(100ms)
  expect is_within_line(tab, 14)
}

// Some of these differ only in ways that leave the line as wide as it was.
const windows = [
  (340, 700), (390, 844), (844, 390), (600, 800), (768, 800), (768, 1024), (1024, 768),
]

test "after any change of width the picked print is in sight, wherever the line was" {
  set_time_limit(120s)
  tab = open_gale_by_touch(1280, 800)
  tab.set_frame_rate(10)
  var rng = random.new(1)
  for (from_width, from_height) in windows {
    for (width, height) in windows {
      if width == from_width { continue }
      tab.resize(from_width, from_height)
      number = rng.below(16) + 1
      tab.press_in("Snapshot {number}", "enter")

      // The line is left on its way to that print, or the player scrolls it to one end.
      if rng.below(2) == 0 {
        tab.scroll_by(css("#tray"), if number > 8 { -2000.0 } else { 2000.0 }, 0.0)
      }

      tab.resize(width, height)
      wait(500ms)
      expect is_within_line(tab, number)
    }
  }
}

test "the picked print is in sight when a shorter window turns the rows into one line" {
  tab = open_gale_by_touch(844, 600)
  tab.resize(844, 390)
  wait(100ms)
  expect is_within_line(tab, 12)
}

// A phone's window changes its height whenever the address bar comes or goes.
test "the player can scroll away from the picked print, and a change of height leaves the line there" {
  tab = open_gale_by_touch(1024, 768)
  tab.resize(768, 1024)
  wait(1s)
  tab.scroll_by(css("#tray"), -2000.0, 0.0)
  wait(1s)
  tab.resize(768, 970)
  wait(1s)
  expect is_within_line(tab, 1) and not is_within_line(tab, 12)
}
