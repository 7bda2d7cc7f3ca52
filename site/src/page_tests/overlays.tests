// What's shown of each snapshot's places: its count, its inset, its markers and the caption.
import json
import test_tabs { BrowserTab, TestColor, css, open_blank_tab, wait }
import ../rules/chart { Chart, Side, squares }
import ../rules/flight_id { FlightId }
import ../rules/logbook { Entry, Logbook }
import ../rules/overlay { Overlay, placements }
import ../rules/setter { Wind, set_puzzle }
import ../rules/snapshot { Placement }
import ../rules/survey { Survey }
import ../rules/tally { Tally }
import ./helpers {
  Facing, across_sheet, advice, color_in, is_black, is_red, markers, open_game, pin_on, places,
  point_to, press_on, reload_game, visit_game,
}

with test_tabs

test "each print counts its places" {
  expect places(open_game())
    == ["23 places", "21 places", "9 places", "4 places", "1 place", "2 places"]
}

test "the easiest snapshot is picked first, and picking another shows its overlay" {
  tab = open_game()
  expect tab.attribute("Snapshot 5", "aria-pressed") == "true"
  expect markers(tab) == ["C3 west"]
  tab.click("Snapshot 6")
  expect markers(tab) == ["C2 south", "B3 west"]
}

test "a place that fits but is out of reach has a faint marker, and one that clashes has none" {
  tab = open_game()
  tab.click("Snapshot 3")
  expect markers(tab).count(marker => marker.starts_with("D4")) == 0
  expect color_in(tab, "D4", 0.0, -0.22).b > color_in(tab, "D4", 0.3, 0.3).b + 10
  expect color_in(tab, "C2", 0.0, -0.22) == color_in(tab, "C2", 0.3, 0.3)
}

test "a print's inset marks where its middle could be, and what it could cover" {
  tab = open_game()
  inset = css(".tray li:nth-child(4) .inset")
  step = tab.bounding_box(inset).width / 5.0
  greens = [1.5, 2.5, 3.5].map(at => tab.color_at(inset, at * step, at * step).g)
  expect greens == [0x35, 0xc4, 0xe2]
}

test "the caption names the snapshots that can show the square under the pointer" {
  tab = open_game()
  pin_on(tab, 5, "C3", :west)
  point_to(tab, "A1")
  expect tab.texts(css(".square")) == ["A1: blank. Only snapshot 4 can show it."]
  point_to(tab, "B3")
  expect tab.texts(css(".square")) == ["B3: woods. Snapshots 3, 4, 5 and 6 can show it."]
}

test "after a mistake, the caption doesn't say that no snapshot can show what a pinned one does" {
  tab = open_game()
  pin_on(tab, 5, "C3", :west)
  tab.click("Water")
  press_on(tab, "A1")
  point_to(tab, "C3")
  expect advice(tab).starts_with("Snapshot 4 has nowhere left to go.")
  expect tab.texts(css(".square")) == ["C3: woods."]
}

test "with the overlays off, nothing gives a snapshot's place away, and it's turned by hand" {
  tab = open_game()
  tab.click("Overlays")
  reload_game(tab)
  expect markers(tab).is_empty() and places(tab).join("") == "" and tab.is_disabled("Next place")
  expect advice(tab).starts_with("Where was snapshot 5 taken?")

  press_on(tab, "C3", facing: :west)
  expect tab.is_disabled("Pin") and tab.texts(css(".square")) == ["C3: blank."]
  for _ in 0..3 { tab.click("Turn") }
  expect advice(tab).starts_with("Snapshot 5 fits here. Pin it if you’re sure.")
  tab.click("Pin")
  tab.click("Overlays")
  expect markers(tab) == ["C2 south"]
}

// The rest read the overlays back from the canvases, on every size of map, and compare them with
// the lists that the rules give.

// Gives the color at an offset from the middle of each placement's square.
fn colors(tab: BrowserTab, side: Side, offset: fn(Facing) -> (F64, F64)) -> List<TestColor> {
  width = tab.bounding_box(css("#map")).width
  placements(side).map(place => {
    (right, down) = offset(Facing.all[place.turn])
    (x, y) = (F64(place.x) + right, F64(place.y) + down)
    tab.color_at(css("#map"), across_sheet(x, width, side), across_sheet(y, width, side))
  })
}

fn drawn_crosses(tab: BrowserTab, side: Side) -> Overlay {
  wait(500ms)
  marked = colors(tab, side, facing => (facing.right, facing.down))
  var found = Overlay()
  for i, place in placements(side) {
    if is_black(marked[i]) { found.push(place) }
  }

  found
}

// Returns the red markers and the faint ones. A marker is there if its spot differs from the
// ground. That's the rest of the square if it's blank, or else the same spot with the overlays off.
fn drawn_markers(tab: BrowserTab, chart: Chart) -> (Overlay, Overlay) {
  tab.click("Overlays")
  wait(500ms)
  bare = colors(tab, chart.side, facing => (facing.right, facing.down))
  tab.click("Overlays")
  wait(500ms)
  marked = colors(tab, chart.side, facing => (facing.right, facing.down))
  tints = colors(tab, chart.side, _ => (0.3, 0.3))

  var red = Overlay(), faint = Overlay()
  for i, place in placements(chart.side) {
    ground = if chart.at(place.middle()) is none { tints[i] } else { bare[i] }
    if marked[i] == ground or is_black(marked[i]) { continue }
    if is_red(marked[i]) { red.push(place) } else { faint.push(place) }
  }

  (red, faint)
}

// In reading order, a square is "o" if the snapshot's middle could be there, and else "+" if the
// snapshot could cover it.
fn drawn_inset(tab: BrowserTab, number: Int, side: Side) -> Text {
  inset = css(".tray li:nth-child({number}) .inset")
  step = tab.bounding_box(inset).width / F64(side)
  letters = squares(side).map(square => {
    match tab.color_at(inset, (F64(square.x) + 0.5) * step, (F64(square.y) + 0.5) * step).g {
      0x35 => "o"
      0xc4 => "+"
      0xe2 => "."
      else => "?"
    }
  })

  letters.join("")
}

fn inset_of(overlay: [Placement], side: Side) -> Text {
  letters = squares(side).map(square => {
    gaps = overlay.map(place => max((place.x - square.x).abs(), (place.y - square.y).abs()))
    if gaps.has(0) { "o" } else if gaps.has(1) { "+" } else { "." }
  })

  letters.join("")
}

// Picks a snapshot, checks all that's shown of its overlay, and returns its red and faint markers.
fn expect_overlay_drawn(tab: BrowserTab, survey: Survey, number: Int) -> (Overlay, Overlay) {
  overlay = survey.overlays()[number - 1]
  tab.click("Snapshot {number}")
  (red, faint) = drawn_markers(tab, survey.chart)
  expect red == overlay
  others = survey.fitting(number - 1).filter(place => not overlay.has(place))
  expect faint == others.filter(place => not survey.is_crossed(number - 1, place))
  if not survey.crosses.is_empty() {
    expect drawn_crosses(tab, survey.chart.side)
      == others.filter(place => survey.is_crossed(number - 1, place))
  }

  expect drawn_inset(tab, number, survey.chart.side) == inset_of(overlay, survey.chart.side)
  expect places(tab)[number - 1] == overlay.size.with_noun("place", "places")
  (red, faint)
}

// Each pair is a flight and one of its snapshots. Between them they reach the whole map.
fn samples(wind: Wind) -> List<(Int, Int)> {
  match wind {
    :zephyr => [(12, 3), (1, 3), (2, 2), (9, 3), (8, 6)]
    :breeze => [(9, 9), (4, 7), (10, 2), (1, 1)]
    :gust => [(2, 6), (2, 12), (1, 7), (1, 1)]
    :gale => [(8, 6), (2, 13), (2, 9), (1, 1)]
  }
}

test "every place that fits is drawn, red or faint, anywhere on any size of map" {
  set_time_limit(120s)
  wind = each(Wind.zephyr, Wind.breeze, Wind.gust, Wind.gale)
  var all_red = Overlay(), all_faint = Overlay()
  for (flight, number) in samples(wind) {
    tab = open_game(address: "/?wind={wind.name}&flight={flight}")
    (red, faint) = expect_overlay_drawn(tab, Survey(set_puzzle(wind, flight).clues), number)
    all_red.extend(red)
    all_faint.extend(faint)
    tab.close()
  }

  for place in placements(wind.side) {
    expect all_red.has(place) and all_faint.any(other => other.middle() == place.middle())
  }
}

test "on a large map that's partly filled, the markers are drawn over the land too" {
  set_time_limit(120s)
  puzzle = set_puzzle(:gale, 1)
  var survey = Survey(puzzle.clues)
  for index in [2, 12] { expect survey.pin(index, puzzle.answer.flight[index]) }
  entry = Entry.of(FlightId { wind: :gale }, survey, Tally {})
  tab = open_blank_tab()
  tab.store(:local, "logbook", json.encode(Logbook { entries: [entry] }))
  visit_game(tab, "/")

  for number in [1, 11, 14] {
    (red, faint) = expect_overlay_drawn(tab, survey, number)
    expect (red + faint).any(place => survey.chart.at(place.middle()) is not none)
  }
}

test "among crosses, every place that fits is still drawn as red, faint or crossed" {
  set_time_limit(120s)
  puzzle = set_puzzle(:gale, 1)
  var survey = Survey(puzzle.clues)
  for i, place in survey.fitting(10) {
    if i % 3 == 0 and place != puzzle.answer.flight[10] { survey.cross_off(10, place) }
  }

  expect survey.pin(12, puzzle.answer.flight[12])
  expect survey.crossed_places(10).size < survey.crosses.size
  entry = Entry.of(FlightId { wind: :gale }, survey, Tally {})
  tab = open_blank_tab()
  tab.store(:local, "logbook", json.encode(Logbook { entries: [entry] }))
  visit_game(tab, "/")
  (red, faint) = expect_overlay_drawn(tab, survey, 11)
  expect not red.is_empty() and not faint.is_empty() and not drawn_crosses(tab, 8).is_empty()
}

test "with the overlays off, there's no marker of either kind, and no print has an inset" {
  tab = open_game()
  tab.click("Snapshot 3")
  tab.click("Overlays")
  wait(500ms)
  spots = colors(tab, 5, facing => (facing.right, facing.down))
  grounds = colors(tab, 5, _ => (0.3, 0.3))

  // The first four are on the windmill's square.
  expect spots[4..] == grounds[4..] and grounds[4..].all(ground => ground == grounds[4])
  for number in 1..=6 { expect drawn_inset(tab, number, 5) == ".".repeat(25) }
}

// A pinned print says where it is, and turns to match the map.
test "pressing any marker that's drawn, red or faint, lays the snapshot just as it points" {
  set_time_limit(120s)
  tab = open_game()
  tab.set_frame_rate(4)
  tab.click("Snapshot 3")
  (red, faint) = drawn_markers(tab, Survey(set_puzzle(:zephyr, 1).clues).chart)
  expect red.size == 9 and faint.size == 12
  for place in red + faint {
    press_on(tab, place.middle().name(), facing: Facing.all[place.turn])
    tab.press("p")
    expect places(tab)[2] == "On {place.middle().name()}"
    expect tab.attribute(css(".pinned .photo"), "style") == "rotate: {90 * place.turn}deg;"
    tab.press("ctrl+z")
  }
}
