// The helpers that more than one file of page tests uses.
//
// The first flight's land is below, in the letters of rules/sketches.tests. Its snapshots were
// taken over D2, D4, B4, B2, C3 and C2.
//
//       A B C D E
//     1 = = = T T
//     2 = X = R R
//     3 ~ T T R ~
//     4 ~ ~ ~ T T
//     5 R R ~ ~ ~
import test_tabs { BrowserTab, TestColor, becomes_true, css, open_blank_tab, open_tab, role, wait }
import ../rules/sketches { square_at }

pub const first_land = "===TT =X=RR ~TTR~ ~~~TT RR~~~"

pub const blank_map = "..... .X... ..... ..... ....."

pub const first_places: List<Text> = [
  "23 places", "21 places", "9 places", "4 places", "1 place", "2 places",
]

// People have saves like this one, so it has to go on opening the same work.
pub const first_release_save = """
  \{"entries": [
    \{"flight": \{"wind": "zephyr", "number": 1}, "dabs": [],
      "pins": [null, null, null, null, \{"x": 2, "y": 2, "turn": 3}, null],
      "tally": \{"hints": 3, "wrong_pins": 2}},
    \{"flight": \{"wind": "gale", "number": 1},
      "dabs": [\{"square": \{"x": 7, "y": 1}, "paint": "woods"}],
      "pins": [], "tally": \{"hints": 0, "wrong_pins": 0}}],
    "finished": [\{"wind": "zephyr", "number": 1}]}
  """

// Opening the game.

pub fn open_game(address: Str = "/", browser: Str = "tab") -> BrowserTab {
  tab = open_tab(address, browser: browser)
  wait_for_puzzle(tab)
  tab
}

pub fn open_on_touch_screen(
  address: Str,
  window: (Int, Int)? = none,
  reduces_motion: Bool = false,
) -> BrowserTab {
  tab = open_blank_tab()
  tab.add_touch_screen()
  if reduces_motion { tab.set_reduced_motion(true) }
  if window is some((width, height)) { tab.resize(width, height) }
  visit_game(tab, address)
  tab
}

pub fn open_on_phone(address: Str, width: Int, height: Int) -> BrowserTab {
  open_on_touch_screen(address, window: (width, height), reduces_motion: true)
}

pub fn open_on_small_phone(address: Str) -> BrowserTab { open_on_phone(address, 375, 667) }

pub fn visit_game(tab: BrowserTab, address: Str) {
  tab.visit(address)
  wait_for_puzzle(tab)
}

pub fn reload_game(tab: BrowserTab) {
  tab.reload()
  wait_for_puzzle(tab)
}

// Loads the page afresh, on that flight.
pub fn go_to(tab: BrowserTab, wind: Str, number: Int) {
  visit_game(tab, "/?wind={wind}&flight={number}")
}

// Presses a button that opens another flight, with no reload.
pub fn go_by(tab: BrowserTab, button: Str) {
  tab.click(button)
  wait_for_puzzle(tab)
}

pub fn go_away_and_back(tab: BrowserTab) {
  go_by(tab, "Later flight")
  go_by(tab, "Earlier flight")
}

pub fn wait_for_puzzle(tab: BrowserTab) {
  expect becomes_true(5s, () => tab.count(css("main:not([inert])")) == 1)
  wait(300ms)
}

// Making moves.

// These are offsets from a square's middle, as shares of its width.
pub table Facing | right: F64 | down: F64 {
  north          | 0.0        | -0.22
  east           | 0.22       | 0.0
  south          | 0.0        | 0.22
  west           | -0.22      | 0.0
}

// Turns a column or a row into pixels on the map's canvas, whose margin is a twentieth of its
// width.
pub fn across_sheet(coordinate: F64, width: F64, side: Int) -> F64 {
  width * (0.05 + 0.9 * (coordinate + 0.5) / F64(side))
}

pub fn spot(tab: BrowserTab, x: F64, y: F64, side: Int) -> (F64, F64) {
  width = tab.bounding_box(css("#map")).width
  (across_sheet(x, width, side), across_sheet(y, width, side))
}

pub fn point_to(tab: BrowserTab, name: Str, facing: Facing = :north, side: Int = 5) {
  square = square_at(name)
  (x, y) = spot(tab, F64(square.x) + facing.right, F64(square.y) + facing.down, side)
  tab.point_at(css("#map"), x, y)
}

pub fn press_on(tab: BrowserTab, name: Str, facing: Facing = :north, side: Int = 5) {
  point_to(tab, name, facing: facing, side: side)
  tab.pointer_down()
  tab.pointer_up()
}

pub fn press_all(tab: BrowserTab, keys: Str) {
  for key in keys.words() { tab.press(key) }
}

pub fn lay_on(tab: BrowserTab, number: Int, name: Str, facing: Facing, side: Int = 5) {
  tab.click("Snapshot {number}")
  press_on(tab, name, facing: facing, side: side)
}

pub fn lay_by_finger(tab: BrowserTab, number: Int, name: Str, facing: Facing) {
  tab.tap("Snapshot {number}")
  square = square_at(name)
  (x, y) = spot(tab, F64(square.x) + facing.right, F64(square.y) + facing.down, 5)
  tab.finger_down(css("#map"), x, y)
  tab.finger_up()
}

pub fn pin_on(tab: BrowserTab, number: Int, name: Str, facing: Facing, side: Int = 5) {
  lay_on(tab, number, name, facing, side: side)
  tab.click("Pin")
}

pub fn cross_off_on(tab: BrowserTab, number: Int, name: Str, facing: Facing, side: Int = 5) {
  lay_on(tab, number, name, facing, side: side)
  tab.click("Cross off")
}

pub fn suppose_on(tab: BrowserTab, number: Int, name: Str, facing: Facing, side: Int = 5) {
  lay_on(tab, number, name, facing, side: side)
  tab.click("Suppose")
}

// Presses Start over or Play it again, and agrees.
pub fn clear_map(tab: BrowserTab, button: Str = "Start over") {
  tab.click(role(:button, button))
  tab.click("Clear the map")
}

pub fn solve_first_flight(tab: BrowserTab) {
  pin_on(tab, 5, "C3", :west)
  pin_on(tab, 4, "B2", :west)
  pin_on(tab, 3, "B4", :north)
  pin_on(tab, 2, "D4", :west)
  pin_on(tab, 1, "D2", :south)
}

// Paints every square of the first flight rightly, but for one that's to be left blank.
pub fn paint_first_flight(tab: BrowserTab, left_blank: Str = "") {
  for (brush, letter) in [("Woods", 'T'), ("Water", '~'), ("Crops", '='), ("Roofs", 'R')] {
    tab.click(brush)
    for at, found in first_land.replace(" ", "").bytes {
      name = "{"ABCDE"[at % 5..at % 5 + 1]}{at / 5 + 1}"
      if Char(found) == letter and name != left_blank { press_on(tab, name) }
    }
  }
}

// Plays the flight that's open to its end, by doing what each hint says.
pub fn follow_hints(tab: BrowserTab, side: Int = 5) {
  while tab.is_visible("Hint") {
    tab.click("Hint")

    // Its reason is about one snapshot's places, so that snapshot's overlay has to be on the map.
    picked = tab.texts(css(".print[aria-pressed=true] .peg")).join("")
    expect advice(tab).contains("snapshot {picked} ")

    match advice(tab).words().list() {
      ["Paint", _, "on", square, ..] => press_on(tab, square, side: side)
      ["Cross", ..] => tab.click("Cross off")
      else => tab.click("Pin")
    }
  }
}

// Reading the page.

pub fn advice(tab: BrowserTab) -> Text { tab.texts(css(".coach [role=status]")).join("") }

pub fn places(tab: BrowserTab) -> List<Text> { tab.texts(css(".places")) }

pub fn pinned(tab: BrowserTab) -> List<Text> { tab.texts(css(".pinned .peg")) }

pub fn map_in_words(tab: BrowserTab) -> Text { tab.texts(css("#map-in-words")).join("") }

pub fn is_ticked(tab: BrowserTab) -> Bool { tab.is_visible(role(:img, "Finished")) }

pub fn is_on_trial(tab: BrowserTab) -> Bool { tab.is_visible("Drop") }

pub fn has_no_history(tab: BrowserTab) -> Bool {
  tab.is_disabled("Undo") and tab.is_disabled("Redo")
}

pub fn shows_question(tab: BrowserTab) -> Bool { tab.count(css("dialog")) == 1 }

// Gives how far down the page is scrolled.
pub fn scrolled(tab: BrowserTab) -> F64 { 0.0 - tab.bounding_box(css("html")).y }

// Gives the map and the counts after each Redo, and then after each Undo.
pub fn whole_history(tab: BrowserTab) -> List<(Text, List<Text>)> {
  var seen = List<(Text, List<Text>)>()
  for (button, key) in [("Redo", "ctrl+shift+z"), ("Undo", "ctrl+z")] {
    while tab.is_enabled(button) {
      tab.press(key)
      seen.push((map_in_words(tab), places(tab)))
    }
  }

  seen
}

// Reading the map's canvas.

pub fn color_in(tab: BrowserTab, name: Str, right: F64, down: F64, side: Int = 5) -> TestColor {
  square = square_at(name)
  (x, y) = spot(tab, F64(square.x) + right, F64(square.y) + down, side)
  tab.color_at(css("#map"), x, y)
}

pub fn is_red(color: TestColor) -> Bool { color.r > 170 and color.g < 58 and color.b < 46 }

pub fn is_black(color: TestColor) -> Bool { (color.r, color.g, color.b) == (0x33, 0x30, 0x2b) }

// Lists the red markers on the map, each as its square and the way that it points.
pub fn markers(tab: BrowserTab) -> List<Text> { markers_where(tab, is_red) }

pub fn crosses(tab: BrowserTab, side: Int = 5) -> List<Text> {
  markers_where(tab, is_black, side: side)
}

// This looks only at the squares from B2 to D4.
pub fn markers_where(
  tab: BrowserTab,
  is_wanted: fn(TestColor) -> Bool,
  side: Int = 5,
) -> List<Text> {
  wait(500ms)
  var found = List<Text>()
  for name in ["B2", "C2", "D2", "B3", "C3", "D3", "B4", "C4", "D4"] {
    for facing in Facing.all {
      color = color_in(tab, name, facing.right, facing.down, side: side)
      if is_wanted(color) { found.push("{name} {facing.name}") }
    }
  }

  found
}

// Reads what's drawn on each square by its color, at a point that markers and pins don't cover.
pub fn drawn_map(tab: BrowserTab, side: Int = 5) -> Text {
  wait(500ms)
  rows = List.filled_by(side, y => {
    List
      .filled_by(side, x => {
        (left, top) = spot(tab, F64(x) + 0.3, F64(y) + 0.16, side)
        letter_for(tab.color_at(css("#map"), left, top))
      })
      .join("")
  })

  rows.join(" ")
}

pub fn drawn_print(tab: BrowserTab, number: Int) -> Text {
  photo = css(".tray li:nth-child({number}) .photo")
  step = tab.bounding_box(photo).width / 3.0
  letters = List.filled_by(9, field => {
    letter_for(tab.color_at(photo, (F64(field % 3) + 0.8) * step, (F64(field / 3) + 0.66) * step))
  })

  letters.chunks(3).map(row => row.join("")).join(" ")
}

// A blurred field reads as blank.
pub fn letter_for(color: TestColor) -> Text {
  if min(color.r, min(color.g, color.b)) > 150 { return "." }
  if color.b > color.g {
    return if color.r > color.g { "X" } else { "~" }
  }

  if color.g > color.r { "T" } else if color.g > 140 { "=" } else { "R" }
}

// Saves, and other tabs.

pub fn stored_logbook(tab: BrowserTab) -> Text? { tab.stored(:unsent, "logbook") }

pub fn shows_damage_notice(tab: BrowserTab) -> Bool {
  tab.has_text(css("body"), "Some of your saved work couldn’t be read.")
}

pub fn shows_failed_save_notice(tab: BrowserTab) -> Bool {
  wait(100ms)
  tab.has_text(css("body"), "Your changes couldn’t be saved on this device.")
}

// Snapshot 5 is pinned and saved, and snapshot 4 is pinned but not saved. There's room again.
pub fn open_with_unsaved_pin() -> BrowserTab {
  tab = open_game()
  tab.set_frame_rate(4)
  pin_on(tab, 5, "C3", :west)
  tab.set_storage_full(true)
  pin_on(tab, 4, "B2", :west)
  expect shows_failed_save_notice(tab)
  tab.click("Dismiss")
  tab.set_storage_full(false)
  tab
}

// Another tab plays on, and this one doesn't hear of it. That's so for a few milliseconds after any
// save, and for as long as a tab is frozen.
pub fn play_unheard(tab: BrowserTab, address: Str, keys: Str) {
  other = open_game(address: address, browser: "other")
  other.store(:unsent, "logbook", stored_logbook(tab))
  wait(1s)
  press_all(other, keys)
  tab.store(:unsent, "logbook", stored_logbook(other), is_heard: false)
}
