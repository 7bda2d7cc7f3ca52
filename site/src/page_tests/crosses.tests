// Crossing places off, as the player sees it.
import test_tabs { BrowserTab }
import ./helpers {
  advice, clear_map, cross_off_on, crosses, first_places, lay_on, markers, markers_where, open_game,
  paint_first_flight, pin_on, places, point_to, press_all, press_on, reload_game,
  solve_first_flight,
}

with test_tabs

// The marker that the snapshot is lying on is blue, and one half of it is shaded.
fn laid_marker(tab: BrowserTab) -> List<Text> {
  markers_where(tab, color => color.r <= 0x22 and 0x4e <= color.b <= 0x5e, side: 8)
}

test "crosses shrink the counts, are left out of Next place, and stay drawn until they're restored" {
  set_time_limit(120s)
  tab = open_game(address: "/?wind=gale&flight=4")
  pin_on(tab, 5, "B2", :south, side: 8)
  expect places(tab)[..4] == ["98 places", "74 places", "29 places", "4 places"]
  cross_off_on(tab, 4, "D2", :north, side: 8)
  cross_off_on(tab, 4, "D2", :east, side: 8)
  expect places(tab)[..4] == ["94 places", "54 places", "15 places", "2 places"]
  expect crosses(tab, side: 8) == ["D2 north", "D2 east"]
  for expected in ["B4 north", "B4 east", "B4 north"] {
    tab.click("Next place")
    expect laid_marker(tab) == [expected]
  }

  reload_game(tab)
  tab.click("Snapshot 4")
  for _ in 0..2 {
    expect crosses(tab, side: 8) == ["D2 north", "D2 east"]
    tab.click("Overlays")
  }

  press_on(tab, "D2", facing: :north, side: 8)
  expect advice(tab).starts_with("Snapshot 4 is crossed off here.") and tab.is_disabled("Pin")
  expect tab.is_disabled("Suppose")
  press_all(tab, "p s")
  tab.click("Restore")
  expect places(tab)[..4] == ["98 places", "74 places", "29 places", "3 places"]
  expect crosses(tab, side: 8) == ["D2 east"] and tab.is_enabled("Pin")
}

test "a wrong cross is warned of and pointed out, but doesn't stop a right map from winning" {
  set_time_limit(120s)
  tab = open_game()
  cross_off_on(tab, 5, "C3", :west)
  expect places(tab) == List.filled(6, "0 places")
  expect advice(tab).starts_with("Snapshot 5 has nowhere left to go.")
  tab.click("Snapshot 1")
  tab.click("Hint")
  expect advice(tab) == "Snapshot 5 shouldn’t be crossed off here. Restore it, and look again."
  expect tab.is_enabled("Restore")
  paint_first_flight(tab)
  expect advice(tab).ends_with("with 1 hint and no wrong pins.") and places(tab)[4] == "On C3"
}

test "a snapshot can only be crossed off while it's loose and lying where it fits" {
  tab = open_game()
  expect tab.is_disabled("Cross off")
  press_on(tab, "D4")
  tab.press("x")
  expect tab.is_disabled("Cross off") and tab.is_disabled("Undo")

  // This one fits, but is out of reach.
  cross_off_on(tab, 3, "D4", :north)
  expect crosses(tab) == ["D4 north"] and places(tab) == first_places
  pin_on(tab, 5, "C3", :west)
  lay_on(tab, 5, "C3", :west)
  expect tab.is_disabled("Cross off")
}

test "with the overlays off, a press on a cross lays the snapshot there, and a drag doesn't turn it" {
  tab = open_game()
  cross_off_on(tab, 4, "B2", :east)
  tab.click("Overlays")
  point_to(tab, "B2", facing: :west)
  tab.pointer_down()
  point_to(tab, "B2", facing: :east)
  tab.pointer_up()
  expect advice(tab).starts_with("Snapshot 4 fits here.")
  press_on(tab, "B2", facing: :east)
  expect advice(tab).starts_with("Snapshot 4 is crossed off here.")
}

test "a cross isn't drawn while it doesn't fit or its snapshot is pinned, and then comes back" {
  set_time_limit(120s)
  tab = open_game()
  cross_off_on(tab, 4, "B2", :north)
  (number, square) = each((5, "C3"), (4, "B2"))
  pin_on(tab, number, square, :west)
  reload_game(tab)
  tab.click("Snapshot 4")
  expect crosses(tab) == []
  tab.click("Snapshot {number}")
  tab.click("Unpin")
  tab.click("Snapshot 4")
  expect crosses(tab) == ["B2 north"]
}

test "a cross can be undone and redone, goes with Start over, and isn't in the tally" {
  set_time_limit(120s)
  tab = open_game()
  cross_off_on(tab, 6, "C2", :south)
  tab.click("Snapshot 1")
  tab.click("Undo")
  expect markers(tab) == ["C2 south", "B3 west"] and tab.is_disabled("Start over")
  tab.click("Redo")
  expect crosses(tab) == ["C2 south"]
  clear_map(tab)
  expect places(tab) == first_places
  solve_first_flight(tab)
  expect advice(tab).starts_with("A perfect survey!")
}

test "X crosses off and restores, and holding it does so once" {
  tab = open_game()
  press_all(tab, "] n x")
  expect crosses(tab) == ["C2 south"]
  press_on(tab, "C2", facing: :south)
  tab.key_down("x")
  tab.key_repeat("x")
  tab.key_up("x")
  expect places(tab) == first_places
}
