// Keeps a second press on one spot from working something that the player didn't aim at.
import browser
import ./scrolling

const guarded_ms = 1000.0

// A finger that comes down twice on one spot may be this many pixels off.
const same_spot = 24.0

// The latest press of a button by a finger or a mouse.
data Press {
  x: F64,
  y: F64,
  time: F64,
  button: Element,
  // Pin gives way to Unpin, so it's the button's row that shows whether it has been pushed about.
  // A view marks each of its rows with `data-button-row`.
  row: Element,
  row_edges: (F64, F64),
  earlier_jumps: Int,
}

var latest: Press? = none

// A click comes when the finger lifts, but it was aimed when the finger came down.
var aimed_at = 0.0

// These hear a press before any button, print or map does.
task watch_presses {
  window.on_pointerdown(event => {
    @aimed_at = event.time_stamp
    drop_if_stray(event)
  }, capture: true)

  window.on_mousedown(event => drop_if_stray(event), capture: true)
  window.on_click(event => if not drop_if_stray(event) { remember(event) }, capture: true)
  await until false
}

fn remember(click: MouseEvent) {
  button = click.target_element?.closest("button") else return
  row: Element = button.closest("[data-button-row]") else button
  @latest = if is_from_key(click) {
    none
  } else {
    Press {
      x: click.client_x,
      y: click.client_y,
      time: click.time_stamp,
      button,
      row,
      row_edges: edges(row),
      earlier_jumps: scrolling.jumps,
    }
  }
}

fn is_from_key(event: MouseEvent) -> Bool { event.type == "click" and event.detail == 0 }

// These are measured down the page, so the player's own scrolling doesn't change them.
fn edges(element: Element) -> (F64, F64) {
  box = element.get_bounding_client_rect()
  ((box.top + window.scroll_y).round(), (box.bottom + window.scroll_y).round())
}

// Returns true if it was dropped.
fn drop_if_stray(event: MouseEvent) -> ignorable Bool {
  first = @latest else return false
  is_repeat = not is_from_key(event)
    and first.time <= @aimed_at <= first.time + guarded_ms
    and (event.client_x - first.x).hypot(event.client_y - first.y) <= same_spot
  if not is_repeat or first.button.contains(event.target_element) { return false }

  was_pushed = first.row.is_connected and edges(first.row) != first.row_edges
  has_scrolled = scrolling.jumps > first.earlier_jumps
  if not (has_scrolled or was_pushed) { return false }
  event.prevent_default()
  event.stop_immediate_propagation()
  true
}
