// When the page scrolls by itself. It brings a hint or a warning into sight when a button gives
// one, since a phone has it far down. Otherwise it stays still.
import browser
import ./coach
import ./game

// What a press of a button may scroll the page to.
pub type Scroll =
  // This is for a button that's pressed several times running, which has to stay under the finger.
  | nowhere
  // A press that changes neither the advice nor the work hasn't given that advice.
  | to_new_advice
  // Asking for a hint again changes nothing, but the player still wants to see the words.
  | to_any_advice

// The parts that are brought into sight. Their views hand them over by `use_part`.
pub type Part = map | headline | advice

var parts = Map<Part, Element>()

// This counts the times that the page has scrolled by itself.
pub var jumps = 0

// The page stays long enough to be scrolled this far. Otherwise, at its foot, the browser would
// pull it down whenever the advice got shorter.
pub var held_scroll = 0.0

pub fn use_part(part: Part, element: Element) { @parts[part] = element }

// Does a button's job, and then scrolls if that has left a hint or a warning out of sight.
pub fn do_and_scroll(scroll: Scroll, job: fn()) {
  before = (coach.advice, game.survey)
  job()
  match scroll {
    :nowhere => {}
    :to_new_advice => if (coach.advice, game.survey) != before { reveal_advice() }
    :to_any_advice => reveal_advice()
  }
}

action reveal_advice() {
  restart if running

  if coach.advice.tone is not (:hint | :bad) { return }
  await next_draw()
  (map, headline, words) = (box(:map), box(:headline), box(:advice))
  height = F64(Window.size().1)
  top = min(map.top, headline.top)
  if top >= 0.0 and max(map.bottom, headline.bottom) <= height { return }

  // As many of the words as fit with the map, but the headline even if the map's top has to go.
  for_words = max(0.0, max(map.bottom, words.bottom) - height)
  distance = max(min(for_words.ceil(), top.floor()), (headline.bottom - height).ceil())
  before = window.scroll_y
  window.scroll_by(top: distance, behavior: :instant)
  if window.scroll_y != before { @jumps += 1 }
}

fn box(part: Part) -> DOMRect {
  element = @parts.get(part) else panic("every part is drawn before a button can be pressed")
  element.get_bounding_client_rect()
}

// The document hears a click before its button does, but not one that the window has dropped.
task hold_height {
  document.on_click(event => {
    if event.target_element?.closest("button") is not none { @held_scroll = window.scroll_y }
  }, capture: true)

  window.on_scroll(_ => @held_scroll = min(@held_scroll, window.scroll_y))
  window.on_resize(_ => @held_scroll = 0.0)
  await until false
}
