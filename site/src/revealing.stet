// Brings a hint or a warning into sight when a button gives one, since a phone has it far down.
import browser
import ./coach
import ./game
import ./second_press

// Does a button's job. One that changes neither the advice nor the work hasn't given that advice.
pub fn press(job: fn()) {
  before = (coach.advice, game.survey)
  job()
  if (coach.advice, game.survey) != before { reveal_advice() }
}

pub action reveal_advice() {
  restart if running

  if coach.advice.tone is not (:hint | :bad) { return }
  await next_draw()
  (map, headline, words) = (box("#map"), box(".coach strong"), box(".coach [role=status]"))
  height = F64(Window.size().1)
  top = min(map.top, headline.top)
  if top >= 0.0 and max(map.bottom, headline.bottom) <= height { return }

  // As many of the words as fit with the map, but the headline even if the map's top has to go.
  for_words = max(0.0, max(map.bottom, words.bottom) - height)
  distance = max(min(for_words.ceil(), top.floor()), (headline.bottom - height).ceil())
  before = window.scroll_y
  window.scroll_by(top: distance, behavior: :instant)
  if window.scroll_y != before { second_press.note_scroll() }
}

fn box(selector: Literal) -> DOMRect { document.element(selector).get_bounding_client_rect() }
