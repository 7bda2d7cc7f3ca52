// The map on the page, and what the pointer does there.
import browser
import ./advice { about_map, about_square }
import ./aim { Point, point_on_map }
import ./game
import ./hand
import ./painter
import ./saving/options
import ./scrolling
import ./trial_advice { about_trial }

// Only the pointer that began a drag can go on with it.
data Drag { pointer: Int, last: Point }

var drag: Drag? = none

fn point_of(event: PointerEvent) -> Point { point_on_map(event.x, event.y, event.width, game.side) }

fn begin_drag(event: PointerEvent) {
  if event.button != 0 { return }
  @drag = Drag { pointer: event.id, last: point_of(event) }
  hand.end_stroke()
  if hand.tool == :snapshot { hand.lay_on_any_cross_at(point_of(event)) }
  follow_pointer(event)
}

fn follow_pointer(event: PointerEvent) {
  point = point_of(event)
  hand.point_at(point.square(game.side))
  Drag { pointer, last } = @drag else return
  if pointer != event.id { return }

  @drag = Drag { pointer, last: point }
  if hand.tool == :snapshot { return hand.lay_toward(point) }
  for square in last.squares_to(point, game.side) { hand.paint(square) }
}

fn end_drag(event: PointerEvent) {
  if @drag?.pointer == event.id { @drag = none }
}

fn use_map(canvas: HTMLCanvasElement) {
  painter.use_canvas(canvas)
  scrolling.use_part(:map, canvas)
}

pub view Board() {
  <canvas
    id="map"
    width="1400"
    height="1400"
    role="application"
    aria-label="The map"
    aria-describedby="map-in-words"
    tabindex="0"
    on.keydown.enter.prevent={if not event.repeat { hand.apply() }}
    on.keydown.space.prevent={if not event.repeat { hand.apply() }}
    on.mount={use_map(element)}
    on.pointerdown={begin_drag(event)}
    on.pointermove={follow_pointer(event)}
    on.pointerup={end_drag(event)}
    on.pointercancel={end_drag(event)}
    on.lostpointercapture={end_drag(event)}
  ></canvas>
  <p id="map-in-words" class="sr-only">
    {about_map(game.survey.chart)}
    if game.trial is some(trial) { " {about_trial(trial)}" }
  </p>
  <p class="caption">
    <span class="square" aria-live="polite">
      if hand.cursor is some(square) { {about_square(game.survey, game.shown_overlays, square)} }
    </span>
    <span class="progress">
      "{game.survey.chart.filled_count()} of {game.side * game.side} squares"
    </span>
    <label>
      <input
        type="checkbox"
        role="switch"
        checked={options.shows_overlays}
        on.change={options.show_overlays(checked)}
      />
      "Overlays"
    </label>
  </p>
}
