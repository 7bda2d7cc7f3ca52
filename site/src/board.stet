// The map on the page, and what the pointer does there.
import browser
import ./aim { Point, point_on_map }
import ./art/scene { Scene, paint_scene }
import ./game

// Only the pointer that began a drag can go on with it.
var dragging_pointer: Int? = none

live scene = Scene {
  survey: game.survey,
  selected: game.selected,
  overlay: game.overlay,
  out_of_reach: game.out_of_reach,
  laid: game.laid,
}

fn point_of(event: PointerEvent) -> Point { point_on_map(event.x, event.y, event.width, game.side) }

fn press(event: PointerEvent) {
  if event.button != 0 { return }
  @dragging_pointer = event.id
  game.lay_toward(point_of(event))
}

fn move(event: PointerEvent) {
  if @dragging_pointer == event.id { game.lay_toward(point_of(event)) }
}

fn release(event: PointerEvent) {
  if @dragging_pointer == event.id { @dragging_pointer = none }
}

pub view Board() {
  task paint {
    restart on @scene

    await next_draw()
    paint_scene(document.element("canvas#map"), @scene)
  }

  <canvas
    id="map"
    width="1400"
    height="1400"
    role="img"
    aria-label="The map"
    on.pointerdown={press(event)}
    on.pointermove={move(event)}
    on.pointerup={release(event)}
    on.pointercancel={release(event)}
  ></canvas>
}
