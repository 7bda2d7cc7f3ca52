// Lets a print be dragged from the line to the map.
import browser
import page
import extra/sortable/dragging
import ./aim { point_on_map }
import ./art/picture { keep_painted }
import ./game
import ./hand

pub live drag =
  dragging.drag<Size>(on.lift: hand.select(value), on.follow: follow(), on.cancel: hand.let_go())

pub fn begin(index: Size, event: PointerEvent) {
  if game.survey.pins[index] is none { @drag.begin(index, event.handle) }
}

pub fn put_back() {
  @drag.stop()
  hand.let_go()
}

// Over the map, the print is laid there. Anywhere else it's only carried.
fn follow() {
  sheet = page.rect("#map") else return
  point = point_on_map(@drag.pointer.x - sheet.x, @drag.pointer.y - sheet.y, sheet.width, game.side)
  if point.square(game.side) is none { hand.let_go() } else { hand.lay_toward(point) }
}

pub view CarriedPrint() {
  if @drag.is_lifted and hand.laid is none {
    snapshot = game.survey.clues.snapshots[hand.selected]
    <canvas
      class="carried"
      width="300"
      height="300"
      style.left="{@drag.pointer.x}px"
      style.top="{@drag.pointer.y}px"
      key={hand.selected}
      on.mount={await keep_painted(element, :print(snapshot, hand.selected))}
    ></canvas>
  }
}
