// The snapshots, pegged out in the order that they were taken.
import browser
import ./art/markers { paint_inset }
import ./art/photo { paint_print }
import ./carrying
import ./game
import ./hand
import ./rules/overlay { Overlay }
import ./rules/snapshot { Snapshot }

pub view Tray() {
  // On a phone the line scrolls, and the selected print shouldn't be left out of sight.
  task reveal_selected {
    restart on hand.selected, game.survey.clues

    await next_draw()
    line = document.element("ol#tray")
    print = line.query_selector("[aria-pressed=true]")?.get_bounding_client_rect() else return
    frame = line.get_bounding_client_rect()
    if print.left < frame.left or print.right > frame.right {
      line.scroll_left += print.left + print.width / 2.0 - (frame.left + frame.width / 2.0)
    }
  }

  <ol
    id="tray"
    class="tray"
    class.solved={game.is_solved}
    aria-label="Snapshots"
    data-count={game.overlays.size}
    on.touchmove={if carrying.drag.is_lifted { event.prevent_default() }}
  >
    for index, snapshot in game.survey.clues.snapshots key index {
      <li><Print index={index} snapshot={snapshot}/></li>
    }
  </ol>
}

view Print(index: Size, snapshot: Snapshot) {
  live pin = game.survey.pins.get(index) else none
  live overlay: Overlay = if @pin is some(place) {
    [place]
  } else {
    game.shown_overlays?.get(index) else []
  }

  <button
    class="print plain"
    class.pinned={@pin is not none}
    aria-label="Snapshot {index + 1}"
    aria-describedby="fields-{index} places-{index}"
    aria-pressed={hand.selected == index}
    on.click={hand.select(index)}
    on.pointerdown={carrying.begin(index, event)}
  >
    <span class="peg">"{index + 1}"</span>
    <canvas
      class="photo"
      width="300"
      height="300"
      style.rotate="{90 * (@pin?.turn else 0)}deg"
      key={snapshot}
      on.mount={paint_print(element, snapshot, index)}
    ></canvas>
    <span id="fields-{index}" hidden>{describe(snapshot)}</span>
    <span class="foot">
      <span id="places-{index}" class="places" class.few={@overlay.size <= 1}>
        if @pin is some(place) {
          "On {place.middle().name()}"
        } else if game.shown_overlays is not none {
          {@overlay.size.with_noun("place", "places")}
        }
      </span>
      <canvas
        class="inset"
        width="96"
        height="96"
        key={(@overlay, game.side)}
        on.mount={paint_inset(element, @overlay, game.side)}
      ></canvas>
    </span>
  </button>
}

// Reads a snapshot out row by row, for someone who can't see it.
fn describe(snapshot: Snapshot) -> Text {
  names = snapshot.fields.map(field => field?.name else "blurred")
  names.chunks(3).map(row => row.join(", ") + ".").join(" ")
}
