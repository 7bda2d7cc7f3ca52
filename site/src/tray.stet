// The snapshots, pegged out in the order that they were taken.
import browser
import ./art/picture { keep_painted }
import ./carrying
import ./game
import ./hand
import ./rules/overlay { Overlay }
import ./rules/snapshot { Snapshot }
import ./scrolling { do_and_scroll }

// second_press.stet watches whether a `data-button-row` has moved.
pub view Tray() {
  // On a phone the line scrolls, and the selected print shouldn't be left out of sight.
  task reveal_selected {
    restart on hand.selected, game.survey.clues

    await next_draw()
    (print, frame) = selected_in_line() else return
    if print.left < frame.left or print.right > frame.right { center_selected(:auto) }
  }

  // Other changes of height leave the line alone, since a phone's address bar makes those while the
  // player scrolls.
  task follow_window {
    await next_draw()
    var layout = current_layout()
    loop {
      await Window.wait_for(["resize"])
      if replace(edit layout, current_layout()) != layout { center_selected(:instant) }
    }
  }

  <ol
    id="tray"
    class="tray"
    class.solved={game.is_solved}
    aria-label="Snapshots"
    data-button-row=""
    data-count={game.overlays.size}
    on.touchmove={if carrying.drag.is_lifted { event.prevent_default() }}
  >
    for index, snapshot in game.survey.clues.snapshots key index {
      <li><Print index={index} snapshot={snapshot}/></li>
    }
  </ol>
}

fn line() -> Element { document.element("ol#tray") }

// Gives the window's width, and whether the prints are in one row that scrolls.
fn current_layout() -> (Int, Bool) {
  (Window.size().0, window.get_computed_style(line()).get_property_value("overflow-x") == "auto")
}

fn selected_in_line() -> (DOMRect, DOMRect)? {
  print = try line().query_selector("[aria-pressed=true]")
  (print.get_bounding_client_rect(), line().get_bounding_client_rect())
}

fn center_selected(behavior: ScrollBehavior) {
  (print, frame) = selected_in_line() else return
  distance = print.left + print.width / 2.0 - (frame.left + frame.width / 2.0)
  line().scroll_to(left: line().scroll_left + distance, behavior: behavior)
}

view Print(index: Size, snapshot: Snapshot) {
  live pin = game.survey.pins.get(index) else none
  live is_on_trial = @pin is not none and (game.kept.pins.get(index) else none) is none
  live overlay: Overlay = if @pin is some(place) {
    [place]
  } else {
    game.shown_overlays?.get(index) else []
  }

  <button
    class="print plain"
    class.pinned={@pin is not none}
    class.on-trial={@is_on_trial}
    aria-label="Snapshot {index + 1}"
    aria-describedby="fields-{index} places-{index}"
    aria-pressed={hand.selected == index}
    on.click={do_and_scroll(:to_new_advice, () => hand.select(index))}
    on.pointerdown={carrying.begin(index, event)}
  >
    <span class="peg">"{index + 1}"</span>
    <canvas
      class="photo"
      width="300"
      height="300"
      style.rotate="{90 * (@pin?.turn else 0)}deg"
      key={snapshot}
      on.mount={await keep_painted(element, :print(snapshot, index))}
    ></canvas>
    <span id="fields-{index}" hidden>
      {describe(snapshot)} if @is_on_trial { " On trial." }
    </span>
    <span class="foot">
      <span id="places-{index}" class="places" class.few={@overlay.size <= 1}>
        if @pin is some(place) {
          "On {place.middle().name()}"
          if @is_on_trial { "?" }
        } else if game.shown_overlays is not none {
          {@overlay.size.with_noun("place", "places")}
        }
      </span>
      <canvas
        class="inset"
        width="96"
        height="96"
        key={(@overlay, game.side)}
        on.mount={await keep_painted(element, :inset(@overlay, game.side))}
      ></canvas>
    </span>
  </button>
}

// Reads a snapshot out row by row, for someone who can't see it.
fn describe(snapshot: Snapshot) -> Text {
  names = snapshot.fields.map(field => field?.name else "blurred")
  names.chunks(3).map(row => row.join(", ") + ".").join(" ")
}
