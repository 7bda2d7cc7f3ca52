// Snapshots From a Kite. The puzzle's rules are in rules/, and its drawings are in art/.
import site
import widgets/dialog
import widgets/toasts
import widgets/tooltips
import ./art/drawing
import ./art/picture
import ./art/scene
import ./board { Board }
import ./carrying { CarriedPrint }
import ./coach { Coach }
import ./flights { FlightPicker }
import ./game
import ./help { HelpButton }
import ./keys
import ./problems { Problems }
import ./scrolling

// Nothing calls this one. Its task listens to the whole window.
import ./second_press
import ./tools { Tools }
import ./tray { Tray }

// This is Stet's own wording, with a curly apostrophe.
const config = site.Config {
  notices: site.Notices { unsaved_warning: "(what you haven’t saved will be lost)" },
}

// No handler, action or task clears the map unless the player has just agreed to that.
claim before game.start_over() { dialog.confirm returned true }

// No picture is painted just once, since the browser may wipe it. The painter looks after the map.
claim never uses drawing.fresh_pen except [
  picture.keep_painted,
  scene.paint_scene,
  scene.paint_replay,
]

view Page() {
  <div
    class="page"
    style.min-height="calc(100dvh + {scrolling.held_scroll}px)"
    on.keydown={if flights.is_ready { keys.run_command(event) }}
  >
    <header>
      <img src="/kite.svg" alt=""/>
      <hgroup>
        <h1>"Snapshots From a Kite"</h1>
        <p>"Rebuild the map from the pictures that a spinning camera took."</p>
      </hgroup>
      <FlightPicker/>
      <HelpButton/>
    </header>
    if not flights.is_ready {
      <p class="waiting" role="status"><img src="/kite.svg" alt=""/>"The kite is going up…"</p>
    }
    <main inert={not flights.is_ready}>
      <div class="half"><Board/><Tools/></div>
      <div class="half"><Coach/><Tray/></div>
    </main>
    <CarriedPrint/>
    <dialog.ConfirmDialog/>
    <Problems/>
    <toasts.ToastList/>
    <tooltips.Tooltips/>
  </div>
}
