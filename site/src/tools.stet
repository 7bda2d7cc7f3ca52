// What the pointer does on the map: it moves the selected snapshot, paints, or rubs out.
import browser
import icons { Icon }
import ./art/picture { keep_painted }
import ./game
import ./hand { Tool }
import ./rules/survey { Paint }
import ./scrolling { do_and_scroll }

pub const paints: [(Paint, Text); 4] = [
  (:woods, "Woods"), (:water, "Water"), (:crops, "Crops"), (:roofs, "Roofs"),
]

// second_press.stet watches whether a `data-button-row` has moved.
pub view Tools() {
  <div class="tools" role="group" aria-label="Tools" data-button-row="">
    <ToolButton tool={:snapshot} label="Move"><Icon name={icons.hand}/></ToolButton>
    for (paint, label) in paints key label {
      <ToolButton tool={:brush(paint)} label={label}>
        <canvas
          width="96"
          height="96"
          on.mount={await keep_painted(element, :swatch(paint))}
        ></canvas>
      </ToolButton>
    }
    <ToolButton tool={:brush(none)} label="Erase"><Icon name={icons.eraser}/></ToolButton>
  </div>
}

view ToolButton(tool: Tool, label: Str, children: view()) {
  <button
    class="plain"
    aria-pressed={hand.tool == tool}
    disabled={game.is_solved}
    on.click={do_and_scroll(:to_new_advice, () => hand.take_up(tool))}
  >
    <span class="swatch">children()</span>
    {label}
  </button>
}
