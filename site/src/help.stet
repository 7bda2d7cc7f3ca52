// The dialog that explains the game.
import browser
import icons { Icon }
import widgets/dialog
import ./art/picture { keep_painted }
import ./keys { KeySheet }

pub view HelpButton() {
  var is_open = false

  <button class="ghost opener" aria-label="How to play" on.click={@is_open = true}>
    <Icon name={icons.circle_question_mark}/><span class="wide-only">"How to play"</span>
  </button>
  if @is_open {
    <dialog.Dialog class="help" aria-labelledby="help-title" on.close={@is_open = false}>
      <header>
        <h2 id="help-title">"How to play"</h2>
        <button class="ghost icon" aria-label="Close" on.click={@is_open = false}>
          <Icon name={icons.x}/>
        </button>
      </header>
      <Rules/>
      <details>
        <summary>"If you’re stuck"</summary>
        <Tips/>
      </details>
      <details>
        <summary>"Keys"</summary>
        <KeySheet/>
      </details>
    </dialog.Dialog>
  }
}

view Rules() {
  <p>
    "A camera hung from a kite, and took a numbered series of snapshots as it spun. "
    "Starting from the windmill, work out where each was taken, and fill in the whole map."
  </p>
  <ul>
    <li>
      "A snapshot shows three by three squares of the map. It may be turned, but it’s never mirrored."
    </li>
    <li>"Between shots the camera drifted one or two squares. A diagonal step counts as two."</li>
    <li>"Gray corners are blurred, but every square is clear in at least one snapshot."</li>
    <li>"Only the kind of land matters. There’s one answer, and you never have to guess."</li>
  </ul>
  <p>"Pick a snapshot, and the map shows its overlay."</p>
  <p class="key">
    <canvas width="120" height="120" on.mount={await keep_painted(element, :marker(:red))}></canvas>
    <span>
      "Its middle could go on this square, with its red arrow facing this way. Press the marker to try it, and pin it if you’re sure."
    </span>
  </p>
  <p class="key">
    <canvas
      width="120"
      height="120"
      on.mount={await keep_painted(element, :marker(:faint))}
    ></canvas>
    <span>"It fits the map here too, but the camera couldn’t have drifted this way."</span>
  </p>
  <p class="key">
    <canvas
      width="120"
      height="120"
      on.mount={await keep_painted(element, :marker(:crossed))}
    ></canvas>
    <span>
      "You’ve ruled this place out, by laying the snapshot here and pressing Cross off. To take that back, press the cross and then Restore."
    </span>
  </p>
  <p>
    "To look ahead, lay a snapshot and press Suppose. That pins it on trial, and whatever you add is violet. "
    "Keep makes it all one move, Drop puts everything back, and Rule out drops it and crosses off the place that you supposed. "
    "A trial isn’t saved, and its wrong pins only count if you keep it."
  </p>
  <p>"For a harder game, switch the overlays off and find each place by eye."</p>
}

view Tips() {
  <ul>
    <li>"Look for a snapshot that’s down to one place."</li>
    <li>
      "If a snapshot shows the same thing on a square from each of its places, paint that square."
    </li>
    <li>
      "Point at the map’s corners and edges. If only one snapshot can show a square, it has to."
    </li>
    <li>
      "In a gust or a gale, look ahead with Suppose. If a place leaves another snapshot nowhere to go, rule it out."
    </li>
  </ul>
}
