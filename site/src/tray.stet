// The snapshots, pegged out in the order that they were taken.
import browser
import ./art/photo { paint_print }
import ./game
import ./rules/snapshot { Snapshot }

pub view Tray() {
  <ol class="tray" aria-label="Snapshots">
    for index, snapshot in game.puzzle.clues.snapshots key index {
      <li><Print index={index} snapshot={snapshot}/></li>
    }
  </ol>
}

view Print(index: Size, snapshot: Snapshot) {
  <div class="print">
    <span class="peg">"{index + 1}"</span>
    <canvas
      class="photo"
      width="300"
      height="300"
      key={snapshot}
      on.mount={paint_print(element, snapshot, index)}
    ></canvas>
  </div>
}
