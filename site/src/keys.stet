// The keyboard's commands. The same list drives the keys and the help dialog.
import widgets/shortcuts { Command }
import ./carrying
import ./game
import ./hand { Tool }

type Action =
  | move(right: Int, down: Int)
  | next_place
  | turn
  | apply
  | cross
  | suppose
  | keep
  | rule_out
  | drop
  | put_back
  | step_snapshot(Int)
  | take_up(Tool)
  | hint
  | undo
  | redo

const commands: List<Command<Action>> = [
  Command { id: :move(-1, 0), label: "Move left", keys: "left" },
  Command { id: :move(1, 0), label: "Move right", keys: "right" },
  Command { id: :move(0, -1), label: "Move up", keys: "up" },
  Command { id: :move(0, 1), label: "Move down", keys: "down" },
  Command { id: :step_snapshot(-1), label: "Earlier snapshot", keys: "[" },
  Command { id: :step_snapshot(1), label: "Later snapshot", keys: "]" },
  Command { id: :next_place, label: "Next place", keys: "n" },
  Command { id: :turn, label: "Turn", keys: "t" },
  Command { id: :apply, label: "Pin, unpin or paint", keys: "p" },
  Command { id: :cross, label: "Cross off or restore", keys: "x" },
  Command { id: :suppose, label: "Suppose", keys: "s" },
  Command { id: :keep, label: "Keep the trial", keys: "k" },
  Command { id: :rule_out, label: "Rule out the supposed place", keys: "r" },
  Command { id: :drop, label: "Drop the trial", keys: "d" },
  Command { id: :put_back, label: "Put the snapshot back", keys: "escape" },
  Command { id: :take_up(:snapshot), label: "Hold the snapshot", keys: "m" },
  Command { id: :take_up(:brush(:woods)), label: "Woods", keys: "1" },
  Command { id: :take_up(:brush(:water)), label: "Water", keys: "2" },
  Command { id: :take_up(:brush(:crops)), label: "Crops", keys: "3" },
  Command { id: :take_up(:brush(:roofs)), label: "Roofs", keys: "4" },
  Command { id: :take_up(:brush(none)), label: "Erase", keys: "e" },
  Command { id: :hint, label: "Hint", keys: "h" },
  Command { id: :undo, label: "Undo", keys: "mod+z" },
  Command { id: :redo, label: "Redo", keys: "mod+shift+z" },
]

var listener = shortcuts.Listener()

pub fn run_command(event: KeyEvent) {
  action = @listener.press(event, commands) else return
  if game.is_solved and action is not :step_snapshot(_) { return }
  match action {
    :move(right, down) => {
      // Enter then acts on the map, and not on whichever button was pressed last.
      Window.focus("map")
      hand.nudge(right, down)
    }
    :next_place => hand.lay_at_next_place()
    :turn => hand.turn()
    :apply => if not event.repeat { hand.apply() }
    :cross => if not event.repeat {
      if hand.is_on_cross { hand.restore() } else { hand.cross_off() }
    }
    :suppose => hand.suppose()
    :keep => game.keep_trial()
    :rule_out => game.rule_out()
    :drop => game.drop_trial()
    // An Escape that's held down after closing a dialog isn't meant for the snapshot.
    :put_back => if not event.repeat { carrying.put_back() }
    :step_snapshot(change) => hand.select((hand.selected + change).floor_mod(game.overlays.size))
    :take_up(tool) => hand.take_up(tool)
    :hint => hand.ask_for_hint()
    :undo => game.undo()
    :redo => game.redo()
  }
}

pub view KeySheet() { <shortcuts.Sheet commands={commands}/> }
