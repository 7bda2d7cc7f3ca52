// The game that's being played.
import ./rules/setter { set_puzzle }
import ./rules/survey { Survey }

const first_puzzle = set_puzzle(:zephyr, 1)

pub var puzzle = first_puzzle
pub var survey = Survey(first_puzzle.clues)

// The snapshot whose overlay is on the map.
pub var selected = easiest_snapshot(Survey(first_puzzle.clues))

pub live overlays = @survey.overlays()
pub live overlay = @overlays[@selected]
pub live out_of_reach = @survey.fitting(@selected).filter(place => not @overlay.has(place))

// Finds a loose snapshot to begin with. It has the fewest places, and for the plainest reason.
fn easiest_snapshot(start: Survey) -> Size {
  counts = start.overlays().map(places => places.size)
  indexes = List.filled_by(counts.size, i => i)
  indexes.min_by(i => (start.pins[i] is not none, counts[i], start.fitting(i).size)) else 0
}

pub fn select(snapshot: Size) { @selected = snapshot }
