// The game that's being played.
import ./aim { Point }
import ./rules/setter { set_puzzle }
import ./rules/snapshot { Placement }
import ./rules/survey { Survey }

const first_puzzle = set_puzzle(:zephyr, 1)

pub var puzzle = first_puzzle
pub var survey = Survey(first_puzzle.clues)

// The snapshot whose overlay is on the map.
pub var selected = easiest_snapshot(Survey(first_puzzle.clues))

// Where that snapshot is lying, if it's being tried on the map and hasn't been pinned.
pub var laid: Placement? = none

pub live side = @puzzle.clues.side
pub live snapshot = @puzzle.clues.snapshots[@selected]
pub live is_pinned = @survey.pins[@selected] is not none
pub live can_pin = @laid is some(place) and @snapshot.fits(place, @survey.chart)
pub live overlays = @survey.overlays()
pub live overlay = @overlays[@selected]
pub live out_of_reach = @survey.fitting(@selected).filter(place => not @overlay.has(place))

// Finds a loose snapshot to begin with. It has the fewest places, and for the plainest reason.
fn easiest_snapshot(start: Survey) -> Size {
  counts = start.overlays().map(places => places.size)
  indexes = List.filled_by(counts.size, i => i)
  indexes.min_by(i => (start.pins[i] is not none, counts[i], start.fitting(i).size)) else 0
}

pub fn select(index: Size) {
  if index != @selected { @laid = none }
  @selected = index
}

pub fn lay(place: Placement) {
  if not @is_pinned { @laid = place }
}

pub fn lay_toward(point: Point) { lay(point.placement(@side, @overlay, @laid?.turn else 0)) }

pub fn turn() {
  place = @laid else return
  lay(place.turned())
}

// Steps through the overlay, and goes round again after its last place.
pub fn lay_at_next_place() {
  if @overlay.is_empty() { return }
  current = @overlay.find_where(place => place == @laid) else -1
  lay(@overlay[(current + 1) % @overlay.size])
}

pub fn pin() {
  place = @laid else return
  if not @survey.pin(@selected, place) { return }
  @laid = none
  select(nearest_loose_snapshot() else @selected)
}

// The neighbors in the series overlap the snapshot that's just been pinned, so they're next.
fn nearest_loose_snapshot() -> Size? {
  loose = List.filled_by(@survey.pins.size, i => i).filter(i => @survey.pins[i] is none)
  loose.min_by(i => ((i - @selected).abs(), i < @selected))
}

// The snapshot stays lying where it was, so that it can be moved or pinned again.
pub fn unpin() {
  place = @survey.pins[@selected] else return
  @survey.unpin(@selected)
  @laid = place
}
