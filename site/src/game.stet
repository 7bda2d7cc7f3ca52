// The game that's being played.
import extra/undo as undoing
import ./advice { Advice, about_fixed_square, about_hint }
import ./aim { Point }
import ./rules/chart { Square }
import ./rules/flight_id { FlightId }
import ./rules/hint { find_hint }
import ./rules/logbook { Entry }
import ./rules/puzzle { Puzzle }
import ./rules/setter { set_puzzle }
import ./rules/snapshot { Placement }
import ./rules/survey { Paint, Survey }
import ./rules/tally { Tally }
import ./saves

// The eraser is a brush with no paint.
pub type Tool = snapshot | brush(Paint?)

// This stands in, unseen, until the first flight has been opened.
const first_puzzle = set_puzzle(:zephyr, 1)

var flight: FlightId? = none
pub var puzzle = first_puzzle
pub var survey = Survey(first_puzzle.clues)

// The snapshot whose overlay is on the map.
pub var selected: Size = 0

// Where that snapshot is lying, if it's being tried on the map and hasn't been pinned.
pub var laid: Placement? = none

pub var tool = Tool.snapshot

// The square that was last pointed at.
pub var cursor: Square? = none

// This answers the last move, and goes with the next one.
pub var notice: Advice? = none

// The kite is flying over the finished map.
pub var is_replaying = false

pub var tally = Tally {}

// Asking again before making a move doesn't count as another hint.
var has_had_hint = false

var history = undoing.History<Survey>.new()

// A stroke of paint is one step to undo, however many squares it crosses.
var is_stroke_recorded = false

pub live is_solved = @puzzle.is_solved_by(@survey)
pub live can_undo = @history.can_undo()
pub live can_redo = @history.can_redo()
pub live is_untouched = @survey == Survey(@puzzle.clues)
pub live side = @puzzle.clues.side
pub live snapshot = @puzzle.clues.snapshots[@selected]
pub live is_pinned = @survey.pins[@selected] is not none
pub live can_pin = @laid is some(place) and @snapshot.fits(place, @survey.chart)
pub live overlays = @survey.overlays()
pub live overlay = @overlays[@selected]
pub live out_of_reach = @survey.fitting(@selected).filter(place => not @overlay.has(place))

// Finds a loose snapshot to begin with. It has the fewest places, and for the plainest reason.
fn easiest_snapshot(start: Survey) -> Size {
  counts = start.overlays().map(places => places.size)
  start.indexes().min_by(i => (start.pins[i] is not none, counts[i], start.fitting(i).size)) else 0
}

pub fn begin(next_flight: FlightId, next_puzzle: Puzzle) {
  @flight = next_flight
  @puzzle = next_puzzle
  load(next_flight)
  save()
}

// Another tab has saved. If it's on the same flight, this one carries on from there.
pub fn catch_up() {
  current = @flight else return
  saved = saves.book.entry(current)
  if saved.survey(@puzzle.clues) != @survey or saved.tally != @tally { load(current) }
}

fn load(id: FlightId) {
  entry = saves.book.entry(id)
  @history.clear()
  @tally = entry.tally
  @cursor = none
  set_survey(entry.survey(@puzzle.clues))
  @selected = easiest_snapshot(@survey)
  @tool = :snapshot
}

fn save() {
  current = @flight else return
  saves.record(Entry.of(current, @survey, @tally), @is_solved)
}

pub fn select(index: Size) {
  if index != @selected { @laid = none }
  @selected = index
  @is_replaying = false
  take_up(:snapshot)
}

pub fn take_up(next_tool: Tool) {
  @tool = next_tool
  @notice = none
  if next_tool != :snapshot { @laid = none }
}

pub fn lay(place: Placement) {
  take_up(:snapshot)
  if not @is_pinned { @laid = place }
}

pub fn lay_toward(point: Point) { lay(point.placement(@side, @overlay, @laid?.turn else 0)) }

pub fn turn() {
  place = @laid else return
  lay(place.turned())
}

// Steps through the overlay, and goes round again after its last place.
pub fn lay_at_next_place() {
  if @overlay.is_empty() { return }
  current = @overlay.find_where(place => place == @laid) else -1
  lay(@overlay[(current + 1) % @overlay.size])
}

pub fn pin() {
  place = @laid else return
  var next = copy @survey
  if not next.pin(@selected, place) { return }
  if place != @puzzle.answer.flight[@selected] { @tally.wrong_pins += 1 }
  make_move(next)

  // After a pin that can't be right, the button to unpin it should be at hand.
  if not @overlay.is_empty() and nearest_loose_snapshot() is some(index) { select(index) }
}

// The neighbors in the series overlap the snapshot that's just been pinned, so they're next.
fn nearest_loose_snapshot() -> Size? {
  loose = @survey.indexes().filter(i => @survey.pins[i] is none)
  loose.min_by(i => ((i - @selected).abs(), i < @selected))
}

// The snapshot stays lying where it was, so that it can be moved or pinned again.
pub fn unpin() {
  if @is_solved { return }
  place = @survey.pins[@selected] else return
  var next = copy @survey
  next.unpin(@selected)
  make_move(next)
  lay(place)
}

pub fn point_at(square: Square?) { @cursor = square }

pub fn begin_stroke() { @is_stroke_recorded = false }

pub fn paint(square: Square) {
  :brush(color) = @tool else return
  if @survey.chart.at(square) == color { return }

  var next = copy @survey
  if not next.paint(square, color) {
    @notice = about_fixed_square(@survey, square)
    return
  }

  if @is_stroke_recorded { show(next) } else { make_move(next) }
  @is_stroke_recorded = true
}

// A hint sets everything up, and leaves the move itself to the player.
pub fn give_hint() {
  hint = find_hint(@puzzle, @survey) else return
  match hint {
    :wrong_pin(index) => select(index)
    :wrong_paint(square) => hold_brush_over(square, none)
    :step(step) => {
      select(step.snapshot)
      match step.finding {
        :only_place(place) | :only_view(place, _) | :only_way_on(place) => lay(place)
        :same_everywhere(square, color) => hold_brush_over(square, color)
      }
    }
  }

  @notice = about_hint(hint, @survey)
  if not @has_had_hint { @tally.hints += 1 }
  @has_had_hint = true
  save()
}

fn hold_brush_over(square: Square, color: Paint?) {
  take_up(:brush(color))
  point_at(square)
}

pub fn start_over() {
  if @is_untouched { return }
  if @is_solved {
    @tally = Tally {}
    show(Survey(@puzzle.clues))
  } else {
    make_move(Survey(@puzzle.clues))
  }

  select(easiest_snapshot(@survey))
}

pub fn undo() {
  var next = copy @survey
  if @history.undo(edit next) { travel_to(next) }
}

pub fn redo() {
  var next = copy @survey
  if @history.redo(edit next) { travel_to(next) }
}

// If going back or forward moves a pin, its snapshot is the one to look at.
fn travel_to(next: Survey) {
  for i, place in next.pins {
    if place != @survey.pins[i] { @selected = i }
  }

  show(next)
}

fn make_move(next: Survey) {
  @history.record(@survey)
  show(next)
}

fn show(next: Survey) {
  set_survey(next)
  if @is_solved { finish() }
  save()
}

// Every change to the survey comes through here, and ends whatever was under way.
fn set_survey(next: Survey) {
  @survey = next
  @laid = none
  @notice = none
  @is_stroke_recorded = false
  @has_had_hint = false
  @is_replaying = false
}

// A map can be finished with paint alone, so this pins whatever was left.
fn finish() {
  @survey = @puzzle.solution()
  @history.clear()
  @tool = :snapshot
  @is_replaying = not wants_stillness()
}

pub fn wants_stillness() -> Bool { Window.matches_media("(prefers-reduced-motion: reduce)") }

pub fn replay() { @is_replaying = @is_solved }

pub fn end_replay() { @is_replaying = false }
