// What the player is holding, and what they can do with it.
import ./aim { Point }
import ./game
import ./painter
import ./rules/chart { Square }
import ./rules/hint { Hint }
import ./rules/overlay { Overlay, placements }
import ./rules/snapshot { Placement }
import ./rules/survey { Paint }
import ./saving/options

// The eraser is a brush with no paint.
pub type Tool = snapshot | brush(Paint?)

// A square that the brush couldn't paint.
pub data Refusal { square: Square, had_stroke_painted: Bool }

pub var tool = Tool.snapshot

// The snapshot whose overlay is on the map.
pub var selected: Size = 0

// Where that snapshot is lying, if it's being tried on the map and hasn't been pinned.
pub var laid: Placement? = none

// The square that was last pointed at.
pub var cursor: Square? = none

// These answer the last thing that was done, and go with the next. The coach puts them into words.
pub var hint: Hint? = none
pub var refusal: Refusal? = none

// A stroke of paint is one step to undo, however many squares it crosses.
var has_stroke_painted = false

pub live overlay = game.shown_overlays?.get(@selected) else []

pub live out_of_reach = game.survey.open_places(@selected)
  .filter(place => options.shows_overlays and not @overlay.has(place))

// These are the player's own, so they show even with the overlays off.
pub live crossed = game.survey.crossed_places(@selected)

pub live is_pinned = game.survey.pins[@selected] is not none
pub live can_place = @laid is some(place) and game.survey.can_place(@selected, place)
pub live is_on_cross = @laid is some(place) and @crossed.has(place)

// In a trial, only its own later moves can be taken back.
pub live can_unpin = @is_pinned and (game.trial?.start.pins[@selected] else none) is none

pub live can_restore = @laid is some(place)
  and @is_on_cross
  and not (game.trial?.start.is_crossed(@selected, place) else false)

// Picks the loose snapshot that has the fewest places, and for the plainest reason.
pub fn start_afresh() {
  @cursor = none
  easiest = game.survey.indexes().min_by(i => {
    (game.survey.pins[i] is not none, game.overlays[i].size, game.survey.fitting(i).size)
  })

  select(easiest else panic("every puzzle has snapshots"))
}

pub fn let_go() {
  @laid = none
  forget_answers()
}

fn forget_answers() {
  @hint = none
  @refusal = none
}

pub fn select(index: Size) {
  if index != @selected { @laid = none }
  @selected = index
  take_up(:snapshot)
  painter.end_replay()
}

pub fn take_up(next_tool: Tool) {
  @tool = next_tool
  forget_answers()
  if next_tool != :snapshot { @laid = none }
}

pub fn point_at(square: Square?) { @cursor = square }

fn lay(place: Placement) {
  take_up(:snapshot)
  if not @is_pinned { @laid = place }
}

pub fn lay_snapshot(index: Size, place: Placement) {
  select(index)
  lay(place)
}

pub fn lay_toward(point: Point) {
  markers: Overlay = if options.shows_overlays { @overlay + @out_of_reach + @crossed } else { [] }
  lay(point.placement(game.side, markers, @laid?.turn else 0))
}

// With the overlays off a snapshot is turned by hand, so it takes a press on the cross itself.
pub fn lay_on_any_cross_at(point: Point) {
  place = point.placement(game.side, placements(game.side), 0)
  if @crossed.has(place) { lay(place) }
}

pub fn turn() {
  place = @laid else return
  lay(place.turned())
}

// Steps through the overlay, and goes round again after its last place.
pub fn lay_at_next_place() {
  if @overlay.is_empty() { return }
  current = @overlay.find_where(place => place == @laid) else -1
  lay(@overlay[(current + 1) % @overlay.size])
}

pub fn pin() {
  place = @laid else return
  if game.pin(@selected, place) == :made { move_on() }
}

pub fn suppose() {
  place = @laid else return
  if game.suppose(@selected, place) == :made { move_on() }
}

fn move_on() {
  // After a pin that can't be right, the button to unpin it should be at hand.
  if not game.overlays[@selected].is_empty() and nearest_loose_snapshot() is some(index) {
    select(index)
  }
}

// The neighbors in the series overlap the snapshot that's just been pinned, so they're next.
fn nearest_loose_snapshot() -> Size? {
  loose = game.survey.indexes().filter(i => game.survey.pins[i] is none)
  loose.min_by(i => ((i - @selected).abs(), i < @selected))
}

// The snapshot stays lying where it was, so that it can be moved or pinned again.
pub fn unpin() {
  place = game.survey.pins[@selected] else return
  game.unpin(@selected)
  lay(place)
}

pub fn cross_off() {
  place = @laid else return
  game.cross_off(@selected, place)
}

// The snapshot stays lying there, so that it can be pinned.
pub fn restore() {
  place = @laid else return
  if game.restore(@selected, place) == :made { lay(place) }
}

// Whatever is painted next begins another stroke.
pub fn end_stroke() { @has_stroke_painted = false }

pub fn paint(square: Square) {
  :brush(color) = @tool else return
  if game.survey.chart.at(square) == color { return }
  match game.paint(square, color, @has_stroke_painted) {
    :made => @has_stroke_painted = true
    :refused => @refusal = Refusal { square, had_stroke_painted: @has_stroke_painted }
    :dropped => {}
  }
}

// Moves the snapshot or the brush by a square. If it isn't on the map yet, it starts at the
// windmill.
pub fn nudge(right: Int, down: Int) {
  held = if @tool == :snapshot { @laid?.middle() } else { @cursor }
  landmark = game.survey.clues.landmark
  (x, y) = if held is some(from) {
    (from.x + right, from.y + down)
  } else {
    (landmark.x, landmark.y)
  }

  if @tool == :snapshot {
    inner = game.side - 2
    lay(Placement { x: x.clamp(1, inner), y: y.clamp(1, inner), turn: @laid?.turn else 0 })
    point_at(@laid?.middle())
  } else {
    point_at(Square { x: x.clamp(0, game.side - 1), y: y.clamp(0, game.side - 1) })
  }
}

// Does the main thing that the tool is for.
pub fn apply() {
  if @tool == :snapshot {
    return if @is_pinned { unpin() } else { pin() }
  }

  square = @cursor else return
  end_stroke()
  paint(square)
}

// A hint sets everything up, and leaves the move itself to the player.
pub fn ask_for_hint() {
  given = game.take_hint() else return
  match given {
    :wrong_pin(index) => select(index)
    :wrong_paint(square) => hold_brush_over(square, none)
    :wrong_cross(cross) | :dead_end(cross, _) => lay_snapshot(cross.snapshot, cross.place)
    :step(step) => {
      select(step.snapshot)
      match step.finding {
        :only_place(place) | :only_view(place, _) => lay(place)
        :same_everywhere(square, color) => hold_brush_over(square, color)
      }
    }
  }

  @hint = given
}

fn hold_brush_over(square: Square, color: Paint?) {
  take_up(:brush(color))
  point_at(square)
}
