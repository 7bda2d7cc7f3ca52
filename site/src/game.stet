// The game that's being played, and the moves that change it. Every move has three stages:
// `check_up_to_date`, then a change to the workbench, and then `settle`.
import ./hand
import ./painter
import ./rules/chart { Square }
import ./rules/flight_id { FlightId }
import ./rules/hint { Hint, find_hint }
import ./rules/histories { Histories }
import ./rules/overlay { Overlay }
import ./rules/puzzle { Puzzle }
import ./rules/setter { set_puzzle }
import ./rules/snapshot { Placement }
import ./rules/survey { Paint, Survey }
import ./rules/tally { Tally }
import ./rules/workbench { Workbench }
import ./saving/bookmarking
import ./saving/options
import ./saving/saves { UpToDate }
import ./starting_over

// A move is refused if the rules or a trial don't allow it. It's dropped if another tab has changed
// the map that it was meant for, and the player then sees that tab's work.
pub type Outcome = made | refused | dropped

var flight: FlightId? = none

// This stands in, unseen, until the first flight has been opened.
var puzzle = set_puzzle(:zephyr, 1)

var bench = Workbench(Survey(@puzzle.clues))
var other_histories = Histories()
pub var tally = Tally {}

// Asking again before making a move doesn't count as another hint.
var has_had_hint = false

// `survey` is the work that's on the screen, and `kept` is that without what a trial has added.
pub live survey = @bench.survey()
pub live kept = @bench.kept
pub live trial = @bench.trial()

pub live side = @survey.clues.side
pub live overlays = @survey.overlays()
pub live shown_overlays: List<Overlay>? = if options.shows_overlays { @overlays } else { none }
pub live is_untouched = @survey == Survey(@puzzle.clues)
pub live is_solved = @puzzle.is_solved_by(@survey)
pub live is_on_trial = @trial is not none
pub live can_undo = @is_on_trial or @bench.can_undo()
pub live can_redo = @bench.can_redo()

// The page's tests check these after every event. The work that's on the screen has been saved,
// apart from a trial's, and a finished map has every snapshot pinned where it was taken.
tested claim if @flight is some(current) {
  saved = saves.book.entry(current)
  saved.survey(@puzzle.clues) == (@trial?.before else @survey) and saved.tally == @tally
}

tested claim if @is_solved { @survey == @puzzle.solution() }

pub fn begin(next_flight: FlightId, next_puzzle: Puzzle) {
  // Only the player's own moves are saved, so a tab that's loading can't race one that's in use.
  claim never uses saves.record

  leave()
  @flight = next_flight
  @puzzle = next_puzzle
  saved = saves.book.entry(next_flight)
  @tally = saved.tally
  load(@other_histories.take_out(next_flight, saved.survey(@puzzle.clues)))
  bookmarking.mark(next_flight)
}

fn leave() {
  current = @flight else return
  var left = replace(edit @bench, Workbench(@kept))
  left.end_trial()
  if left.can_undo() or left.can_redo() { @other_histories.put_away(current, left) }
}

// Another tab has saved. If it's on the same flight, this one carries on from there.
pub fn catch_up() {
  @other_histories.forget_changed(saves.book)
  current = @flight else return
  saved = saves.book.entry(current)
  @tally = saved.tally
  work = saved.survey(@puzzle.clues)
  if work != @kept { load(Workbench(work)) }
}

fn load(take next: Workbench) {
  @bench = next
  @has_had_hint = false
  end_what_was_under_way()
  hand.start_afresh()
}

// If this gives none, the move is dropped.
fn check_up_to_date() -> UpToDate? { saves.check_up_to_date(try @flight, @puzzle.clues) }

// Finishes the map if it's right, and saves the work unless it's on trial.
fn settle(checked: UpToDate) {
  // Finishing a map earns its tick, though damage to the save may take that away later.
  tested claim if @is_solved { saves.book.finished.has(checked.flight) }

  end_what_was_under_way()
  if @is_solved { finish() }
  if @is_on_trial { return }
  @has_had_hint = false
  save(checked)
}

fn end_what_was_under_way() {
  hand.end_stroke()
  hand.let_go()
  painter.end_replay()
  starting_over.withdraw_question()
}

// A map can be finished in a trial, and before every snapshot has been pinned.
fn finish() {
  adopt_any_trial()
  @bench = Workbench(@puzzle.solution())
  hand.take_up(:snapshot)
  painter.celebrate()
}

fn save(checked: UpToDate) { saves.record(checked, @kept, @tally, @is_solved) }

// `change` works on a copy of the survey, and returns false if it can't be made.
fn make_move(change: fn(edit Survey) -> Bool, joins_last_step: Bool = false) -> Outcome {
  checked = check_up_to_date() else return :dropped
  var next = copy @survey
  if not change(edit next) or not @bench.allows(next) { return :refused }
  if joins_last_step { @bench.amend(next) } else { take_step(next) }
  settle(checked)
  :made
}

// A trial's wrong pins only count when it's kept.
fn take_step(next: Survey) {
  if not @is_on_trial { @tally.wrong_pins += @puzzle.new_wrong_pins(@kept, next) }
  @bench.step_to(next)
}

pub fn pin(index: Size, place: Placement) -> Outcome { make_move(next => next.pin(index, place)) }

pub fn unpin(index: Size) -> ignorable Outcome {
  if @is_solved { return :refused }
  make_move(next => {
    next.unpin(index)
    true
  })
}

pub fn cross_off(index: Size, place: Placement) -> ignorable Outcome {
  make_move(next => next.cross_off(index, place))
}

pub fn restore(index: Size, place: Placement) -> Outcome {
  make_move(next => next.restore(index, place))
}

pub fn paint(square: Square, color: Paint?, joins_last_step: Bool) -> Outcome {
  make_move(next => next.paint(square, color), joins_last_step: joins_last_step)
}

pub fn suppose(index: Size, place: Placement) -> Outcome {
  if @is_on_trial { return :refused }
  checked = check_up_to_date() else return :dropped
  if not @bench.begin_trial(index, place) { return :refused }
  settle(checked)
  :made
}

pub fn keep_trial() {
  if not @is_on_trial { return }
  checked = check_up_to_date() else return
  adopt_any_trial()
  settle(checked)
}

fn adopt_any_trial() {
  if @bench.end_trial() is some(ended) { take_step(ended.survey) }
}

pub fn rule_out() {
  checked = check_up_to_date() else return
  ended = @bench.end_trial() else return
  take_step(ended.ruled_out())
  settle(checked)
  hand.select(ended.snapshot)
}

// This leaves the kept work as it was, so there's nothing to settle.
pub fn drop_trial() {
  claim never uses saves.record

  if check_up_to_date() is none { return }
  ended = @bench.end_trial() else return
  end_what_was_under_way()
  hand.lay_snapshot(ended.snapshot, ended.place)
}

pub fn undo() {
  if @is_on_trial and not @bench.can_undo() { return drop_trial() }
  travel(() => @bench.undo())
}

pub fn redo() { travel(() => @bench.redo()) }

// If going back or forward moves a pin or a cross, its snapshot is the one to look at.
fn travel(go: fn() -> Bool) {
  checked = check_up_to_date() else return
  before = copy @survey
  if not go() { return }
  if @survey.snapshot_moved_since(before) is some(moved) { hand.select(moved) }
  settle(checked)
}

// A finished map gets a fresh tally. On any other, this is a move like the rest, and can be undone.
pub fn start_over() {
  if @is_on_trial { return }
  checked = check_up_to_date() else return
  if @is_solved {
    @tally = Tally {}
    @bench = Workbench(Survey(@puzzle.clues))
  } else {
    take_step(Survey(@puzzle.clues))
  }

  settle(checked)
  hand.start_afresh()
}

// Returns none during a trial, or if another tab has just changed the map.
pub fn take_hint() -> Hint? {
  if @is_on_trial { return none }
  checked = try check_up_to_date()
  hint = find_hint(@puzzle, @survey) else panic("an unfinished map always has a hint")
  if not @has_had_hint { @tally.hints += 1 }
  @has_had_hint = true
  save(checked)
  hint
}
