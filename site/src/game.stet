// The game that's being played: its puzzle, the work so far, and that work's history.
import extra/undo as undoing
import ./hand
import ./painter
import ./rules/chart { Square }
import ./rules/flight_id { FlightId }
import ./rules/hint { Hint, find_hint }
import ./rules/histories { Histories }
import ./rules/logbook { Entry }
import ./rules/overlay { Overlay }
import ./rules/puzzle { Puzzle }
import ./rules/setter { set_puzzle }
import ./rules/snapshot { Placement }
import ./rules/survey { Paint, Survey }
import ./rules/tally { Tally }
import ./rules/trial { Trial }
import ./saves { UpToDate }
import ./starting_over

var flight: FlightId? = none

// This stands in, unseen, until the first flight has been opened.
var puzzle = set_puzzle(:zephyr, 1)

// This is the work that's saved. A trial is apart from it until the trial is kept.
pub var kept = Survey(@puzzle.clues)
pub var trial: Trial? = none
pub var tally = Tally {}
var history = undoing.History<Survey>.new()

// A trial has a history of its own, and the earlier one waits here.
var shelved_history = undoing.History<Survey>.new()

var other_histories = Histories()

// Asking again before making a move doesn't count as another hint.
var has_had_hint = false

// A stroke of paint is one step to undo, however many squares it crosses.
pub var is_stroke_recorded = false

// This is the work that's on the screen.
pub live survey = @trial?.survey else @kept

pub live side = @survey.clues.side
pub live overlays = @survey.overlays()
pub live shown_overlays: List<Overlay>? = if saves.shows_overlays { @overlays } else { none }
pub live is_untouched = @survey == Survey(@puzzle.clues)
pub live is_solved = @puzzle.is_solved_by(@survey)
pub live is_on_trial = @trial is not none
pub live can_undo = @is_on_trial or @history.can_undo()
pub live can_redo = @history.can_redo()

// The page's tests check these after every event. The work that's on the screen has been saved,
// apart from a trial's, and a finished map has every snapshot pinned where it was taken.
tested claim if @flight is some(current) {
  saved = saves.book.entry(current)
  saved.survey(@puzzle.clues) == (@trial?.before else @survey) and saved.tally == @tally
}

tested claim if @is_solved { @survey == @puzzle.solution() }

pub fn begin(next_flight: FlightId, next_puzzle: Puzzle) {
  // Only the player's own moves are saved, so a tab that's loading can't race one that's in use.
  claim never uses saves.record

  leave()
  @flight = next_flight
  @puzzle = next_puzzle
  load(saves.book.entry(next_flight))
  @history = @other_histories.take_out(next_flight, @kept)
  saves.bookmark(next_flight)
}

// A trial is dropped first, so that it's the earlier history that's put away.
fn leave() {
  current = @flight else return
  end_trial()
  if @history.can_undo() or @history.can_redo() {
    @other_histories.put_away(current, @kept, replace(edit @history, undoing.History<Survey>.new()))
  }
}

// Another tab has saved. If it's on the same flight, this one carries on from there.
pub fn catch_up() {
  @other_histories.forget_changed(saves.book)
  current = @flight else return
  saved = saves.book.entry(current)
  if saved.survey(@puzzle.clues) == @kept { @tally = saved.tally } else { load(saved) }
}

fn load(entry: Entry) {
  end_trial()
  @history.clear()
  @tally = entry.tally
  set_survey(entry.survey(@puzzle.clues))
  hand.start_afresh()
}

// Each move begins with this. If it gives none, another tab has changed the map that the move was
// meant for. So the move is dropped, and the player sees that tab's work.
fn check_up_to_date() -> UpToDate? { saves.check_up_to_date(try @flight, @puzzle.clues) }

fn save(checked: UpToDate) { saves.record(checked, @kept, @tally, @is_solved) }

// Returns false if the snapshot wasn't pinned.
pub fn pin(index: Size, place: Placement) -> Bool {
  checked = check_up_to_date() else return false
  var next = copy @survey
  next.pin(index, place) and make_move(next, checked)
}

pub fn unpin(index: Size) {
  if @is_solved { return }
  checked = check_up_to_date() else return
  var next = copy @survey
  next.unpin(index)
  make_move(next, checked)
}

pub fn cross_off(index: Size, place: Placement) {
  checked = check_up_to_date() else return
  var next = copy @survey
  if next.cross_off(index, place) { make_move(next, checked) }
}

// Returns false if the cross wasn't removed.
pub fn restore(index: Size, place: Placement) -> Bool {
  checked = check_up_to_date() else return false
  var next = copy @survey
  next.restore(index, place) and make_move(next, checked)
}

pub fn begin_stroke() { @is_stroke_recorded = false }

// Returns false if the square is fixed as something else.
pub fn paint(square: Square, color: Paint?) -> Bool {
  if @survey.chart.at(square) == color { return true }
  checked = check_up_to_date() else return true
  var next = copy @survey
  if not next.paint(square, color) or not is_allowed(next) { return false }
  if @is_stroke_recorded { show(next, checked) } else { make_move(next, checked) }
  @is_stroke_recorded = true
  true
}

// Returns false if no trial was begun.
pub fn suppose(index: Size, place: Placement) -> Bool {
  if @is_on_trial { return false }
  checked = check_up_to_date() else return false
  @trial = Trial.of(@kept, index, place) else return false
  @shelved_history = replace(edit @history, undoing.History<Survey>.new())
  after_trial_move(checked)
  true
}

pub fn keep_trial() {
  if not @is_on_trial { return }
  checked = check_up_to_date() else return
  adopt_trial(checked)
}

fn adopt_trial(checked: UpToDate) {
  next = copy @survey
  end_trial()
  make_move(next, checked)
}

pub fn drop_trial() {
  claim never uses saves.record

  if check_up_to_date() is none { return }
  dropped = end_trial() else return
  end_what_was_under_way()
  hand.lay_snapshot(dropped.snapshot, dropped.place)
}

pub fn rule_out() {
  checked = check_up_to_date() else return
  dropped = end_trial() else return
  make_move(dropped.ruled_out(), checked)
  hand.select(dropped.snapshot)
}

// Returns the trial, if there was one.
fn end_trial() -> ignorable Trial? {
  ended = try @trial.take()
  @history = replace(edit @shelved_history, undoing.History<Survey>.new())
  ended
}

// Returns none during a trial, or if another tab has just changed the map.
pub fn take_hint() -> Hint? {
  if @is_on_trial { return none }
  checked = try check_up_to_date()
  hint = find_hint(@puzzle, @survey) else panic("an unfinished map always has a hint")
  if not @has_had_hint { @tally.hints += 1 }
  @has_had_hint = true
  save(checked)
  hint
}

// A finished map gets a fresh tally. On any other, this is a move like the rest, and can be undone.
pub fn start_over() {
  if @is_on_trial { return }
  checked = check_up_to_date() else return
  if @is_solved {
    @tally = Tally {}
    show(Survey(@puzzle.clues), checked)
  } else {
    make_move(Survey(@puzzle.clues), checked)
  }

  hand.start_afresh()
}

pub fn undo() {
  if @is_on_trial and not @history.can_undo() { return drop_trial() }
  checked = check_up_to_date() else return
  var next = copy @survey
  if @history.undo(edit next) { travel_to(next, checked) }
}

pub fn redo() {
  checked = check_up_to_date() else return
  var next = copy @survey
  if @history.redo(edit next) { travel_to(next, checked) }
}

// If going back or forward moves a pin or a cross, its snapshot is the one to look at.
fn travel_to(next: Survey, checked: UpToDate) {
  repinned = next.indexes().first_where(i => next.pins[i] != @survey.pins[i])
  recrossed = (next.crosses + @survey.crosses).first_where(
    cross => next.crosses.has(cross) != @survey.crosses.has(cross)
  )
  if (repinned else recrossed?.snapshot) is some(moved) { hand.select(moved) }
  show(next, checked)
}

fn is_allowed(next: Survey) -> Bool { @trial?.allows(next) else true }

// Returns false if a trial doesn't allow it.
fn make_move(next: Survey, checked: UpToDate) -> ignorable Bool {
  if not is_allowed(next) { return false }
  if not @is_on_trial { @tally.wrong_pins += new_wrong_pins(next) }
  @history.record(@survey)
  show(next, checked)
  true
}

fn new_wrong_pins(next: Survey) -> Size {
  next.indexes().count(i => {
    next.pins[i] is some(place) and place != @kept.pins[i] and place != @puzzle.answer.flight[i]
  })
}

fn show(next: Survey, checked: UpToDate) {
  // Finishing a map earns its tick, though damage to the save may take that away later.
  tested claim if @is_solved { saves.book.finished.has(checked.flight) }

  if edit @trial is some(trial) {
    trial.change(next)
    return after_trial_move(checked)
  }

  set_survey(next)
  if @is_solved { finish() }
  save(checked)
}

fn after_trial_move(checked: UpToDate) {
  end_what_was_under_way()
  if @is_solved { adopt_trial(checked) }
}

// Every change to the work that's kept comes through here.
fn set_survey(next: Survey) {
  @kept = next
  @has_had_hint = false
  end_what_was_under_way()
}

fn end_what_was_under_way() {
  @is_stroke_recorded = false
  hand.let_go()
  painter.end_replay()
  starting_over.withdraw_question()
}

// A map can be finished before every snapshot has been pinned, so this pins the rest.
fn finish() {
  set_survey(@puzzle.solution())
  @history.clear()
  hand.take_up(:snapshot)
  painter.celebrate()
}
