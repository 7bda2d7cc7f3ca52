// The work on one flight, with its Undo and Redo, and any trial that's laid over it.
import extra/undo { History }
import ./snapshot { Placement }
import ./survey { Survey }
import ./trial { Trial }

// A trial has a history of its own, so the earlier one is untouched when the trial ends.
data LookAhead { trial: Trial, history: History<Survey> = History<Survey>.new() }

// `kept` is the work that's saved. A trial is apart from it until the trial is kept.
pub type Workbench {
  pub readonly kept: Survey,
  history: History<Survey> = History<Survey>.new(),
  ahead: LookAhead? = none,
}
  // Nothing that's done in a trial changes the work from before it.
  claim if @ahead is some(ahead) { ahead.trial.before == @kept }

pub fn Workbench.new(take kept: Survey) -> Workbench {
  claim result.kept == old kept and not result.can_undo() and not result.can_redo()

  Workbench { kept }
}

pub fn Workbench.trial(self) -> Trial? { @ahead?.trial }

// This is the work that's on the screen.
pub fn Workbench.survey(self) -> Survey { @ahead?.trial.survey else @kept }

// In a trial, these two are about the trial's own moves.
pub fn Workbench.can_undo(self) -> Bool { @ahead?.history.can_undo() else @history.can_undo() }

pub fn Workbench.can_redo(self) -> Bool { @ahead?.history.can_redo() else @history.can_redo() }

pub fn Workbench.allows(self, next: Survey) -> Bool { @ahead?.trial.allows(next) else true }

// Changes the work, as a step of its own to undo.
pub fn Workbench.step_to(edit self, next: Survey) {
  require @allows(next)

  before = @survey()
  edit history = if edit @ahead is some(ahead) { ahead.history } else { @history }
  history.record(before)
  @amend(next)
}

// Changes the work, as part of the last step.
pub fn Workbench.amend(edit self, next: Survey) {
  require @allows(next)

  if edit @ahead is some(ahead) { ahead.trial.change(next) } else { @kept = next }
}

// Each of these returns false if there's no such step.
pub fn Workbench.undo(edit self) -> Bool { @travel((history, work) => history.undo(edit work)) }

pub fn Workbench.redo(edit self) -> Bool { @travel((history, work) => history.redo(edit work)) }

fn Workbench.travel(edit self, go: fn(edit History<Survey>, edit Survey) -> Bool) -> Bool {
  var work = @survey()
  edit history = if edit @ahead is some(ahead) { ahead.history } else { @history }
  if not go(edit history, edit work) { return false }
  @amend(work)
  true
}

// Returns false if the snapshot couldn't be pinned there.
pub fn Workbench.begin_trial(edit self, index: Size, place: Placement) -> Bool {
  require @trial() is none and index < @kept.pins.size

  @ahead = LookAhead { trial: Trial.of(@kept, index, place) else return false }
  true
}

// Takes the trial away, if there is one, and returns it.
pub fn Workbench.end_trial(edit self) -> ignorable Trial? { @ahead.take()?.trial }
