// A trial is a look ahead: one supposed pin and whatever follows it, apart from the player's work.
import ./chart { squares }
import ./deduction { is_with_pin }
import ./snapshot { Placement }
import ./survey { Cross, Survey }

// `start` is the work from `before` with the supposed pin, and `survey` has the later moves too.
pub type Trial {
  pub readonly snapshot: Size,
  pub readonly place: Placement,
  pub readonly before: Survey,
  pub readonly start: Survey,
  pub readonly survey: Survey,
}
  claim @snapshot < @before.pins.size and @before.can_place(@snapshot, @place)
  claim is_with_pin(@start, @before, @snapshot, @place)
  // No move in a trial changes the supposed pin, or any earlier pin, paint or cross.
  claim is_built_on(@survey, @start)

spec fn is_built_on(survey: Survey, start: Survey) -> Bool {
  start.is_part_of(survey) and start.ink.is_part_of(survey.ink)
}

// Returns none if the snapshot couldn't be pinned there.
pub fn Trial.of(before: Survey, snapshot: Size, place: Placement) -> Trial? {
  require snapshot < before.pins.size
  claim (result is not none) == before.can_place(snapshot, place)
  claim if result is some(trial) {
    (trial.snapshot, trial.place, trial.before, trial.survey)
      == (snapshot, place, before, trial.start)
  }

  var start = copy before
  if not start.pin(snapshot, place) { return none }
  Trial { snapshot, place, before, start, survey: start }
}

// Whether the survey leaves all that the trial started from as it was.
pub fn Trial.allows(self, next: Survey) -> Bool {
  claim result == is_built_on(next, @start)

  next.clues == @start.clues
    and next.indexes().all(i => @start.pins[i] is none or @start.pins[i] == next.pins[i])
    and @start.crosses.all(cross => next.crosses.has(cross))
    and squares(next.clues.side)
      .all(square => @start.ink.at(square) is none or @start.ink.at(square) == next.ink.at(square))
}

pub fn Trial.change(edit self, next: Survey) {
  require @allows(next)
  claim identical(self, Trial { ..old self, survey: next })

  @survey = next
}

// Gives the work from before the trial, with the supposed place crossed off and nothing else.
pub fn Trial.ruled_out(self) -> Survey {
  claim (result.clues, result.ink, result.pins) == (@before.clues, @before.ink, @before.pins)
  claim result.crosses == @before.crosses + [Cross { snapshot: @snapshot, place: @place }]

  var survey = copy @before
  survey.cross_off(@snapshot, @place)
  survey
}
