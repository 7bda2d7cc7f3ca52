// How much help and guesswork a map took. Undo doesn't take these back.
pub data Tally { hints: Size = 0, wrong_pins: Size = 0 }

// Adds whatever another tab has counted in going from one tally to the next.
pub fn Tally.add_rise(edit self, from: Tally, to: Tally) {
  @hints += max(0, to.hints - from.hints)
  @wrong_pins += max(0, to.wrong_pins - from.wrong_pins)
}
