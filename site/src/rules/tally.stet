// How much help and guesswork a map took. Undo doesn't take these back.
pub data Tally { hints: Size = 0, wrong_pins: Size = 0 }
