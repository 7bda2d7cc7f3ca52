// The game that's being played.
import ./rules/setter { set_puzzle }
import ./rules/survey { Survey }

const first_puzzle = set_puzzle(:zephyr, 1)

pub var puzzle = first_puzzle
pub var survey = Survey(first_puzzle.clues)
