// The command line. The comments on Options are also the text of --help.
import cli
import ./retouch { Limit }

// Checks that the picture puzzles in PACK, or on standard input, match their clues and can be
// solved without guessing, by the reasoning that their chapters allow.
pub data Options {
  pack: cli.File?,
  brief: Bool,             // leave out explanations and drawings
  guesses: Size = 10_000,  // give up on finding a stalled puzzle's solutions after N guesses
  retouch: Limit?,         // suggest the fewest cells to change in each failing puzzle, N at most
  tries: Limit = 5000,     // give up on a retouch before a size that has more than N sets of cells
  save: cli.File?,         // write the pack to FILE, with every retouch that's found
} where save is none or retouch is not none, "--save needs --retouch"

Options is cli.Cli { pack as "PACK", save as "--save FILE" }
