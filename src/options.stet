// The command line. The comments on the options and commands are the text of `--help`.
import cli
import ./budget { Megabytes }
import ./puzzle { Clue }

// Counts and sets Slitherlink puzzles. In a puzzle's file, each line is a row, with a digit for a
// clue and a period for a cell that has none. With no file, standard input is read.
pub data Options {
  command: Command,
  memory: Megabytes = 4096,  // give up if it takes more than N megabytes
}

pub type Command =
  | make(rows: Side, columns: Side, Choices)  // set a puzzle on a blank grid
  | finish(file: cli.File?, Choices)  // set a puzzle, starting from your own clues
  | count(file: cli.File?)  // count a puzzle's loops, and the nodes of their diagram
  | solve(file: cli.File?)  // draw one of a puzzle's loops
  | weigh(file: cli.File?)  // count the loops that there would be without each clue
  | grade(file: cli.File?)  // say how hard a puzzle is to solve by hand
  | ease(file: cli.File?, Goal)  // add clues until a puzzle is easy enough to solve by hand

pub data Choices {
  seed: Int?,             // pick the same loop as an earlier run did
  without: List<Digits>,  // add no clue that has one of these digits, such as 0 or 03
}

pub data Goal {
  depth: Depth,           // the most rounds that a guess may take to go wrong
  without: List<Digits>,  // add no clue that has one of these digits, such as 0 or 03
}

pub data Depth { rounds: Int } where rounds >= 0

pub Depth is Shown {
  fn text(self) -> Text { "{@rounds}" }
}

pub Depth is FromText {
  misfit = "must be a whole number, 0 or more"

  // Each round marks an edge, so a depth that's too large for an Int does the same as the largest.
  fn read(text: Str) -> Depth? {
    is_digits = not text.is_empty() and text.bytes.all(byte => byte.is_digit())
    match text.to_int() {
      some(rounds) if rounds >= 0 => Depth { rounds }
      none if is_digits => Depth { rounds: Int.max_value() }
      else => none
    }
  }
}

pub data Digits { clues: List<Clue> } where not clues.is_empty()

pub Digits is Shown {
  fn text(self) -> Text { @clues.map(clue => "{clue}").join("") }
}

pub Digits is FromText {
  misfit = "must be one or more of the digits 0 to 4, with nothing between them"

  fn read(text: Str) -> Digits? {
    if text.is_empty() { return none }
    var clues = List<Clue>()
    for digit in text.bytes { clues.push(try Clue.of(try digit.to_digit(10))) }
    Digits { clues }
  }
}

// This keeps a grid's sizes well within an Int. Memory runs out long before it.
pub type Side = Int where 1 <= it < 1 << 31

// A fresh seed is short enough to type again.
const fresh_seeds = 1_000_000_000

pub Options is cli.Cli { command as "COMMAND", memory as "--memory N" }
pub Choices is cli.Cli { without as "--without DIGITS" }
pub Goal is cli.Cli { depth as "--depth D", without as "--without DIGITS" }

pub fn Choices.seed_or_fresh(self) -> Int { @seed else Random.below(fresh_seeds) }

// The option may be given more than once.
pub fn barred_by(without: [Digits]) -> List<Clue> {
  Set.of(without.flat_map(digits => digits.clues)).keys()
}
