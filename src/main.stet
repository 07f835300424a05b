// Reads the command line and the puzzle, and prints a report.
import cli
import io
import system
import ./budget { Megabytes }
import ./grid { Grid, TooWide, max_width }
import ./numbering { TooMany }
import ./options { Options, barred_by }
import ./puzzle { Impossible, ParseError, Puzzle }
import ./report
import ./sharing { Room }

// `make` needs several times this for each cell, even on a grid that's one cell wide.
const min_bytes_per_cell = 100

type OverBudget {}

// What a refusal for memory needs to know, since that comes from the watcher's thread. Until the
// puzzle has been read, it's only the input that can be too large, and more clues don't shrink
// that.
type Cells { is_any_empty: Bool }

fn Cells.has_empty_cell(self) -> Bool { @is_any_empty }
fn Cells.note_empty_cell(edit self) { @is_any_empty = true }

locked port Draft = Cells { has_empty_cell, note_empty_cell }

fn read_puzzle(file: cli.File?) -> Puzzle {
  puzzle = Puzzle.parse(io.reader_or_stdin(file?.path()).read_all().utf8_lossy())
  if puzzle.clues.has(none) { Draft.note_empty_cell() }
  puzzle
}

// The cells are asked for all at once, which the system could refuse before the watcher saw them.
fn blank_puzzle(grid: Grid, memory: Megabytes) -> Puzzle {
  if budget.is_over(grid.cell_count() * min_bytes_per_cell, memory) { fail OverBudget {} }
  Puzzle.blank(grid)
}

fn run(options: Options) -> Text {
  // A run can be refused at any point in here, so it mustn't have printed anything.
  claim never uses Stdout
  claim never uses Console

  match options.command {
    :make(rows, columns, choices) => {
      blank = blank_puzzle(Grid.of(rows, columns), options.memory)
      report.finish(blank, choices.seed_or_fresh(), barred_by(choices.without))
    }
    :finish(file, choices) =>
      report.finish(read_puzzle(file), choices.seed_or_fresh(), barred_by(choices.without))
    :count(file) => report.count(read_puzzle(file))
    :solve(file) => report.solve(read_puzzle(file))
    :weigh(file) => report.weigh(read_puzzle(file))
    :grade(file) => report.grade(read_puzzle(file))
    :ease(file, goal) => report.ease(read_puzzle(file), goal.depth.rounds, barred_by(goal.without))
  }
}

fn describe(mistake: ParseError) -> Text {
  match mistake {
    :no_rows => "the puzzle has no rows"
    :unknown_symbol(line) => "line {line}: write each cell as a digit from 0 to 4, or a period"
    :uneven_row(line) => "line {line}: this row isn't as long as the first"
    :second_puzzle(line) => "line {line}: a second puzzle starts here. Give one at a time"
  }
}

// Prints the message on standard error, with any control characters escaped, and returns the code.
fn report_error(exit_code: u8, message: Str) -> u8 {
  io.report(exit_code, "loops: {system.unquoted_line(message)}")
}

fn refuse(memory: Megabytes, has_empty_cell: Bool) -> u8 {
  clues = if has_empty_cell { "more clues, " } else { "" }
  advice = "Try {clues}a smaller grid or a larger --memory"
  report_error(1, "this needs more than {memory} MB of memory. {advice}")
}

fn report_system_limit(reason: Str) -> u8 {
  report_error(102, "{reason}. Try raising the system's limits (see ulimit -a)")
}

fn run_within_budget(options: Options) -> Text {
  with Draft = Cells { is_any_empty: options.command is :make(_, _, _) } {
    budget.run_within(
      options.memory,
      () => with Room = budget.make_room(options.memory) { run(options) },
      refusal => match refusal {
        :over_budget => refuse(options.memory, Draft.has_empty_cell())
        :no_thread => report_system_limit("the system refused a thread to watch memory with")
        :no_measurement => report_system_limit("the system won't say how much memory this holds")
      },
    )
  }
}

fn main() -> u8 {
  options = cli.read<Options>("loops") catch e { return cli.report(e) }
  output = run_within_budget(options) catch e {
    return match e {
      io.Error { reason: :too_many, .. } =>
        report_system_limit("the system won't open another file")
      io.Error(reason) => report_error(2, "{reason}")
      ParseError(mistake) => report_error(2, describe(mistake))
      TooWide(_) => report_error(2, "a grid can't have over {max_width} cells in both directions")
      Impossible(reason) => report_error(1, reason.message())
      OverBudget(_) => refuse(options.memory, has_empty_cell: true)
      TooMany(_) => report_error(1, "the diagram needs more nodes than fit in 32 bits")
    }
  }

  io.with_stdout(add => add(output)) catch e {
    return report_error(3, "the output is incomplete: {e.text()}")
  }

  0
}
