// Reads the command line and the puzzle, and prints a report.
import cli
import io
import system
import ./budget { Shortage }
import ./commands
import ./grid { TooWide, max_width }
import ./numbering { TooMany }
import ./options { Options }
import ./puzzle { Impossible, ParseError }

fn describe(mistake: ParseError) -> Text {
  match mistake {
    :no_rows => "the puzzle has no rows"
    :unknown_symbol(line) => "line {line}: write each cell as a digit from 0 to 4, or a period"
    :uneven_row(line) => "line {line}: this row isn't as long as the first"
    :second_puzzle(line) => "line {line}: a second puzzle starts here. Give one at a time"
  }
}

// Prints the message on standard error, with any control characters escaped, and returns the code.
fn report_error(exit_code: u8, message: Str) -> u8 {
  io.report(exit_code, "loops: {system.unquoted_line(message)}")
}

fn refuse(shortage: Shortage) -> u8 {
  match shortage {
    :over_budget(megabytes, has_empty_cell) => {
      clues = if has_empty_cell { "more clues, " } else { "" }
      advice = "Try {clues}a smaller grid or a larger --memory"
      report_error(1, "this needs more than {megabytes} MB of memory. {advice}")
    }
    :no_thread => report_system_limit("the system refused a thread to watch memory with")
    :no_measurement => report_system_limit("the system won't say how much memory this holds")
  }
}

fn report_system_limit(reason: Str) -> u8 {
  report_error(102, "{reason}. Try raising the system's limits (see ulimit -a)")
}

fn run_within_budget(options: Options) -> Text {
  budget.run_within(
    options.memory,
    () => commands.puzzle_for(options.command, options.memory),
    (puzzle, room) => commands.run(options.command, puzzle, room),
    shortage => refuse(shortage),
  )
}

fn main() -> u8 {
  options = cli.read<Options>("loops") catch e { return cli.report(e) }
  output = run_within_budget(options) catch e {
    return match e {
      io.Error { reason: :too_many, .. } =>
        report_system_limit("the system won't open another file")
      io.Error(reason) => report_error(2, "{reason}")
      ParseError(mistake) => report_error(2, describe(mistake))
      TooWide(_) => report_error(2, "a grid can't have over {max_width} cells in both directions")
      Impossible(reason) => report_error(1, reason.message())
      Shortage(shortage) => refuse(shortage)
      TooMany(_) => report_error(1, "the diagram needs more nodes than fit in 32 bits")
    }
  }

  io.with_stdout(add => add(output)) catch e {
    return report_error(3, "the output is incomplete: {e.text()}")
  }

  0
}
