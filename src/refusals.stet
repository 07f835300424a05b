// The wording and the exit code of each way that a run can end without an answer. Only a bad
// command line is worded elsewhere, in options.stet.
import io
import system
import ./budget { Shortage }
import ./grid { max_width }
import ./puzzle { Impossible, ParseError }

pub table Cause | exit_code: u8 {
  no_answer     | 1
  bad_input     | 2
  lost_output   | 3
  system_limit  | 102
}

pub data Refusal { cause: Cause, message: Text }

// Prints the message on standard error, with any control characters escaped, and returns the code.
pub fn Refusal.report(self) -> u8 {
  io.report(@cause.exit_code, "loops: {system.unquoted_line(@message)}")
}

pub fn unreadable(error: io.Error) -> Refusal {
  if error.reason is :too_many { return system_limit("the system won't open another file") }
  Refusal { cause: :bad_input, message: "{error}" }
}

pub fn mistyped(mistake: ParseError) -> Refusal {
  message = match mistake {
    :no_rows => "the puzzle has no rows"
    :unknown_symbol(line) => "line {line}: write each cell as a digit from 0 to 4, or a period"
    :uneven_row(line) => "line {line}: this row isn't as long as the first"
    :second_puzzle(line) => "line {line}: a second puzzle starts here. Give one at a time"
  }

  Refusal { cause: :bad_input, message }
}

pub const too_wide = Refusal {
  cause: :bad_input,
  message: "a grid can't have over {max_width} cells in both directions",
}

pub fn impossible(reason: Impossible) -> Refusal {
  message = match reason {
    :no_loop => "no loop meets these clues"
    :many_loops => "more than one loop meets these clues"
    :only_twins => "no clues can leave just one of this puzzle's loops"
    :needs_barred_clues(seed) =>
      "the clues that --without allows can't single out this seed's loop (--seed {seed}). "
        + "Try another --seed, or fewer digits"
    :too_hard => "even a clue in every cell isn't enough. Try a larger --depth"
    :too_hard_if_barred =>
      "the clues that --without allows aren't enough. Try a larger --depth, or fewer digits"
    :no_depth => "no depth is enough, even with a clue in every cell"
    :no_depth_if_barred =>
      "no depth is enough with the clues that --without allows. Try fewer digits"
  }

  Refusal { cause: :no_answer, message }
}

pub const too_many_nodes = Refusal {
  cause: :no_answer,
  message: "the diagram needs more nodes than fit in 32 bits",
}

pub fn short_of(shortage: Shortage) -> Refusal {
  match shortage {
    :over_budget(megabytes, has_empty_cell) => {
      clues = if has_empty_cell { "more clues, " } else { "" }
      advice = "Try {clues}a smaller grid or a larger --memory"
      message = "this needs more than {megabytes} MB of memory. {advice}"
      Refusal { cause: :no_answer, message }
    }
    :no_thread => system_limit("the system refused a thread to watch memory with")
    :no_measurement => system_limit("the system won't say how much memory this holds")
  }
}

pub fn unwritable(error: io.Error) -> Refusal {
  Refusal { cause: :lost_output, message: "the output is incomplete: {error.text()}" }
}

fn system_limit(reason: Str) -> Refusal {
  message = "{reason}. Try raising the system's limits (see ulimit -a)"
  Refusal { cause: :system_limit, message }
}
