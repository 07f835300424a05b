// Reads the command line, runs the command within its budget, and prints the answer or a refusal.
import cli
import io
import ./budget { Shortage }
import ./commands
import ./grid { TooWide }
import ./numbering { TooMany }
import ./options { Options }
import ./puzzle { Impossible, ParseError }
import ./refusals

pub fn main() -> u8 {
  Options { command, memory } = cli.read<Options>("loops") catch e { return cli.report(e) }
  output = budget.run_within(
    memory,
    () => commands.puzzle_for(command, memory),
    (puzzle, room) => commands.run(command, puzzle, room),
    shortage => refusals.short_of(shortage).report(),
  ) catch e {
    refusal = match e {
      io.Error(error) => refusals.unreadable(error)
      ParseError(mistake) => refusals.mistyped(mistake)
      TooWide(_) => refusals.too_wide
      Impossible(reason) => refusals.impossible(reason)
      TooMany(_) => refusals.too_many_nodes
      Shortage(shortage) => refusals.short_of(shortage)
    }

    return refusal.report()
  }

  io.with_stdout(add => add(output)) catch e { return refusals.unwritable(e).report() }

  0
}
