// These tests run the real main on a simulated machine.
import server/scenarios { CommandResult, run_command, start_command }

fn with_tool(scene: fn()) {
  scenarios.run(main, autostart: false, files: [("blank", "....\n....\n....\n....\n")], scene)
}

fn refusal(exit_code: u8, message: Str) -> CommandResult {
  CommandResult { exit_code, stderr: "loops: {message}\n" }
}

test "count reads a file or standard input" with scenarios {
  with_tool(() => {
    expect run_command("count blank").stdout.starts_with("loops: 9,349\nnodes: ")
    expect run_command("count", input: "4 .") == CommandResult { stdout: "loops: 1\nnodes: 4\n" }
    expect run_command("count", input: "0") == CommandResult { stdout: "loops: 0\nnodes: 0\n" }
  })
}

test "solve draws a loop, and says whether there are others" with scenarios {
  with_tool(() => {
    expect run_command("solve", input: "33")
      == CommandResult { stdout: "The only loop:\n┌───────┐\n│ 3   3 │\n└───────┘\n" }
    expect run_command("solve blank").stdout.starts_with("One of 9,349 loops:\n")
    expect run_command("solve", input: "4.4") == refusal(1, "no loop meets these clues")
  })
}

test "weigh shows how much each clue matters" with scenarios {
  with_tool(() => {
    expect run_command("weigh", input: "3.0").stdout == """
      loops: 0
      row  column  clue  loops without it
        1       1     3                 1
        1       3     0                 2

      """
    expect run_command("weigh blank") == CommandResult { stdout: "loops: 9,349\n" }
  })
}

test "a byte-order mark at the start is ignored" with scenarios {
  with_tool(() => {
    draft = "\u{feff}3.\r\n..\r\n"
    scenarios.write_file("draft.txt", draft)
    stdout = "loops: 4\nrow  column  clue  loops without it\n  1       1     3                13\n"
    expect run_command("weigh draft.txt") == CommandResult { stdout }
    expect run_command("weigh", input: draft) == CommandResult { stdout }
  })
}

test "make prints a puzzle that the other commands read" with scenarios {
  with_tool(() => {
    made = run_command("make 2 3 --seed 1").stdout
    expect made == """
      # seed: 1
      # loops at first: 40
      #
      # row  column  clue  loops left  loops without it
      #   1       3     2          11                 2
      #   2       1     2           4                 3
      #   1       1     2           2                 2
      #   1       2     2           1                 2
      #
      # ┌───────┐   ·
      # │ 2   2 │ 2
      # │   ·   └───┐
      # │ 2         │
      # └───────────┘

      2 2 2
      2 . .

      """
    expect run_command("count", input: made).stdout.starts_with("loops: 1\n")
  })
}

test "a fresh seed is printed, and gives the same puzzle again" with scenarios {
  with_tool(() => {
    made = run_command("make 5 4").stdout
    seed = made.lines()[0].trim_prefix("# seed: ")
    expect run_command("make 5 4 --seed {seed}") == CommandResult { stdout: made }
  })
}

test "finish keeps the clues that it's given, unless they're spare" with scenarios {
  with_tool(() => {
    expect run_command("finish --seed -7", input: "4 1").stdout == """
      # seed: -7
      # loops at first: 1
      #
      # row  column  clue  loops left  loops without it
      #   1       1     4       given           dropped
      #   1       2     1       given                 3
      #
      # ┌───┐   ·
      # │   │ 1
      # └───┘   ·

      . 1

      """
    expect run_command("finish", input: "0") == refusal(1, "no loop meets these clues")
    expect run_command("finish", input: "23\n32")
      == refusal(1, "no clues can leave just one of this puzzle's loops")
  })
}

test "bad input is refused with 2" with scenarios {
  with_tool(() => {
    expect run_command("count x") == refusal(2, "\"x\": no such file or folder")
    expect run_command("count") == refusal(2, "the puzzle has no rows")
    expect run_command("count", input: ['.', '\n', 0xff])
      == refusal(2, "line 2: write each cell as a digit from 0 to 4, or a period")
    expect run_command("count", input: "..\n.")
      == refusal(2, "line 2: this row isn't as long as the first")
    expect run_command("count", input: "{".".repeat(21)}\n".repeat(21))
      == refusal(2, "a grid can't have over 20 cells in both directions")
    expect run_command("make 21 21")
      == refusal(2, "a grid can't have over 20 cells in both directions")
    expect run_command("make 0 3") == refusal(2, "ROWS must be 1 to 2147483647 (see --help)")
    expect run_command("").exit_code == 2
  })
}

test "a reader that goes away ends the tool with 141" with scenarios {
  with_tool(() => {
    process = start_command("count blank")
    process.close_output()
    expect process.wait_for_exit(1m) == 141
  })
}
