// The commands make and finish.
import server/scenarios { run_command }
import /src/budget { Memory }
import ./harness { FakeMemory, answer, refusal, with_tool }

with Memory = FakeMemory {}

test "make prints a puzzle that the other commands read" with scenarios {
  with_tool(() => {
    made = run_command("make 2 3 --seed 1").stdout
    expect made == """
      # seed: 1
      # loops at first: 40
      #
      # row  column  clue  loops left  loops without it
      #   1       3     2          11                 2
      #   2       1     2           4                 3
      #   1       1     2           2                 2
      #   1       2     2           1                 2
      #
      # ┌───────┐   ·
      # │ 2   2 │ 2
      # │   ·   └───┐
      # │ 2         │
      # └───────────┘

      2 2 2
      2 . .

      """
    expect run_command("count", input: made).stdout.starts_with("loops: 1\n")
  })
}

test "a fresh seed is printed, and gives the same puzzle again" with scenarios {
  with_tool(() => {
    made = run_command("make 5 4").stdout
    seed = made.lines()[0].trim_prefix("# seed: ")
    expect run_command("make 5 4 --seed {seed}") == answer(made)
  })
}

test "finish keeps the clues that it's given, unless they're spare" with scenarios {
  with_tool(() => {
    stdout = """
      # seed: -7
      # loops at first: 1
      #
      # row  column  clue  loops left  loops without it
      #   1       1     4       given           dropped
      #   1       2     1       given                 3
      #
      # ┌───┐   ·
      # │   │ 1
      # └───┘   ·

      . 1

      """
    expect run_command("finish --seed -7", input: "4 1") == answer(stdout)
    expect run_command("finish", input: "0") == refusal(1, "no loop meets these clues")
    expect run_command("finish", input: "23\n32")
      == refusal(1, "no clues can leave just one of this puzzle's loops")
    expect run_command("finish --seed 1", input: "23\n32\n")
      == refusal(1, "no clues can leave just one of this puzzle's loops")
  })
}

test "finish only drops clues from a draft that has one in every cell" with scenarios {
  with_tool(() => {
    stdout = """
      # seed: -7
      # loops at first: 1
      #
      # row  column  clue  loops left  loops without it
      #   1       1     3       given           dropped
      #   1       2     2       given           dropped
      #   1       3     2       given           dropped
      #   1       4     0       given           dropped
      #   2       1     2       given                11
      #   2       2     1       given           dropped
      #   2       3     2       given                 7
      #   2       4     2       given           dropped
      #   3       1     2       given                 3
      #   3       2     1       given           dropped
      #   3       3     1       given                 4
      #   3       4     3       given           dropped
      #   4       1     3       given                13
      #   4       2     2       given                 2
      #   4       3     2       given                 5
      #   4       4     1       given                11
      #
      # ┌───────┐   ·   ·
      # │       │
      # └───┐   └───┐   ·
      #   2 │     2 │
      # ·   │   ·   └───┐
      #   2 │     1     │
      # ┌───┘   ┌───────┘
      # │ 3   2 │ 2   1
      # └───────┘   ·   ·

      . . . .
      2 . 2 .
      2 . 1 .
      3 2 2 1

      """
    input = "3 2 2 0\n2 1 2 2\n2 1 1 3\n3 2 2 1\n"
    expect run_command("finish --seed -7", input) == answer(stdout)
  })
}
