// The command ease.
import server/scenarios { run_command }
import /src/budget { Memory }
import ./harness { FakeMemory, answer, deep, refusal, too_deep, with_tool }

with Memory = FakeMemory {}

test "ease prints the clues that it adds, and adds none the next time" with scenarios {
  with_tool(() => {
    made = run_command("make 4 4 --seed 3").stdout
    eased = """
      # depth: 0
      #
      # row  column  clue  open without it
      #   1       2     2               18
      #   3       1     2               10
      #   3       4     3                7

      3 2 2 0
      2 . . 2
      2 . . 3
      3 . . 1

      """
    expect run_command("ease --depth 0", input: made) == answer(eased)
    expect run_command("ease --depth 3", input: eased)
      == answer("# depth: 0\n\n3 2 2 0\n2 . . 2\n2 . . 3\n3 . . 1\n")
  })
}

test "ease prints the result's own depth, which may be less than was asked for" with scenarios {
  with_tool(() => {
    scenarios.write_file("p.txt", deep)
    stdout = """
      # depth: 1
      #
      # row  column  clue  open without it
      #   4       4     2               33
      #   1       4     1               19

      0 . . 1 . 1 2
      . . 0 . 3 . .
      . 0 . 3 . . .
      . . 0 2 . . .
      . . 3 . 1 3 .
      . . . . 1 2 1
      3 . 0 . . . .

      """
    expect run_command("ease p.txt --depth 2 --memory 200") == answer(stdout)
  })
}

test "ease goes by reading order on a wide grid" with scenarios {
  with_tool(() => {
    input = "13.21..3\n..3....2\n.....2.3\n322.....\n..3...0.\n"
    stdout = """
      # depth: 1
      #
      # row  column  clue  open without it
      #   2       1     2               73
      #   3       1     2               57
      #   4       8     1               33
      #   4       5     2               31
      #   4       7     1               28

      1 3 . 2 1 . . 3
      2 . 3 . . . . 2
      2 . . . . 2 . 3
      3 2 2 . 2 . 1 1
      . . 3 . . . 0 .

      """
    expect run_command("ease --depth 1", input) == answer(stdout)
  })
}

test "ease suggests a larger depth if no clues are enough" with scenarios {
  with_tool(() => {
    expect run_command("ease --depth 0", input: too_deep)
      == refusal(1, "even a clue in every cell isn't enough. Try a larger --depth")
    stdout = """
      # depth: 1
      #
      # row  column  clue  open without it
      #   1       5     3               60
      #   2       5     1               58
      #   1       1     2               33

      2 . . 2 3
      . 3 1 3 1
      1 . . . .
      2 . 3 . 2
      . . . . .

      """
    expect run_command("ease --depth 1", input: too_deep) == answer(stdout)
  })
}

test "ease needs a depth, which can be any whole number" with scenarios {
  with_tool(() => {
    stdout = run_command("ease --depth 60", input: too_deep).stdout
    for depth in ["9223372036854775807", "99999999999999999999"] {
      expect run_command("ease --depth {depth}", input: too_deep) == answer(stdout)
    }

    for depth in ["-1", "1.5", "none", "-99999999999999999999"] {
      expect run_command("ease --depth {depth}", input: too_deep)
        == refusal(2, "--depth must be a whole number, 0 or more (see --help)")
    }

    for command in ["ease", "ease --depth", "ease --depth=", "grade --depth 1"] {
      refused = run_command(command, input: too_deep)
      expect refused.exit_code == 2 and refused.stdout == "" and refused.stderr.contains("--depth")
    }
  })
}
