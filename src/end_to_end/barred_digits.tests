// The option --without.
import server/scenarios { CommandResult, run_command }
import /src/budget { Memory }
import /src/puzzle { Clue }
import ./harness { FakeMemory, answer, deep, refusal, too_deep, with_tool }

with Memory = FakeMemory {}

fn needs_barred_clues(seed: Int) -> CommandResult {
  reason = "the clues that --without allows can't single out this seed's loop (--seed {seed})"
  refusal(1, "{reason}. Try another --seed, or fewer digits")
}

fn seed_in(outcome: CommandResult) -> Int {
  words = "{outcome.stdout}{outcome.stderr}".replace(")", " ")
  words.words().filter_map(word => word.to_int()).first() else panic("no seed is given")
}

test "make sets the seed's loop without zeros" with scenarios {
  with_tool(() => {
    stdout = """
      # seed: 32
      # loops at first: 80,626
      #
      # row  column  clue  loops left  loops without it
      #   1       3     3      14,800                15
      #   2       1     3       3,005                20
      #   1       1     3         684                13
      #   1       5     3         152                10
      #   4       5     3          38                11
      #   4       4     1           4                10
      #   4       2     1           1                 4
      #
      # ┌───────┐   ┌───────┐
      # │ 3     │ 3 │     3 │
      # └───┐   └───┘   ┌───┘
      #   3 │           │
      # ┌───┘   ·   ·   │   ·
      # │               │
      # │   ·   ·   ·   └───┐
      # │     1       1   3 │
      # └───────────────────┘

      3 . 3 . 3
      3 . . . .
      . . . . .
      . 1 . 1 3

      """
    expect run_command("make 4 5 --seed 32 --without 0") == answer(stdout)
  })
}

test "barred digits can be repeated, and come in any order" with scenarios {
  with_tool(() => {
    stdout = """
      # seed: 29
      # loops at first: 9,349
      #
      # row  column  clue  loops left  loops without it
      #   4       1     1       2,564                 6
      #   2       4     1         760                 8
      #   2       1     1         227                 4
      #   4       4     2          68                 5
      #   2       3     2          16                 6
      #   1       3     2           4                 5
      #   4       2     2           2                 3
      #   3       4     2           1                 2
      #
      # ·   ·   ·   ┌───┐
      #           2 │   │
      # ·   ·   ┌───┘   │
      #   1     │ 2   1 │
      # ┌───────┘   ·   │
      # │             2 │
      # └───────┐   ┌───┘
      #   1   2 │   │ 2
      # ·   ·   └───┘   ·

      . . 2 .
      1 . 2 1
      . . . 2
      1 2 . 2

      """
    expect run_command("make 4 4 --without 303 --seed 29") == answer(stdout)
    expect run_command("make 4 4 --without 0 --seed 29 --without 3") == answer(stdout)
  })
}

test "finish keeps given clues that have a barred digit" with scenarios {
  with_tool(() => {
    scenarios.write_file("draft.txt", "0....\n.....\n...0.\n.....\n")
    stdout = """
      # seed: 11
      # loops at first: 1,759
      #
      # row  column  clue  loops left  loops without it
      #   1       1     0       given                15
      #   3       4     0       given                12
      #   3       2     3         218                14
      #   1       3     3          55                 4
      #   2       2     2          13                 6
      #   4       4     1           3                 4
      #   1       5     1           1                 3
      #
      # ·   ·   ┌───┐   ·   ·
      #   0     │ 3 │     1
      # ·   ·   │   └───────┐
      #       2 │           │
      # ·   ┌───┘   ·   ·   │
      #     │ 3       0     │
      # ·   └───┐   ·   ·   │
      #         │     1     │
      # ·   ·   └───────────┘

      0 . 3 . 1
      . 2 . . .
      . 3 . 0 .
      . . . 1 .

      """
    expect run_command("finish draft.txt --seed 11 --without 0") == answer(stdout)
  })
}

test "ease keeps given clues that have a barred digit" with scenarios {
  with_tool(() => {
    input = ". . 0 1 2 2\n. . . . . .\n0 . . . 0 .\n. 3 3 . . .\n. . . 2 . 2\n3 1 . . . .\n"
    stdout = """
      # depth: 1
      #
      # row  column  clue  open without it
      #   3       4     2               34
      #   4       1     1               32

      . . 0 1 2 2
      . . . . . .
      0 . . 2 0 .
      1 3 3 . . .
      . . . 2 . 2
      3 1 . . . .

      """
    expect run_command("ease --depth 1 --without 0", input) == answer(stdout)
  })
}

test "ease bars the digits of every --without, at a depth that's too large for a word"
    with scenarios {
  with_tool(() => {
    stdout = """
      # depth: 3
      #
      # row  column  clue  open without it
      #   1       3     1               56

      . . 1 2 .
      . 3 1 3 .
      1 . . . .
      2 . 3 . 2
      . . . . .

      """
    command = "ease --depth 99999999999999999999 --without 2 --without 3"
    expect run_command(command, input: too_deep) == answer(stdout)
  })
}

test "barring every digit changes nothing if no clue has to be added" with scenarios {
  with_tool(() => {
    command = each("make 1 1 --seed 1", "finish --seed 1", "ease --depth 8")
    stdout = run_command(command, input: deep).stdout
    expect run_command("{command} --without 01234", input: deep) == answer(stdout)
  })
}

test "a loop that needs a barred clue is refused" with scenarios {
  with_tool(() => {
    expect run_command("make 4 4 --seed 4711 --without 0123") == needs_barred_clues(4711)
    expect run_command("finish blank --seed 3 --without 123") == needs_barred_clues(3)
    fresh = run_command("make 4 4 --without 01234")
    expect fresh == needs_barred_clues(seed_in(fresh))
  })
}

test "whether it's answered or refused, a run gives the seed that repeats it" (
  seed: Int?,
  first: Clue,
  second: Clue,
) with scenarios {
  with_tool(() => {
    command = "{each("make 4 4", "finish blank")} --without {first}{second}"
    outcome = run_command(if seed is some(given) { "{command} --seed {given}" } else { command })
    expect seed is none or seed == seed_in(outcome)
    expect run_command("{command} --seed {seed_in(outcome)}") == outcome
  })
}

test "ease only blames the barred digits if they would be enough" with scenarios {
  with_tool(() => {
    reason = "the clues that --without allows aren't enough"
    expect run_command("ease --depth 1 --without 0123", input: deep)
      == refusal(1, "{reason}. Try a larger --depth, or fewer digits")
    expect run_command("ease --depth 0 --without 0", input: too_deep)
      == refusal(1, "even a clue in every cell isn't enough. Try a larger --depth")
  })
}

test "ease doesn't suggest a larger depth if none would do" with scenarios {
  with_tool(() => {
    hopeless =
      refusal(1, "no depth is enough with the clues that --without allows. Try fewer digits")
    command = "ease --depth {each(0, 1, 999_999)} --without {each("123", "0123")}"
    expect run_command(command, input: too_deep) == hopeless
  })
}

test "only the digits 0 to 4 can be barred" with scenarios {
  with_tool(() => {
    command = each("make 4 4", "finish", "ease --depth 1")
    rule = "must be one or more of the digits 0 to 4, with nothing between them"
    for digits in ["05", "0,3", "", " ", "0 3", "0.", "-0", "+1", "a", "\u{660}"] {
      expect run_command("{command} --without '{digits}'", input: "33\n")
        == refusal(2, "--without {rule} (see --help)")
    }
  })
}

test "--without needs a value, and a command that adds clues" with scenarios {
  with_tool(() => {
    others = ["count", "solve", "weigh", "grade"].map(name => "{name} --without 0")
    for command in others + ["finish --without", "finish --without="] {
      refused = run_command(command, input: "33\n")
      expect refused.exit_code == 2 and refused.stdout == ""
      expect refused.stderr.contains("--without")
    }
  })
}
