// The command grade, and the puzzles that it and ease refuse.
import server/scenarios { run_command }
import /src/budget { Memory }
import ./harness { FakeMemory, answer, deep, refusal, too_deep, with_tool }

with Memory = FakeMemory {}

test "grade prints the depth, and the edges left open up to it" with scenarios {
  with_tool(() => {
    made = run_command("make 4 4 --seed 3").stdout
    expect run_command("grade", input: made)
      == answer("depth: 1\ndepth  open edges\n    0          24\n    1           0\n")
    scenarios.write_file("p.txt", deep)
    stdout = """
      depth: 8
      depth  open edges
          0          77
          1          49
          2          47
          3          33
          4          33
          5          33
          6          33
          7          33
          8           0

      """
    expect run_command("grade p.txt") == answer(stdout)
  })
}

test "if no depth succeeds, grade stops at the last that helps" with scenarios {
  with_tool(() => {
    stdout = """
      depth: none
      depth  open edges
          0          60
          1          60
          2          60
          3          60
          4          59
          5          58
          6          58
          7          58
          8          58
          9          58
         10          58
         11          58
         12          58
         13          58
         14          56

      """
    expect run_command("grade", input: too_deep) == answer(stdout)
  })
}

test "a puzzle needs exactly one loop to be solved by hand" with scenarios {
  with_tool(() => {
    command = each("grade", "ease --depth 2")
    expect run_command(command, input: "4.4") == refusal(1, "no loop meets these clues")
    for input in ["3...\n..0.\n....\n", "23\n32"] {
      expect run_command(command, input) == refusal(1, "more than one loop meets these clues")
    }

    expect run_command(command) == refusal(2, "the puzzle has no rows")
  })
}
