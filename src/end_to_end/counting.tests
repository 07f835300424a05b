// The commands count, solve and weigh.
import server/scenarios { run_command }
import /src/budget { Memory }
import ./harness { FakeMemory, answer, refusal, with_tool }

with Memory = FakeMemory {}

test "count reads a file or standard input" with scenarios {
  with_tool(() => {
    expect run_command("count blank").stdout.starts_with("loops: 9,349\nnodes: ")
    expect run_command("count", input: "4 .") == answer("loops: 1\nnodes: 4\n")
    expect run_command("count", input: "0") == answer("loops: 0\nnodes: 0\n")
    expect run_command("count", input: "000\n000\n") == answer("loops: 0\nnodes: 0\n")
  })
}

test "solve draws a loop, and says whether there are others" with scenarios {
  with_tool(() => {
    expect run_command("solve", input: "33")
      == answer("The only loop:\n┌───────┐\n│ 3   3 │\n└───────┘\n")
    expect run_command("solve blank").stdout.starts_with("One of 9,349 loops:\n")
    expect run_command("solve", input: "4.4") == refusal(1, "no loop meets these clues")
    expect run_command("solve", input: "4..\n..4\n") == refusal(1, "no loop meets these clues")
  })
}

test "weigh shows how much each clue matters" with scenarios {
  with_tool(() => {
    stdout = """
      loops: 0
      row  column  clue  loops without it
        1       1     3                 1
        1       3     0                 2

      """
    expect run_command("weigh", input: "3.0") == answer(stdout)
    expect run_command("weigh blank") == answer("loops: 9,349\n")
  })
}

test "weigh prints weights that are too large for a word" with scenarios {
  with_tool(() => {
    input = """
      ...2...........................1............................
      ..................................................3.........

      """
    stdout = """
      loops: 6,841,950,121,383,271,039,089
      row  column  clue                loops without it
        1       4     2  12,278,817,083,313,117,792,411
        1      32     1  23,359,877,894,924,254,571,743
        2      51     3  53,154,602,630,604,446,945,085

      """
    expect run_command("weigh", input) == answer(stdout)
  })
}
