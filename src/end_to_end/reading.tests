// Reading a puzzle, and refusing bad input.
import server/scenarios { CommandResult, run_command }
import /src/budget { Memory }
import /src/grid { Grid }
import /src/puzzle { ParseError, Puzzle }
import /src/refusals { Refusal }
import /src/report
import ./harness { FakeMemory, answer, refusal, too_deep, with_tool }

with Memory = FakeMemory {}

fn second_puzzle_at(line: Int) -> CommandResult {
  refusal(2, "line {line}: a second puzzle starts here. Give one at a time")
}

type SmallSide = Int where 1 <= it <= 4

data Saved { rows: SmallSide, columns: SmallSide, seed: Int, is_eased: Bool }

fn Saved.text(self) -> Text {
  made = report.finish(Puzzle.blank(Grid.of(@rows, @columns)), @seed, [])
  if @is_eased { report.ease(Puzzle.parse(made), 99, []) } else { made }
}

test "a byte-order mark at the start is ignored" with scenarios {
  with_tool(() => {
    draft = "\u{feff}3.\r\n..\r\n"
    scenarios.write_file("draft.txt", draft)
    stdout = "loops: 4\nrow  column  clue  loops without it\n  1       1     3                13\n"
    expect run_command("weigh draft.txt") == answer(stdout)
    expect run_command("weigh", input: draft) == answer(stdout)
  })
}

test "a lone carriage return ends a line, and its comment" with scenarios {
  with_tool(() => {
    stdout = """
      loops: 32
      row  column  clue  loops without it
        1       1     3               117
        2       3     0               278

      """
    expect run_command("weigh", input: "3... # top\r..0.\r....\r") == answer(stdout)
    expect run_command("count", input: "..\r\n..\r.5\n")
      == refusal(2, "line 3: write each cell as a digit from 0 to 4, or a period")
  })
}

test "two saved puzzles aren't read as one" with scenarios {
  with_tool(() => {
    made = run_command("make 4 4 --seed 3").stdout
    scenarios.write_file("book.txt", made.repeat(2))
    expect run_command("count book.txt") == second_puzzle_at(27)
    wider = run_command("ease --depth 1", input: too_deep).stdout
    expect run_command("grade", input: made + wider) == second_puzzle_at(27)
  })
}

test "whatever is saved after a puzzle is refused at its first line" (first: Saved, second: Saved) {
  text = if each(true, false) { first.text() } else { Puzzle.parse(first.text()).text() }
  _ = Puzzle.parse(text + second.text()) catch ParseError(mistake) {
    Refusal { cause, message } = refusals.mistyped(mistake)
    expect refusal(cause.exit_code, message) == second_puzzle_at(text.lines().size + 1)
    return
  }

  panic("two puzzles were read as one")
}

test "a heading above or below all the rows is only a comment" with scenarios {
  with_tool(() => {
    rows = "3 . 2 0\n\n2 . . 2\n# the lower half\n. . . .\n\n3 . . 1\n"
    expect run_command("grade", input: "# seed: 3\n# depth: 1\n{rows}# depth: 1\n")
      == answer("depth: 1\ndepth  open edges\n    0          24\n    1           0\n")
  })
}

test "bad input is refused with 2" with scenarios {
  with_tool(() => {
    expect run_command("count x") == refusal(2, "\"x\": no such file or folder")
    expect run_command("count") == refusal(2, "the puzzle has no rows")
    expect run_command("count", input: ['.', '\n', 0xff])
      == refusal(2, "line 2: write each cell as a digit from 0 to 4, or a period")
    expect run_command("count", input: "..\n.")
      == refusal(2, "line 2: this row isn't as long as the first")
    expect run_command("count", input: "# a draft\n3..\n\n.2\n")
      == refusal(2, "line 4: this row isn't as long as the first")
    expect run_command("count", input: "{".".repeat(21)}\n".repeat(21))
      == refusal(2, "a grid can't have over 20 cells in both directions")
    expect run_command("make 21 21")
      == refusal(2, "a grid can't have over 20 cells in both directions")
    expect run_command("make 21 21 --seed 1")
      == refusal(2, "a grid can't have over 20 cells in both directions")
    expect run_command("make 0 3") == refusal(2, "ROWS must be 1 to 2147483647 (see --help)")
    expect run_command("").exit_code == 2
  })
}
