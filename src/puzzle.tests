import ./grid { TooWide }

test "spaces, blank lines and comments are ignored" {
  puzzle = Puzzle.parse("# by Zoë\n\n3 . 0\r\n\t.24 # the last row")
  expect puzzle.grid == Grid.of(2, 3)
  expect puzzle.clues == [3, none, 0, none, 2, 4]
  expect puzzle.cells_with_clues() == [0, 2, 4, 5]
  expect puzzle.text() == "3 . 0\n. 2 4\n"
}

test "a mistake is refused, with its line" {
  expect Puzzle.parse("") fails ParseError.no_rows
  expect Puzzle.parse("# nothing\n \n") fails ParseError.no_rows
  expect Puzzle.parse("..\n\n.5") fails ParseError.unknown_symbol(3)
  expect Puzzle.parse("..\n...") fails ParseError.uneven_row(2)
  expect Puzzle.parse("{".".repeat(21)}\n".repeat(21)) fails TooWide {}
}

test "the first heading between two rows starts a second puzzle" {
  expect Puzzle.parse("# seed: 1\n..\n\n# depth:\n# seed: 2\n\n...") fails ParseError.second_puzzle(
    4
  )
}

test "a comment that only resembles a heading doesn't start a second puzzle" {
  between = each(" # seed: 1", "\n # seed: 1", "\n#seed: 1", "\n# seeds: 1", "\n# its depth: 1")
  expect Puzzle.parse("3.{between}\n..") == Puzzle.parse("3.\n..")
}

table Line  | symbols: Str {
  row       | "3.."
  commented | ". 0 2 # a row"
  blank     | ""
  comment   | "# a note"
  heading   | "# seed: 1"
  short_row | "1"
  mistyped  | "..5"
}

table Ending | symbols: Str {
  lf         | "\n"
  cr_lf      | "\r\n"
  cr         | "\r"
}

type Reading = accepted(Puzzle) | refused(ParseError)

fn reading_of(text: Str) -> Reading {
  Reading.accepted(Puzzle.parse(text)) catch ParseError(mistake) { :refused(mistake) }
}

test "line endings change neither a puzzle nor a mistake's line" (lines: List<(Line, Ending)>) {
  var mixed = "", usual = ""
  for (line, ending) in lines {
    // A newline right after a carriage return is part of the same ending.
    is_one_ending = mixed.ends_with("\r") and line == :blank and ending == :lf
    if not is_one_ending { usual.add("{line.symbols}\n") }
    mixed.add("{line.symbols}{ending.symbols}")
    expect reading_of(mixed) == reading_of(usual)
  }
}

test "a puzzle's text reads back the same" (clues: [Clue?; 12]) {
  columns = each(1, 3, 4, 12)
  puzzle = Puzzle { grid: Grid.of(12 / columns, columns), clues: copy clues[..] }
  expect Puzzle.parse(puzzle.text()) == puzzle
}
