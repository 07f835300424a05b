import ./grid { Grid }
import ./model
import ./plain
import ./puzzle { Puzzle }
import ./sweep { sweep }

const rounding = 1e-12

fn all_shares(puzzle: Puzzle) -> List<[F64; 5]> {
  loops = sweep(puzzle).merged()
  shares(loops, counting.by_line(loops), List.filled_by(puzzle.clues.size, cell => cell))
}

test "a clue's share is the fraction of the listed loops that it's true of" (sample: model.Sample) {
  puzzle = sample.puzzle()
  listed = model.solutions(puzzle)
  if listed.is_empty() { return }
  for cell, by_clue in all_shares(puzzle) {
    for clue, share in by_clue {
      left = listed.count(found => found.sides_used(puzzle.grid, cell) == clue)
      expect (share - F64(left) / F64(listed.size)).abs() < rounding
    }
  }
}

test "shares agree with exact counts, even those that are too large for a float" {
  puzzle = Puzzle.blank(each(Grid.of(6, 6), Grid.of(2, 900)))
  loops = sweep(puzzle).merged()
  total = counting.count(loops).to_integer()
  cells = [0, 14, puzzle.grid.cell_count() - 2]
  found = shares(loops, counting.by_line(loops), cells)
  for i, cell in cells {
    for clue, share in found[i] {
      left = counting.count(sweep(puzzle.with_clue(cell, clue))).to_integer()
      exact = left.divide_to_float(total) else panic("the grid has loops")
      expect (share - exact).abs() < rounding
    }
  }
}

test "shares are rounded just as the plain version's are" (draft: plain.Draft) {
  puzzle = draft.puzzle()
  expected = plain.Loops.of(puzzle)
  if expected.count().is_zero() { return }
  expect all_shares(puzzle) == expected.shares(puzzle.grid)
}
