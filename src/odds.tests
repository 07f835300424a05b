import ./grid { Grid }
import ./model
import ./plain
import ./puzzle { Puzzle }
import ./sweep { sweep }

const rounding = 1e-12

test "a clue's share is the fraction of the listed loops that it's true of" (sample: model.Sample) {
  puzzle = sample.puzzle()
  listed = model.solutions(puzzle)
  if listed.is_empty() { return }
  loops = sweep(puzzle)
  odds = Odds.of(loops, Counts.of(loops))
  for cell in 0..puzzle.grid.cell_count() {
    for clue, share in odds.shares(loops, puzzle.grid.sides(cell)) {
      left = listed.count(found => found.sides_used(puzzle.grid, cell) == clue)
      expect (share - F64(left) / F64(listed.size)).abs() < rounding
    }
  }
}

test "shares agree with exact counts, even those that are too large for a float" {
  puzzle = Puzzle.blank(each(Grid.of(6, 6), Grid.of(2, 900)))
  loops = sweep(puzzle)
  total = counting.count(loops).to_integer()
  odds = Odds.of(loops, Counts.of(loops))
  for cell in [0, 14, puzzle.grid.cell_count() - 2] {
    for clue, share in odds.shares(loops, puzzle.grid.sides(cell)) {
      left = counting.count(sweep(puzzle.with_clue(cell, clue))).to_integer()
      exact = left.divide_to_float(total) else panic("the grid has loops")
      expect (share - exact).abs() < rounding
    }
  }
}

test "shares are rounded just as the plain version's are" (draft: plain.Draft) {
  puzzle = draft.puzzle()
  loops = sweep(puzzle)
  if counting.count(loops).is_zero() { return }
  odds = Odds.of(loops, Counts.of(loops))
  for cell, expected in plain.Loops.of(puzzle).shares(puzzle.grid) {
    expect odds.shares(loops, puzzle.grid.sides(cell)) == expected
  }
}
