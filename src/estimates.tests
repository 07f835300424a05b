import ./counting
import ./grid { Grid }
import ./plain
import ./puzzle { Puzzle }
import ./sweep { sweep }

fn expect_close_estimates(puzzle: Puzzle, clue: Clue) {
  expected = plain.Loops.of(puzzle)
  if expected.count().is_zero() { return }
  loops = sweep(puzzle)
  first = Boundary {}
  var boundaries = [first]
    + boundary.arrivals_after(loops, 0, first.arrivals).map(arrivals => Boundary { arrivals })
  for line, counts in counting.by_line(loops) { boundaries[line].set_endings(counts) }

  // Every third cell is left out, so that a group's cells aren't all side by side.
  clues =
    List<Clue?>.filled_by(puzzle.clues.size, cell => if cell % 3 == clue % 3 { none } else { clue })
  shares = expected.shares(puzzle.grid)
  for cell, estimate in estimates(loops, boundaries, clues) {
    expect (estimate is none) == (clues[cell] is none)
    if estimate is some(share) { expect (share - shares[cell][clue]).abs() < rounding / 10.0 }
  }
}

test "an estimate is well within its limit" (draft: plain.Draft, clue: Clue) {
  expect_close_estimates(draft.puzzle(), clue)
}

test "an estimate is well within its limit when the counts have several limbs" {
  expect_close_estimates(Puzzle.blank(Grid.of(2, 130)), each(1, 2))
}
