import ./by_hand { Single, left_open }
import ./grid { Grid }
import ./model
import ./plain
import ./puzzle { Clue }
import ./setter
import ./wide

test "the table is the plain solver's, and ends once no depth improves on it" (single: Single) {
  puzzle = single.puzzle()
  open = grade(puzzle).open_by_depth
  expect open == List.filled_by(open.size, depth => left_open(puzzle, depth))
  expect open.find(left_open(puzzle, by_hand.unlimited)) == open.size - 1
}

fn expect_graded_if_single(puzzle: Puzzle, loops: Int) {
  match loops {
    0 => expect grade(puzzle) fails Impossible.no_loop
    1 => expect grade(puzzle).solution.solves(puzzle)
    else => expect grade(puzzle) fails Impossible.many_loops
  }
}

test "a small puzzle is graded just if it has one loop" (sample: model.Sample) {
  expect_graded_if_single(sample.puzzle(), model.solutions(sample.puzzle()).size)
}

test "a puzzle with one clue changed is graded just if it still has one loop" (
  single: Single,
  clue: Clue,
) {
  puzzle = single.puzzle()
  for cell in puzzle.cells_with_clues() {
    for changed in [puzzle.with_clue(cell, none), puzzle.with_clue(cell, clue)] {
      loops = plain.count(changed).to_u64() else panic("the grid is small")
      expect_graded_if_single(changed, Int(loops))
    }
  }
}

test "a blank cell takes two rounds to cross every edge" {
  expect grade(Puzzle.parse(".")).open_by_depth == [4, 4, 0]
}

fn transposed(puzzle: Puzzle) -> Puzzle {
  Grid { rows, columns } = puzzle.grid
  clues = List.filled_by(rows * columns, cell => puzzle.clues[cell % rows * columns + cell / rows])
  Puzzle { grid: Grid { rows: columns, columns: rows }, clues }
}

fn mirrored(puzzle: Puzzle) -> Puzzle {
  Puzzle {
    ..puzzle,
    clues: puzzle.clues.chunks(puzzle.grid.columns).list().flat_map(row => row.reversed()),
  }
}

fn expect_one_grade_all_eight_ways(take puzzle: Puzzle) {
  open = grade(puzzle).open_by_depth
  for step in 1..8 {
    puzzle = if step % 2 == 0 { transposed(puzzle) } else { mirrored(puzzle) }
    expect grade(puzzle).open_by_depth == open
  }
}

test "turning or mirroring a puzzle doesn't change its grade" (single: Single, seed: Int) {
  expect_one_grade_all_eight_ways(single.puzzle())
  finished = setter.finish(wide.draft(13, 60, seed), seed) catch Impossible(:only_twins) { return }
  expect_one_grade_all_eight_ways(finished.puzzle)
}
