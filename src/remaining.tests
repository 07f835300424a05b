import random
import ./drawing { Drawing }
import ./grid { Grid }
import ./plain
import ./puzzle { Puzzle }
import ./recount { count_forward }
import ./sweep { sweep }
import ./wide

// The clues go in any order, and include those that leave every loop.
test "adding clues one at a time leaves the loops that a new sweep finds" (draft: plain.Draft) {
  puzzle = plain.Draft { ..draft, stray: none }.puzzle()
  var so_far = Puzzle.blank(puzzle.grid), cells = puzzle.cells_with_clues()
  var remaining = Remaining.of_sweep(sweep(so_far)), rng = random.new(draft.seed)
  rng.shuffle(edit cells)
  for cell in cells {
    clue = puzzle.clues[cell] else panic("the cell has a clue")
    remaining.add_clue(cell, clue)
    so_far = so_far.with_clue(cell, clue)
    expected = plain.Loops.of(so_far)
    expect remaining.total() == expected.count()
    middle = expected.count().shr(1)
    expect remaining.loop_at(middle) == expected.loop_at(middle)
  }
}

test "a clue of 4 leaves just its own cell's loop" {
  grid = Grid.of(3, 4)
  var remaining = Remaining.of_sweep(sweep(Puzzle.blank(grid)))
  remaining.add_clue(5, 4)
  expect remaining.total().to_u64() == 1 and remaining.loop_at(Nat.zero()) == grid.sides(5)[..]
}

// The row of zeros puts a loop on one side or the other, and the second side has far fewer. So at
// the wall, the scaled numbers can't tell how the loops are shared, and no cell may be ruled out.
test "the most telling clue is found where the estimates can't be trusted" {
  blank = Puzzle.blank(Grid.of(2, 210))
  puzzle = blank.with_clue(110, 0).with_clue(320, 0)
  expected = plain.Loops.of(puzzle)
  solution = Drawing.of(puzzle.grid, expected.loop_at(expected.count().shr(1)))
  var clues = List<Clue?>.filled(420, none)
  for cell in puzzle.cells_without_clues() { clues[cell] = solution.clue_at(cell) }
  shares = expected.shares(puzzle.grid)
  best = puzzle.cells_without_clues().min_by(cell => shares[cell][solution.clue_at(cell)])
  var remaining = Remaining.of_sweep(sweep(puzzle))
  expect remaining.screen.contenders(remaining.loops, remaining.boundaries, clues).size == 418
  expect remaining.most_telling(clues) == best
}

test "each clue that's chosen for a wide puzzle leaves the fewest loops" (
  width: wide.Width,
  seed: Int,
) {
  set_time_limit(120s)
  var puzzle = wide.draft(width, 30 + 2 * width, seed)
  var remaining = Remaining.of_sweep(sweep(puzzle))
  solution = Drawing.of(puzzle.grid, remaining.loop_at(remaining.total().shr(1)))
  while remaining.total().to_u64() != 1 {
    var clues = List<Clue?>.filled(puzzle.clues.size, none), left = List<u64>()
    for cell in puzzle.cells_without_clues() {
      clues[cell] = solution.clue_at(cell)
      left.push(count_forward(puzzle.with_clue(cell, clues[cell])))
    }

    chosen = remaining.most_telling(clues)
    remaining.add_clue(chosen, solution.clue_at(chosen))
    puzzle = puzzle.with_clue(chosen, clues[chosen])
    expect left.min() == count_forward(puzzle) and remaining.total().to_u64() == left.min()
  }
}
