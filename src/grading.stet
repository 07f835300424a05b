// Says how hard a puzzle is to solve by hand.
import ./counting
import ./drawing { Drawing }
import ./grid { Edge }
import ./marks { Marks }
import ./puzzle { Impossible, Puzzle }
import ./rules { is_solution }
import ./solving { next_depth, solve }
import ./turning { sweep_from_easy_side }

// The edges left open go from depth 0 to the first depth that no greater one improves on.
pub data Grade { open_by_depth: List<Int>, solution: Drawing }

// Returns none if no depth succeeds.
pub fn Grade.depth(self) -> Int? { @open_by_depth.find(0) }

// Fails unless the puzzle has exactly one loop.
pub fn grade(puzzle: Puzzle) -> Grade {
  claim if succeeds { is_solution(puzzle, result.solution.is_drawn) }

  var marks = Marks.of(puzzle), open_by_depth = List<Int>(), depth = 0
  loop {
    // The depths that are passed over change nothing.
    open_by_depth.grow_to(depth, marks.open_count())
    solve(edit marks, depth)
    if marks.is_broken() { fail Impossible.no_loop }
    open_by_depth.push(marks.open_count())
    depth = next_depth(edit marks) else break
  }

  solution = only_loop(puzzle, marks)
  for edge, is_line in solution.is_drawn {
    if marks.at(edge) is some(mark) and (mark == :line) != is_line {
      panic("a mark that was kept isn't true of the loop")
    }
  }

  Grade { open_by_depth, solution }
}

// The marks are true of every loop, so there's no need for a sweep if they leave nothing open. That
// matters: a lone 4 is solved at a glance, but a sweep of a large grid around it takes gigabytes.
fn only_loop(puzzle: Puzzle, marks: Marks) -> Drawing {
  if marks.open_count() == 0 { return Drawing.of_solution(puzzle, lines_of(marks)) }
  swept = sweep_from_easy_side(with_implied_clues(puzzle, marks))

  // On a long grid, a count takes far less memory than finding a loop, so refuse before that.
  total = counting.count(swept.loops)
  if total.is_zero() { fail Impossible.no_loop }
  if total.to_u64() != 1 { fail Impossible.many_loops }
  (only, _) = swept.first_loop(puzzle)
  only
}

fn lines_of(marks: Marks) -> List<Edge> {
  List.filled_by(marks.grid.edge_count(), edge => edge).filter(edge => marks.at(edge) == :line)
}

// Adds a clue to each cell whose sides are all marked, which leaves a sweep less to try.
fn with_implied_clues(take puzzle: Puzzle, marks: Marks) -> Puzzle {
  for cell in puzzle.cells_without_clues() {
    sides = puzzle.grid.sides(cell)
    if sides.all(side => marks.at(side) is not none) {
      puzzle.clues[cell] = sides.count(side => marks.at(side) == :line)
    }
  }

  puzzle
}
