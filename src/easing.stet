// Adds clues to a puzzle until it can be solved by hand at a certain depth.
import parallel
import ./drawing { Drawing }
import ./grading { grade }
import ./marks { Marks }
import ./puzzle { Clue, Impossible, Puzzle }
import ./solving { solve, solved }

pub data Hint { cell: Int, clue: Clue, open_without: Int }

// The depth is the eased puzzle's own. The hints are its new clues, in the order they were added.
pub data Eased { puzzle: Puzzle, depth: Int, hints: List<Hint> }

pub fn ease(start: Puzzle, depth: Int) -> Eased {
  solution = grade(start).solution
  if left_open(solution.with_every_clue(), depth) > 0 { fail Impossible.too_hard }
  added = most_helpful_cells(start, solution, depth)
  var puzzle = copy start
  for cell in added { puzzle.clues[cell] = solution.clue_at(cell) }

  // One pass is enough, since a clue that's needed stays needed as others are dropped.
  for cell in added {
    fewer = puzzle.with_clue(cell, none)
    if left_open(fewer, depth) == 0 { puzzle = fewer }
  }

  hints = added.filter_map(cell => {
    clue = try puzzle.clues[cell]
    Hint { cell, clue, open_without: left_open(puzzle.with_clue(cell, none), depth) }
  })

  own_depth = grade(puzzle).depth() else panic("an eased puzzle can be solved by hand")
  Eased { puzzle, depth: own_depth, hints }
}

fn left_open(puzzle: Puzzle, depth: Int) -> Int { solved(puzzle, depth).open_count() }

// Keeps choosing the empty cell whose clue leaves the fewest edges open, until none is open.
fn most_helpful_cells(start: Puzzle, solution: Drawing, depth: Int) -> List<Int> {
  var marks = solved(start, depth), empty = start.cells_without_clues(), chosen = List<Int>()
  while marks.open_count() > 0 {
    open = parallel.map(empty, cell => solved_with(marks, cell, solution, depth).open_count())
    cell = empty.remove(open.find_min_by(edges => edges) else panic("every clue is enough"))
    marks = solved_with(marks, cell, solution, depth)
    chosen.push(cell)
  }

  chosen
}

fn solved_with(take marks: Marks, cell: Int, solution: Drawing, depth: Int) -> Marks {
  marks.add_clue(cell, solution.clue_at(cell))
  solve(edit marks, depth)
  marks
}
