// Adds clues to a puzzle until it can be solved by hand at a certain depth.
import ./drawing { Drawing }
import ./grading { Grade, grade }
import ./marks { Marks }
import ./puzzle { Clue, Impossible, Puzzle }
import ./rules {
  adds_no_barred_clue, has_clues_of, is_solution, loop_count, more_clues_leave_fewer,
}
import ./sharing
import ./solving { solve, solved }

pub data Hint { cell: Int, clue: Clue, open_without: Int }

// The depth is the eased puzzle's own. The hints are its new clues, in the order they were added.
pub data Eased { puzzle: Puzzle, depth: Int, hints: List<Hint>, solution: Drawing }

// A barred clue is never added, though the puzzle may have some.
pub fn ease(start: Puzzle, depth: Int, barred: [Clue] = []) -> Eased {
  // The given clues all stay, and so does the loop. No other loop gets in.
  claim if succeeds {
    has_clues_of(result.puzzle, start)
      and is_solution(start, result.solution.is_drawn)
      and is_solution(result.puzzle, result.solution.is_drawn)
  }

  claim if succeeds { loop_count(result.puzzle) <= loop_count(start) } by {
    more_clues_leave_fewer(result.puzzle, start, [])
  }

  // The hints are just the clues that the setter didn't give.
  claim if succeeds {
    every hint in result.hints {
      start.clues[hint.cell] is none and result.puzzle.clues[hint.cell] == hint.clue
    }
  }

  claim if succeeds {
    every cell, given in start.clues {
      result.puzzle.clues[cell] == given or any hint in result.hints { hint.cell == cell }
    }
  }

  claim if succeeds { adds_no_barred_clue(result.puzzle, start, barred) }

  // Even a clue that's later dropped goes in an empty cell, and isn't barred.
  claim before without_spare_cells(_, found, _, added) {
    every cell in added {
      start.clues[cell] is none and not barred.has(found.clue_at(cell))
    }
  }

  graded = grade(start)
  solution = graded.solution
  fullest = solution.with_allowed_clues(start, barred)
  if left_open(fullest, depth) > 0 { fail why_too_hard(graded, fullest, depth, barred) }
  allowed = start.cells_without_clues().filter(cell => fullest.clues[cell] is not none)
  chosen = most_helpful_cells(start, solution, depth, allowed)
  cells = without_spare_cells(start, solution, depth, chosen)
  puzzle = with_clues(start, cells, solution)
  hints = cells.map(cell => {
    open_without = left_open(puzzle.with_clue(cell, none), depth)
    Hint { cell, clue: solution.clue_at(cell), open_without }
  })

  own_depth = grade(puzzle).depth() else panic("an eased puzzle can be solved by hand")
  if own_depth > depth { panic("an eased puzzle is still too hard") }
  if hints.any(hint => hint.open_without == 0) { panic("an eased puzzle has a spare hint") }
  if not solution.solves(puzzle) { panic("an eased puzzle has lost its loop") }
  Eased { puzzle, depth: own_depth, hints, solution }
}

fn left_open(puzzle: Puzzle, depth: Int) -> Int { solved(puzzle, depth).open_count() }

// `fullest` has every clue that's allowed, and isn't solved at this depth. More clues never make a
// puzzle harder, so if some depth solves the one that was given, it solves that too.
fn why_too_hard(given: Grade, fullest: Puzzle, depth: Int, barred: [Clue]) -> Impossible {
  if given.depth() is none and left_open(fullest, Int.max_value()) > 0 {
    return if barred.is_empty() { :no_depth } else { :no_depth_if_barred }
  }

  if barred.is_empty() or left_open(given.solution.with_every_clue(), depth) > 0 {
    :too_hard
  } else {
    :too_hard_if_barred
  }
}

// Keeps choosing the allowed cell whose clue leaves the fewest edges open, until none is open.
fn most_helpful_cells(start: Puzzle, solution: Drawing, depth: Int, allowed: [Int]) -> List<Int> {
  claim every cell in result { allowed.has(cell) }

  var marks = solved(start, depth), empty = copy allowed, chosen = List<Int>()
  while marks.open_count() > 0 {
    open = sharing.map(empty, (cell, allowance) => {
      allowance.hold(marks.most_bytes())
      solved_with(marks, cell, solution, depth).open_count()
    })

    cell = empty.remove(open.find_min_by(edges => edges) else panic("the allowed clues are enough"))
    marks = solved_with(marks, cell, solution, depth)
    chosen.push(cell)
  }

  chosen
}

fn solved_with(take marks: Marks, cell: Int, solution: Drawing, depth: Int) -> Marks {
  marks.add_clue(cell, solution.clue_at(cell))
  solve(edit marks, depth)
  marks
}

// Tries the cells in order. One pass is enough, since a clue that's needed stays needed as others
// are dropped.
fn without_spare_cells(start: Puzzle, solution: Drawing, depth: Int, cells: [Int]) -> List<Int> {
  claim every cell in result { cells.has(cell) }

  var kept = List<Int>()
  for at, cell in cells {
    others = (copy kept) + cells[at + 1..]
    if left_open(with_clues(start, others, solution), depth) > 0 { kept.push(cell) }
  }

  kept
}

fn with_clues(start: Puzzle, cells: [Int], solution: Drawing) -> Puzzle {
  claim result.grid == start.grid
  claim every cell in cells { result.clues[cell] == solution.clue_at(cell) }
  claim every cell, given in start.clues { result.clues[cell] == given or cells.has(cell) }

  var puzzle = copy start
  for cell in cells { puzzle.clues[cell] = solution.clue_at(cell) }
  puzzle
}
