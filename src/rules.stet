// The rules of Slitherlink, for claims to use: which drawings solve a puzzle, and how many do. None
// of this is ever run, and it knows nothing of frontiers, lookaheads or diagrams.
//
// A drawing has a Bool for each edge. Dots and edges are numbered as in grid.stet.
import ./puzzle { Clue, Puzzle }

// For a claim about every drawing, however large.
pub spec data Lines { drawing: List<Bool> }

// The number of dots in a line.
pub spec fn line_size(puzzle: Puzzle) -> Int { puzzle.grid.width() + 1 }

pub spec fn dot_count(puzzle: Puzzle) -> Int { (puzzle.grid.length() + 1) * line_size(puzzle) }

pub spec fn is_drawn(drawing: [Bool], edge: Int) -> Bool {
  0 <= edge < drawing.size and drawing[edge]
}

pub spec fn goes_onward(drawing: [Bool], dot: Int) -> Bool { is_drawn(drawing, 2 * dot) }

pub spec fn goes_along(drawing: [Bool], dot: Int) -> Bool { is_drawn(drawing, 2 * dot + 1) }

// The number of lines that meet at a dot. `dots` is the number of dots in a line.
pub spec fn degree(drawing: [Bool], dots: Int, dot: Int) -> Int {
  Int(goes_onward(drawing, dot - dots))
    + Int(goes_along(drawing, dot - 1))
    + Int(goes_onward(drawing, dot))
    + Int(goes_along(drawing, dot))
}

// The number of lines around the cell that has this dot as its first corner.
pub spec fn sides_drawn(drawing: [Bool], dots: Int, corner: Int) -> Int {
  Int(goes_onward(drawing, corner))
    + Int(goes_along(drawing, corner))
    + Int(goes_onward(drawing, corner + 1))
    + Int(goes_along(drawing, corner + dots))
}

// That cell's clue, or none if it has none or is off the grid.
pub spec fn clue_of(puzzle: Puzzle, corner: Int) -> Clue? {
  opaque
  if not (0 <= corner < dot_count(puzzle)) { return none }
  puzzle.clue_at(corner / line_size(puzzle), corner % line_size(puzzle))
}

// The rules find a clue with the same helpers as the code, so a slip in those would change both.
// This says which clue they have to find, for each row and column.
pub proof fn each_clue_is_in_its_own_cell(puzzle: Puzzle, row: Int, column: Int) {
  spec rows = puzzle.grid.rows
  spec columns = puzzle.grid.columns

  require 0 <= row < rows, 0 <= column < columns

  spec corner = if columns > rows {
    column * (rows + 1) + row
  } else {
    row * (columns + 1) + column
  }

  claim line_size(puzzle) == min(rows, columns) + 1
  claim dot_count(puzzle) == (rows + 1) * (columns + 1)
  claim clue_of(puzzle, corner) == puzzle.clues[row * columns + column]
}

// Names the piece that a dot belongs to, if only the first `edges` edges are looked at. Each dot
// starts as a piece of its own, and a line merges the pieces at its two ends.
pub spec fn piece(drawing: [Bool], dots: Int, edges: Int, dot: Int) -> Int {
  decreases edges

  if edges <= 0 { return dot }
  edge = edges - 1
  (from, to) = (edge / 2, edge / 2 + if edge % 2 == 0 { dots } else { 1 })
  own = piece(drawing, dots, edge, dot)
  is_merged = is_drawn(drawing, edge) and own == piece(drawing, dots, edge, to)
  if is_merged { piece(drawing, dots, edge, from) } else { own }
}

// No line branches or stops at this dot, or leaves the grid from it.
pub spec fn is_smooth_at(puzzle: Puzzle, drawing: [Bool], dot: Int) -> Bool {
  dots = line_size(puzzle)
  degree(drawing, dots, dot) is 0 | 2
    and not (goes_onward(drawing, dot) and dot + dots >= dot_count(puzzle))
    and not (goes_along(drawing, dot) and dot % dots == dots - 1)
}

pub spec fn meets_clue(puzzle: Puzzle, drawing: [Bool], corner: Int) -> Bool {
  clue = clue_of(puzzle, corner) else return true
  clue == sides_drawn(drawing, line_size(puzzle), corner)
}

// The lines from the first `count` dots are all one piece, and there's at least one.
pub spec fn is_one_piece(drawing: [Bool], dots: Int, count: Int) -> Bool {
  (any dot in 0..count { degree(drawing, dots, dot) > 0 }) and every a in 0..count {
    every b in 0..count {
      if degree(drawing, dots, a) > 0 and degree(drawing, dots, b) > 0 {
        piece(drawing, dots, 2 * count, a) == piece(drawing, dots, 2 * count, b)
      }
    }
  }
}

// It's one closed loop, with no branches or stray pieces, that meets every clue.
pub spec fn is_solution(puzzle: Puzzle, drawing: [Bool]) -> Bool {
  opaque
  drawing.size == 2 * dot_count(puzzle)
    and (every dot in 0..dot_count(puzzle) { is_smooth_at(puzzle, drawing, dot) })
    and (every corner in 0..dot_count(puzzle) { meets_clue(puzzle, drawing, corner) })
    and is_one_piece(drawing, line_size(puzzle), dot_count(puzzle))
}

// The number of solutions that begin with these edges. It tries every way to go on.
pub spec fn solutions_from(puzzle: Puzzle, begun: [Bool]) -> Int {
  decreases 2 * dot_count(puzzle) - begun.size
  claim result >= 0

  if begun.size >= 2 * dot_count(puzzle) { return Int(is_solution(puzzle, begun)) }
  solutions_from(puzzle, begun + [false]) + solutions_from(puzzle, begun + [true])
}

pub spec fn loop_count(puzzle: Puzzle) -> Int { solutions_from(puzzle, []) }

// Adding a clue never raises the count.
pub proof fn a_clue_never_raises_the_count(puzzle: Puzzle, cell: Int, clue: Clue) {
  require 0 <= cell < puzzle.clues.size, puzzle.clues[cell] is none
  claim loop_count(puzzle.with_clue(cell, clue)) <= loop_count(puzzle)

  more_clues_leave_fewer(puzzle.with_clue(cell, clue), puzzle, [])
}

pub spec fn has_clues_of(more: Puzzle, fewer: Puzzle) -> Bool {
  more.grid == fewer.grid
    and every cell, clue in fewer.clues { clue is none or more.clues[cell] == clue }
}

// Any barred clue in a puzzle is one that was given in that cell.
pub spec fn adds_no_barred_clue(puzzle: Puzzle, given: Puzzle, barred: [Clue]) -> Bool {
  puzzle.grid == given.grid and every cell, clue in puzzle.clues {
    if clue is some(sides) and barred.has(sides) { given.clues[cell] == clue }
  }
}

pub proof fn more_clues_leave_fewer(more: Puzzle, fewer: Puzzle, begun: [Bool]) {
  require has_clues_of(more, fewer)
  decreases 2 * dot_count(more) - begun.size
  claim solutions_from(more, begun) <= solutions_from(fewer, begun)

  if begun.size < 2 * dot_count(more) {
    more_clues_leave_fewer(more, fewer, begun + [false])
    more_clues_leave_fewer(more, fewer, begun + [true])
  } else if is_solution(more, begun) {
    prove every corner in 0..dot_count(fewer) { meets_clue(fewer, begun, corner) } by {
      prove meets_clue(more, begun, corner)
    }
  }
}
