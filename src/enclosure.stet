// A solution divides the cells into those inside its loop and those outside. These are the facts
// about that which the lookahead relies on. None of this is ever run.
import ./puzzle { Clue, Puzzle }
import ./rules {
  clue_of, degree, dot_count, goes_along, goes_onward, is_one_piece, is_smooth_at, is_solution,
  line_size, meets_clue, piece, sides_drawn,
}

// Walks to a cell from the start of its row. Each line that's crossed leads into the loop or out.
pub spec fn is_enclosed(drawing: [Bool], dots: Int, line: Int, place: Int) -> Bool {
  decreases place + 1

  if line < 0 or place < 0 { return false }
  is_enclosed(drawing, dots, line, place - 1) != goes_onward(drawing, line * dots + place)
}

// Goes between a dot's number and its line and place.
pub proof fn locating_a_dot(puzzle: Puzzle, line: Int, place: Int) {
  require 0 <= line <= puzzle.grid.length(), 0 <= place < line_size(puzzle)

  spec at = line * line_size(puzzle) + place
  claim 0 <= at < dot_count(puzzle)
  claim at / line_size(puzzle) == line and at % line_size(puzzle) == place
  claim clue_of(puzzle, at) == puzzle.clue_at(line, place)
  claim (at + line_size(puzzle) >= dot_count(puzzle)) == (line == puzzle.grid.length())
}

// An edge at a dot is drawn just if it's between a cell that's inside and one that isn't.
pub proof fn lines_divide_the_cells(puzzle: Puzzle, drawing: [Bool], line: Int, place: Int) {
  require is_solution(puzzle, drawing)
  require 0 <= line <= puzzle.grid.length(), 0 <= place < line_size(puzzle)
  decreases place

  spec dots = line_size(puzzle)
  spec at = line * dots + place
  spec here = is_enclosed(drawing, dots, line, place)
  spec back = is_enclosed(drawing, dots, line, place - 1)
  spec above = is_enclosed(drawing, dots, line - 1, place)
  spec across = is_enclosed(drawing, dots, line - 1, place - 1)
  claim goes_onward(drawing, at) == (here != back)
  claim goes_along(drawing, at) == (here != above)
  claim goes_onward(drawing, at - dots) == (above != across)
  claim not (here != back and here != above and here == across)

  prove is_smooth_at(puzzle, drawing, at)
  if place > 0 {
    lines_divide_the_cells(puzzle, drawing, line, place - 1)
  } else if line > 0 {
    locating_a_dot(puzzle, line - 1, dots - 1)
  }
}

pub proof fn the_border_is_outside(puzzle: Puzzle, drawing: [Bool], line: Int, place: Int) {
  spec (length, width) = (puzzle.grid.length(), puzzle.grid.width())

  require is_solution(puzzle, drawing), line <= length, place <= width
  require line < 0 or place < 0 or line == length or place == width
  decreases line + place + 2

  claim not is_enclosed(drawing, width + 1, line, place)

  if line < 0 or place < 0 { return }
  lines_divide_the_cells(puzzle, drawing, line, place)
  if place == width {
    the_border_is_outside(puzzle, drawing, line - 1, place)
  } else {
    the_border_is_outside(puzzle, drawing, line, place - 1)
  }
}

spec fn is_corner_of(corner: Int, dots: Int, dot: Int) -> Bool {
  dot == corner or dot == corner + 1 or dot == corner + dots or dot == corner + dots + 1
}

// A cell has all four of its sides, and no other line touches them.
spec fn is_boxed_in(drawing: [Bool], dots: Int, corner: Int) -> Bool {
  dots >= 2
    and sides_drawn(drawing, dots, corner) == 4
    and degree(drawing, dots, corner) <= 2
    and degree(drawing, dots, corner + 1) <= 2
    and degree(drawing, dots, corner + dots) <= 2
    and degree(drawing, dots, corner + dots + 1) <= 2
}

proof fn a_box_is_a_whole_piece(drawing: [Bool], dots: Int, corner: Int, edges: Int, dot: Int) {
  require is_boxed_in(drawing, dots, corner)
  decreases edges
  claim is_corner_of(corner, dots, piece(drawing, dots, edges, dot))
    == is_corner_of(corner, dots, dot)

  if edges <= 0 { return }
  edge = edges - 1
  a_box_is_a_whole_piece(drawing, dots, corner, edge, dot)
  a_box_is_a_whole_piece(drawing, dots, corner, edge, edge / 2)
  a_box_is_a_whole_piece(
    drawing,
    dots,
    corner,
    edge,
    edge / 2 + if edge % 2 == 0 { dots } else { 1 },
  )
}

proof fn a_box_is_the_whole_loop(puzzle: Puzzle, drawing: [Bool], corner: Int, dot: Int) {
  spec (dots, end) = (line_size(puzzle), dot_count(puzzle))

  require is_solution(puzzle, drawing), sides_drawn(drawing, dots, corner) == 4

  claim goes_onward(drawing, dot) == (dot == corner or dot == corner + 1)
  claim goes_along(drawing, dot) == (dot == corner or dot == corner + dots)

  prove is_smooth_at(puzzle, drawing, corner) and is_smooth_at(puzzle, drawing, corner + 1)
  a_box_is_a_whole_piece(drawing, dots, corner, 2 * end, dot)
  a_box_is_a_whole_piece(drawing, dots, corner, 2 * end, corner)
  if goes_onward(drawing, dot) or goes_along(drawing, dot) {
    prove is_one_piece(drawing, dots, end) and dot < end
  }
}

spec fn corner_of(puzzle: Puzzle, cell: Int) -> Int {
  opaque
  (row, column) = (cell / puzzle.grid.columns, cell % puzzle.grid.columns)
  is_wide = puzzle.grid.columns > puzzle.grid.rows
  if is_wide { column * line_size(puzzle) + row } else { row * line_size(puzzle) + column }
}

spec fn cell_of(puzzle: Puzzle, corner: Int) -> Int {
  opaque
  (line, place) = (corner / line_size(puzzle), corner % line_size(puzzle))
  columns = puzzle.grid.columns
  if columns > puzzle.grid.rows { place * columns + line } else { line * columns + place }
}

// The rules overlook no clue.
proof fn every_cell_has_a_corner(puzzle: Puzzle, cell: Int) {
  require 0 <= cell < puzzle.clues.size

  spec corner = corner_of(puzzle, cell)
  claim cell_of(puzzle, corner) == cell and clue_of(puzzle, corner) == puzzle.clues[cell]

  (row, column) = (cell / puzzle.grid.columns, cell % puzzle.grid.columns)
  prove cell == row * puzzle.grid.columns + column and row < puzzle.grid.rows
}

// Four sides of a cell are a whole loop, which only touches five cells.
pub proof fn a_box_meets_five_clues_at_most(puzzle: Puzzle, drawing: [Bool], corner: Int) {
  spec dots = line_size(puzzle)

  require is_solution(puzzle, drawing), sides_drawn(drawing, dots, corner) == 4

  claim puzzle.clues.count(clue => (clue else 0) > 0) <= 5

  touched = [
    cell_of(puzzle, corner - dots),
    cell_of(puzzle, corner - 1),
    cell_of(puzzle, corner),
    cell_of(puzzle, corner + 1),
    cell_of(puzzle, corner + dots),
  ]
  prove every cell in 0..puzzle.clues.size {
    if (puzzle.clues[cell] else 0) > 0 { touched.has(cell) }
  } by {
    own = corner_of(puzzle, cell)
    every_cell_has_a_corner(puzzle, cell)
    prove meets_clue(puzzle, drawing, own)
    a_box_is_the_whole_loop(puzzle, drawing, corner, own)
    a_box_is_the_whole_loop(puzzle, drawing, corner, own + 1)
    a_box_is_the_whole_loop(puzzle, drawing, corner, own + dots)
  }

  counting_touched_cells(puzzle.clues, touched, puzzle.clues.size)
}

proof fn counting_touched_cells(clues: [Clue?], touched: [Int], end: Int) {
  require 0 <= end <= clues.size
  require every cell in 0..clues.size {
    if (clues[cell] else 0) > 0 { touched.has(cell) }
  }

  decreases end
  claim clues[..end].count(clue => (clue else 0) > 0) <= touched.count(cell => cell < end)

  if end == 0 { return }
  counting_touched_cells(clues, touched, end - 1)
}
