// Turning a puzzle turns each of its solutions, so it keeps the count.
//
// Positions here are in half steps, so that one rule turns them all. A dot's are both even, a
// cell's are both odd, and an edge has one of each.
part of turning

spec data Symmetry { flips_lines: Bool, flips_places: Bool, swaps: Bool }

spec fn Turn.symmetry(self, grid: Grid) -> Symmetry {
  is_square = grid.rows == grid.columns
  Symmetry {
    flips_lines: @reverses_lines,
    flips_places: @mirrors and not is_square,
    swaps: @mirrors and is_square,
  }
}

spec fn Symmetry.inverse(self) -> Symmetry {
  if @swaps {
    Symmetry { flips_lines: @flips_places, flips_places: @flips_lines, swaps: true }
  } else {
    self
  }
}

spec data Spot { y: Int, x: Int }

spec fn Symmetry.source(self, grid: Grid, spot: Spot) -> Spot {
  y = if @flips_lines { 2 * grid.length() - spot.y } else { spot.y }
  x = if @flips_places { 2 * grid.width() - spot.x } else { spot.x }
  if @swaps { Spot { y: x, x: y } } else { Spot { y, x } }
}

spec fn Spot.is_on(self, grid: Grid) -> Bool {
  0 <= @y <= 2 * grid.length() and 0 <= @x <= 2 * grid.width()
}

spec fn Spot.moved(self, down: Int, across: Int) -> Spot { Spot { y: @y + down, x: @x + across } }

// The dot at this spot, or else the first dot of its edge or its cell.
spec fn Spot.dot(self, grid: Grid) -> Int {
  opaque
  @y / 2 * (grid.width() + 1) + @x / 2
}

spec fn spot_of(grid: Grid, dot: Int) -> Spot {
  opaque
  Spot { y: 2 * (dot / (grid.width() + 1)), x: 2 * (dot % (grid.width() + 1)) }
}

spec fn has_line(grid: Grid, drawing: [Bool], spot: Spot) -> Bool {
  opaque
  spot.is_on(grid)
    and spot.y % 2 != spot.x % 2
    and is_drawn(drawing, 2 * spot.dot(grid) + spot.x % 2)
}

// The lines that meet at a dot, or that go around a cell.
spec fn lines_around(grid: Grid, drawing: [Bool], spot: Spot) -> Int {
  opaque
  Int(has_line(grid, drawing, spot.moved(-1, 0)))
    + Int(has_line(grid, drawing, spot.moved(1, 0)))
    + Int(has_line(grid, drawing, spot.moved(0, -1)))
    + Int(has_line(grid, drawing, spot.moved(0, 1)))
}

spec fn turned_edge(symmetry: Symmetry, grid: Grid, drawing: [Bool], edge: Int) -> Bool {
  opaque
  has_line(
    grid,
    drawing,
    symmetry.source(grid, spot_of(grid, edge / 2).moved(1 - edge % 2, edge % 2)),
  )
}

spec fn turned(symmetry: Symmetry, puzzle: Puzzle, drawing: [Bool]) -> [Bool] {
  opaque

  claim result.size == 2 * dot_count(puzzle)
  claim every edge in 0..result.size {
    result[edge] == turned_edge(symmetry, puzzle.grid, drawing, edge)
  }

  range_list(0, 2 * dot_count(puzzle))
    .map(edge => turned_edge(symmetry, puzzle.grid, drawing, edge))
}

spec fn clue_in(puzzle: Puzzle, spot: Spot) -> Clue? {
  opaque
  is_cell = spot.is_on(puzzle.grid) and spot.y % 2 == 1 and spot.x % 2 == 1
  if is_cell { clue_of(puzzle, spot.dot(puzzle.grid)) } else { none }
}

spec fn turns_into(symmetry: Symmetry, puzzle: Puzzle, other: Puzzle) -> Bool {
  other.grid == puzzle.grid
    and suits(symmetry, puzzle.grid)
    and every spot: Spot { has_turned_clue(symmetry, puzzle, other, spot) }
}

spec fn has_turned_clue(symmetry: Symmetry, puzzle: Puzzle, other: Puzzle, spot: Spot) -> Bool {
  opaque
  clue_in(other, spot) == clue_in(puzzle, symmetry.source(puzzle.grid, spot))
}

spec fn suits(symmetry: Symmetry, grid: Grid) -> Bool {
  not symmetry.swaps or grid.rows == grid.columns
}

proof fn from_a_dot(puzzle: Puzzle, dot: Int) {
  require 0 <= dot < dot_count(puzzle)

  spec spot = spot_of(puzzle.grid, dot)
  claim spot.is_on(puzzle.grid)
    and spot.y % 2 == 0
    and spot.x % 2 == 0
    and spot.dot(puzzle.grid) == dot
  claim (spot.y == 2 * puzzle.grid.length()) == (dot + line_size(puzzle) >= dot_count(puzzle))
  claim (spot.x == 2 * puzzle.grid.width()) == (dot % line_size(puzzle) == line_size(puzzle) - 1)
  claim spot.moved(2, 0).dot(puzzle.grid) == dot + line_size(puzzle)
  claim spot.moved(0, 2).dot(puzzle.grid) == dot + 1
  claim clue_in(puzzle, spot.moved(1, 1)) == clue_of(puzzle, dot)

  (line, place) = (dot / line_size(puzzle), dot % line_size(puzzle))
  prove spot == Spot { y: 2 * line, x: 2 * place }
  locating_a_dot(puzzle, line, place)
}

proof fn from_a_spot(puzzle: Puzzle, spot: Spot) {
  require spot.is_on(puzzle.grid)

  spec dot = spot.dot(puzzle.grid)
  claim 0 <= dot < dot_count(puzzle)
    and spot_of(puzzle.grid, dot).moved(spot.y % 2, spot.x % 2) == spot
}

// The drawing has no edge that's off the grid.
spec fn stays_on_grid(puzzle: Puzzle, drawing: [Bool]) -> Bool {
  drawing.size == 2 * dot_count(puzzle)
    and every dot in 0..dot_count(puzzle) { stays_on_at(puzzle, drawing, dot) }
}

spec fn stays_on_at(puzzle: Puzzle, drawing: [Bool], dot: Int) -> Bool {
  opaque
  spot = spot_of(puzzle.grid, dot)
  goes_onward(drawing, dot) == has_line(puzzle.grid, drawing, spot.moved(1, 0))
    and goes_along(drawing, dot) == has_line(puzzle.grid, drawing, spot.moved(0, 1))
}

proof fn a_solution_stays_on_grid(puzzle: Puzzle, drawing: [Bool]) {
  require is_solution(puzzle, drawing)
  claim stays_on_grid(puzzle, drawing)

  prove every dot in 0..dot_count(puzzle) { stays_on_at(puzzle, drawing, dot) } by {
    from_a_dot(puzzle, dot)
    prove is_smooth_at(puzzle, drawing, dot)
  }
}

proof fn counting_around(puzzle: Puzzle, drawing: [Bool], dot: Int) {
  require stays_on_grid(puzzle, drawing), 0 <= dot < dot_count(puzzle)

  spec (grid, dots, spot) = (puzzle.grid, line_size(puzzle), spot_of(puzzle.grid, dot))
  claim lines_around(grid, drawing, spot) == degree(drawing, dots, dot)
  claim if spot.moved(1, 1).is_on(grid) {
    lines_around(grid, drawing, spot.moved(1, 1)) == sides_drawn(drawing, dots, dot)
  }

  from_a_dot(puzzle, dot)
  prove stays_on_at(puzzle, drawing, dot)
  prove has_line(grid, drawing, spot.moved(-1, 0)) == goes_onward(drawing, dot - dots)
  if spot.x == 0 and spot.y > 0 { prove stays_on_at(puzzle, drawing, dot - 1) }

  prove has_line(grid, drawing, spot.moved(0, -1)) == goes_along(drawing, dot - 1)
  if spot.moved(1, 1).is_on(grid) {
    prove has_line(grid, drawing, spot.moved(2, 1)) == goes_along(drawing, dot + dots)
  }
}

proof fn turning_a_line(symmetry: Symmetry, puzzle: Puzzle, drawing: [Bool], spot: Spot) {
  require suits(symmetry, puzzle.grid)
  claim has_line(puzzle.grid, turned(symmetry, puzzle, drawing), spot)
    == has_line(puzzle.grid, drawing, symmetry.source(puzzle.grid, spot))

  if spot.is_on(puzzle.grid) { from_a_spot(puzzle, spot) }
}

proof fn turning_four_lines(symmetry: Symmetry, puzzle: Puzzle, drawing: [Bool], spot: Spot) {
  require suits(symmetry, puzzle.grid)
  claim lines_around(puzzle.grid, turned(symmetry, puzzle, drawing), spot)
    == lines_around(puzzle.grid, drawing, symmetry.source(puzzle.grid, spot))

  turning_a_line(symmetry, puzzle, drawing, spot.moved(-1, 0))
  turning_a_line(symmetry, puzzle, drawing, spot.moved(1, 0))
  turning_a_line(symmetry, puzzle, drawing, spot.moved(0, -1))
  turning_a_line(symmetry, puzzle, drawing, spot.moved(0, 1))
}

proof fn turning_stays_on_grid(symmetry: Symmetry, puzzle: Puzzle, drawing: [Bool]) {
  require suits(symmetry, puzzle.grid)

  spec after = turned(symmetry, puzzle, drawing)
  claim stays_on_grid(puzzle, after)

  prove every dot in 0..dot_count(puzzle) { stays_on_at(puzzle, after, dot) } by {
    turning_a_line(symmetry, puzzle, drawing, spot_of(puzzle.grid, dot).moved(1, 0))
    turning_a_line(symmetry, puzzle, drawing, spot_of(puzzle.grid, dot).moved(0, 1))
  }
}

spec fn source_dot(symmetry: Symmetry, grid: Grid, dot: Int) -> Int {
  opaque
  symmetry.source(grid, spot_of(grid, dot)).dot(grid)
}

proof fn turning_a_dot(symmetry: Symmetry, puzzle: Puzzle, drawing: [Bool], dot: Int) {
  require suits(symmetry, puzzle.grid), stays_on_grid(puzzle, drawing), 0 <= dot < dot_count(puzzle)

  spec (dots, source) = (line_size(puzzle), source_dot(symmetry, puzzle.grid, dot))
  claim 0 <= source < dot_count(puzzle)
    and source_dot(symmetry.inverse(), puzzle.grid, source) == dot
  claim degree(turned(symmetry, puzzle, drawing), dots, dot) == degree(drawing, dots, source)

  spot = spot_of(puzzle.grid, dot)
  from_a_dot(puzzle, dot)
  from_a_spot(puzzle, symmetry.source(puzzle.grid, spot))
  turning_stays_on_grid(symmetry, puzzle, drawing)
  turning_four_lines(symmetry, puzzle, drawing, spot)
  counting_around(puzzle, turned(symmetry, puzzle, drawing), dot)
  counting_around(puzzle, drawing, source)
}

proof fn turning_a_clue(
  symmetry: Symmetry,
  puzzle: Puzzle,
  other: Puzzle,
  drawing: [Bool],
  corner: Int,
) {
  require turns_into(symmetry, puzzle, other),
    is_solution(puzzle, drawing),
    0 <= corner < dot_count(puzzle)
  claim meets_clue(other, turned(symmetry, puzzle, drawing), corner)

  if clue_of(other, corner) is none { return }
  cell = spot_of(puzzle.grid, corner).moved(1, 1)
  source = symmetry.source(puzzle.grid, cell)
  from_a_dot(other, corner)
  prove has_turned_clue(symmetry, puzzle, other, cell)
  prove cell.is_on(puzzle.grid)
    and source.is_on(puzzle.grid)
    and source.y % 2 == 1
    and source.x % 2 == 1
  from_a_spot(puzzle, source)
  a_solution_stays_on_grid(puzzle, drawing)
  turning_stays_on_grid(symmetry, puzzle, drawing)
  turning_four_lines(symmetry, puzzle, drawing, cell)
  counting_around(puzzle, turned(symmetry, puzzle, drawing), corner)
  counting_around(puzzle, drawing, source.dot(puzzle.grid))
  prove meets_clue(puzzle, drawing, source.dot(puzzle.grid))
}

spec fn far_dot(dots: Int, edge: Int) -> Int {
  edge / 2 + if edge % 2 == 0 { dots } else { 1 }
}

proof fn a_line_links_its_dots(drawing: [Bool], dots: Int, edges: Int, edge: Int) {
  require is_drawn(drawing, edge), edge < edges
  decreases edges
  claim piece(drawing, dots, edges, edge / 2) == piece(drawing, dots, edges, far_dot(dots, edge))

  if edge < edges - 1 { a_line_links_its_dots(drawing, dots, edges - 1, edge) }
}

// The piece of the turned drawing that a dot goes to.
spec fn turned_piece(symmetry: Symmetry, puzzle: Puzzle, drawing: [Bool], dot: Int) -> Int {
  opaque
  target = source_dot(symmetry.inverse(), puzzle.grid, dot)
  piece(turned(symmetry, puzzle, drawing), line_size(puzzle), 2 * dot_count(puzzle), target)
}

proof fn a_line_links_its_spots(puzzle: Puzzle, drawing: [Bool], middle: Spot, a: Spot, b: Spot) {
  spec (grid, down, across) = (puzzle.grid, middle.y % 2, middle.x % 2)
  spec (first, last) = (middle.moved(-down, -across), middle.moved(down, across))

  require has_line(grid, drawing, middle), (a == first and b == last) or (a == last and b == first)

  spec (dots, edges) = (line_size(puzzle), 2 * dot_count(puzzle))
  claim piece(drawing, dots, edges, a.dot(grid)) == piece(drawing, dots, edges, b.dot(grid))

  edge = 2 * middle.dot(grid) + across
  prove first.dot(grid) == edge / 2 and last.dot(grid) == far_dot(dots, edge)
  a_line_links_its_dots(drawing, dots, edges, edge)
}

proof fn turning_a_link(symmetry: Symmetry, puzzle: Puzzle, drawing: [Bool], edge: Int) {
  require suits(symmetry, puzzle.grid), stays_on_grid(puzzle, drawing), is_drawn(drawing, edge)

  spec (from, to) = (edge / 2, far_dot(line_size(puzzle), edge))
  claim turned_piece(symmetry, puzzle, drawing, from) == turned_piece(symmetry, puzzle, drawing, to)

  (grid, back, first) = (puzzle.grid, symmetry.inverse(), spot_of(puzzle.grid, from))
  middle = first.moved(1 - edge % 2, edge % 2)
  last = middle.moved(1 - edge % 2, edge % 2)
  from_a_dot(puzzle, from)
  prove stays_on_at(puzzle, drawing, from)
  prove has_line(grid, drawing, middle)
  from_a_spot(puzzle, last)
  prove spot_of(grid, to) == last and symmetry.source(grid, back.source(grid, middle)) == middle
  turning_a_line(symmetry, puzzle, drawing, back.source(grid, middle))
  a_line_links_its_spots(
    puzzle,
    turned(symmetry, puzzle, drawing),
    back.source(grid, middle),
    back.source(grid, first),
    back.source(grid, last),
  )
}

proof fn turning_a_piece(
  symmetry: Symmetry,
  puzzle: Puzzle,
  drawing: [Bool],
  edges: Int,
  dot: Int,
) {
  require suits(symmetry, puzzle.grid), stays_on_grid(puzzle, drawing)
  decreases edges
  claim turned_piece(symmetry, puzzle, drawing, piece(drawing, line_size(puzzle), edges, dot))
    == turned_piece(symmetry, puzzle, drawing, dot)

  if edges <= 0 { return }
  edge = edges - 1
  turning_a_piece(symmetry, puzzle, drawing, edge, dot)
  turning_a_piece(symmetry, puzzle, drawing, edge, edge / 2)
  turning_a_piece(symmetry, puzzle, drawing, edge, far_dot(line_size(puzzle), edge))
  if is_drawn(drawing, edge) { turning_a_link(symmetry, puzzle, drawing, edge) }
}

proof fn turning_keeps_one_piece(symmetry: Symmetry, puzzle: Puzzle, drawing: [Bool]) {
  spec (grid, dots, end) = (puzzle.grid, line_size(puzzle), dot_count(puzzle))

  require suits(symmetry, grid), stays_on_grid(puzzle, drawing), is_one_piece(drawing, dots, end)

  spec after = turned(symmetry, puzzle, drawing)
  claim is_one_piece(after, dots, end)

  prove every a in 0..end {
    every b in 0..end {
      if degree(after, dots, a) > 0 and degree(after, dots, b) > 0 {
        piece(after, dots, 2 * end, a) == piece(after, dots, 2 * end, b)
      }
    }
  } by {
    turning_a_dot(symmetry, puzzle, drawing, a)
    turning_a_dot(symmetry, puzzle, drawing, b)
    turning_a_piece(symmetry, puzzle, drawing, 2 * end, source_dot(symmetry, grid, a))
    turning_a_piece(symmetry, puzzle, drawing, 2 * end, source_dot(symmetry, grid, b))
  }

  prove every dot in 0..end {
    if degree(drawing, dots, dot) > 0 {
      any other in 0..end { degree(after, dots, other) > 0 }
    }
  } by {
    turning_back(symmetry, puzzle, drawing)
    turning_stays_on_grid(symmetry, puzzle, drawing)
    turning_a_dot(symmetry.inverse(), puzzle, after, dot)
  }
}

proof fn turning_back(symmetry: Symmetry, puzzle: Puzzle, drawing: [Bool]) {
  require suits(symmetry, puzzle.grid), stays_on_grid(puzzle, drawing)

  spec (back, after) = (symmetry.inverse(), turned(symmetry, puzzle, drawing))
  claim turned(back, puzzle, after) == drawing

  prove every edge in 0..drawing.size {
    turned_edge(back, puzzle.grid, after, edge) == drawing[edge]
  } by {
    middle = spot_of(puzzle.grid, edge / 2).moved(1 - edge % 2, edge % 2)
    prove stays_on_at(puzzle, drawing, edge / 2)
    turning_a_line(symmetry, puzzle, drawing, back.source(puzzle.grid, middle))
  }
}

proof fn turning_a_solution(symmetry: Symmetry, puzzle: Puzzle, other: Puzzle, drawing: [Bool]) {
  require turns_into(symmetry, puzzle, other), is_solution(puzzle, drawing)

  spec after = turned(symmetry, puzzle, drawing)
  claim is_solution(other, after)

  a_solution_stays_on_grid(puzzle, drawing)
  prove every dot in 0..dot_count(other) { is_smooth_at(other, after, dot) } by {
    from_a_dot(puzzle, dot)
    turning_a_dot(symmetry, puzzle, drawing, dot)
    prove stays_on_at(puzzle, after, dot)
    prove is_smooth_at(puzzle, drawing, source_dot(symmetry, puzzle.grid, dot))
  }

  prove every corner in 0..dot_count(other) { meets_clue(other, after, corner) } by {
    turning_a_clue(symmetry, puzzle, other, drawing, corner)
  }

  turning_keeps_one_piece(symmetry, puzzle, drawing)
}

// The solutions that `solutions_from` counts.
spec fn listed(puzzle: Puzzle, begun: [Bool]) -> [Lines] {
  decreases 2 * dot_count(puzzle) - begun.size

  if begun.size < 2 * dot_count(puzzle) {
    return listed(puzzle, begun + [false]) + listed(puzzle, begun + [true])
  }

  if is_solution(puzzle, begun) { [Lines { drawing: begun }] } else { [] }
}

proof fn each_solution_is_listed(puzzle: Puzzle, begun: [Bool], lines: Lines) {
  decreases 2 * dot_count(puzzle) - begun.size
  claim listed(puzzle, begun).has(lines)
    == (is_solution(puzzle, lines.drawing) and begun.is_prefix_of(lines.drawing))

  if begun.size >= 2 * dot_count(puzzle) { return }
  each_solution_is_listed(puzzle, begun + [false], lines)
  each_solution_is_listed(puzzle, begun + [true], lines)
}

proof fn none_is_listed_twice(puzzle: Puzzle, begun: [Bool]) {
  decreases 2 * dot_count(puzzle) - begun.size
  claim listed(puzzle, begun).size == solutions_from(puzzle, begun)
  claim listed(puzzle, begun).all_distinct(lines => lines)

  if begun.size >= 2 * dot_count(puzzle) { return }
  none_is_listed_twice(puzzle, begun + [false])
  none_is_listed_twice(puzzle, begun + [true])
  prove every lines in listed(puzzle, begun + [false]) {
    not listed(puzzle, begun + [true]).has(lines)
  } by {
    each_solution_is_listed(puzzle, begun + [false], lines)
    each_solution_is_listed(puzzle, begun + [true], lines)
  }
}

proof fn turning_loses_no_loop(symmetry: Symmetry, puzzle: Puzzle, other: Puzzle) {
  require turns_into(symmetry, puzzle, other)
  claim loop_count(puzzle) <= loop_count(other)

  returned = listed(other, [])
    .map(lines => Lines { drawing: turned(symmetry.inverse(), puzzle, lines.drawing) })
  prove every lines in listed(puzzle, []) { returned.has(lines) } by {
    each_solution_is_listed(puzzle, [], lines)
    turning_a_solution(symmetry, puzzle, other, lines.drawing)
    each_solution_is_listed(other, [], Lines { drawing: turned(symmetry, puzzle, lines.drawing) })
    a_solution_stays_on_grid(puzzle, lines.drawing)
    turning_back(symmetry, puzzle, lines.drawing)
  }

  none_is_listed_twice(puzzle, [])
  none_is_listed_twice(other, [])
  pigeonhole(listed(puzzle, []), lines => lines, returned)
}

proof fn a_turn_moves_a_clue(turn: Turn, puzzle: Puzzle, other: Puzzle, spot: Spot) {
  require has_moved_clues(turn, puzzle, other)
  claim has_turned_clue(turn.symmetry(puzzle.grid), puzzle, other, spot)

  grid = puzzle.grid
  if not (spot.is_on(grid) and spot.y % 2 == 1 and spot.x % 2 == 1) { return }
  source = turn.symmetry(grid).source(grid, spot)
  locating_a_dot(other, spot.y / 2, spot.x / 2)
  locating_a_dot(puzzle, source.y / 2, source.x / 2)
  numbering_a_cell(puzzle, spot.y / 2, spot.x / 2)
  numbering_a_cell(puzzle, source.y / 2, source.x / 2)
  prove turn.source(grid, grid.cell_at(spot.y / 2, spot.x / 2))
    == grid.cell_at(source.y / 2, source.x / 2)
}

proof fn numbering_a_cell(puzzle: Puzzle, line: Int, place: Int) {
  require 0 <= line < puzzle.grid.length(), 0 <= place < puzzle.grid.width()

  spec cell = puzzle.grid.cell_at(line, place)
  claim 0 <= cell < puzzle.clues.size and puzzle.grid.line_and_place(cell) == (line, place)
}

spec fn has_moved_clues(turn: Turn, puzzle: Puzzle, other: Puzzle) -> Bool {
  other.grid == puzzle.grid
    and every cell in 0..other.clues.size { other.clues[cell] == turn.clue_for(puzzle, cell) }
}

proof fn turning_keeps_the_count(turn: Turn, puzzle: Puzzle, other: Puzzle) {
  require has_moved_clues(turn, puzzle, other)
  claim loop_count(other) == loop_count(puzzle)

  (symmetry, back) = (turn.symmetry(puzzle.grid), turn.symmetry(puzzle.grid).inverse())

  prove every spot: Spot { has_turned_clue(back, other, puzzle, spot) } by {
    a_turn_moves_a_clue(turn, puzzle, other, back.source(puzzle.grid, spot))
  }

  turning_loses_no_loop(symmetry, puzzle, other)
  turning_loses_no_loop(back, other, puzzle)
}
