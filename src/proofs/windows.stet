// Windows that fit a solution allow each of its steps.
part of lookahead

proof fn reading_the_window(drawing: [Bool], dots: Int, line: Size, place: Size) {
  claim every row in line - 1..=line + 1 {
    every column in place - 1..=place + 1 {
      puts_inside(way_at(drawing, dots, line, place), row, column)
        == is_enclosed(drawing, dots, row, column)
    }
  } by {
    way_sets.reading_a_cell(drawing, dots, line, place, row - line, column - place)
  }
}

// A solution's way is among those that a window starts with.
proof fn a_window_starts_out_fitting(
  puzzle: Puzzle,
  drawing: [Bool],
  line: Size,
  place: Size,
  may_be_one_cell: Bool,
) {
  require is_solution(puzzle, drawing), line < puzzle.grid.length(), place < puzzle.grid.width()
  require may_be_one_cell or puzzle.clues.count(clue => (clue else 0) > 0) > 5

  spec (dots, clue) = (line_size(puzzle), puzzle.clue_at(line, place))
  spec way = way_at(drawing, dots, line, place)
  claim has_way(first_window(puzzle.grid, line, place, clue, may_be_one_cell), way)

  corner = line * dots + place
  sides = rules.sides_drawn(drawing, dots, corner)
  enclosure.locating_a_dot(puzzle, line, place)
  way_sets.counting_a_ways_sides(puzzle, drawing, line, place)
  if sides == 4 {
    enclosure.a_box_meets_five_clues_at_most(puzzle, drawing, corner)
  }

  reading_the_window(drawing, dots, line, place)
  prove every row in line - 1..=line + 1 {
    every column in place - 1..=place + 1 {
      if not is_on_grid(puzzle.grid, row, column) { not puts_inside(way, row, column) }
    }
  } by {
    enclosure.the_border_is_outside(puzzle, drawing, row, column)
  }
}

spec fn is_on_grid(grid: Grid, line: Int, place: Int) -> Bool {
  0 <= line < grid.length() and 0 <= place < grid.width()
}

spec fn stays_on_grid(grid: Grid, line: Size, place: Size, way: Way) -> Bool {
  opaque
  every row in line - 1..=line + 1 {
    every column in place - 1..=place + 1 {
      if not is_on_grid(grid, row, column) { not puts_inside(way, row, column) }
    }
  }
}

proof fn adding_a_window(
  puzzle: Puzzle,
  windows: [Ways],
  line: Size,
  place: Size,
  may_be_one_cell: Bool,
  ways: Ways,
) {
  spec width = puzzle.grid.width()

  require fit_every_solution(windows, puzzle), windows.size == line * width + place
  require line < puzzle.grid.length(), place < width
  require may_be_one_cell or puzzle.clues.count(clue => (clue else 0) > 0) > 5
  require first_window(puzzle.grid, line, place, puzzle.clue_at(line, place), may_be_one_cell)
    == ways

  claim fit_every_solution(windows + [ways], puzzle)

  prove every lines: Lines {
    if is_solution(puzzle, lines.drawing) { fits(windows + [ways], width, lines.drawing) }
  } by {
    a_window_starts_out_fitting(puzzle, lines.drawing, line, place, may_be_one_cell)
  }
}

// Whether a way has a line between a cell and the one before it in its row.
spec fn divides_row(way: Way, line: Int, place: Int) -> Bool {
  puts_inside(way, line, place) != puts_inside(way, line, place - 1)
}

spec fn divides_column(way: Way, line: Int, place: Int) -> Bool {
  puts_inside(way, line, place) != puts_inside(way, line - 1, place)
}

// A way agrees with a step about the cells that are in both of its windows.
spec fn agrees_on_both(
  way: Way,
  dot: Dot,
  before: Frontier,
  onward: Bool,
  after: Frontier,
) -> Bool {
  (line, place) = (dot.line, dot.place)
  puts_inside(way, line, place) == is_inside(after)
    and puts_inside(way, line, place - 1) == is_inside(before)
    and divides_column(way, line, place) == (dot.has_end(before) != onward)
    and (dot.third_side_of is none
      or divides_column(way, line + 1, place - 1) == owes(after, place - 1))
}

spec fn agrees_behind(way: Way, dot: Dot, before: Frontier, after: Frontier) -> Bool {
  (line, place) = (dot.line, dot.place)
  divides_row(way, line, place - 1) == is_occupied(before, place - 1)
    and (not dot.follows_debt or divides_column(way, line + 1, place - 2) == owes(after, place - 2))
}

spec fn agrees_ahead(way: Way, dot: Dot, before: Frontier, after: Frontier) -> Bool {
  (line, place) = (dot.line, dot.place)
  divides_row(way, line - 1, place + 1) == is_occupied(before, place + 1)
    and (not dot.precedes_debt or divides_column(way, line, place + 1) == owes(after, place + 1))
}

proof fn fitting_behind(
  puzzle: Puzzle,
  drawing: [Bool],
  dot: Dot,
  before: Frontier,
  after: Frontier,
) {
  spec (dots, line, place) = (line_size(puzzle), dot.line, dot.place)

  require is_solution(puzzle, drawing), shows_the_lines(drawing, dots, dot, before, after)
  require line < puzzle.grid.length(), 0 < place < dots

  spec fitting = Fitting.of(dot, before, goes_onward(drawing, line * dots + place), after)
  claim has_way(fitting.behind, way_at(drawing, dots, line, place - 1))

  reading_the_window(drawing, dots, line, place - 1)
  lines_divide_the_cells(puzzle, drawing, line, place)
  lines_divide_the_cells(puzzle, drawing, line, place - 1)
  lines_divide_the_cells(puzzle, drawing, line + 1, place - 1)
  if place > 1 { lines_divide_the_cells(puzzle, drawing, line + 1, place - 2) }
  way = way_at(drawing, dots, line, place - 1)
  prove agrees_on_both(way, dot, before, goes_onward(drawing, line * dots + place), after)
}

proof fn fitting_ahead(
  puzzle: Puzzle,
  drawing: [Bool],
  dot: Dot,
  before: Frontier,
  after: Frontier,
) {
  spec (dots, line, place) = (line_size(puzzle), dot.line, dot.place)

  require is_solution(puzzle, drawing), shows_the_lines(drawing, dots, dot, before, after)
  require line < puzzle.grid.length(), place < dots - 1, not dot.ends_line

  spec fitting = Fitting.of(dot, before, goes_onward(drawing, line * dots + place), after)
  claim has_way(fitting.ahead, way_at(drawing, dots, line, place))

  reading_the_window(drawing, dots, line, place)
  lines_divide_the_cells(puzzle, drawing, line, place)
  lines_divide_the_cells(puzzle, drawing, line, place + 1)
  if place > 0 { lines_divide_the_cells(puzzle, drawing, line + 1, place - 1) }
  way = way_at(drawing, dots, line, place)
  prove agrees_on_both(way, dot, before, goes_onward(drawing, line * dots + place), after)
  prove agrees_ahead(way, dot, before, after)
}

// A safe lookahead never refuses a step of a solution.
pub proof fn a_solution_is_allowed(
  lookahead: Lookahead,
  puzzle: Puzzle,
  drawing: [Bool],
  at: Int,
  before: Frontier,
  step: Step,
) {
  require lookahead.is_safe_for(puzzle),
    is_solution(puzzle, drawing),
    0 <= at < rules.dot_count(puzzle)

  spec (dot, onward) = (frontier.dot_at(puzzle, at), goes_onward(drawing, at))

  require frontier.frontier_at(puzzle, drawing, at) == before, dot.step(before, onward) == step

  claim lookahead.allows(dot, before, onward, before ^ step.flips)

  (dots, after) = (line_size(puzzle), before ^ step.flips)
  frontier.a_step_shows_the_lines(puzzle, drawing, at, before, step)
  prove at == dot.line * dots + dot.place and dot.line <= puzzle.grid.length() and dot.place < dots
  if dot.is_in_last_line { return }
  if dot.place > 0 {
    fitting_behind(puzzle, drawing, dot, before, after)
    way_sets.reading_a_window(lookahead.windows, dots - 1, drawing, dot.line, dot.place - 1)
  }

  if not dot.ends_line {
    fitting_ahead(puzzle, drawing, dot, before, after)
    way_sets.reading_a_window(lookahead.windows, dots - 1, drawing, dot.line, dot.place)
  }
}
