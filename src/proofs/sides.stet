// What a frontier tells the lookahead about which cells are inside a solution's loop.
part of frontier

proof fn the_inside_flag_is_true(puzzle: Puzzle, drawing: [Bool], line: Int, place: Int) {
  spec dots = line_size(puzzle)

  require is_solution(puzzle, drawing), 0 <= line <= puzzle.grid.length(), 0 <= place <= dots
  decreases (line, place)

  claim is_inside(frontier_at(puzzle, drawing, line * dots + place) else start)
    == is_enclosed(drawing, dots, line, place - 1)

  if place > 0 {
    at = line * dots + place - 1
    the_inside_flag_is_true(puzzle, drawing, line, place - 1)
    a_solution_is_followed(puzzle, drawing, at + 1)
    the_frontier_stays_true(puzzle, drawing, at)
    (visit, next) = (visit_at(puzzle, drawing, at), visit_at(puzzle, drawing, at + 1).frontier)
    what_a_crossing_does(
      dot_at(puzzle, at),
      visit.frontier,
      visit.mates,
      goes_onward(drawing, at),
      next,
      0,
    )
  } else if line > 0 {
    the_inside_flag_is_true(puzzle, drawing, line - 1, dots)
    the_border_is_outside(puzzle, drawing, line - 1, dots - 1)
  }
}

// What the bits around a dot mean, before and after a solution's step. `dots` is the size of a
// line.
pub spec fn shows_the_lines(
  drawing: [Bool],
  dots: Int,
  dot: Dot,
  before: Frontier,
  after: Frontier,
) -> Bool {
  opaque
  (at, place) = (dot.line * dots + dot.place, dot.place)
  is_inside(before) == is_enclosed(drawing, dots, dot.line, place - 1)
    and is_inside(after) == (is_inside(before) != goes_onward(drawing, at))
    and has_implied_edge(dot, before, drawing, at)
    and is_occupied(before, place - 1) == (place > 0 and goes_onward(drawing, at - 1))
    and (dot.ends_line or is_occupied(before, place + 1) == goes_onward(drawing, at + 1 - dots))
    and (dot.third_side_of is none or owes(after, place - 1) == goes_along(drawing, at + dots - 1))
    and (not dot.follows_debt or owes(after, place - 2) == goes_along(drawing, at + dots - 2))
    and (not dot.precedes_debt or owes(after, place + 1) == goes_along(drawing, at + 1))
}

pub proof fn a_step_shows_the_lines(
  puzzle: Puzzle,
  drawing: [Bool],
  at: Int,
  before: Frontier,
  step: Step,
) {
  require is_solution(puzzle, drawing),
    0 <= at < dot_count(puzzle),
    frontier_at(puzzle, drawing, at) == before

  spec (dot, dots, onward) = (dot_at(puzzle, at), line_size(puzzle), goes_onward(drawing, at))

  require dot.step(before, onward) == step

  claim shows_the_lines(drawing, dots, dot, before, before ^ step.flips)

  (line, place) = (at / dots, at % dots)
  what_a_dot_asks(puzzle, at)
  prove dot.line == line and at == line * dots + place and line <= puzzle.grid.length()
  a_solution_is_followed(puzzle, drawing, at + 1)
  the_frontier_stays_true(puzzle, drawing, at)
  the_inside_flag_is_true(puzzle, drawing, line, place)
  what_a_step_flips(dot, before, onward, step, 0)
  reading_a_place(before, place - 1)
  reading_a_place(before, place + 1)
  if place > 0 { true_at_a_place(puzzle, drawing, at, before, place - 1) }
  if not dot.ends_line { true_at_a_place(puzzle, drawing, at, before, place + 1) }
  if dot.third_side_of is not none { a_debt_is_paid(puzzle, drawing, at, before, step, place - 1) }
  if dot.follows_debt {
    locating_a_dot(puzzle, line, place - 2)
    a_debt_is_paid(puzzle, drawing, at, before, step, place - 2)
  }

  if dot.precedes_debt {
    locating_a_dot(puzzle, line - 1, place + 1)
    a_debt_is_paid(puzzle, drawing, at, before, step, place + 1)
  }
}

// A solution draws a cell's last side just if that's owed.
proof fn a_debt_is_paid(
  puzzle: Puzzle,
  drawing: [Bool],
  at: Int,
  before: Frontier,
  step: Step,
  index: Place,
) {
  require is_solution(puzzle, drawing),
    0 <= at < dot_count(puzzle),
    frontier_at(puzzle, drawing, at) == before

  spec (dot, dots, onward) = (dot_at(puzzle, at), line_size(puzzle), goes_onward(drawing, at))
  spec corner = at - dot.place + index - if index < dot.place { 0 } else { dots }

  require dot.step(before, onward) == step, index != dot.place, index < dots - 1
  require clue_of(puzzle, corner) is not none

  claim owes(before ^ step.flips, index) == goes_along(drawing, corner + dots)

  what_a_dot_asks(puzzle, at)
  a_solution_is_followed(puzzle, drawing, at + 1)
  the_frontier_stays_true(puzzle, drawing, at)
  when_a_step_is_refused(dot, before, onward)
  a_place_stays_true(puzzle, drawing, at, before, index)
  what_a_step_owes(dot, before, onward, step, index)
}

proof fn a_solution_leaves_no_bits(puzzle: Puzzle, drawing: [Bool]) {
  require is_solution(puzzle, drawing)
  claim frontier_at(puzzle, drawing, dot_count(puzzle)) == closed

  (dots, end) = (line_size(puzzle), dot_count(puzzle))
  last = visit_at(puzzle, drawing, end).frontier
  a_solution_ends_closed(puzzle, drawing)
  the_frontier_stays_true(puzzle, drawing, end)
  the_inside_flag_is_true(puzzle, drawing, puzzle.grid.length(), dots)
  the_border_is_outside(puzzle, drawing, puzzle.grid.length(), dots - 1)
  prove place_of(puzzle, end) == 0
  prove every i in 0..slot_count { slot_at(last, i) == empty and not debt_at(last, i) } by {
    true_at_a_place(puzzle, drawing, end, last, i)
    no_line_is_off_the_grid(puzzle, drawing, end + i)
    if i < dots { what_a_dot_asks(puzzle, end - dots + i) }
  }

  only_the_flag_is_left(last)
}

proof fn only_the_flag_is_left(last: Frontier) {
  require is_closed(last), not is_inside(last)
  require every i in 0..21 { slot_at(last, i) == empty and not debt_at(last, i) }
  claim last == closed by bits
}
