// Puts the steps together: those that end with a closed frontier draw just the puzzle's solutions.
part of frontier

spec fn mates_at(puzzle: Puzzle, drawing: [Bool], at: Int) -> [Int] {
  decreases at
  claim result.size == slot_count

  if at <= 0 { return range_list(0, slot_count) }
  before = frontier_at(puzzle, drawing, at - 1) else start
  mates_after(
    before,
    mates_at(puzzle, drawing, at - 1),
    place_of(puzzle, at - 1),
    goes_onward(drawing, at - 1),
  )
}

spec fn visit_at(puzzle: Puzzle, drawing: [Bool], at: Int) -> Visit {
  frontier = frontier_at(puzzle, drawing, at) else start
  Visit { puzzle, drawing, at, frontier, mates: mates_at(puzzle, drawing, at) }
}

// After any number of steps, the frontier is true to the drawing, and no rule has been broken.
proof fn the_frontier_stays_true(puzzle: Puzzle, drawing: [Bool], at: Int) {
  require 0 <= at <= dot_count(puzzle), frontier_at(puzzle, drawing, at) is not none
  decreases at
  claim is_true(visit_at(puzzle, drawing, at))
  claim every dot in 0..at { is_smooth_at(puzzle, drawing, dot) }
  claim every corner in 0..at - line_size(puzzle) { meets_clue(puzzle, drawing, corner) }

  if at > 0 {
    before = visit_at(puzzle, drawing, at - 1)
    the_frontier_stays_true(puzzle, drawing, at - 1)
    a_step_keeps_it_true(before, visit_at(puzzle, drawing, at).frontier)
  }
}

proof fn a_step_keeps_it_true(visit: Visit, next: Frontier) {
  require steps_to(visit, next)

  spec (puzzle, drawing, at) = (visit.puzzle, visit.drawing, visit.at)
  spec (frontier, mates) = (visit.frontier, visit.mates)
  spec onward = goes_onward(drawing, at)
  spec later = mates_after(frontier, mates, place_of(puzzle, at), onward)
  claim is_true(Visit { puzzle, drawing, at: at + 1, frontier: next, mates: later })
  claim is_smooth_at(puzzle, drawing, at) and meets_clue(puzzle, drawing, at - line_size(puzzle))

  dot = dot_at(puzzle, at)
  about_a_step(visit, next)
  when_a_crossing_is_refused(dot, frontier, onward)
  a_step_judges_rightly(puzzle, drawing, at, frontier)
  prove every i in 0..slot_count {
    slot_at(next, i) == slot_after(frontier, mates, dot.place, onward, i)
      and lines_in(slot_at(next, i)) == lines_drawn_into(puzzle, drawing, at + 1, i)
      and is_true_debt(puzzle, drawing, at + 1, i, debt_at(next, i))
  } by {
    what_a_crossing_does(dot, frontier, mates, onward, next, i)
    a_place_stays_true(puzzle, drawing, at, frontier, i)
  }

  ends_stay_paired(frontier, mates, dot.place, onward, next)
  mates_stay_true(visit, next)
  no_piece_is_left_behind(visit, next)
}

// When a path's two ends meet, no later dot is on its piece.
proof fn a_closed_piece_is_apart(visit: Visit, dot: Int) {
  spec (puzzle, drawing, at) = (visit.puzzle, visit.drawing, visit.at)
  spec frontier = visit.frontier
  spec (dots, place) = (line_size(puzzle), place_of(puzzle, at))

  require is_true(visit), closes(frontier, place, false), dot > at + 1

  claim piece_at(puzzle, drawing, at, dot) != piece_at(puzzle, drawing, at, at)

  neighboring_ends_are_linked(visit)
  if dot - dots < at and goes_onward(drawing, dot - dots) {
    index = dot - at + place - if dot - at + place < dots { 0 } else { dots }
    true_at_a_place(puzzle, drawing, at, frontier, index)
  } else {
    untouched(puzzle, drawing, at, dot, at)
  }
}

// A piece that no later line touches never changes.
proof fn a_closed_piece_stays_apart(visit: Visit, later: Int, dot: Int) {
  spec (puzzle, drawing, at) = (visit.puzzle, visit.drawing, visit.at)
  spec frontier = visit.frontier

  require is_true(visit), closes(frontier, place_of(puzzle, at), goes_onward(drawing, at))
  require 0 <= at <= later, not goes_onward(drawing, at + 1), not goes_along(drawing, at + 1)
  decreases later - visit.at

  claim (piece_at(puzzle, drawing, later, dot) == piece_at(puzzle, drawing, at, at))
    == (piece_at(puzzle, drawing, at, dot) == piece_at(puzzle, drawing, at, at))

  if later == at { return }
  neighboring_ends_are_linked(visit)
  merging_at_a_dot(puzzle, drawing, later - 1, dot)
  a_closed_piece_stays_apart(visit, later - 1, dot)
  a_closed_piece_stays_apart(visit, later - 1, later - 1)
  a_closed_piece_stays_apart(visit, later - 1, later)
  if later - 1 > at + 1 {
    a_closed_piece_is_apart(visit, later - 1)
    a_closed_piece_is_apart(visit, later)
  }
}

// So a solution has no line beyond the dots at which its loop closes.
proof fn nothing_follows_a_closed_loop(visit: Visit, dot: Int) {
  spec (puzzle, drawing, at) = (visit.puzzle, visit.drawing, visit.at)
  spec frontier = visit.frontier

  require is_true(visit), closes(frontier, place_of(puzzle, at), goes_onward(drawing, at))
  require is_solution(puzzle, drawing), 0 <= at, at + 1 < dot

  claim degree(drawing, line_size(puzzle), dot) == 0

  (dots, end) = (line_size(puzzle), dot_count(puzzle))
  if dot >= end { return }

  true_at_a_place(puzzle, drawing, at, frontier, place_of(puzzle, at))
  true_at_a_place(puzzle, drawing, at, frontier, place_of(puzzle, at) + 1)
  prove is_smooth_at(puzzle, drawing, at) and is_smooth_at(puzzle, drawing, at + 1)
  a_closed_piece_is_apart(visit, dot)
  a_closed_piece_stays_apart(visit, end, dot)
  a_closed_piece_stays_apart(visit, end, at)
  prove degree(drawing, dots, at) > 0 and is_one_piece(drawing, dots, end)
}

proof fn no_line_is_off_the_grid(puzzle: Puzzle, drawing: [Bool], dot: Int) {
  require is_solution(puzzle, drawing), dot >= dot_count(puzzle)
  claim degree(drawing, line_size(puzzle), dot) == 0
}

// No step of a solution is refused.
proof fn a_solution_is_followed(puzzle: Puzzle, drawing: [Bool], at: Int) {
  require is_solution(puzzle, drawing), 0 <= at <= dot_count(puzzle)
  decreases at
  claim frontier_at(puzzle, drawing, at) is not none
  claim if is_closed(visit_at(puzzle, drawing, at).frontier) {
    every dot in at..dot_count(puzzle) { not goes_onward(drawing, dot) }
  }

  if at == 0 { return }
  a_solution_is_followed(puzzle, drawing, at - 1)
  the_frontier_stays_true(puzzle, drawing, at - 1)
  a_solution_takes_its_step(visit_at(puzzle, drawing, at - 1))
}

proof fn a_solution_takes_its_step(visit: Visit) {
  spec (puzzle, drawing, at) = (visit.puzzle, visit.drawing, visit.at)
  spec frontier = visit.frontier

  require is_solution(puzzle, drawing), 0 <= at < dot_count(puzzle), is_true(visit)

  spec (dot, onward) = (dot_at(puzzle, at), goes_onward(drawing, at))

  require not (onward and is_closed(frontier))

  claim has_implied_edge(dot, frontier, drawing, at) and crossed(dot, frontier, onward) is not none
  claim if crossed(dot, frontier, onward) is some(next)
      and is_closed(next)
      and not is_closed(frontier) {
    every later in at + 1..dot_count(puzzle) { not goes_onward(drawing, later) }
  }

  what_a_dot_asks(puzzle, at)
  prove is_smooth_at(puzzle, drawing, at)
  a_step_judges_rightly(puzzle, drawing, at, frontier)
  when_a_crossing_is_refused(dot, frontier, onward)
  if crossed(dot, frontier, onward) is some(next) { about_a_step(visit, next) }
  if not closes(frontier, dot.place, onward) { return }
  neighboring_ends_are_linked(visit)
  prove every i in 0..slot_count {
    if i != dot.place and i != dot.place + 1 { slot_at(frontier, i) == empty }
  } by {
    nothing_follows_a_closed_loop(visit, slot_dot(puzzle, at, i))
  }

  prove every later in at + 1..dot_count(puzzle) { not goes_onward(drawing, later) } by {
    prove is_smooth_at(puzzle, drawing, later)
    if later > at + 1 { nothing_follows_a_closed_loop(visit, later) }
  }
}

spec fn is_accepted(puzzle: Puzzle, drawing: [Bool]) -> Bool {
  frontier_at(puzzle, drawing, dot_count(puzzle)) is some(last) and is_closed(last)
}

proof fn only_a_solution_ends_closed(puzzle: Puzzle, drawing: [Bool]) {
  require is_accepted(puzzle, drawing), drawing.size == 2 * dot_count(puzzle)
  claim is_solution(puzzle, drawing)

  (dots, end) = (line_size(puzzle), dot_count(puzzle))
  the_frontier_stays_true(puzzle, drawing, end)

  prove every last in 0..end {
    if is_all_linked_to(puzzle, drawing, end, last) { is_one_piece(drawing, dots, end) }
  } by {
    prove every dot in 0..end {
      if degree(drawing, dots, dot) > 0 {
        piece(drawing, dots, 2 * end, dot) == piece_at(puzzle, drawing, end, last)
      }
    } by {
      prove piece_at(puzzle, drawing, end, dot) == piece_at(puzzle, drawing, end, last)
    }
  }
}

proof fn a_solution_ends_closed(puzzle: Puzzle, drawing: [Bool]) {
  require is_solution(puzzle, drawing)
  claim is_accepted(puzzle, drawing)

  (dots, end) = (line_size(puzzle), dot_count(puzzle))
  a_solution_is_followed(puzzle, drawing, end)
  the_frontier_stays_true(puzzle, drawing, end)
  last = visit_at(puzzle, drawing, end).frontier
  prove every i in 0..slot_count { not is_end(last, i) } by {
    true_at_a_place(puzzle, drawing, end, last, i)
  }

  prove every dot in 0..end {
    if degree(drawing, dots, dot) > 0 { is_closed(last) }
  } by {
    prove is_passed(puzzle, drawing, end, dot)
      and not leads_to_an_end(puzzle, drawing, end, last, dot)
  }
}
