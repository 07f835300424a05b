// A frontier's slots and debts stay true to the lines that have been drawn.
part of frontier

pub spec fn place_of(puzzle: Puzzle, at: Int) -> Int {
  opaque

  claim 0 <= result < line_size(puzzle)

  max(at, 0) % line_size(puzzle)
}

pub spec fn dot_at(puzzle: Puzzle, at: Int) -> Dot {
  opaque

  require 0 <= at < dot_count(puzzle)

  Dot.of(puzzle, at / line_size(puzzle), at % line_size(puzzle))
}

proof fn what_a_dot_asks(puzzle: Puzzle, at: Int) {
  require 0 <= at < dot_count(puzzle)

  spec dot = dot_at(puzzle, at)
  spec dots = line_size(puzzle)
  claim dot.place == place_of(puzzle, at) and dot.place == at % dots
  claim dot.ends_line == (dot.place == dots - 1)
  claim place_of(puzzle, at + 1) == if dot.ends_line { 0 } else { dot.place + 1 }
  claim dot.is_in_last_line == (at + dots >= dot_count(puzzle))
  claim dot.third_side_of == clue_of(puzzle, at - 1)
  claim dot.starts_clue == (clue_of(puzzle, at) is not none)
  claim dot.settles_debt == (clue_of(puzzle, at - dots) is not none)
  claim not (dot.ends_line and dot.settles_debt)
  claim not (dot.starts_clue and (dot.ends_line or dot.is_in_last_line))

  (line, place) = (at / dots, at % dots)
  prove at == line * dots + place and line <= puzzle.grid.length()
  locating_a_dot(puzzle, line, place)
  if line > 0 { locating_a_dot(puzzle, line - 1, place) }
  if place > 0 { locating_a_dot(puzzle, line, place - 1) }
}

// How many lines come into a slot from the dots before `at`.
spec fn lines_drawn_into(puzzle: Puzzle, drawing: [Bool], at: Int, index: Int) -> Int {
  (dots, place) = (line_size(puzzle), place_of(puzzle, at))
  if index >= dots { return 0 }
  if index < place { return Int(goes_onward(drawing, at - place + index)) }
  Int(goes_onward(drawing, at - place + index - dots))
    + Int(index == place and goes_along(drawing, at - 1))
}

spec fn has_true_slots(puzzle: Puzzle, drawing: [Bool], at: Int, frontier: Frontier) -> Bool {
  opaque
  every i in 0..slot_count {
    lines_in(slot_at(frontier, i)) == lines_drawn_into(puzzle, drawing, at, i)
  }
}

spec fn is_true_debt(puzzle: Puzzle, drawing: [Bool], at: Int, index: Int, is_owed: Bool) -> Bool {
  (dots, place) = (line_size(puzzle), place_of(puzzle, at))
  corner = at - place + index - if index < place { 0 } else { dots }
  if index >= dots - 1 { return not is_owed }
  clue = clue_of(puzzle, corner) else return not is_owed
  if index == place - 1 { return is_owed == goes_along(drawing, corner) }
  clue
    == sides_drawn(drawing, dots, corner) - Int(goes_along(drawing, corner + dots)) + Int(is_owed)
}

spec fn has_true_debts(puzzle: Puzzle, drawing: [Bool], at: Int, frontier: Frontier) -> Bool {
  opaque
  every i in 0..slot_count { is_true_debt(puzzle, drawing, at, i, debt_at(frontier, i)) }
}

// The drawing has the along edge that a step from this frontier implies.
pub spec fn has_implied_edge(dot: Dot, frontier: Frontier, drawing: [Bool], at: Int) -> Bool {
  goes_along(drawing, at) == (dot.has_end(frontier) != goes_onward(drawing, at))
}

// A step judges its dot, and the cell whose last side it decides, just as the rules do.
proof fn a_step_judges_rightly(puzzle: Puzzle, drawing: [Bool], at: Int, frontier: Frontier) {
  require 0 <= at < dot_count(puzzle)
  require has_true_slots(puzzle, drawing, at, frontier),
    has_true_debts(puzzle, drawing, at, frontier)

  spec dot = dot_at(puzzle, at)
  spec onward = goes_onward(drawing, at)
  spec is_implied = has_implied_edge(dot, frontier, drawing, at)
  spec is_met = meets_clue(puzzle, drawing, at - line_size(puzzle))
  claim is_smooth_at(puzzle, drawing, at) == (is_implied and lines_allow(dot, frontier, onward))
  claim if is_implied and clues_allow(dot, frontier, onward) { is_met }
  claim if is_implied and is_met and meets_clue(puzzle, drawing, at - 1) {
    clues_allow(dot, frontier, onward)
  }

  what_a_dot_asks(puzzle, at)
  reading_an_end(dot, frontier)
  true_at_a_place(puzzle, drawing, at, frontier, dot.place)
  if dot.place > 0 {
    true_at_a_place(puzzle, drawing, at, frontier, dot.place - 1)
  }
}

proof fn true_at_a_place(
  puzzle: Puzzle,
  drawing: [Bool],
  at: Int,
  frontier: Frontier,
  index: Place,
) {
  require has_true_slots(puzzle, drawing, at, frontier),
    has_true_debts(puzzle, drawing, at, frontier)
  claim lines_in(slot_at(frontier, index)) == lines_drawn_into(puzzle, drawing, at, index)
  claim is_true_debt(puzzle, drawing, at, index, debt_at(frontier, index))
}

proof fn a_place_stays_true(
  puzzle: Puzzle,
  drawing: [Bool],
  at: Int,
  frontier: Frontier,
  index: Place,
) {
  require 0 <= at < dot_count(puzzle)
  require has_true_slots(puzzle, drawing, at, frontier),
    has_true_debts(puzzle, drawing, at, frontier)

  spec dot = dot_at(puzzle, at)
  spec onward = goes_onward(drawing, at)

  require has_implied_edge(dot, frontier, drawing, at)
  require lines_allow(dot, frontier, onward), clues_allow(dot, frontier, onward)

  claim lines_in(flipped_slot(frontier, dot.place, onward, index))
    == lines_drawn_into(puzzle, drawing, at + 1, index)
  claim is_true_debt(puzzle, drawing, at + 1, index, debt_after(dot, frontier, onward, index))

  what_a_dot_asks(puzzle, at)
  reading_an_end(dot, frontier)
  true_at_a_place(puzzle, drawing, at, frontier, index)
}
