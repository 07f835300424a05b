// Two ends are paired just if the lines that have been drawn link them, and no piece is left
// behind.
part of frontier

// A dot's piece, when the sweep has come to the dot `at`.
spec fn piece_at(puzzle: Puzzle, drawing: [Bool], at: Int, dot: Int) -> Int {
  opaque
  piece(drawing, line_size(puzzle), 2 * at, dot)
}

// A dot that no line has come to is a piece by itself.
proof fn untouched_by_edges(drawing: [Bool], dots: Int, edges: Int, dot: Int, other: Int) {
  require dots >= 2, edges <= 2 * dot
  require not (2 * (dot - dots) < edges and goes_onward(drawing, dot - dots))
  require not (2 * dot - 1 < edges and goes_along(drawing, dot - 1))
  decreases edges
  claim (piece(drawing, dots, edges, other) == dot) == (other == dot)

  if edges <= 0 { return }
  edge = edges - 1
  untouched_by_edges(drawing, dots, edge, dot, other)
  untouched_by_edges(drawing, dots, edge, dot, edge / 2)
  untouched_by_edges(drawing, dots, edge, dot, edge / 2 + if edge % 2 == 0 { dots } else { 1 })
}

proof fn untouched(puzzle: Puzzle, drawing: [Bool], at: Int, dot: Int, other: Int) {
  spec above = dot - line_size(puzzle)

  require at <= dot, not (above < at and goes_onward(drawing, above))
  require not (dot == at and goes_along(drawing, at - 1))

  claim (piece_at(puzzle, drawing, at, other) == piece_at(puzzle, drawing, at, dot))
    == (other == dot)

  untouched_by_edges(drawing, line_size(puzzle), 2 * at, dot, other)
  untouched_by_edges(drawing, line_size(puzzle), 2 * at, dot, dot)
}

proof fn merging_at_a_dot(puzzle: Puzzle, drawing: [Bool], at: Int, dot: Int) {
  require at >= 0

  spec before = piece_at(puzzle, drawing, at, dot)
  spec is_merged = (goes_onward(drawing, at) and dot == at + line_size(puzzle))
    or (goes_along(drawing, at) and before == piece_at(puzzle, drawing, at, at + 1))
  claim piece_at(puzzle, drawing, at + 1, dot)
    == if is_merged { piece_at(puzzle, drawing, at, at) } else { before }

  dots = line_size(puzzle)
  drawing_onward(drawing, dots, at, dot)
}

proof fn drawing_onward(drawing: [Bool], dots: Int, at: Int, dot: Int) {
  require at >= 0, dots >= 2
  claim piece(drawing, dots, 2 * at + 1, dot) == piece(
    drawing,
    dots,
    2 * at,
    if goes_onward(drawing, at) and dot == at + dots { at } else { dot },
  )

  untouched_by_edges(drawing, dots, 2 * at, at + dots, dot)
  untouched_by_edges(drawing, dots, 2 * at, at + dots, at + dots)
}

// The dot that a slot stands for.
spec fn slot_dot(puzzle: Puzzle, at: Int, index: Int) -> Int {
  place = place_of(puzzle, at)
  at - place + index + if index < place { line_size(puzzle) } else { 0 }
}

spec fn slot_piece(puzzle: Puzzle, drawing: [Bool], at: Int, index: Int) -> Int {
  opaque
  piece_at(puzzle, drawing, at, slot_dot(puzzle, at, index))
}

spec fn has_true_mates(
  puzzle: Puzzle,
  drawing: [Bool],
  at: Int,
  frontier: Frontier,
  mates: [Int],
) -> Bool {
  opaque
  mates.size == slot_count and every i in 0..slot_count {
    every j in 0..slot_count {
      if is_end(frontier, i) and is_end(frontier, j) {
        (slot_piece(puzzle, drawing, at, i) == slot_piece(puzzle, drawing, at, j))
          == (j == i or j == mates[i])
      }
    }
  }
}

// The dot has lines, and the sweep has drawn them all.
spec fn is_passed(puzzle: Puzzle, drawing: [Bool], at: Int, dot: Int) -> Bool {
  opaque
  dots = line_size(puzzle)
  if dot < at { return degree(drawing, dots, dot) > 0 }
  goes_onward(drawing, dot - dots) and goes_along(drawing, dot - 1)
}

spec fn leads_to_an_end(
  puzzle: Puzzle,
  drawing: [Bool],
  at: Int,
  frontier: Frontier,
  dot: Int,
) -> Bool {
  opaque
  any i in 0..slot_count {
    is_end(frontier, i) and slot_piece(puzzle, drawing, at, i) == piece_at(puzzle, drawing, at, dot)
  }
}

// Until the loop closes, every line leads to a loose end. After that they're all one piece.
spec fn has_no_strays(puzzle: Puzzle, drawing: [Bool], at: Int, frontier: Frontier) -> Bool {
  opaque
  if not is_closed(frontier) {
    return every dot in 0..=at {
      if is_passed(puzzle, drawing, at, dot) { leads_to_an_end(puzzle, drawing, at, frontier, dot) }
    }
  }

  (every i in 0..slot_count { not is_end(frontier, i) })
    and any last in 0..at { is_all_linked_to(puzzle, drawing, at, last) }
}

spec fn is_all_linked_to(puzzle: Puzzle, drawing: [Bool], at: Int, last: Int) -> Bool {
  opaque
  degree(drawing, line_size(puzzle), last) > 0 and every dot in 0..=at {
    if is_passed(puzzle, drawing, at, dot) {
      piece_at(puzzle, drawing, at, dot) == piece_at(puzzle, drawing, at, last)
    }
  }
}

// The sweep of one drawing, as it comes to the dot `at`.
spec data Visit {
  puzzle: Puzzle,
  drawing: List<Bool>,
  at: Int,
  frontier: Frontier,
  mates: List<Int>,
}

spec fn is_true(visit: Visit) -> Bool {
  Visit { puzzle, drawing, at, frontier, mates } = visit
  has_true_slots(puzzle, drawing, at, frontier)
    and has_true_debts(puzzle, drawing, at, frontier)
    and mates.size == slot_count
    and is_paired(frontier, mates)
    and has_true_mates(puzzle, drawing, at, frontier, mates)
    and has_no_strays(puzzle, drawing, at, frontier)
}

// The drawing's own two edges take a true frontier to `next`.
spec fn steps_to(visit: Visit, next: Frontier) -> Bool {
  Visit { puzzle, drawing, at, frontier, .. } = visit
  0 <= at < dot_count(puzzle)
    and is_true(visit)
    and has_implied_edge(dot_at(puzzle, at), frontier, drawing, at)
    and crossed(dot_at(puzzle, at), frontier, goes_onward(drawing, at)) == next
}

// Which slots have ends after a step, and which pieces those are on.
proof fn an_end_after_a_step(visit: Visit, next: Frontier, index: Place) {
  require steps_to(visit, next)

  spec (puzzle, drawing, at) = (visit.puzzle, visit.drawing, visit.at)
  spec (frontier, mates) = (visit.frontier, visit.mates)
  spec place = place_of(puzzle, at)
  spec along = goes_along(drawing, at)
  spec before = slot_piece(puzzle, drawing, at, index)
  spec here = slot_piece(puzzle, drawing, at, place)
  spec ahead = slot_piece(puzzle, drawing, at, place + 1)
  claim is_end(next, index)
    == if index == place {
      goes_onward(drawing, at)
    } else {
      is_end(frontier, index) != (index == place + 1 and along)
    }

  claim if is_end(next, index) {
    slot_piece(puzzle, drawing, at + 1, index)
      == if along and before == ahead { here } else { before }
  }

  // A slot that had no line shares its piece with no end.
  claim if along and is_end(frontier, index) {
    (is_end(frontier, place) or before != here) and (is_end(frontier, place + 1) or before != ahead)
  }

  (dot, onward) = (dot_at(puzzle, at), goes_onward(drawing, at))
  about_a_step(visit, next)
  what_a_crossing_does(dot, frontier, mates, onward, next, index)
  true_at_a_place(puzzle, drawing, at, frontier, index)
  merging_at_a_dot(puzzle, drawing, at, slot_dot(puzzle, at + 1, index))
  if along and not is_end(frontier, place) {
    untouched(puzzle, drawing, at, at, slot_dot(puzzle, at, index))
  }

  if along and not is_end(frontier, place + 1) {
    untouched(puzzle, drawing, at, at + 1, slot_dot(puzzle, at, index))
  }
}

proof fn about_a_step(visit: Visit, next: Frontier) {
  require steps_to(visit, next)

  spec (puzzle, drawing, at) = (visit.puzzle, visit.drawing, visit.at)
  spec (frontier, mates) = (visit.frontier, visit.mates)
  spec (dots, place) = (line_size(puzzle), place_of(puzzle, at))
  spec (onward, along) = (goes_onward(drawing, at), goes_along(drawing, at))
  claim dot_at(puzzle, at).place == place
  claim place_of(puzzle, at + 1) == if place == dots - 1 { 0 } else { place + 1 }
  claim along == (is_end(frontier, place) != onward)
  claim not (onward and (slot_at(frontier, place) == full or is_closed(frontier)))
  claim lines_in(slot_at(frontier, place)) == lines_drawn_into(puzzle, drawing, at, place)
  claim if along {
    place + 1 < dots
      and lines_in(slot_at(frontier, place + 1)) == Int(goes_onward(drawing, at + 1 - dots))
  }

  claim is_closed(next) == (is_closed(frontier) or closes(frontier, place, onward))
  claim not (closes(frontier, place, onward) and has_other_lines(frontier, place))

  dot = dot_at(puzzle, at)
  what_a_dot_asks(puzzle, at)
  reading_an_end(dot, frontier)
  when_a_crossing_is_refused(dot, frontier, onward)
  what_a_crossing_does(dot, frontier, mates, onward, next, 0)
  true_at_a_place(puzzle, drawing, at, frontier, place)
}

proof fn mates_stay_true(visit: Visit, next: Frontier) {
  require steps_to(visit, next)

  spec (puzzle, drawing, at) = (visit.puzzle, visit.drawing, visit.at)
  spec (frontier, mates) = (visit.frontier, visit.mates)
  spec (place, onward) = (place_of(puzzle, at), goes_onward(drawing, at))
  spec later = mates_after(frontier, mates, place, onward)
  claim has_true_mates(puzzle, drawing, at + 1, next, later)

  prove every i in 0..slot_count {
    every j in 0..slot_count {
      if is_end(next, i) and is_end(next, j) {
        (slot_piece(puzzle, drawing, at + 1, i) == slot_piece(puzzle, drawing, at + 1, j))
          == (j == i or j == later[i])
      }
    }
  } by {
    two_ends_after_a_step(visit, next, i, j)
  }
}

proof fn two_ends_after_a_step(visit: Visit, next: Frontier, i: Place, j: Place) {
  require steps_to(visit, next), is_end(next, i), is_end(next, j)

  spec (puzzle, drawing, at) = (visit.puzzle, visit.drawing, visit.at)
  spec (frontier, mates) = (visit.frontier, visit.mates)
  spec place = place_of(puzzle, at)
  claim (slot_piece(puzzle, drawing, at + 1, i) == slot_piece(puzzle, drawing, at + 1, j))
    == (j == i or j == mate_after(frontier, mates, place, goes_onward(drawing, at), i))

  about_a_step(visit, next)
  an_end_after_a_step(visit, next, i)
  an_end_after_a_step(visit, next, j)
  two_ends(visit, i, j)
}

proof fn two_ends(visit: Visit, i: Place, j: Place) {
  require is_true(visit)

  spec (puzzle, drawing, at) = (visit.puzzle, visit.drawing, visit.at)
  spec (frontier, mates) = (visit.frontier, visit.mates)
  claim if is_end(frontier, i) { has_mate(frontier, mates, i) }
  claim if is_end(frontier, i) and is_end(frontier, j) {
    (slot_piece(puzzle, drawing, at, i) == slot_piece(puzzle, drawing, at, j))
      == (j == i or j == mates[i])
  }
}

// Unless a step closes the loop, each piece still has an end after it.
proof fn a_piece_keeps_an_end(visit: Visit, next: Frontier, dot: Int) {
  require steps_to(visit, next), not is_closed(next)

  spec (puzzle, drawing, at) = (visit.puzzle, visit.drawing, visit.at)
  spec (frontier, mates) = (visit.frontier, visit.mates)

  require 0 <= dot <= at + 1, is_passed(puzzle, drawing, at + 1, dot)

  claim leads_to_an_end(puzzle, drawing, at + 1, next, dot)

  about_a_step(visit, next)
  merging_at_a_dot(puzzle, drawing, at, dot)
  (place, own) = (place_of(puzzle, at), piece_at(puzzle, drawing, at, dot))
  prove slot_piece(puzzle, drawing, at, place) == piece_at(puzzle, drawing, at, at)
  prove if goes_along(drawing, at) {
    slot_piece(puzzle, drawing, at, place + 1) == piece_at(puzzle, drawing, at, at + 1)
  }

  is_joined = goes_along(drawing, at)
    and (own == piece_at(puzzle, drawing, at, at) or own == piece_at(puzzle, drawing, at, at + 1))
  if is_joined {
    two_ends(visit, place, place)
    end = far_end(frontier, mates, place)
    an_end_after_a_step(visit, next, end)
  } else if dot == at and is_end(frontier, place) {
    an_end_after_a_step(visit, next, place)
  } else {
    prove dot <= at and is_passed(puzzle, drawing, at, dot)
    prove every i in 0..slot_count {
      if is_end(frontier, i) and slot_piece(puzzle, drawing, at, i) == own {
        is_end(next, i) and slot_piece(puzzle, drawing, at + 1, i) == own
      }
    } by {
      an_end_after_a_step(visit, next, i)
    }
  }
}

proof fn no_piece_is_left_behind(visit: Visit, next: Frontier) {
  require steps_to(visit, next)

  spec (puzzle, drawing, at) = (visit.puzzle, visit.drawing, visit.at)
  spec frontier = visit.frontier
  claim has_no_strays(puzzle, drawing, at + 1, next)

  about_a_step(visit, next)
  if not is_closed(next) {
    prove every dot in 0..=at + 1 {
      if is_passed(puzzle, drawing, at + 1, dot) {
        leads_to_an_end(puzzle, drawing, at + 1, next, dot)
      }
    } by {
      a_piece_keeps_an_end(visit, next, dot)
    }

    return
  }

  prove every i in 0..slot_count { not is_end(next, i) } by { an_end_after_a_step(visit, next, i) }
  if is_closed(frontier) {
    prove every last in 0..at {
      if is_all_linked_to(puzzle, drawing, at, last) {
        is_all_linked_to(puzzle, drawing, at + 1, last)
      }
    } by {
      drawing_nothing(puzzle, drawing, at, last)
    }
  } else {
    closing_links_everything(visit, next)
  }
}

proof fn drawing_nothing(puzzle: Puzzle, drawing: [Bool], at: Int, last: Int) {
  require 0 <= last < at, is_all_linked_to(puzzle, drawing, at, last)
  require not goes_onward(drawing, at),
    not goes_along(drawing, at),
    degree(drawing, line_size(puzzle), at) != 1
  claim is_all_linked_to(puzzle, drawing, at + 1, last)
}

proof fn closing_links_everything(visit: Visit, next: Frontier) {
  require steps_to(visit, next), is_closed(next), not is_closed(visit.frontier)

  spec (puzzle, drawing, at) = (visit.puzzle, visit.drawing, visit.at)
  claim is_all_linked_to(puzzle, drawing, at + 1, at)

  about_a_step(visit, next)
  neighboring_ends_are_linked(visit)
}

proof fn neighboring_ends_are_linked(visit: Visit) {
  spec (puzzle, drawing, at) = (visit.puzzle, visit.drawing, visit.at)
  spec (frontier, mates) = (visit.frontier, visit.mates)
  spec (place, own) = (place_of(puzzle, at), piece_at(puzzle, drawing, at, at))

  require is_true(visit), closes(frontier, place, false)

  claim place + 1 < line_size(puzzle) and mates[place] == place + 1
  claim slot_piece(puzzle, drawing, at, place) == own
    and slot_piece(puzzle, drawing, at, place + 1) == own
  claim piece_at(puzzle, drawing, at, at + 1) == own

  two_ends(visit, place + 1, place)
}
