// Just what a step does, a slot and a debt at a time. No later proof has to look at bits.
part of frontier

spec fn slot_at(frontier: Frontier, index: Int) -> Int {
  opaque

  claim empty <= result <= full

  if 0 <= index < slot_count { Int((frontier >> (2 * index)) & 0b11) } else { 0 }
}

spec fn debt_at(frontier: Frontier, place: Int) -> Bool {
  opaque
  0 <= place < max_width and (frontier >> (first_debt_bit + place)) & 1 != 0
}

spec fn is_end(frontier: Frontier, index: Int) -> Bool {
  slot_at(frontier, index) == opening or slot_at(frontier, index) == closing
}

proof fn reading_a_place(frontier: Frontier, index: Int) {
  require -1 <= index <= slot_count
  claim is_occupied(frontier, index) == (slot_at(frontier, index) != empty)
  claim if 0 <= index < slot_count { slot(frontier, index) == slot_at(frontier, index) }
  claim if 0 <= index < max_width { owes(frontier, index) == debt_at(frontier, index) } by bits
}

proof fn reading_an_end(dot: Dot, frontier: Frontier) {
  claim dot.has_end(frontier) == is_end(frontier, dot.place) by bits
}

// How many sides the cell behind a dot's onward edge still needs, once that edge is decided.
spec fn sides_missing(clue: Int, frontier: Frontier, place: Int, onward: Bool) -> Int {
  clue
    - Int(slot_at(frontier, place - 1) != empty)
    - Int(debt_at(frontier, place - 1))
    - Int(onward)
}

spec fn lines_allow(dot: Dot, frontier: Frontier, onward: Bool) -> Bool {
  not (onward and (slot_at(frontier, dot.place) == full or dot.is_in_last_line))
    and not (is_end(frontier, dot.place) != onward and dot.ends_line)
}

spec fn clues_allow(dot: Dot, frontier: Frontier, onward: Bool) -> Bool {
  along = is_end(frontier, dot.place) != onward
  if dot.settles_debt and debt_at(frontier, dot.place) != along { return false }
  clue = dot.third_side_of else return true
  0 <= sides_missing(clue, frontier, dot.place, onward) <= 1
}

proof fn when_a_step_is_refused(dot: Dot, frontier: Frontier, onward: Bool) {
  claim (dot.step(frontier, onward) is not none)
    == (lines_allow(dot, frontier, onward)
      and clues_allow(dot, frontier, onward)
      and not (onward and is_closed(frontier)))

  reading_an_end(dot, frontier)
  reading_a_place(frontier, dot.place)
  reading_a_place(frontier, dot.place - 1)
}

// The end that a dot's along edge takes to the next slot.
spec fn carried_end(frontier: Frontier, place: Int, onward: Bool) -> Int {
  if is_end(frontier, place) == onward {
    empty
  } else if onward {
    closing
  } else {
    slot_at(frontier, place)
  }
}

// A slot once a step's bits are flipped, before any join.
spec fn flipped_slot(frontier: Frontier, place: Int, onward: Bool, index: Int) -> Int {
  (before, carried) = (slot_at(frontier, index), carried_end(frontier, place, onward))
  if index == place {
    if not onward { empty } else if is_end(frontier, place) { before } else { opening }
  } else if index == place + 1 and carried != empty {
    if before == empty { carried } else { full }
  } else {
    before
  }
}

spec fn debt_after(dot: Dot, frontier: Frontier, onward: Bool, index: Int) -> Bool {
  if index == dot.place - 1 and dot.third_side_of is some(clue) {
    return sides_missing(clue, frontier, dot.place, onward) == 1
  }

  along = is_end(frontier, dot.place) != onward
  debt_at(frontier, index) != (index == dot.place and along and dot.settles_debt != dot.starts_clue)
}

proof fn what_a_step_flips(dot: Dot, frontier: Frontier, onward: Bool, step: Step, index: Place) {
  require dot.step(frontier, onward) == step

  spec next = frontier ^ step.flips
  claim slot_at(next, index) == flipped_slot(frontier, dot.place, onward, index) by bits
  claim is_closed(next) == is_closed(frontier) by bits
  claim is_inside(next) == (is_inside(frontier) != onward) by bits
}

proof fn what_a_step_owes(dot: Dot, frontier: Frontier, onward: Bool, step: Step, index: Place) {
  require dot.step(frontier, onward) == step
  claim debt_at(frontier ^ step.flips, index) == debt_after(dot, frontier, onward, index)

  reading_an_end(dot, frontier)
  reading_a_place(frontier, dot.place - 1)
  along = dot.has_end(frontier) != onward
  debts = dot.debt_flips(frontier, onward, along) else 0
  prove debt_at(frontier ^ step.flips, index)
    == (debt_at(frontier, index) != debt_at(debts, index)) by bits
  own: u64 = if along and dot.settles_debt != dot.starts_clue { debt(dot.place) } else { 0 }
  is_changed = debt_after(dot, frontier, onward, dot.place - 1) != debt_at(frontier, dot.place - 1)
  behind: u64 = if dot.place > 0 and is_changed { debt(dot.place - 1) } else { 0 }
  prove debts == own | behind
}

proof fn what_a_step_joins(dot: Dot, frontier: Frontier, onward: Bool, step: Step) {
  require dot.step(frontier, onward) == step

  spec carried = carried_end(frontier, dot.place, onward)
  spec ahead = slot_at(frontier, dot.place + 1)
  claim (step.join == :openings) == (carried == opening and ahead == opening)
  claim (step.join == :closings) == (carried == closing and ahead == closing)
  claim (step.join == :same_path) == (carried == opening and ahead == closing)

  reading_an_end(dot, frontier)
  reading_a_place(frontier, dot.place)
  reading_a_place(frontier, dot.place + 1)
}

proof fn what_turning_changes(frontier: Frontier, turned: Place, index: Place) {
  spec next = turn_around(frontier, turned)
  spec before = slot_at(frontier, index)
  claim slot_at(next, index) == if index == turned { full - before } else { before } by bits
  claim debt_at(next, index) == debt_at(frontier, index) by bits
  claim is_closed(next) == is_closed(frontier) and is_inside(next) == is_inside(frontier) by bits
}

proof fn what_closing_changes(frontier: Frontier, index: Place) {
  spec next = frontier | closed
  claim slot_at(next, index) == slot_at(frontier, index) by bits
  claim debt_at(next, index) == debt_at(frontier, index) by bits
  claim is_closed(next) and is_inside(next) == is_inside(frontier) by bits
}

proof fn when_one_slot_is_left(frontier: Frontier, last: Place) {
  claim (frontier & slot_bits == full << (2 * last)) == every index in 0..21 {
    slot_at(frontier, index) == if index == last { full } else { empty }
  } by bits
}
