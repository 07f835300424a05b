// The loose ends always nest like brackets, and a join finds the right partner. `mates` has the
// slot of each end's partner, which the program never stores.
part of frontier

spec fn is_paired(frontier: Frontier, mates: [Int]) -> Bool {
  opaque
  mates.size == slot_count
    and (every i in 0..slot_count {
      if is_end(frontier, i) { has_mate(frontier, mates, i) }
    })
    and every i in 0..slot_count {
      every j in 0..slot_count {
        if is_end(frontier, i) and is_end(frontier, j) and i < j < mates[i] {
          i < mates[j] < mates[i]
        }
      }
    }
}

spec fn has_mate(frontier: Frontier, mates: [Int], index: Int) -> Bool {
  require 0 <= index < mates.size

  mate = mates[index]
  0 <= mate < mates.size
    and mates[mate] == index
    and slot_at(frontier, min(index, mate)) == opening
    and slot_at(frontier, max(index, mate)) == closing
}

// Every path that has an end between these slots has both of them there.
spec fn is_balanced(frontier: Frontier, mates: [Int], from: Int, to: Int) -> Bool {
  0 <= from <= to <= mates.size and every i in from..to {
    if is_end(frontier, i) { from <= mates[i] < to }
  }
}

proof fn searching_one_slot(frontier: Frontier, index: Place, depth: Int) {
  require depth >= 1

  spec change = Int(slot_at(frontier, index) == opening) - Int(slot_at(frontier, index) == closing)
  claim search_up(frontier, 2 * index, depth)
    == if depth + change == 0 { index } else { search_up(frontier, 2 * index + 2, depth + change) }
  claim search_down(frontier, 2 * index + 2, depth)
    == if depth - change == 0 { index } else { search_down(frontier, 2 * index, depth - change) }

  prove slot_at(frontier, index)
    == Int(is_set(frontier, 2 * index)) + 2 * Int(is_set(frontier, 2 * index + 1)) by bits
}

// A search passes over balanced slots, in any word that has the same ones there.
proof fn passing_over(frontier: Frontier, mates: [Int], word: u64, from: Int, to: Int, depth: Int) {
  require is_paired(frontier, mates), is_balanced(frontier, mates, from, to), depth >= 1
  require every i in from..to { slot_at(word, i) == slot_at(frontier, i) }
  decreases to - from
  claim search_up(word, 2 * from, depth) == search_up(word, 2 * to, depth)
  claim search_down(word, 2 * to, depth) == search_down(word, 2 * from, depth)

  if from == to { return }
  searching_one_slot(word, from, depth)
  if not is_end(frontier, from) {
    passing_over(frontier, mates, word, from + 1, to, depth)
    return
  }

  mate = mates[from]
  prove from < mate < to and slot_at(word, from) == opening and slot_at(word, mate) == closing
  searching_one_slot(word, from, depth + 1)
  passing_over(frontier, mates, word, from + 1, mate, depth + 1)
  searching_one_slot(word, mate, depth + 1)
  searching_one_slot(word, mate, depth)
  passing_over(frontier, mates, word, mate + 1, to, depth)
}

// The slot at the far end of whatever comes into this one. That's itself if no path does.
spec fn far_end(frontier: Frontier, mates: [Int], index: Int) -> Int {
  if 0 <= index < mates.size and is_end(frontier, index) { mates[index] } else { index }
}

// An along edge pairs the far ends of its two slots.
spec fn mate_after(frontier: Frontier, mates: [Int], place: Int, onward: Bool, index: Int) -> Int {
  (a, b) = (far_end(frontier, mates, place), far_end(frontier, mates, place + 1))
  along = is_end(frontier, place) != onward
  if along and index == a { b } else if along and index == b { a } else { mates.get(index) else 0 }
}

spec fn mates_after(frontier: Frontier, mates: [Int], place: Int, onward: Bool) -> [Int] {
  opaque

  claim result.size == slot_count
  claim every i in 0..slot_count { result[i] == mate_after(frontier, mates, place, onward, i) }

  range_list(0, slot_count).map(i => mate_after(frontier, mates, place, onward, i))
}

// The slot whose end a step turns around, or -1.
spec fn turned_slot(frontier: Frontier, mates: [Int], place: Int, onward: Bool) -> Int {
  carried = carried_end(frontier, place, onward)
  if carried == empty or carried != slot_at(frontier, place + 1) { return -1 }
  far_end(frontier, mates, if carried == opening { place + 1 } else { place })
}

spec fn slot_after(frontier: Frontier, mates: [Int], place: Int, onward: Bool, index: Int) -> Int {
  flipped = flipped_slot(frontier, place, onward, index)
  if index == turned_slot(frontier, mates, place, onward) { full - flipped } else { flipped }
}

proof fn a_join_finds_the_mate(
  frontier: Frontier,
  mates: [Int],
  place: Place,
  onward: Bool,
  word: u64,
) {
  require is_paired(frontier, mates)
  require every i in 0..slot_count { slot_at(word, i) == flipped_slot(frontier, place, onward, i) }

  spec carried = carried_end(frontier, place, onward)
  spec ahead = slot_at(frontier, place + 1)
  spec turned = turned_slot(frontier, mates, place, onward)
  claim if carried == opening and ahead == opening { search_up(word, 2 * place + 4, 1) == turned }
  claim if carried == closing and ahead == closing { search_down(word, 2 * place + 2, 1) == turned }

  if carried == opening and ahead == opening {
    passing_over(frontier, mates, word, place + 2, turned, 1)
    searching_one_slot(word, turned, 1)
  } else if carried == closing and ahead == closing {
    searching_one_slot(word, place, 1)
    if not onward {
      prove has_mate(frontier, mates, place)
      passing_over(frontier, mates, word, turned + 1, place, 1)
      searching_one_slot(word, turned, 1)
    }
  }
}

proof fn ends_stay_paired(
  frontier: Frontier,
  mates: [Int],
  place: Place,
  onward: Bool,
  next: Frontier,
) {
  require is_paired(frontier, mates)
  require slot_at(frontier, place + 1) != full,
    place < max_width or is_end(frontier, place) == onward
  require every i in 0..slot_count {
    slot_at(next, i) == slot_after(frontier, mates, place, onward, i)
  }

  claim is_paired(next, mates_after(frontier, mates, place, onward))

  later = mates_after(frontier, mates, place, onward)
  if is_end(frontier, place) == onward {
    prove every i in 0..slot_count {
      is_end(next, i) == is_end(frontier, i) and later[i] == mates[i]
    }

    prove is_paired(next, later)
  } else {
    (a, b) = (far_end(frontier, mates, place), far_end(frontier, mates, place + 1))
    prove if is_end(frontier, place) { has_mate(frontier, mates, place) }
    prove if is_end(frontier, place + 1) { has_mate(frontier, mates, place + 1) }
    prove a == place + 1
      or (slot_at(next, min(a, b)) == opening and slot_at(next, max(a, b)) == closing)
    prove is_end(next, place) == (a == place) and is_end(next, place + 1) == (b == place + 1)
    prove every i in 0..slot_count {
      i == a or i == b or i == place or i == place + 1 or slot_at(next, i) == slot_at(frontier, i)
    }

    pairing_far_ends(frontier, mates, place, next, later)
  }
}

proof fn pairing_far_ends(
  frontier: Frontier,
  mates: [Int],
  place: Place,
  next: Frontier,
  later: [Int],
) {
  require is_paired(frontier, mates),
    mates.size == slot_count,
    later.size == slot_count,
    place < max_width

  spec a = far_end(frontier, mates, place)
  spec b = far_end(frontier, mates, place + 1)

  require a == place + 1
    or (slot_at(next, min(a, b)) == opening and slot_at(next, max(a, b)) == closing)
  require is_end(next, place) == (a == place), is_end(next, place + 1) == (b == place + 1)
  require every i in 0..slot_count {
    i == a or i == b or i == place or i == place + 1 or slot_at(next, i) == slot_at(frontier, i)
  }

  require every i in 0..slot_count {
    later[i] == if i == a { b } else if i == b { a } else { mates[i] }
  }

  claim is_paired(next, later)

  prove if is_end(frontier, place) { has_mate(frontier, mates, place) }
  prove if is_end(frontier, place + 1) { has_mate(frontier, mates, place + 1) }
  prove every i in 0..slot_count {
    if is_end(next, i) { has_mate(next, later, i) }
  }
}

// The along edge joins the two ends of one path.
spec fn closes(frontier: Frontier, place: Int, onward: Bool) -> Bool {
  not onward and slot_at(frontier, place) == opening and slot_at(frontier, place + 1) == closing
}

spec fn has_other_lines(frontier: Frontier, place: Int) -> Bool {
  any i in 0..slot_count {
    i != place and i != place + 1 and slot_at(frontier, i) != empty
  }
}

proof fn when_a_crossing_is_refused(dot: Dot, frontier: Frontier, onward: Bool) {
  claim (crossed(dot, frontier, onward) is not none)
    == (lines_allow(dot, frontier, onward)
      and clues_allow(dot, frontier, onward)
      and not (onward and is_closed(frontier))
      and not (closes(frontier, dot.place, onward) and has_other_lines(frontier, dot.place)))

  when_a_step_is_refused(dot, frontier, onward)
  step = dot.step(frontier, onward) else return
  what_a_step_joins(dot, frontier, onward, step)
  if step.join != :same_path { return }
  word = frontier ^ step.flips
  prove every i in 0..slot_count {
    slot_at(word, i) == flipped_slot(frontier, dot.place, onward, i)
  } by {
    what_a_step_flips(dot, frontier, onward, step, i)
  }

  when_one_slot_is_left(word, dot.place + 1)
}

proof fn what_a_crossing_does(
  dot: Dot,
  frontier: Frontier,
  mates: [Int],
  onward: Bool,
  next: Frontier,
  index: Place,
) {
  require is_paired(frontier, mates), crossed(dot, frontier, onward) == next
  claim slot_at(next, index) == slot_after(frontier, mates, dot.place, onward, index)
  claim lines_in(slot_at(next, index)) == lines_in(flipped_slot(frontier, dot.place, onward, index))
  claim debt_at(next, index) == debt_after(dot, frontier, onward, index)
  claim is_closed(next) == (is_closed(frontier) or closes(frontier, dot.place, onward))
  claim is_inside(next) == (is_inside(frontier) != onward)

  step = dot.step(frontier, onward) else return
  word = frontier ^ step.flips
  prove every i in 0..slot_count {
    slot_at(word, i) == flipped_slot(frontier, dot.place, onward, i)
  } by {
    what_a_step_flips(dot, frontier, onward, step, i)
  }

  what_a_step_flips(dot, frontier, onward, step, index)
  what_a_step_owes(dot, frontier, onward, step, index)
  what_a_step_joins(dot, frontier, onward, step)
  a_join_finds_the_mate(frontier, mates, dot.place, onward, word)
  turned = turned_slot(frontier, mates, dot.place, onward)
  if step.join is :openings | :closings {
    prove has_mate(frontier, mates, dot.place + 1)
      and (onward or has_mate(frontier, mates, dot.place))
    prove next == turn_around(word, turned) and is_end(word, turned)
    what_turning_changes(word, turned, index)
  } else if step.join == :same_path {
    what_closing_changes(word, index)
  }
}

spec fn lines_in(value: Int) -> Int {
  if value == empty { 0 } else if value == full { 2 } else { 1 }
}
