// Why a sweep may work out a step once, and reuse it for other frontiers.
part of frontier

// A step depends only on the nearby bits, and so does its kind.
pub proof fn a_step_is_local(dot: Dot, a: Frontier, b: Frontier, onward: Bool) {
  require dot.nearby(a) == dot.nearby(b)
  claim dot.step(a, onward) == dot.step(b, onward)
  claim if dot.step(a, onward) is some(step) {
    dot.kind_of(onward, a ^ step.flips) == dot.kind_of(onward, b ^ step.flips)
  }

  nearby_bits_agree(dot, a, b)
}

pub proof fn flips_keep_them_alike(dot: Dot, a: Frontier, b: Frontier, flips: u64) {
  require dot.nearby(a) == dot.nearby(b)
  claim dot.nearby(a ^ flips) == dot.nearby(b ^ flips) by bits
}

// All that a step or a lookahead reads of a frontier.
pub proof fn nearby_bits_agree(dot: Dot, a: Frontier, b: Frontier) {
  require dot.nearby(a) == dot.nearby(b)

  spec place = dot.place
  claim a & closed == b & closed and is_inside(a) == is_inside(b) by bits
  claim slot(a, place) == slot(b, place) and dot.has_end(a) == dot.has_end(b) by bits
  claim place < 1 or slot(a, place - 1) == slot(b, place - 1) by bits
  claim place >= max_width or slot(a, place + 1) == slot(b, place + 1) by bits
  claim place < 2 or owes(a, place - 2) == owes(b, place - 2) by bits
  claim place < 1 or owes(a, place - 1) == owes(b, place - 1) by bits
  claim place >= max_width or owes(a, place) == owes(b, place) by bits
  claim place + 1 >= max_width or owes(a, place + 1) == owes(b, place + 1) by bits
}
