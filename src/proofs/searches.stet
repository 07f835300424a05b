// The search for a path's other end, a bit at a time, and why it may jump over the bits that are 0.
part of frontier

spec fn is_set(frontier: Frontier, bit: Int) -> Bool {
  opaque
  0 <= bit < first_debt_bit and (frontier >> bit) & 1 != 0
}

// Returns the slot in which `depth` open paths have all closed, from this bit on.
spec fn search_up(frontier: Frontier, from: Int, depth: Int) -> Int {
  decreases first_debt_bit - from
  claim 0 <= result < slot_count

  if not (0 <= from < first_debt_bit) { return 0 }
  if not is_set(frontier, from) { return search_up(frontier, from + 1, depth) }
  next = if from % 2 == 0 { depth + 1 } else { depth - 1 }
  if next == 0 { from / 2 } else { search_up(frontier, from + 1, next) }
}

spec fn search_down(frontier: Frontier, below: Int, depth: Int) -> Int {
  decreases below
  claim 0 <= result < slot_count

  if not (0 < below <= first_debt_bit) { return 0 }
  bit = below - 1
  if not is_set(frontier, bit) { return search_down(frontier, bit, depth) }
  next = if bit % 2 == 0 { depth - 1 } else { depth + 1 }
  if next == 0 { bit / 2 } else { search_down(frontier, bit, next) }
}

spec fn bits_from(frontier: Frontier, from: Int) -> u64 {
  require 0 <= from <= first_debt_bit

  frontier & slot_bits & (~u64(0) <<% from)
}

spec fn bits_below(frontier: Frontier, below: Int) -> u64 {
  require 0 <= below <= first_debt_bit

  frontier & ~(~u64(0) <<% below)
}

proof fn jumping_up(frontier: Frontier, from: Int, depth: Int) {
  require 0 <= from <= first_debt_bit, bits_from(frontier, from) != 0

  spec ends = bits_from(frontier, from)
  spec bit = ends.trailing_zeros()
  claim from <= bit < first_debt_bit and is_set(frontier, bit) by bits
  claim ends & (ends -% 1) == bits_from(frontier, bit + 1) by bits
  claim search_up(frontier, bit, depth) == search_up(frontier, from, depth)

  prove every skipped in 0..42 { not (from <= skipped < bit and is_set(frontier, skipped)) } by bits
  prove from <= bit < first_debt_bit by bits
  prove every next in from..=bit {
    search_up(frontier, next, depth) == search_up(frontier, from, depth)
  }
}

proof fn jumping_down(frontier: Frontier, below: Int, depth: Int) {
  require 0 <= below <= first_debt_bit, bits_below(frontier, below) != 0

  spec ends = bits_below(frontier, below)
  spec bit = ends.bit_width() - 1
  claim 0 <= bit < below and is_set(frontier, bit) by bits
  claim ends ^ (u64(1) <<% bit) == bits_below(frontier, bit) by bits
  claim search_down(frontier, bit + 1, depth) == search_down(frontier, below, depth)

  prove every skipped in 0..42 { not (bit < skipped < below and is_set(frontier, skipped)) } by bits
  prove every next in bit + 1..=below {
    search_down(frontier, next, depth) == search_down(frontier, bit + 1, depth)
  }
}
