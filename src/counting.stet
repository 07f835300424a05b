// Counts a diagram's sets exactly, without listing them. A node's count is the sum of its two
// branches' counts.
//
// Counts soon outgrow a word, so they're added a limb at a time: the lowest 64 bits of every node's
// count, then the next 64 with the carries from those, and so on until nothing carries.
import big { Nat }
import ./diagram { Diagram, Node, done, first_node }
import ./grid { Edge }

const limb_base = F64(2).powi(64)

pub fn count(loops: Diagram) -> Nat {
  var total = List<u64>()
  each_limb(loops, limbs => total.push(limbs[loops.root]))
  Nat.from_limbs(total)
}

// Every node's count. `by_limb[k][node]` is limb k of it.
pub type Counts { by_limb: List<List<u64>> }

pub fn Counts.of(loops: Diagram) -> Counts {
  var by_limb = List<List<u64>>()
  each_limb(loops, limbs => by_limb.push(copy limbs))
  Counts { by_limb }
}

pub fn Counts.at(self, node: Node) -> Nat { Nat.from_limbs(@by_limb.map(limbs => limbs[node])) }

// Returns one node's count divided by another's, which is at least as large and isn't 0. The counts
// themselves may be too large for a float, so only their two leading limbs are used.
pub inline fn Counts.ratio(self, part: Node, whole: Node) -> F64 {
  var top = @by_limb.size - 1
  while @by_limb[top][whole] == 0 { top -= 1 }
  @leading(part, top) / @leading(whole, top)
}

inline fn Counts.leading(self, node: Node, top: Int) -> F64 {
  fraction = if top > 0 { F64(@by_limb[top - 1][node]) / limb_base } else { 0.0 }
  F64(@by_limb[top][node]) + fraction
}

// Returns the edges of one loop. Each rank below the diagram's count gives a different one.
pub fn loop_at(loops: Diagram, counts: Counts, rank: Nat) -> List<Edge> {
  require rank.compare(counts.at(loops.root)) < 0

  var edges = List<Edge>(), node = loops.root, remaining = copy rank
  while node != done {
    branches = loops.branches[node]
    if remaining.checked_sub(counts.at(branches.skip)) is some(rest) {
      edges.push(loops.edge_of(node))
      remaining = rest
      node = branches.draw
    } else {
      node = branches.skip
    }
  }

  edges
}

// Calls `visit` with one limb of every node's count, starting with the lowest.
fn each_limb(loops: Diagram, visit: fn([u64])) {
  var limbs = List.filled(loops.branches.size, u64(0))
  var carries = List.filled(loops.branches.size, false), has_carried = true
  limbs[done] = 1
  while has_carried {
    has_carried = false
    for node in first_node..loops.branches.size {
      branches = loops.branches[node]
      (sum, carry) = add_with_carry(limbs[branches.skip], limbs[branches.draw], carries[node])
      limbs[node] = sum
      carries[node] = carry
      has_carried |= carry
    }

    visit(limbs)
    limbs[done] = 0
  }
}

inline fn add_with_carry(a: u64, b: u64, carry: Bool) -> (u64, Bool) {
  claim result.0 + Int(result.1) * (1 << 32) * (1 << 32) == a + b + Int(carry)

  partial = a +% b
  sum = partial +% u64(carry)
  (sum, (partial < a) | (sum < partial))
}
