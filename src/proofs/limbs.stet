// The terms for counts that have several limbs.
part of counting

// A node's count, or none if there's no such node.
spec fn count_in(limbs: [u64], limbs_each: Int, node: Int) -> Int? {
  opaque
  (from, to) = (node * limbs_each, node * limbs_each + limbs_each)
  if 0 <= node and 0 <= from < to <= limbs.size { limbs_value(limbs[from..to]) } else { none }
}

// Each count is the number of paths from its node, in this dot's layer.
spec fn Counts.are_exact(self, layers: [Layer], dot: Int) -> Bool {
  opaque
  every node: Node {
    if count_in(@limbs, @limbs_each, node) is some(count) { count == path_count(layers, dot, node) }
  }
}

spec fn is_added(branches: Branches, later: [u64], limbs_each: Int, sum: Int?) -> Bool {
  opaque
  skipped = count_in(later, limbs_each, branches.skip()) else return false
  drawn = count_in(later, limbs_each, branches.draw) else return false
  sum == skipped + drawn
}

// The lowest `size` limbs have been added.
spec fn is_partly_added(a: [u64], b: [u64], sum: [u64], size: Int, carry: Bool) -> Bool {
  opaque
  0 <= size <= min(sum.size, min(a.size, b.size))
    and limbs_value(a[..size]) + limbs_value(b[..size])
      == limbs_value(sum[..size]) + if carry { big.place_value(2 * size) } else { 0 }
}

proof fn adding_a_limb(
  a: [u64],
  b: [u64],
  before: [u64],
  sum: [u64],
  k: Int,
  carries: (Bool, Bool),
) {
  require 0 <= k < min(sum.size, min(a.size, b.size)), is_partly_added(a, b, before, k, carries.0)
  require before.size == sum.size, before[..k] == sum[..k]
  require sum[k] + Int(carries.1) * (1 << 32) * (1 << 32) == a[k] + b[k] + Int(carries.0)
  claim is_partly_added(a, b, sum, k + 1, carries.1)

  big.prefix_value_step(a, k)
  big.prefix_value_step(b, k)
  big.prefix_value_step(sum, k)
}

spec fn Counts.are_sums(self, nodes: [Branches], later: Counts) -> Bool {
  @limbs.size == nodes.size * @limbs_each and every node, branches in nodes {
    is_added(branches, later.limbs, later.limbs_each, count_in(@limbs, @limbs_each, node))
  }
}

proof fn widening_a_count(limbs: [u64], limbs_each: Int, node: Int, before: [u64], wider: [u64]) {
  spec (from, to) = (node * limbs_each, node * limbs_each + limbs_each)

  require 0 <= node, 0 <= from < to <= limbs.size, before.size == node * (limbs_each + 1)
  require wider == before + limbs[from..to] + [0]

  claim count_in(wider, limbs_each + 1, node) == count_in(limbs, limbs_each, node)
  claim every done in 0..node {
    count_in(wider, limbs_each + 1, done) == count_in(before, limbs_each + 1, done)
  }

  big.value_after_push(limbs[from..to], 0)
}
