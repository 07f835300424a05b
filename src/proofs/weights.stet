// The terms for the sums of the shared sweep, and why capping them early changes no answer.
part of weighing

spec fn are_endings(endings: [u64], stages: [Stage], last: [u64], at: Int) -> Bool {
  every node, ways in endings { ways == capped(ways_to_end(stages, last, at, node)) }
}

spec fn is_sum_for(branches: Branches, later: [u64], sum: u64) -> Bool {
  skipped = later.get(branches.skip()) else return false
  drawn = later.get(branches.draw) else return false
  sum == capped(skipped + drawn)
}

spec fn loops_by(step: Break, endings: [u64]) -> Int {
  claim result >= 0

  step.ways * (endings.get(step.target) else 0)
}

proof fn capping_the_endings(stages: [Stage], last: [u64], at: Int, endings: [u64]) {
  require 0 <= at < stages.size, are_endings(endings, stages, last, at + 1)

  spec breaks = stages[at].breaks

  require every step in breaks { step.target < endings.size }

  claim capped(breaks.sum(step => loops_by(step, endings)))
    == capped(loops_breaking(stages, last, at))
}

// The ways to reach those of a block's frontiers that have a branch to a node.
spec fn ways_into(node: Int, targets: [Node], loads: [Load]) -> Int {
  opaque
  range_list(0, loads.size).sum(i => ways_from(i, node, targets, loads))
}

spec fn ways_from(i: Int, node: Int, targets: [Node], loads: [Load]) -> Int {
  if targets.get(i) is some(target) and target == node and loads.get(i) is some(load) {
    load.ways
  } else {
    0
  }
}

spec fn has_gained(
  earlier: [Load],
  position: Int,
  load: Load,
  loads: [Load],
  kind: Int,
  before: [Node],
  after: [Node],
) -> Bool {
  node = 2 * position + 2 + kind % 2
  gained = ways_into(node, after, loads) - ways_into(node, before, loads)
  gained >= 0 and load.ways == capped((earlier.get(position)?.ways else 0) + gained)
}

proof fn adding_a_branch(node: Int, before: [Node], after: [Node], loads: [Load], at: Int) {
  require 0 <= at < loads.size, after.size == before.size
  require every i in 0..before.size { i == at or after[i] == before[i] }
  claim ways_into(node, after, loads) - ways_from(at, node, after, loads)
    == ways_into(node, before, loads) - ways_from(at, node, before, loads)
}
