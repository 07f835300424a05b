// Takes many frontiers across a dot, without a lookup in any large table.
//
// The steps from a dot are of four kinds: they skip or draw its onward edge, and leave the cell
// behind that edge with or without a debt. The frontiers after the dot are listed one kind after
// another, which makes the sweep a radix sort that never stops. So two frontiers that can lead to
// the same one are close together, and a small table of recent ones finds nearly every repeat. One
// that it misses only costs a spare node, and gets another chance at the next dot. The branches of
// a layer also come out almost in order, so that every later pass reads memory in sequence.
import ./diagram { Branches, Node, dead_end }
import ./frontier { Dot, Frontier, Step, kind_count, nearby_count }
import ./grid { max_width }
import ./numbering { hash }

// The steps that are allowed from a frontier, by their kinds.
pub type Steps = [Step?; kind_count]

// A block's frontiers are sorted by the kinds of step that they can take, so that the loops that
// take those steps have nothing to guess.
pub const block_size = 256

// Remembers the steps from one dot, which are the same for all frontiers with the same nearby bits.
// Those that share them have the same `choice`, which is numbered from 0.
pub type Menu {
  // By nearby bits: 0 until they're met, and then `choice + 1` above a bit for each allowed kind.
  entries: List<u16> = List.filled(nearby_count, 0),
  met: List<u16> = [],
  steps: List<[Step; kind_count]> = [],

  // For the current block: each frontier's entry, and the frontiers that take each kind of step.
  block_entries: [u16; block_size] = [0; block_size],
  takers: [[u8; block_size]; kind_count] = [[0; block_size]; kind_count],
  taker_counts: [Int; kind_count] = [0; kind_count],
}

pub fn Menu.new() -> Menu { Menu {} }

pub fn Menu.forget(edit self) {
  for nearby in @met { @entries[nearby] = 0 }
  @met.clear()
  @steps.clear()
}

// Moves on to a block. `choose` is called once for each new choice, in order.
pub inline fn Menu.sort(edit self, dot: Dot, block: [Frontier], choose: fn(Frontier) -> Steps) {
  require block.size <= block_size

  // Each kind has 16 bits of this.
  var counts: u64 = 0
  for i, before in block {
    nearby = dot.nearby(before)
    var entry = @entries[nearby]
    if entry == 0 { entry = @add(nearby, choose(before)) }

    @block_entries[i] = entry
    for kind in 0..kind_count { @takers[kind][(counts >> (16 * kind)) & 0xffff] = u8(i) }
    counts += counts_by_kinds[entry & 0b1111]
  }

  for kind in 0..kind_count { @taker_counts[kind] = Int((counts >> (16 * kind)) & 0xffff) }
}

const counts_by_kinds: List<u64> =
  List.filled_by(16, kinds => u64((kinds * 0x2000_4000_8001) & 0x1_0001_0001_0001))

// Keeps the steps of one kind that pass a test, which is given their position and their choice.
pub inline fn Menu.retain(edit self, kind: Int, test: fn(Int, Int) -> Bool) {
  var count = 0
  for k in 0..@taker_counts[kind] {
    i = @takers[kind][k]
    @takers[kind][count] = i
    count += Int(test(i, Int(@block_entries[i] >> kind_count) - 1))
  }

  @taker_counts[kind] = count
}

fn Menu.add(edit self, nearby: Int, steps: Steps) -> u16 {
  var entry = u16(@steps.size + 1) << kind_count, stored = [Step.idle(); kind_count]
  for kind in 0..kind_count {
    stored[kind] = steps[kind] else continue
    entry |= u16(1) << kind
  }

  @entries[nearby] = entry
  @met.push(u16(nearby))
  @steps.push(stored)
  entry
}

// Calls `visit` with the position, the choice and the next frontier, for each step of one kind.
pub inline fn Menu.each_step(
  self,
  dot: Dot,
  block: [Frontier],
  kind: Int,
  visit: fn(Int, Int, Frontier),
) {
  for i in @takers[kind][..@taker_counts[kind]] {
    choice = Int(@block_entries[i] >> kind_count) - 1
    after = @steps[choice][kind].apply(block[i], dot.place) else continue
    visit(i, choice, after)
  }
}

pub inline fn Menu.step_count(self, kind: Int) -> Int { @taker_counts[kind] }

// No frontier has every slot full.
const no_frontier = u64.max_value()

// The latest frontier to have each hash, and its position in the list of its kind.
pub type Recent { factor: u64 = 1, words: List<Frontier> = [], positions: List<u32> = [] }

pub fn Recent.new() -> Recent { Recent {} }

// Each dot has its own hash, or two frontiers could hide each other's repeats for good. The table
// grows with a very large layer, so that missed repeats can't multiply without limit.
pub fn Recent.restart(edit self, dot: Dot, frontier_count: Size) {
  @factor = hash(hash(u64(dot.line * (max_width + 1) + dot.place + 1))) | 1
  @words.clear()
  @words.grow_to(max(min(4 * frontier_count, 2048), frontier_count / 32), no_frontier)
  @positions.grow_to(@words.size, 0)
}

// Remembers a frontier, without a position.
pub inline fn Recent.is_new(edit self, frontier: Frontier) -> Bool {
  replace(edit @words[@slot_of(frontier)], frontier) != frontier
}

inline fn Recent.slot_of(self, frontier: Frontier) -> Int {
  Int((frontier *% @factor).mul_high(u64(@words.size)))
}

// Returns the position of a frontier if it's found, and otherwise gives it the next one.
pub inline fn Recent.position(edit self, frontier: Frontier, next: u32) -> u32 {
  at = @slot_of(frontier)
  known = @positions[at]
  position = if @words[at] == frontier { known } else { next }
  @words[at] = frontier
  @positions[at] = position
  position
}

// Stands for a position among the frontiers of one kind, until it's known where that kind starts.
pub inline fn provisional(position: u32, kind: Int) -> Node { 2 * position + u32(2 + kind % 2) }

pub simd fn write_nodes(
  dot: Dot,
  block: [Frontier],
  targets: [[Node; block_size]; 2],
  edit nodes: [Branches],
) {
  require nodes.size == block.size, block.size <= block_size

  for i in 0..block.size {
    nodes[i] = Branches.of(targets[0][i], targets[1][i], dot.has_end(block[i]))
  }
}

// Gives provisional branches their final numbers. The frontiers of each kind have been listed from
// `starts[kind * stride]`.
pub simd fn settle(edit nodes: [Branches], starts: [Int], stride: Int) {
  (a, b, c, d) =
    (u32(starts[0]), u32(starts[stride]), u32(starts[2 * stride]), u32(starts[3 * stride]))
  for edit branches in nodes {
    branches =
      Branches.of(moved(branches.skip(), a, b), moved(branches.draw, c, d), branches.has_end())
  }
}

pub inline fn moved(target: Node, even_start: u32, odd_start: u32) -> Node {
  start = if target & 1 == 0 { even_start } else { odd_start }
  if target == dead_end { dead_end } else { (target >> 1) + start }
}
