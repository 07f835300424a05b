// Counts a diagram's sets exactly, without listing them. A node's count is the sum of its two
// branches' counts. Counts soon outgrow a word, so each has as many limbs of 64 bits as the largest
// in its line could need.
import big { Nat, limbs_value }
import ./diagram { Branches, Diagram, Layer, Node, dead_end, most_nodes, path_count, root }
import ./grid { Edge, along_edge, onward_edge }
import ./sizes { word_bytes }

part proofs/limbs

const limb_base = F64(2).powi(64)

// The count of each node in one layer, lowest limb first.
pub type Counts { limbs_each: LimbCount, limbs: List<u64> }

type LimbCount = Int where it >= 1

// The counts after the last layer.
pub fn Counts.at_end() -> Counts { Counts { limbs_each: 1, limbs: [0, 1] } }

pub fn Counts.at(self, node: Node) -> Nat {
  claim count_in(@limbs, @limbs_each, node) == result.value()

  Nat.from_limbs(@limbs.chunk(node, @limbs_each))
}

pub fn count(loops: Diagram) -> Nat {
  require loops.layers.size == loops.line_count() * loops.grid.dots_per_line()

  // It's exact, however large it is.
  claim result.value() == path_count(loops.layers, 0, root)

  var counts = Counts.at_end(), spare = Counts.at_end()
  for line in reverse 0..loops.line_count() {
    invariant counts.are_exact(loops.layers, line * loops.grid.dots_per_line())

    counts.move_back(loops, line, edit spare)
  }

  counts.at(root)
}

// The memory that `count` takes. It has the counts of two layers, and widens a copy of one. A loop
// is a choice of the cells inside it, so no count needs more than a bit for each cell.
pub fn bytes_for(loops: Diagram) -> Int {
  (layers_held, most_limbs) = (3, loops.grid.cell_count().ceil_div(64))
  layers_held * most_nodes(loops.layers) * most_limbs * word_bytes
}

// Returns the counts at the start of each line, and after the last.
pub fn by_line(loops: Diagram) -> List<Counts> {
  var all = List.filled(loops.line_count() + 1, Counts.at_end())
  update_lines(loops, loops.line_count(), edit all)
  all
}

// Replaces the counts at the start of each line before `end`.
pub fn update_lines(loops: Diagram, end: Int, edit all: [Counts]) {
  var counts = copy all[end], spare = Counts.at_end()
  for line in reverse 0..end {
    counts.move_back(loops, line, edit spare)
    all[line] = copy counts
  }
}

// Drops the nodes whose new number is the dead end.
pub fn Counts.keep(edit self, numbers: [Node]) {
  var size = 1
  for node in 1..numbers.size {
    for k in 0..@limbs_each {
      @limbs[size * @limbs_each + k] = @limbs[node * @limbs_each + k]
    }

    size += Int(numbers[node] != dead_end)
  }

  @limbs = copy @limbs[..size * @limbs_each]
}

// Returns numbers that are roughly in proportion to the counts, and are only 0 if those are.
pub fn Counts.proportions(self) -> List<F64> {
  var top = @limbs_each - 1
  while top > 0 and @limbs.chunks(@limbs_each).all(count => count[top] == 0) { top -= 1 }
  @limbs.chunks(@limbs_each).map(count => {
    // Each limb scales those below it down, but not so far that they vanish.
    var value = 0.0
    for limb in count[..=top] {
      value = (if value > 1e-200 { value / limb_base } else { value }) + F64(limb)
    }

    value
  })
}

// Changes the counts after a line to those at its start.
fn Counts.move_back(edit self, loops: Diagram, line: Int, edit spare: Counts) {
  spec were_exact = (old self).are_exact(loops.layers, (line + 1) * loops.grid.dots_per_line())
  claim if were_exact { @are_exact(loops.layers, line * loops.grid.dots_per_line()) }

  dots = loops.grid.dots_per_line()
  @make_room(dots)
  for dot in reverse line * dots..(line + 1) * dots {
    spare.add_up(loops.layers[dot].nodes(), self)
    swap(edit self, edit spare)
  }
}

// Returns the chance that a random set draws the onward edge, for each node in each of a line's
// layers. Takes the counts after the line.
pub fn draw_chances(line: [Layer], take later: Counts) -> List<List<F64>> {
  var counts = Counts.at_end(), chances = List<List<F64>>()
  later.make_room(line.size)
  for layer in reverse line {
    nodes = layer.nodes()
    counts.add_up(nodes, later)
    chances.push(List.filled_by(nodes.size, node => {
      draw = nodes[node].draw
      if draw == dead_end { 0.0 } else { ratio(later.limbs_of(draw), counts.limbs_of(node)) }
    }))

    swap(edit counts, edit later)
  }

  chances.reverse()
  chances
}

inline fn Counts.limbs_of(self, node: Int) -> [u64] { @limbs.chunk(node, @limbs_each) }

// Returns one count divided by another, which is at least as large and isn't 0. The counts
// themselves may be too large for a float, so only their two leading limbs are used.
inline fn ratio(part: [u64], whole: [u64]) -> F64 {
  var top = whole.size - 1
  while whole[top] == 0 { top -= 1 }
  leading(part, top) / leading(whole, top)
}

inline fn leading(count: [u64], top: Int) -> F64 {
  fraction = if top > 0 { F64(count[top - 1]) / limb_base } else { 0.0 }
  F64(count[top]) + fraction
}

// Adds a limb, unless every count can be doubled this many times without one.
fn Counts.make_room(edit self, doublings: Int) {
  claim every node: Node {
    if count_in(@limbs, @limbs_each, node) is some(count) {
      count_in(old @limbs, old @limbs_each, node) == count
    }
  }

  var top_bits: u64 = 0
  for count in @limbs.chunks(@limbs_each) { top_bits |= count[count.size - 1] }
  if top_bits.leading_zeros() >= doublings { return }
  var wider = List<u64>()
  for node in 0..@limbs.size / @limbs_each {
    spec before = wider
    wider.extend(@limbs_of(node))
    wider.push(0)
    proof widening_a_count(@limbs, @limbs_each, node, before, wider)
  }

  self = Counts { limbs_each: @limbs_each + 1, limbs: wider }
}

// Replaces these counts with those of a layer, given those of the next.
fn Counts.add_up(edit self, nodes: [Branches], later: Counts) {
  claim @are_sums(nodes, later)

  @limbs_each = later.limbs_each
  @limbs.grow_to(nodes.size * @limbs_each, 0)
  @limbs.truncate(nodes.size * @limbs_each)

  // Each of the usual sizes gets its own unrolled loop.
  match @limbs_each {
    1 => add_branches(nodes, later.limbs, 1, edit @limbs)
    2 => add_branches(nodes, later.limbs, 2, edit @limbs)
    3 => add_branches(nodes, later.limbs, 3, edit @limbs)
    4 => add_branches(nodes, later.limbs, 4, edit @limbs)
    5 => add_branches(nodes, later.limbs, 5, edit @limbs)
    else => add_branches(nodes, later.limbs, @limbs_each, edit @limbs)
  }
}

inline fn add_branches(nodes: [Branches], later: [u64], limbs_each: LimbCount, edit sums: [u64]) {
  claim every node, branches in nodes {
    is_added(branches, later, limbs_each, count_in(sums, limbs_each, node))
  }

  for node, branches in nodes {
    invariant every done in 0..node {
      is_added(nodes[done], later, limbs_each, count_in(sums, limbs_each, done))
    }

    skipped = later.chunk(branches.skip(), limbs_each)
    drawn = later.chunk(branches.draw, limbs_each)
    add_limbs(skipped, drawn, edit sums.chunk(node, limbs_each))
  }
}

// `make_room` sees that the top limb can't overflow. If it ever did, that would be a panic.
inline fn add_limbs(a: [u64], b: [u64], edit sum: [u64]) {
  require a.size == sum.size, b.size == sum.size, sum.size >= 1
  claim limbs_value(sum) == limbs_value(a) + limbs_value(b)

  top = sum.size - 1
  var carry = false
  for k in 0..top {
    // The lower limbs add up, with the carry out of them.
    invariant is_partly_added(a, b, sum, k, carry)

    spec before = sum
    spec carried = carry
    (sum[k], carry) = add_with_carry(a[k], b[k], carry)
    proof adding_a_limb(a, b, before, sum, k, (carried, carry))
  }

  spec before = sum
  sum[top] = a[top] + b[top] + u64(carry)
  proof adding_a_limb(a, b, before, sum, top, (carry, false))
}

inline fn add_with_carry(a: u64, b: u64, carry: Bool) -> (u64, Bool) {
  claim result.0 + Int(result.1) * (1 << 32) * (1 << 32) == a + b + Int(carry)

  partial = a +% b
  sum = partial +% u64(carry)
  (sum, (partial < a) | (sum < partial))
}

// Returns the edges of one loop. Each rank below the diagram's count gives a different one.
pub fn loop_at(loops: Diagram, counts: [Counts], rank: Nat) -> List<Edge> {
  require rank.compare(counts[0].at(root)) < 0

  var edges = List<Edge>(), node = root, remaining = copy rank
  for line in 0..loops.line_count() {
    layers = loops.line(line)
    node = find_path(layers, line * layers.size, node, counts[line + 1], edit remaining, edit edges)
      else panic("the rank is below the node's count")
  }

  edges
}

// Tries the paths from a node to the end of its line in order, and takes their counts off the rank
// until it comes to the one that has that rank. Adds that path's edges, and returns where it leads.
fn find_path(
  layers: [Layer],
  dot: Int,
  node: Node,
  later: Counts,
  edit rank: Nat,
  edit edges: List<Edge>,
) -> Node? {
  if node == dead_end { return none }
  if layers.is_empty() {
    rank = rank.checked_sub(later.at(node)) else return node
    return none
  }

  branches = layers[0].nodes()[node]
  known = edges.size
  for onward in [false, true] {
    if onward { edges.push(onward_edge(dot)) }
    if onward != branches.has_end() { edges.push(along_edge(dot)) }
    next = if onward { branches.draw } else { branches.skip() }
    if find_path(layers[1..], dot + 1, next, later, edit rank, edit edges) is some(end) {
      return end
    }

    edges.truncate(known)
  }

  none
}
