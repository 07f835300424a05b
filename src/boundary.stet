// Rough numbers of ways to reach and to leave each node at the start of a line.
import math
import ./counting { Counts }
import ./diagram { Branches, Diagram, Node, dead_end }

// `arrivals` and `endings` are each scaled to at most 1. A number that isn't 0 is never less than
// `least`, so that it's known exactly which nodes are on a loop.
pub data Boundary {
  arrivals: List<F64> = [0.0, 1.0],
  endings: List<F32> = [0.0, 1.0],

  // These are set by `review`.
  chances: List<F32> = [],  // that a random loop passes through each node
  drift: F64 = 1.0,         // how much chance has moved to other nodes since the review before
  doubt: F64 = 0.0,         // a limit on the share of the loops that's misjudged because of `least`
}

const least = F64(2).powi(-100)

pub inline fn Boundary.is_used(self, node: Int) -> Bool {
  (@arrivals[node] > 0.0) & (@endings[node] > 0.0)
}

pub fn Boundary.set_endings(edit self, counts: Counts) {
  var ways = counts.proportions()
  scale(edit ways)
  @endings = ways.map(count => F32(count))
}

pub simd fn Boundary.review(edit self) {
  ways = List.filled_by(@arrivals.size, node => @arrivals[node] * F64(@endings[node]))
  factor = 1.0 / math.sum(ways)
  chances = ways.map(count => F32(count * factor))
  @drift = 1.0
  if chances.size == @chances.size {
    @drift = math.sum(
      List.filled_by(chances.size, node => F64(chances[node] - @chances[node]).abs())
    ) / 2.0
  }

  @doubt = 2.0 * least * F64(chances.size) * factor
  @chances = chances
}

// Drops the nodes whose new number is the dead end.
pub fn Boundary.keep(edit self, numbers: [Node]) {
  var size = 1
  for node in 1..numbers.size {
    (@arrivals[size], @endings[size], @chances[size]) =
      (@arrivals[node], @endings[node], @chances[node])
    size += Int(numbers[node] != dead_end)
  }

  @arrivals = copy @arrivals[..size]
  @endings = copy @endings[..size]
  @chances = copy @chances[..size]
}

// Scales numbers of ways to at most 1, and at least `least` unless they're 0.
simd fn scale(edit ways: [F64]) {
  // Numbers that aren't negative are in the same order as their bits, which vectors can compare.
  var most = least.bits()
  for count in ways { most = max(most, count.bits()) }
  factor = 1.0 / F64.from_bits(most)
  for edit count in ways {
    count = if count > 0.0 { max(count * factor, least) } else { 0.0 }
  }
}

// Returns the arrivals at the end of each line from `first` on, given those at its start.
pub fn arrivals_after(loops: Diagram, first: Int, start: [F64]) -> List<List<F64>> {
  var all = List<List<F64>>(), arrivals = copy start, spare = List<F64>()
  dots = loops.grid.dots_per_line()
  for line in first..loops.line_count() {
    move_on(loops, line * dots, (line + 1) * dots, edit arrivals, edit spare)
    scale(edit arrivals)
    all.push(arrivals)
  }

  all
}

// Changes the arrivals at one dot to those at a later one.
pub fn move_on(
  loops: Diagram,
  from: Int,
  to: Int,
  edit arrivals: List<F64>,
  edit spare: List<F64>,
) {
  for dot in from..to {
    spare.clear()
    spare.grow_to(loops.size_at(dot + 1), 0.0)
    spread(loops.layers[dot].nodes(), arrivals, edit spare)
    swap(edit arrivals, edit spare)
  }
}

fn spread(nodes: [Branches], arrivals: [F64], edit next: [F64]) {
  require arrivals.size == nodes.size

  for node, branches in nodes {
    next[branches.skip()] += arrivals[node]
    next[branches.draw] += arrivals[node]
  }

  next[dead_end] = 0.0
}
