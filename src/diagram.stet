// A zero-suppressed decision diagram: a family of sets of edges, as a graph that shares its parts.
// Each path from the root to `done` is one set.
//
// It's stored as a layer for each dot, whose branches all lead to the next layer, so that a pass
// over it only needs values for two layers at a time. An entry in a layer decides the dot's onward
// edge, and stands for its along edge too, which never has a choice. If it can't draw the onward
// edge, it only carries its parents' branches past that edge, and isn't counted as a node.
import ./grid { Grid }
import ./numbering { Numbering }

// A position in a layer.
pub type Node = u32

pub const dead_end: Node = 0  // in every layer
pub const root: Node = 1      // in the first layer
pub const done: Node = 1      // after the last layer

// Where to go from a node if its onward edge is skipped, and if it's drawn. Just one of those draws
// the along edge, and the lowest bit of `skip_and_end` is set if that's the first.
pub type Branches { skip_and_end: u32, pub readonly draw: Node }

pub const branches_bytes = 8

pub const no_branches = Branches { skip_and_end: 0, draw: dead_end }

pub inline fn Branches.of(skip: Node, draw: Node, has_end: Bool) -> Branches {
  Branches { skip_and_end: (skip << 1) | u32(has_end), draw }
}

pub inline fn Branches.skip(self) -> Node { @skip_and_end >> 1 }

// Whether a path ends at the dot, so that skipping the onward edge draws the along edge.
pub inline fn Branches.has_end(self) -> Bool { @skip_and_end & 1 != 0 }

pub inline fn Branches.branch(self, onward: Bool) -> Node {
  if onward { @draw } else { @skip() }
}

// The branch that draws the along edge.
pub inline fn Branches.along(self) -> Node {
  if @has_end() { @skip() } else { @draw }
}

pub inline fn Branches.not_along(self) -> Node {
  if @has_end() { @draw } else { @skip() }
}

// Returns the same choice, for a next layer whose nodes have been given new numbers.
pub inline fn Branches.renumbered(self, numbers: [Node]) -> Branches {
  Branches.of(numbers[@skip()], numbers[@draw], @has_end())
}

pub inline fn Branches.is_dead(self) -> Bool { (@skip() | @draw) == dead_end }

// Lines that are alike share their layers.
pub type Layer { stored: Frozen<List<Branches>> }

pub fn Layer.of(take nodes: List<Branches>) -> Layer { Layer { stored: Frozen.of(nodes) } }

pub inline fn Layer.nodes(self) -> [Branches] { @stored.value }

pub fn most_nodes(layers: [Layer]) -> Int {
  var most = 0
  for layer in layers { most = max(most, layer.nodes().size) }
  most
}

// Follows the next layer's nodes to their new numbers.
pub fn Layer.renumber(edit self, numbers: [Node]) {
  self = Layer.of(@nodes().map(branches => branches.renumbered(numbers)))
}

// Marks the nodes of the next layer that this one's marked nodes lead to.
pub fn Layer.mark_children(self, marks: [Bool], edit next: [Bool]) {
  for node, branches in @nodes() {
    next[if marks[node] { branches.skip() } else { dead_end }] = true
    next[if marks[node] { branches.draw } else { dead_end }] = true
  }
}

// `widened` has the dots whose layers may have nodes that no branch leads to.
pub data Diagram { grid: Grid, layers: List<Layer>, widened: Set<Int> = Set() }

// The number of paths to `done` from a node in one dot's layer.
pub spec fn path_count(layers: [Layer], dot: Int, node: Int) -> Int {
  decreases layers.size - dot

  layer = layers.get(dot) else return Int(node == done)
  branches = layer.nodes().get(node) else return 0
  path_count(layers, dot + 1, branches.skip()) + path_count(layers, dot + 1, branches.draw)
}

// The grid has one more line of dots than it has of cells.
pub fn Diagram.line_count(self) -> Int { @grid.length() + 1 }

pub fn Diagram.line(self, line: Int) -> [Layer] { @layers.chunk(line, @grid.dots_per_line()) }

// Returns the size of a dot's layer. After the last dot there's just the dead end and `done`.
pub fn Diagram.size_at(self, dot: Int) -> Int {
  if dot < @layers.size { @layers[dot].nodes().size } else { 2 }
}

// Returns a diagram of the same loops, in which no two nodes have the same future, and only the
// dead end has none.
pub fn Diagram.merged(self) -> Diagram {
  var merger = Merger {}, layers = List<Layer>(), reachable = @reachable()
  for dot, layer in reverse @layers {
    merger.merge(layer.nodes(), reachable[dot].take())
    layers.push(Layer.of(copy merger.nodes()))
  }

  layers.reverse()
  if merger.size == 1 { layers[0] = Layer.of([no_branches, no_branches]) }
  Diagram { grid: @grid, layers }
}

// Returns the number of nodes, for both kinds of edge, once all that can be are merged.
pub fn Diagram.node_count(self) -> Int {
  var merger = Merger {}, total = 0, follows_along = List<Bool>(), reachable = @reachable()
  for dot, layer in reverse @layers {
    follows_along.clear()
    follows_along.grow_to(merger.size, false)
    merger.merge(layer.nodes(), reachable[dot].take())
    total += count_nodes(merger.nodes(), edit follows_along)
  }

  total
}

// Branches that draw the along edge share a node for it if they lead to the same place.
simd fn count_nodes(layer: [Branches], edit follows_along: [Bool]) -> Int {
  for branches in layer { follows_along[branches.along()] = true }
  layer.count(branches => branches.draw != dead_end) + follows_along[1..].count(follows => follows)
}

// Marks the nodes that the root leads to. A layer has no marks if that's all of them.
fn Diagram.reachable(self) -> List<List<Bool>> {
  var marks = List.filled(@layers.size, List<Bool>())
  for dot in 1..@layers.size {
    if marks[dot - 1].is_empty() and not @widened.has(dot) { continue }
    var next = List.filled(@size_at(dot), false)
    if marks[dot - 1].is_empty() {
      @layers[dot - 1].mark_children(List.filled(@size_at(dot - 1), true), edit next)
    } else {
      @layers[dot - 1].mark_children(marks[dot - 1], edit next)
    }

    if next.has(false) { marks[dot] = next }
  }

  marks
}

// Merges the nodes that have the same future, a layer at a time, from the last layer to the first.
type Merger {
  // The first `size` of these are the latest layer, merged.
  stored: List<Branches> = [no_branches, no_branches],
  size: Int = 2,
  numbers: List<Node> = [dead_end, done],  // where each of its nodes went
  later_numbers: List<Node> = [],

  // A node is nearly always the only one of its kind that leads to a certain node. So it's looked
  // up by that, which stays close to the last lookup, and only the others are hashed.
  first_parents: List<Node> = [],
  others: Numbering = Numbering.new(),
}

fn Merger.nodes(self) -> [Branches] { @stored[..@size] }

fn Merger.merge(edit self, layer: [Branches], reachable: [Bool]) {
  swap(edit @numbers, edit @later_numbers)
  @first_parents.clear()
  @first_parents.grow_to(3 * @size, dead_end)
  @numbers.grow_to(layer.size, dead_end)
  @stored.grow_to(layer.size, no_branches)
  var crowded = List<Node>()
  @size = if reachable.is_empty() {
    merge_firsts(
      layer,
      _ => true,
      @later_numbers,
      edit @first_parents,
      edit @stored,
      edit @numbers,
      edit crowded,
    )
  } else {
    merge_firsts(
      layer,
      node => reachable[node],
      @later_numbers,
      edit @first_parents,
      edit @stored,
      edit @numbers,
      edit crowded,
    )
  }

  @others.restart(crowded.size)
  for node in crowded {
    branches = layer[node].renumbered(@later_numbers)
    number =
      @size - 1 + Int(@others.number((u64(branches.skip_and_end) << 32) | u64(branches.draw)))
    @stored[number] = branches
    @numbers[node] = Node(number)
  }

  @size += @others.words.size - 1
}

// Merges each node that's the same as the first of its kind, and lists the others in `crowded`.
// Returns the size of the merged layer so far.
fn merge_firsts(
  layer: [Branches],
  is_reachable: fn(Int) -> Bool,
  later: [Node],
  edit first_parents: [Node],
  edit merged: [Branches],
  edit numbers: [Node],
  edit crowded: List<Node>,
) -> Int {
  require numbers.size >= layer.size

  var size = Node(1)
  for node, before in layer {
    branches = before.renumbered(later)
    if branches.is_dead() or not is_reachable(node) {
      numbers[node] = dead_end
      continue
    }

    draws = branches.draw != dead_end
    by_draw = 3 * Int(branches.draw) + 1 + Int(branches.has_end())
    by_skip = 3 * Int(branches.skip())
    edit first = first_parents[if draws { by_draw } else { by_skip }]
    if first == dead_end {
      first = size
      merged[size] = branches
      size += 1
    } else if merged[first] != branches {
      crowded.push(Node(node))
    }

    numbers[node] = first
  }

  size
}
