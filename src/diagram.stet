// A zero-suppressed decision diagram: a family of sets of edges, as a graph that shares every part
// that it can. Each node decides one edge, and each path from the root to `done` is one set. An
// edge that a path passes over isn't in its set.
import ./grid { Edge }
import ./numbering { Numbering }

pub type Node = u32

pub const dead_end: Node = 0
pub const done: Node = 1
pub const first_node = 2

// Where to go from a node if its edge is skipped, and if it's drawn.
pub data Branches { skip: Node, draw: Node }

// A node's branches lead to later edges, whose nodes have lower numbers. The nodes that decide an
// edge are those from `bounds[edge + 1]` up to `bounds[edge]`.
pub type Diagram {
  pub readonly branches: List<Branches>,
  bounds: List<Int>,
  pub readonly root: Node,
}

pub fn Diagram.node_count(self) -> Int { @branches.size - first_node }

// Returns the first node that decides an edge, and the one after the last.
pub fn Diagram.level(self, edge: Edge) -> (Int, Int) { (@bounds[edge + 1], @bounds[edge]) }

pub fn Diagram.edge_of(self, node: Node) -> Edge {
  require node >= first_node

  @bounds.partition_point(bound => bound > node) - 1
}

// Builds a diagram a level at a time, from the last edge back to edge 0.
pub type Builder { branches: List<Branches>, level_starts: List<Int>, level: Numbering }

pub fn Builder.new() -> Builder {
  terminal = Branches { skip: dead_end, draw: dead_end }
  Builder { branches: [terminal, terminal], level_starts: [], level: Numbering.new() }
}

// Moves on to the edge before, which may have up to `capacity` nodes.
pub fn Builder.start_level(edit self, capacity: Size) {
  @level.restart(@branches.size, capacity)
  @level_starts.push(@branches.size)
}

// Returns a node for this choice about the current edge. It's only a new one if the edge can be
// drawn and no other node has the same branches.
pub inline fn Builder.node(edit self, skip: Node, draw: Node) -> Node {
  if draw == dead_end { return skip }
  node = @level.number((u64(skip) << 32) | u64(draw))
  if node == @branches.size { @branches.push(Branches { skip, draw }) }
  node
}

pub fn Builder.finish(take self, root: Node) -> Diagram {
  @level_starts.push(@branches.size)
  Diagram { branches: take @branches, bounds: @level_starts.reversed(), root }
}
