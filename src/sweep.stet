// Builds the diagram of a puzzle's loops, with a node for each frontier that can be reached.
import ./diagram { Branches, Diagram, Layer, Node, dead_end, done, no_branches }
import ./frontier { Dot, Frontier }
import ./numbering { Numbering }
import ./puzzle { Puzzle }

pub fn sweep(puzzle: Puzzle) -> Diagram {
  var layers = List<Layer>(), before = Numbering.new(), after = Numbering.new()
  before.restart(1)
  _ = before.number(frontier.start)
  for line in 0..=puzzle.grid.length() {
    for place in 0..=puzzle.grid.width() {
      layers.push(cross_all(Dot.of(puzzle, line, place), before.words[1..], edit after))
      swap(edit before, edit after)
    }
  }

  // A frontier that's still open after the last dot never closed a loop.
  ends = before.words.map(word => if word == frontier.closed { done } else { dead_end })
  last = layers.size - 1
  layers[last] = Layer.of(layers[last].nodes().map(branches => branches.renumbered(ends)))
  Diagram { grid: puzzle.grid, layers }
}

fn cross_all(dot: Dot, frontiers: [Frontier], edit reached: Numbering) -> Layer {
  reached.restart(2 * frontiers.size)
  var nodes: List<Branches> = [no_branches]
  nodes.reserve_exact(frontiers.size)
  for before in frontiers {
    skip = target(dot.cross(before, false), edit reached)
    draw = target(dot.cross(before, true), edit reached)
    nodes.push(Branches.of(skip, draw, dot.has_end(before)))
  }

  Layer.of(nodes)
}

inline fn target(after: Frontier?, edit reached: Numbering) -> Node {
  if after is some(word) { reached.number(word) } else { dead_end }
}
