// Builds the diagram of a puzzle's loops. A pass forward finds each frontier that can be reached,
// once. A pass back turns those into nodes, which drops the ones that lead nowhere and merges the
// ones whose futures are the same.
import ./diagram { Branches, Builder, Diagram, Node, dead_end, done, first_node }
import ./frontier { Dot, Frontier }
import ./numbering { Numbering }
import ./puzzle { Puzzle }

// The ways across one dot. Each frontier before it has a choice about the onward edge, which leads
// to `dead_end`, to `done` or to a frontier after it. Those are numbered from `first_node`, and
// each of them tells whether the along edge was drawn.
type Layer { choices: List<Branches>, drew_along: List<Bool> }

pub fn sweep(puzzle: Puzzle) -> Diagram {
  var layers = List<Layer>(), frontiers: List<Frontier> = [frontier.start]
  var reached = Numbering.new()
  for dot in frontier.dots(puzzle) {
    layers.push(cross_all(dot, frontiers, edit reached))
    frontiers.clear()
    frontiers.extend(reached.words)
  }

  // A frontier that's still open after the last dot never closed a loop.
  var builder = Builder.new(), nodes: List<Node> = [dead_end, done]
  nodes.grow_by(frontiers.size, dead_end)
  while layers.pop() is some(layer) { nodes = add_levels(layer, nodes, edit builder) }
  builder.finish(nodes[first_node])
}

fn cross_all(dot: Dot, frontiers: [Frontier], edit reached: Numbering) -> Layer {
  reached.restart(first_node, 2 * frontiers.size)
  choices = frontiers.map(before => Branches {
    skip: target(dot.cross(before, false), edit reached),
    draw: target(dot.cross(before, true), edit reached),
  })

  Layer { choices, drew_along: reached.words.map(after => dot.drew_along(after)) }
}

inline fn target(outcome: frontier.Outcome, edit reached: Numbering) -> Node {
  match outcome {
    :dead => dead_end
    :solved => done
    :open(after) => reached.number(after)
  }
}

// Adds the nodes for a dot's two edges. Takes the node of each target after the dot, and returns
// the node of each target before it.
fn add_levels(layer: Layer, take after: List<Node>, edit builder: Builder) -> List<Node> {
  builder.start_level(layer.drew_along.size)
  for i, drew_along in layer.drew_along {
    if drew_along {
      after[first_node + i] = builder.node(dead_end, after[first_node + i])
    }
  }

  builder.start_level(layer.choices.size)
  var before: List<Node> = [dead_end, done]
  for choice in layer.choices {
    before.push(builder.node(after[choice.skip], after[choice.draw]))
  }

  before
}
