// Builds the diagram of a puzzle's loops, with a node for each frontier that can be reached and
// isn't ruled out by looking ahead.
import ./diagram { Branches, Diagram, Layer, Node, dead_end, done, no_branches }
import ./frontier { Dot, Frontier, Step, nearby_count }
import ./lookahead { Lookahead }
import ./numbering { Numbering }
import ./puzzle { Puzzle }

pub fn sweep(puzzle: Puzzle) -> Diagram {
  lookahead = Lookahead.of(puzzle)
  var layers = List<Layer>(), crosser = Crosser {}
  var before = Numbering.new(), after = Numbering.new()
  before.restart(1)
  _ = before.number(frontier.start)
  for line in 0..=puzzle.grid.length() {
    for place in 0..=puzzle.grid.width() {
      var nodes: List<Branches> = [no_branches]
      after.restart(before.words.size)
      dot = Dot.of(puzzle, line, place)
      crosser.cross_all(dot, lookahead, before.words[1..], edit after, edit nodes)
      layers.push(Layer.of(nodes))
      swap(edit before, edit after)
    }
  }

  // A frontier that's still open after the last dot never closed a loop.
  ends = before.words.map(word => if word == frontier.closed { done } else { dead_end })
  last = layers.size - 1
  layers[last] = Layer.of(layers[last].nodes().map(branches => branches.renumbered(ends)))
  Diagram { grid: puzzle.grid, layers }
}

// Frontiers are crossed a block at a time, so that the lookups of a block can wait for memory
// together.
const block_size = 128

// The two ways across a dot, which are the same for all frontiers with the same nearby bits.
type Choice { steps: [Step; 2], is_allowed: [Bool; 2], nearby: Int }

type Crosser {
  choices: List<Choice> = [],
  choice_numbers: List<u16> = List.filled(nearby_count, 0),  // from 1, or 0 if it isn't known yet

  // For each step that's allowed in a block: the frontier after it, and `2 * i + Int(onward)`.
  reached: List<Frontier> = List.filled(2 * block_size, 0),
  origins: List<u8> = List.filled(2 * block_size, 0),
  targets: List<Node> = List.filled(2 * block_size, 0),
}

// Adds a node for each frontier, and numbers the frontiers that they lead to.
fn Crosser.cross_all(
  edit self,
  dot: Dot,
  lookahead: Lookahead,
  frontiers: [Frontier],
  edit after: Numbering,
  edit nodes: List<Branches>,
) {
  for choice in @choices { @choice_numbers[choice.nearby] = 0 }
  @choices.clear()
  nodes.reserve_exact(frontiers.size)
  for block in frontiers.chunks(block_size) {
    count = @step_block(dot, lookahead, block)
    after.make_room(count)
    after.expect_soon(@reached[..count])
    edit targets = @targets[..2 * block.size]
    targets.fill(dead_end)
    for k in 0..count { targets[@origins[k]] = after.number(@reached[k]) }
    for i, before in block {
      nodes.push(Branches.of(targets[2 * i], targets[2 * i + 1], dot.has_end(before)))
    }
  }
}

// Fills in `reached` and `origins`, and returns how many there are.
fn Crosser.step_block(edit self, dot: Dot, lookahead: Lookahead, block: [Frontier]) -> Int {
  var count = 0
  for i, before in block {
    nearby = dot.nearby(before)
    if @choice_numbers[nearby] == 0 {
      @choices.push(Choice.of(dot, lookahead, before))
      @choice_numbers[nearby] = u16(@choices.size)
    }

    choice = @choices[@choice_numbers[nearby] - 1]
    for onward in 0..2 {
      after = choice.steps[onward].apply(before, dot.place) else continue
      @reached[count] = after
      @origins[count] = u8(2 * i + onward)
      count += Int(choice.is_allowed[onward])
    }
  }

  count
}

fn Choice.of(dot: Dot, lookahead: Lookahead, before: Frontier) -> Choice {
  var steps = [Step { flips: 0, join: :simple }; 2], is_allowed = [false; 2]
  for onward in [false, true] {
    step = dot.step(before, onward) else continue
    if not lookahead.allows(dot, before, onward, before ^ step.flips) { continue }
    steps[Int(onward)] = step
    is_allowed[Int(onward)] = true
  }

  Choice { steps, is_allowed, nearby: dot.nearby(before) }
}
