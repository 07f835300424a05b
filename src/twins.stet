// Passes over the loops that no puzzle can single out, because they have a twin: another loop with
// the same clue in every cell.
//
// A draft can have billions of those, so they can't be tried one by one. But they differ from their
// twins in only a few ways, such as which side of a diagonal of 2s a staircase runs on. So when a
// twin is found, every loop whose twin differs from it in the same edges is removed at once.
import big { Nat }
import ./counting
import ./diagram { Branches, Diagram, Layer, Node, dead_end, done, no_branches, root }
import ./drawing { Drawing }
import ./grid { Edge, Grid, along_edge, max_width, onward_edge }
import ./numbering { TooMany, max_number }
import ./puzzle { Impossible, Puzzle }
import ./rules { is_solution }
import ./sweep { sweep }

// Returns the first loop that has no twin, going by rank from `picked`, and then from the start.
// `loops` is the puzzle's diagram.
pub fn first_without_twin(puzzle: Puzzle, loops: Diagram, picked: [Edge]) -> Drawing {
  claim if succeeds {
    result.solves(puzzle) and is_solution(puzzle, result.is_drawn)
  }

  var drawing = Drawing.of_solution(puzzle, picked), candidates = copy loops
  while twin_of(drawing) is some(twin) {
    candidates = without_twins(candidates, loops, differences(drawing, twin))
    next = loop_after(candidates, drawing) else fail Impossible.only_twins
    drawing = Drawing.of_solution(puzzle, next)
  }

  drawing
}

fn twin_of(drawing: Drawing) -> Drawing? {
  puzzle = drawing.with_every_clue()
  loops = sweep(puzzle)
  counts = counting.by_line(loops)
  if counts[0].at(root).to_u64() == 1 { return none }
  for rank in [Nat.zero(), Nat.from_u64(1)] {
    other = Drawing.of_solution(puzzle, counting.loop_at(loops, counts, rank))
    if other != drawing { return other }
  }

  panic("two ranks have the same loop")
}

// Marks the edges that just one of two drawings has.
fn differences(a: Drawing, b: Drawing) -> List<Bool> {
  List.filled_by(a.is_drawn.size, edge => a.has(edge) != b.has(edge))
}

// A loop and its possible twin, part of the way through their diagrams. `gains` has how many more
// sides the twin has drawn, around the unfinished cell at each place.
data Pair { node: Node, twin: Node = dead_end, gains: [i8; max_width] = [0; max_width] }

// Removes each candidate that becomes one of `all`, with the same clues, if the marked edges are
// flipped. The result is merged.
fn without_twins(candidates: Diagram, all: Diagram, differs: [Bool]) -> Diagram {
  var pairs: List<Pair> = [Pair { node: root, twin: root }], layers = List<Layer>()
  for dot, layer in candidates.layers {
    var reached = Map<Pair, Node>(), nodes: List<Branches> = [no_branches]
    for pair in pairs {
      (own, twins) = (layer.nodes()[pair.node], all.layers[dot].nodes()[pair.twin])
      var targets = [dead_end; 2]
      for onward in [false, true] {
        node = own.branch(onward)
        if node == dead_end { continue }
        twin = twins.branch(onward != differs[onward_edge(dot)])
        next = Pair { ..pair, node, twin }.with_gains(
          all.grid,
          dot,
          gain(differs[onward_edge(dot)], onward),
          gain(differs[along_edge(dot)], onward != own.has_end()),
        )

        unused = Node(reached.size + 1)
        targets[Int(onward)] = reached.get_or_insert(next, unused)
      }

      if reached.size > max_number { fail TooMany {} }
      nodes.push(Branches.of(targets[0], targets[1], own.has_end()))
    }

    layers.push(Layer.of(nodes))
    pairs = reached.keys()
  }

  endings = [dead_end] + pairs.map(pair => if pair.twin == done { dead_end } else { done })
  layers[layers.size - 1].renumber(endings)
  Diagram { grid: all.grid, layers }.merged()
}

// How many more lines the twin has than the loop, on one edge.
table gain(differs: Bool, is_drawn: Bool) -> i8 {
  false | _     => 0
  true  | false => 1
  true  | true  => -1
}

// Adds the gains on a dot's two edges to the cells beside them. The twin is forgotten as soon as
// it's ruled out, so that all such pairs at one node become one.
fn Pair.with_gains(take self, grid: Grid, dot: Int, onward: i8, along: i8) -> Pair {
  (line, place) = grid.locate_dot(dot)
  changes_clue = line > 0 and place < grid.width() and @gains[place] + along != 0
  if @twin == dead_end or changes_clue { return Pair { node: @node } }
  if place < grid.width() { @gains[place] = onward + along }
  if place > 0 { @gains[place - 1] += onward }
  self
}

// Returns the edges of the first loop that ranks after a drawing, or else of the first of all. The
// diagram has to be merged, so that every branch but the dead end leads to a loop.
fn loop_after(loops: Diagram, drawing: Drawing) -> List<Edge>? {
  if loops.layers[0].nodes()[root].is_dead() { return none }

  // The last dot at which a loop leaves the drawing's path, by an onward edge that it skips.
  var fork = -1, node = root
  for dot, layer in loops.layers {
    (branches, onward) = (layer.nodes()[node], drawing.has(onward_edge(dot)))
    if not onward and branches.draw != dead_end { fork = dot }
    node = branches.branch(onward)
  }

  var edges = List<Edge>()
  node = root
  for dot, layer in loops.layers {
    branches = layer.nodes()[node]
    onward = if dot < fork {
      drawing.has(onward_edge(dot))
    } else {
      dot == fork or branches.skip() == dead_end
    }

    if onward { edges.push(onward_edge(dot)) }
    if onward != branches.has_end() { edges.push(along_edge(dot)) }
    node = branches.branch(onward)
  }

  edges
}
