// Works out how telling each clue would be, from the diagram that's already built. That's far
// cheaper than a sweep for each of them.
//
// Picking a loop at random is a walk down the diagram, in which each node draws its edge with a
// certain chance. So the share of the loops that a clue would leave is the chance that such a walk
// meets it. Shares are only used to rank clues, and counts that are shown never come from here.
import ./counting { Counts }
import ./diagram { Diagram, Node, first_node }
import ./grid { Edge }

// For each node, the chance that a walk comes to it, and the chance that it then draws the edge.
pub type Odds { visits: List<F64>, draws: List<F64> }

pub fn Odds.of(loops: Diagram, counts: Counts) -> Odds {
  var visits = List.filled(loops.branches.size, 0.0), draws = List.filled(loops.branches.size, 0.0)
  visits[loops.root] = 1.0
  for node in reverse first_node..loops.branches.size {
    branches = loops.branches[node]
    draws[node] = counts.ratio(branches.draw, Node(node))
    visits[branches.draw] += visits[node] * draws[node]
    visits[branches.skip] += visits[node] * (1.0 - draws[node])
  }

  Odds { visits, draws }
}

// Returns the share of the loops that each of the clues 0 to 4 would leave, in a cell with these
// sides.
pub fn Odds.shares(self, loops: Diagram, sides: [Edge; 4]) -> [F64; 5] {
  last_side = LastSide.of(loops, @draws, sides)

  // A loop uses more than n sides just if one of those that it uses has exactly n after it.
  var more_than = [0.0; 4]
  for side in sides {
    (start, end) = loops.level(side)
    for node in start..end {
      later = @sides_from(loops, last_side, loops.branches[node].draw)
      for n in 0..4 { more_than[n] += @visits[node] * @draws[node] * later[n] }
    }
  }

  var shares = [1.0, 0.0, 0.0, 0.0, 0.0]
  for n in 0..4 {
    shares[n] -= more_than[n]
    shares[n + 1] += more_than[n]
  }

  shares
}

// Returns the chances that a walk from a node past a cell's first side draws 0 to 3 of the others.
fn Odds.sides_from(self, loops: Diagram, last_side: LastSide, node: Node) -> [F64; 4] {
  if node < last_side.end {
    chance = last_side.chance_from(node)
    return [1.0 - chance, chance, 0.0, 0.0]
  }

  // This node decides the second or the third side.
  skipped = @sides_from(loops, last_side, loops.branches[node].skip)
  drawn = @sides_from(loops, last_side, loops.branches[node].draw)
  var chances = [0.0; 4]
  for n in 0..4 { chances[n] = (1.0 - @draws[node]) * skipped[n] }
  for n in 1..4 { chances[n] += @draws[node] * drawn[n - 1] }
  chances
}

// The chance of drawing a cell's last side, from each node that's past its other three. Those are
// the nodes below `end`. The ones up to `base` are past the last side too, and share the first
// entry.
type LastSide { base: Int, end: Int, chances: List<F64> }

fn LastSide.of(loops: Diagram, draws: [F64], sides: [Edge; 4]) -> LastSide {
  (start, between) = loops.level(sides[3])
  end = loops.level(sides[2]).0
  var side = LastSide { base: start - 1, end, chances: List.filled(end - start + 1, 0.0) }
  for node in start..between { side.chances[node - side.base] = draws[node] }
  for node in between..end {
    skipped = side.chance_from(loops.branches[node].skip)
    drawn = side.chance_from(loops.branches[node].draw)
    side.chances[node - side.base] = skipped + draws[node] * (drawn - skipped)
  }

  side
}

inline fn LastSide.chance_from(self, node: Node) -> F64 { @chances[max(Int(node) - @base, 0)] }
