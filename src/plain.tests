// The plain sweep and setter, for tests. It has a node for each choice about an edge, looks no
// further than the frontier, and sweeps again for every count. The tuned code has to give the same
// answers, down to how rounding breaks a tie between two clues.
import big { Nat }
import random
import ./drawing { Drawing }
import ./grid { Edge, Grid }
import ./puzzle { Clue, Impossible, Puzzle }

// `ends` has 1 for an opening end and -1 for a closing one. At the dot at `place`, that slot comes
// from behind and the next from above. `sides` counts the lines around each unfinished clue.
data Frontier { ends: List<Int>, sides: List<Int>, is_closed: Bool }

fn clue_at(puzzle: Puzzle, line: Int, place: Int) -> Clue? {
  is_on_grid = 0 <= line < puzzle.grid.length() and 0 <= place < puzzle.grid.width()
  if is_on_grid { puzzle.clues[puzzle.grid.cell_at(line, place)] } else { none }
}

fn partner(ends: [Int], slot: Int) -> Int {
  var at = slot, depth = ends[slot]
  while depth != 0 {
    at += ends[slot]
    depth += ends[at]
  }

  at
}

// Returns the frontier after a dot, and whether its along edge is drawn.
fn cross(puzzle: Puzzle, dot: Int, before: Frontier, onward: Bool) -> (Frontier, Bool)? {
  width = puzzle.grid.width()
  (line, place) = (dot / (width + 1), dot % (width + 1))
  (behind, above) = (before.ends[place], before.ends[place + 1])
  lines = behind.abs() + above.abs() + Int(onward)
  along = lines == 1
  leaves_grid = (onward and line == puzzle.grid.length()) or (along and place == width)
  if lines == 3 or leaves_grid or (onward and before.is_closed) { return none }
  var next = copy before
  if clue_at(puzzle, line - 1, place) is some(clue) and next.sides[place] + Int(along) != clue {
    return none
  }

  next.sides[place] = if clue_at(puzzle, line, place) is none {
    0
  } else {
    Int(onward) + Int(along)
  }

  if clue_at(puzzle, line, place - 1) is some(clue) {
    next.sides[place - 1] += Int(onward)
    if not (clue - 1 <= next.sides[place - 1] <= clue) { return none }
  }

  if behind == 1 and above == 1 { next.ends[partner(before.ends, place + 1)] = 1 }
  if behind == -1 and above == -1 { next.ends[partner(before.ends, place)] = -1 }
  next.ends[place] = if not onward { 0 } else if along { 1 } else { behind + above }
  next.ends[place + 1] = if not along { 0 } else if onward { -1 } else { behind + above }
  if behind == 1 and above == -1 {
    if next.ends.any(end => end != 0) { return none }
    next.is_closed = true
  }

  if place == width { next.ends.rotate_right(1) }
  (next, along)
}

// Nodes 0 and 1 are the dead end and the finished loop. Later edges have lower nodes.
data Node { edge: Edge, skip: Int, draw: Int }

pub type Loops { nodes: List<Node>, counts: List<Nat>, root: Int }

fn Loops.node(edit self, edit known: Map<Node, Int>, node: Node) -> Int {
  if node.draw == 0 { return node.skip }
  if not known.has(node) {
    known[node] = @nodes.size
    @nodes.push(node)
    @counts.push(@counts[node.skip].add(@counts[node.draw]))
  }

  known.get(node) else panic("it was just added")
}

pub fn Loops.of(puzzle: Puzzle) -> Loops {
  slots = List.filled(puzzle.grid.width() + 2, 0)
  var frontiers: List<Frontier> = [Frontier { ends: slots, sides: slots, is_closed: false }]
  var layers = List<List<(Int, Bool)?>>()
  for dot in 0..puzzle.grid.dot_count() {
    var reached = Map<Frontier, Int>(), targets = List<(Int, Bool)?>()
    for before in frontiers {
      for onward in [false, true] {
        if cross(puzzle, dot, before, onward) is some((next, along)) {
          number = reached.size
          targets.push((reached.get_or_insert(next, number), along))
        } else {
          targets.push(none)
        }
      }
    }

    layers.push(targets)
    frontiers = reached.keys()
  }

  terminal = Node { edge: puzzle.grid.edge_count(), skip: 0, draw: 0 }
  var loops = Loops { nodes: [terminal, terminal], counts: [Nat.zero(), Nat.from_u64(1)], root: 0 }
  var after = frontiers.map(last => Int(last.is_closed)), known = Map<Node, Int>()
  for dot, targets in reverse layers {
    var branches = List<Int>(), before = List<Int>()
    for target in targets {
      branches.push(match target {
        some((next, true)) => {
          loops.node(edit known, Node { edge: 2 * dot + 1, skip: 0, draw: after[next] })
        }
        some((next, false)) => after[next]
        none => 0
      })
    }

    for pair in branches.chunks(2) {
      before.push(loops.node(edit known, Node { edge: 2 * dot, skip: pair[0], draw: pair[1] }))
    }

    after = before
  }

  loops.root = after[0]
  loops
}

pub fn Loops.count(self) -> Nat { @counts[@root] }

pub fn Loops.node_count(self) -> Int { @nodes.size - 2 }

pub fn Loops.loop_at(self, rank: Nat) -> List<Edge> {
  var edges = List<Edge>(), at = @root, remaining = copy rank
  while at != 1 {
    node = @nodes[at]
    at = node.skip
    if remaining.checked_sub(@counts[node.skip]) is some(rest) {
      edges.push(node.edge)
      (remaining, at) = (rest, node.draw)
    }
  }

  edges
}

fn leading(count: Nat, top: Int) -> F64 {
  F64(count.limbs.get(top) else 0) + F64(count.limbs.get(top - 1) else 0) / F64(2).powi(64)
}

// Returns the share of the loops that each of the clues 0 to 4 would leave, in each cell.
pub fn Loops.shares(self, grid: Grid) -> List<[F64; 5]> {
  var visits = List.filled(@nodes.size, 0.0), draws = List.filled(@nodes.size, 0.0)
  visits[@root] = 1.0
  for at in reverse 2..@nodes.size {
    (node, top) = (@nodes[at], @counts[at].limbs.size - 1)
    draws[at] = leading(@counts[node.draw], top) / leading(@counts[at], top)
    visits[node.draw] += visits[at] * draws[at]
    visits[node.skip] += visits[at] * (1.0 - draws[at])
  }

  List.filled_by(grid.cell_count(), cell => @cell_shares(visits, draws, grid.sides(cell)))
}

fn Loops.cell_shares(self, visits: [F64], draws: [F64], sides: [Edge; 4]) -> [F64; 5] {
  // The chances that a walk from each node draws 0 to 3 of the last three sides.
  var later = List.filled(@nodes.size, [1.0, 0.0, 0.0, 0.0])
  for at, node in @nodes {
    if not (sides[0] < node.edge <= sides[3]) { continue }
    (skipped, drawn) = (later[node.skip], later[node.draw])
    if node.edge > sides[2] {
      between = skipped[1] + draws[at] * (drawn[1] - skipped[1])
      chance = if node.edge == sides[3] { draws[at] } else { between }
      later[at] = [1.0 - chance, chance, 0.0, 0.0]
    } else {
      for n in 0..4 { later[at][n] = (1.0 - draws[at]) * skipped[n] }
      for n in 1..4 { later[at][n] += draws[at] * drawn[n - 1] }
    }
  }

  var more_than = [0.0; 4]
  for side in sides {
    for at, node in @nodes {
      if node.edge != side { continue }
      for n in 0..4 { more_than[n] += visits[at] * draws[at] * later[node.draw][n] }
    }
  }

  var shares = [1.0, 0.0, 0.0, 0.0, 0.0]
  for n in 0..4 {
    shares[n] -= more_than[n]
    shares[n + 1] += more_than[n]
  }

  shares
}

pub fn count(puzzle: Puzzle) -> Nat { Loops.of(puzzle).count() }

// Returns the cell and the count after each clue that's added, and then the finished puzzle.
pub fn finish(start: Puzzle, seed: Int, barred: [Clue]) -> (List<(Int, Nat)>, Puzzle) {
  var puzzle = copy start, loops = Loops.of(start), additions = List<(Int, Nat)>()
  solution = pick(start, loops, seed)
  while loops.count().to_u64() != 1 {
    shares = loops.shares(start.grid)
    cells = puzzle.cells_without_clues().filter(open => not barred.has(solution.clue_at(open)))
    cell = cells.min_by(open => shares[open][solution.clue_at(open)])
      else fail Impossible.needs_barred_clues(seed)
    puzzle = puzzle.with_clue(cell, solution.clue_at(cell))
    loops = Loops.of(puzzle)
    additions.push((cell, loops.count()))
  }

  for cell in additions.map(addition => addition.0) + start.cells_with_clues() {
    fewer = puzzle.with_clue(cell, none)
    if count(fewer).to_u64() == 1 { puzzle = fewer }
  }

  (additions, puzzle)
}

fn pick(puzzle: Puzzle, loops: Loops, seed: Int) -> Drawing {
  total = loops.count()
  var rng = random.new(seed)
  noise = Nat.from_bytes(rng.bytes(total.bytes().size + 8))
  first = (noise.div_rem(total) else fail Impossible.no_loop).remainder
  var rank = copy first
  loop {
    drawing = Drawing.of(puzzle.grid, loops.loop_at(rank))
    clues = List<Clue?>.filled_by(puzzle.clues.size, cell => drawing.clue_at(cell))
    if count(Puzzle { ..puzzle, clues }).to_u64() == 1 { return drawing }
    rank = rank.add(Nat.from_u64(1))
    if rank == total { rank = Nat.zero() }
    if rank == first { fail Impossible.only_twins }
  }
}

// A puzzle for a test to generate, which is too large for its loops to be listed. It has the true
// clues of some loop in a share of its cells. A stray clue may leave it with no solution.
pub data Draft { rows: Side, columns: Side, seed: u32, eighths_shown: Eighths, stray: (u8, Clue)? }

pub type Side = Int where 1 <= it <= 6
pub type Eighths = Int where 0 <= it <= 8

pub fn Draft.puzzle(self) -> Puzzle {
  grid = Grid.of(@rows, @columns) catch _ { panic("every draft is narrow") }
  var puzzle = Puzzle.blank(grid), rng = random.new(@seed)
  loops = Loops.of(puzzle)
  rank = rng.below(Int(loops.count().to_u64() else panic("the grid is small")))
  drawing = Drawing.of(grid, loops.loop_at(Nat.from_u64(u64(rank))))
  for cell in 0..grid.cell_count() {
    if rng.below(8) < @eighths_shown { puzzle = puzzle.with_clue(cell, drawing.clue_at(cell)) }
  }

  (cell, clue) = @stray else return puzzle
  puzzle.with_clue(Int(cell) % grid.cell_count(), clue)
}
