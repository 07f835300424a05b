// Works out how telling each clue would be, from the diagram that's already built. That's far
// cheaper than a sweep for each of them.
//
// Picking a loop at random is a walk down the diagram, in which each node draws its edge with a
// certain chance. So the share of the loops that a clue would leave is the chance that such a walk
// meets it. Shares are only used to rank clues, and counts that are shown never come from here.
//
// Rounding decides between clues that tie, so a seed's puzzle depends on the order of every sum
// here. They go by the first path that reaches each node of the merged diagram, whatever its
// number.
import parallel
import ./counting { Counts }
import ./diagram { Branches, Diagram, Node, dead_end, root }

// Returns the share of the loops that each of the clues 0 to 4 would leave, in each of these cells.
// The diagram has to be merged, and `counts` are those at the start of each line.
pub fn shares(loops: Diagram, counts: [Counts], cells: [Int]) -> List<[F64; 5]> {
  dots = loops.grid.dots_per_line()
  var by_line = List.filled(loops.line_count(), List<(Int, Int)>())
  var needs = List.filled(loops.layers.size, Needs {})
  for i, cell in cells {
    (line, place) = loops.grid.line_and_place(cell)
    by_line[line + 1].push((i, place))
    first = line * dots + place
    for dot in first..=first + dots { needs[dot].draws = true }
    for dot in [first, first + 1, first + dots] { needs[dot].walk = true }
  }

  // A cell's shares are ready when the walk has passed the line that has its last side.
  var found = List.filled(cells.size, [0.0; 5]), levels = List<Level>()
  var arrivals = Arrivals { order: [root], visits: [0.0, 1.0] }
  var draws = counting.draw_chances(loops.line(0), counts[1])
  last_line = by_line.find_last_where(wanted => not wanted.is_empty()) else return found
  for line in 0..=last_line {
    if line >= 2 { levels.remove_range(0, dots) }
    line_draws = draws.take()
    (_, draws) = parallel.both_complete(
      () => walk_line(loops, line, needs, line_draws, edit arrivals, edit levels),
      () => {
        if line == last_line { return List<List<F64>>() }
        counting.draw_chances(loops.line(line + 1), counts[line + 2])
      },
    )

    results = parallel.map(by_line[line], ((_, place)) => {
      cell_shares(loops, levels[place..=place + dots])
    })

    for k, wanted in by_line[line] { found[wanted.0] = results[k] }
  }

  found
}

// The nodes of a layer in the order of their first paths, and the chance of coming to each node.
type Arrivals { order: List<Node> = [], visits: List<F64> = [] }

// What a walk does at one dot. `exits[2 * node + 1]` is the chance that it goes on to a node of the
// next layer by the along edge, and `exits[2 * node]` that it does so without.
type Level {
  dot: Int,
  arrivals: Arrivals = Arrivals {},
  draws: List<F64> = [],
  exits: List<F64> = [],
}

// The parts of a level that some cell will read. The others are left empty, to save memory.
data Needs { draws: Bool = false, walk: Bool = false }

inline fn skip_exit(branches: Branches) -> Int {
  2 * Int(branches.skip()) + Int(branches.has_end())
}

inline fn draw_exit(branches: Branches) -> Int {
  2 * Int(branches.draw) + Int(not branches.has_end())
}

fn walk_line(
  loops: Diagram,
  line: Int,
  needs: [Needs],
  take draws: List<List<F64>>,
  edit arrivals: Arrivals,
  edit levels: List<Level>,
) {
  for place in 0..draws.size {
    dot = line * draws.size + place
    (exits, next) = walk(loops.layers[dot].nodes(), draws[place], arrivals, loops.size_at(dot + 1))
    before = replace(edit arrivals, next)
    var level = Level { dot }
    if needs[dot].draws { level.draws = draws[place].take() }
    if needs[dot].walk { (level.arrivals, level.exits) = (before, exits) }
    levels.push(level)
  }
}

// Returns a level's exits, and the arrivals at the next.
fn walk(
  nodes: [Branches],
  draws: [F64],
  arrivals: Arrivals,
  next_size: Int,
) -> (List<F64>, Arrivals) {
  var exits = List.filled(2 * next_size, 0.0), order = List.filled(next_size, dead_end)
  var is_seen = List.filled(next_size, false), seen = 0
  is_seen[dead_end] = true
  for node in arrivals.order {
    branches = nodes[node]
    if branches.draw == dead_end { exits[skip_exit(branches)] = arrivals.visits[node] }
    for next in [branches.skip(), branches.draw] {
      order[seen] = next
      seen += Int(not is_seen[next])
      is_seen[next] = true
    }
  }

  for node in reverse arrivals.order {
    branches = nodes[node]
    if branches.draw == dead_end { continue }
    exits[draw_exit(branches)] += arrivals.visits[node] * draws[node]
    exits[skip_exit(branches)] += arrivals.visits[node] * (1.0 - draws[node])
  }

  order.truncate(seen)
  visits = List.filled_by(next_size, node => exits[2 * node] + exits[2 * node + 1])
  (exits, Arrivals { order, visits })
}

// The chances of drawing 0 to 3 of a cell's sides.
type Sides = [F64; 4]

const no_sides: Sides = [1.0, 0.0, 0.0, 0.0]

// Takes the levels from the dot with a cell's first two sides to the dot with its last.
fn cell_shares(loops: Diagram, levels: [Level]) -> [F64; 5] {
  (first, third, last) = (levels[0], levels[1], levels[levels.size - 1])
  chances = last_side_chances(loops, levels[2..])
  third_nodes = loops.layers[third.dot].nodes()
  last_two = List.filled_by(third_nodes.size, node => {
    (branches, draw) = (third_nodes[node], third.draws[node])
    (skipped, drawn) = (one_side(chances[branches.skip()]), one_side(chances[branches.draw]))
    var sides = [0.0; 4]
    for n in 0..4 { sides[n] = (1.0 - draw) * skipped[n] }
    for n in 1..4 { sides[n] += draw * drawn[n - 1] }
    sides
  })

  // A loop uses more than n sides just if one of those that it uses has exactly n after it.
  var more_than = [0.0; 4]
  first.add_onward(loops, edit more_than, branches => {
    later = last_two[branches.draw]
    if branches.has_end() { later } else { [0.0, later[0], later[1], later[2]] }
  })

  first.add_along(loops, edit more_than, next => last_two[next])
  third.add_onward(loops, edit more_than, branches => one_side(chances[branches.draw]))
  last.add_along(loops, edit more_than, _ => no_sides)

  var found = [1.0, 0.0, 0.0, 0.0, 0.0]
  for n in 0..4 {
    found[n] -= more_than[n]
    found[n + 1] += more_than[n]
  }

  found
}

inline fn one_side(chance: F64) -> Sides { [1.0 - chance, chance, 0.0, 0.0] }

// Adds the chances that a walk draws this dot's onward edge, and then 0 to 3 more sides.
inline fn Level.add_onward(self, loops: Diagram, edit sums: Sides, later: fn(Branches) -> Sides) {
  nodes = loops.layers[@dot].nodes()
  for node in @arrivals.order {
    sides = later(nodes[node])
    for n in 0..4 { sums[n] += @arrivals.visits[node] * @draws[node] * sides[n] }
  }
}

// The same for its along edge.
inline fn Level.add_along(self, loops: Diagram, edit sums: Sides, later: fn(Node) -> Sides) {
  nodes = loops.layers[@dot].nodes()
  var is_seen = List.filled(@exits.size / 2, false)
  is_seen[dead_end] = true
  for node in @arrivals.order {
    next = nodes[node].along()
    if is_seen[next] { continue }
    is_seen[next] = true
    sides = later(next)
    for n in 0..4 { sums[n] += @exits[2 * Int(next) + 1] * sides[n] }
  }
}

// Returns the chance of drawing the last level's along edge, from each node of the first.
fn last_side_chances(loops: Diagram, levels: [Level]) -> List<F64> {
  last = levels[levels.size - 1]
  var chances =
    last.blend(loops, (next, along) => if along and next != dead_end { 1.0 } else { 0.0 })
  for level in reverse levels[..levels.size - 1] {
    chances = level.blend(loops, (next, _) => chances[next])
  }

  chances
}

// Returns each node's chance of something, given its chance after each branch.
inline fn Level.blend(self, loops: Diagram, after: fn(Node, Bool) -> F64) -> List<F64> {
  nodes = loops.layers[@dot].nodes()
  List.filled_by(nodes.size, node => {
    branches = nodes[node]
    skipped = after(branches.skip(), branches.has_end())
    skipped + @draws[node] * (after(branches.draw, not branches.has_end()) - skipped)
  })
}
