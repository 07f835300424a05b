// The loops that are left as clues are added. A clue only changes two lines of the diagram, so it's
// kept and edited, and the puzzle is never swept again.
import big { Nat }
import parallel
import ./boundary { Boundary }
import ./counting { Counts }
import ./diagram { Branches, Diagram, Layer, Node, dead_end, no_branches, root }
import ./grid { Edge }
import ./numbering { TooMany, max_number }
import ./odds
import ./puzzle { Clue }
import ./screening { Screen }

// `counts` and `boundaries` are for the start of each line, and for the end of the last.
pub type Remaining {
  pub readonly loops: Diagram,
  counts: List<Counts>,
  boundaries: List<Boundary>,
  screen: Screen,
}

// A line is only rebuilt without its unused nodes if they're one in this many at either end.
const unused_ratio = 4

// With clues, most of a sweep's nodes can be merged away. Blank lines are better left shared.
pub fn Remaining.of_sweep(take loops: Diagram) -> Remaining {
  screen = Screen.new(loops.grid)
  Remaining.of(if loops.widened.is_empty() { loops.merged() } else { loops }, screen)
}

fn Remaining.of(take loops: Diagram, take screen: Screen) -> Remaining {
  counts = List.filled(loops.line_count() + 1, Counts.at_end())
  boundaries = List.filled(loops.line_count() + 1, Boundary {})
  var remaining = Remaining { loops, counts, boundaries, screen }
  remaining.update_counts(0, remaining.loops.line_count())
  remaining
}

pub fn Remaining.total(self) -> Nat { @counts[0].at(root) }

pub fn Remaining.loop_at(self, rank: Nat) -> List<Edge> { counting.loop_at(@loops, @counts, rank) }

// Keeps the loops that meet a clue. There has to be one.
pub fn Remaining.add_clue(edit self, cell: Int, clue: Clue) {
  before = @total()
  (line, place) = @loops.grid.line_and_place(cell)
  dots = @loops.grid.dots_per_line()
  first = line * dots + place
  for offset in 0..=dots {
    (dot, sides) = (first + offset, Sides.decided_at(offset, dots))

    // A 0 never owes a side, so the layers between its third side and its last stay as they are.
    if sides == :none_here and clue == 0 { continue }
    @loops.layers[dot] = with_needs(@loops.layers[dot], @loops.size_at(dot + 1), sides, clue)
  }

  @update_counts(line, line + 2)
  @screen.widen(@loops.grid, @boundaries, line)
  @drop_unused(line)
  if @total().compare(before) > 0 { panic("a clue has raised the count") }
}

// The sides of a cell that a dot decides, and how many are still to come before and after it.
table Sides | onward: Int | along: Int | left_before: Int | left_after: Int {
  first_two | 1           | 1          | 4                | 2
  third     | 1           | 0          | 2                | 1
  none_here | 0           | 0          | 1                | 1
  last      | 0           | 1          | 1                | 0
}

// The fewest and the most sides that a clue can still need, when this many are left to decide.
fn needs(clue: Clue, sides_left: Int) -> (Int, Int) {
  (max(clue - (4 - sides_left), 0), min(clue, sides_left))
}

// `offset` is the number of dots since the cell's first corner, and `dots` the number in a line.
fn Sides.decided_at(offset: Int, dots: Int) -> Sides {
  if offset == dots { return :last }
  if offset == 0 { :first_two } else if offset == 1 { :third } else { :none_here }
}

// Returns a copy of the layer for each number of sides that a clue can still need, one after
// another. Their branches lead to the copies of the next layer.
fn with_needs(layer: Layer, next_size: Int, sides: Sides, clue: Clue) -> Layer {
  (fewest, most) = needs(clue, sides.left_before)
  (next_fewest, next_most) = needs(clue, sides.left_after)
  if (next_most - next_fewest + 1) * next_size > max_number { fail TooMany {} }
  nodes = layer.nodes()
  var copies = List.filled((most - fewest + 1) * nodes.size, no_branches)
  for needed in fewest..=most {
    // For each choice of the two edges: where the next copy starts, if there is one.
    var starts = [dead_end; 4], masks = [u32(0); 4]
    for edges in 0..4 {
      left = needed - sides.onward * (edges / 2) - sides.along * (edges % 2)
      if not (next_fewest <= left <= next_most) { continue }
      (starts[edges], masks[edges]) = (Node((left - next_fewest) * next_size), u32.max_value())
    }

    redirect(nodes, starts, masks, edit copies.chunk(needed - fewest, nodes.size))
  }

  Layer.of(copies)
}

simd fn redirect(nodes: [Branches], starts: [Node; 4], masks: [u32; 4], edit copies: [Branches]) {
  require copies.size == nodes.size

  for node, branches in nodes {
    has_end = branches.has_end()
    skip = if has_end {
      shifted(branches.skip(), starts[1], masks[1])
    } else {
      shifted(branches.skip(), starts[0], masks[0])
    }

    draw = if has_end {
      shifted(branches.draw, starts[2], masks[2])
    } else {
      shifted(branches.draw, starts[3], masks[3])
    }

    copies[node] = Branches.of(skip, draw, has_end)
  }
}

inline fn shifted(node: Node, start: Node, mask: u32) -> Node {
  (node + start) & if node == dead_end { 0 } else { mask }
}

// Brings the counts up to date, after the lines from `first` up to `end` have changed.
fn Remaining.update_counts(edit self, first: Int, end: Int) {
  (arrivals, _) = parallel.both_complete(
    () => boundary.arrivals_after(@loops, first, @boundaries[first].arrivals),
    () => counting.update_lines(@loops, end, edit @counts),
  )

  for i, found in take arrivals { @boundaries[first + 1 + i].arrivals = found }
  counts = @counts[..]
  @boundaries.parallel_each((line, edit start) => {
    if line < end { start.set_endings(counts[line]) }
    start.review()
  })
}

// Rebuilds the two lines from `changed` on, and any other in which many nodes are on no loop.
fn Remaining.drop_unused(edit self, changed: Int) {
  numberings = parallel.map(@boundaries, start => Renumbering.of(start))
  dots = @loops.grid.dots_per_line()
  @loops.layers.parallel_chunks(dots, (first, edit layers) => {
    line = first / dots
    (start, end) = (numberings[line], numberings[line + 1])
    if changed <= line <= changed + 1 or start.is_shorter or end.is_shorter {
      rebuild(edit layers, start, end)
    }
  })

  edit counts = @counts[..]
  edit boundaries = @boundaries[..]
  parallel.each_index(numberings.size, line => {
    if numberings[line].is_shorter {
      counts[line].keep(numberings[line].numbers)
      boundaries[line].keep(numberings[line].numbers)
    }
  })
}

// The new number of each node at the start of a line, which is the dead end if it's on no loop.
// Unless the layer gets shorter, the others keep their numbers.
type Renumbering { numbers: List<Node>, size: Int, is_shorter: Bool }

fn Renumbering.of(start: Boundary) -> Renumbering {
  size = start.arrivals.size
  var unused = 0
  for node in 1..size { unused += Int(not start.is_used(node)) }
  is_shorter = unused * unused_ratio >= size
  var numbers = List.filled(size, dead_end), next = Node(1)
  for node in 1..size {
    is_used = start.is_used(node)
    numbers[node] = next * u32(is_used)
    next += u32(is_used | (not is_shorter))
  }

  Renumbering { numbers, size: next, is_shorter }
}

// Leaves a line with just the nodes that are between used ones at its two ends.
fn rebuild(edit layers: [Layer], start: Renumbering, end: Renumbering) {
  var marks: List<List<Bool>> = [start.numbers.map(number => number != dead_end)]
  for place in 1..layers.size {
    var next = List.filled(layers[place].nodes().size, false)
    layers[place - 1].mark_children(marks[place - 1], edit next)
    marks.push(next)
  }

  var later = copy end.numbers, numbers = List<Node>(), kept = List<Branches>()
  for place in reverse 1..layers.size {
    nodes = layers[place].nodes()
    numbers.grow_to(nodes.size, dead_end)
    kept.grow_to(nodes.size + 1, no_branches)
    size = keep_marked(nodes, marks[place], later, edit numbers, edit kept)
    layers[place] = Layer.of(copy kept[..size])
    swap(edit numbers, edit later)
  }

  var first = List.filled(start.size, no_branches)
  for node, branches in layers[0].nodes() {
    first[start.numbers[node]] = branches.renumbered(later)
  }

  first[dead_end] = no_branches
  layers[0] = Layer.of(first)
}

// Returns how many nodes are kept, with the dead end.
fn keep_marked(
  nodes: [Branches],
  marks: [Bool],
  later: [Node],
  edit numbers: [Node],
  edit kept: [Branches],
) -> Int {
  require marks.size == nodes.size, numbers.size >= nodes.size

  var size = Node(1)
  for node, before in nodes {
    branches = before.renumbered(later)
    is_kept = marks[node] & (not branches.is_dead())
    kept[size] = branches
    numbers[node] = size * u32(is_kept)
    size += u32(is_kept)
  }

  size
}

// Returns the cell whose clue would leave the fewest loops. `clues` has the true clue of each cell
// that may be chosen.
pub fn Remaining.most_telling(edit self, clues: [Clue?]) -> Int {
  cells = @screen.contenders(@loops, @boundaries, clues)
  if cells is [only] { return only }
  self = Remaining.of(@loops.merged(), @screen)
  shares = odds.shares(@loops, @counts, cells)
  left = List.filled_by(cells.size, i => shares[i][clues[cells[i]] else panic("it's a contender")])
  cells[left.find_min_by(share => share) else panic("the solution has a twin")]
}
