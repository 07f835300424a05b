// Builds the diagram of a puzzle's loops, with a node for each frontier that can be reached and
// isn't ruled out by looking ahead.
import parallel
import ./crossing { Menu, Recent, block_size, provisional, settle, write_nodes }
import ./diagram { Branches, Diagram, Layer, Node, branches_bytes, dead_end, done, no_branches }
import ./frontier { Dot, Frontier, frontier_bytes, kind_count }
import ./lookahead { Lookahead }
import ./moves { allowed_steps }
import ./numbering { Numbering, TooMany, max_number }
import ./puzzle { Puzzle }
import ./sharing { Allowance }

part forecasts

// A layer is shared among the cores if each would get this many frontiers.
const usual_part_size = 1024
const max_parts = 4

// Blank lines share their layers if there are this many in a row, and one in `fullness` of all
// frontiers has been reached.
const min_blank_run = 3
const fullness = 6

pub fn sweep(puzzle: Puzzle, min_part_size: Int = usual_part_size) -> Diagram {
  var sweeper = Sweeper.new(puzzle, min_part_size)
  sweeper.advance(Int.max_value())
  sweeper.finish()
}

// A sweep for a job that has an allowance. It also returns what the diagram leaves of that.
pub fn sweep_within(puzzle: Puzzle, allowance: Allowance) -> (Diagram, Allowance) {
  rest = allowance.set_aside(Lookahead.bytes_for(puzzle))
  lookahead = Lookahead.of(puzzle)
  var sweeper = Sweeper.new(puzzle)
  while not sweeper.is_finished() {
    rest.hold(sweeper.bytes_for_next_step())
    sweeper.step(lookahead)
  }

  beside_diagram = allowance.set_aside(sweeper.bytes)
  (sweeper.finish(), beside_diagram)
}

// A sweep that can be paused. `frontiers[i]` is that of node `i + 1` in the layer that comes next.
pub type Sweeper {
  puzzle: Puzzle,
  min_part_size: Int,
  lookahead: Lookahead? = none,  // It's made by `advance`, which may be on another core.
  layers: List<Layer> = [],
  pub readonly size: Int = 0,  // the nodes in those layers
  bytes: Int = 0,              // their memory
  widened: Set<Int> = Set(),
  frontiers: List<Frontier> = [frontier.start],
  parts: List<Part> = [],
}

pub fn Sweeper.new(take puzzle: Puzzle, min_part_size: Int = usual_part_size) -> Sweeper {
  Sweeper { puzzle, min_part_size }
}

pub fn Sweeper.is_finished(self) -> Bool { @layers.size == @puzzle.grid.dot_count() }

pub fn Sweeper.frontier_count(self) -> Int { @frontiers.size }

// Goes on until it's finished, or has this many nodes.
pub fn Sweeper.advance(edit self, limit: Int) {
  lookahead = @lookahead.take() else Lookahead.of(@puzzle)
  while not @is_finished() and @size < limit { @step(lookahead) }
  @lookahead = lookahead
}

// Crosses the next dot, or the next lines if they're shared.
fn Sweeper.step(edit self, lookahead: Lookahead) {
  (line, place) = @puzzle.grid.locate_dot(@layers.size)
  if @lines_to_share() is some(run) {
    @cross_blank_lines(line, run)
  } else {
    @cross(Dot.of(@puzzle, line, place), lookahead)
  }
}

// Returns how many blank lines come next, if they're to share their layers.
fn Sweeper.lines_to_share(self) -> Int? {
  width = @puzzle.grid.width()
  (line, place) = @puzzle.grid.locate_dot(@layers.size)
  is_nearly_full =
    line > 0 and place == 0 and fullness * @frontiers.size >= frontier.count_between_lines(width)
  run = if is_nearly_full { blank_run(@puzzle, line) } else { 0 }
  if run >= min_blank_run { run } else { none }
}

// The memory that it will hold during its next step, apart from the lookahead.
fn Sweeper.bytes_for_next_step(self) -> Int {
  (frontiers, dots) = if @lines_to_share() is none {
    (@frontiers.size, 1)
  } else {
    (frontier.count_between_lines(@puzzle.grid.width()), @puzzle.grid.dots_per_line())
  }

  // A layer can be twice the size of the one before, and the parts have another copy of it.
  words = 2 * (2 * frontiers) + @parts.sum(part => part.words.sum(kind => kind.size))
  new_layers = dots * frontiers * branches_bytes
  @bytes + new_layers + words * frontier_bytes
}

pub fn Sweeper.finish(take self) -> Diagram {
  require @is_finished()

  // A frontier that's still open after the last dot never closed a loop.
  @renumber(@frontiers.map(word => if word == frontier.closed { done } else { dead_end }))
  Diagram { grid: @puzzle.grid, layers: take @layers, widened: take @widened }
}

// Whether a line of cells has no clues.
fn is_blank(puzzle: Puzzle, line: Int) -> Bool {
  for place in 0..puzzle.grid.width() {
    if puzzle.clue_at(line, place) is not none { return false }
  }

  true
}

// Returns how many lines of dots from this one on touch no clue, apart from the last line.
fn blank_run(puzzle: Puzzle, first: Int) -> Int {
  for line in first - 1..puzzle.grid.length() {
    if not is_blank(puzzle, line) { return max(line - first, 0) }
  }

  puzzle.grid.length() - first
}

// Makes the latest layer lead to these nodes, one for each frontier.
fn Sweeper.renumber(edit self, targets: [Node]) {
  @layers[@layers.size - 1].renumber([dead_end] + targets)
}

fn Sweeper.cross_blindly(edit self, line: Int) {
  for place in 0..@puzzle.grid.dots_per_line() {
    @cross(Dot.of(@puzzle, line, place), Lookahead.blind(@puzzle.grid))
  }
}

// Crosses one line from every frontier that there could be, so that its layers do for all of them.
fn Sweeper.cross_blank_lines(edit self, first: Int, count: Int) {
  all = frontier.all_between_lines(@puzzle.grid.width())
  var numbering = Numbering.new()
  numbering.restart(all.size)
  _ = numbering.number_all(all)
  @renumber(numbering.number_all(@frontiers))
  @frontiers = all
  start = @layers.size
  @widened.add(start)
  @cross_blindly(first)
  @renumber(numbering.number_all(@frontiers))
  @frontiers = all
  for dot in start..start + (count - 1) * @puzzle.grid.dots_per_line() { @add(copy @layers[dot]) }
}

fn Sweeper.cross(edit self, dot: Dot, lookahead: Lookahead) {
  wanted_parts = (@frontiers.size / @min_part_size).clamp(1, max_parts)
  part_size = max(@frontiers.size.ceil_div(wanted_parts), 1)
  part_count = max(@frontiers.size.ceil_div(part_size), 1)
  while @parts.size < part_count { @parts.push(Part {}) }
  edit parts = @parts[..part_count]
  var nodes = List.filled(@frontiers.size + 1, no_branches)
  edit live = nodes[1..]
  parallel.each_index(part_count, k => {
    edit chunk = live.chunk_up_to(k, part_size)
    parts[k].cross(dot, lookahead, @frontiers.chunk_up_to(k, part_size), edit chunk)
  })

  // The next frontiers are listed by their kinds, and within those by their parts.
  var starts = [0; kind_count * max_parts + 1]
  for k in 0..kind_count * part_count {
    starts[k + 1] = starts[k] + parts[k % part_count].counts[k / part_count]
  }

  total = starts[kind_count * part_count]
  if total > max_number { fail TooMany {} }
  @frontiers.grow_to(total, 0)
  @frontiers.truncate(total)
  if part_count == 1 {
    settle(edit live, starts, 1)
    for kind in 0..kind_count {
      @frontiers[starts[kind]..starts[kind + 1]].copy_from(parts[0].reached(kind))
    }
  } else {
    live.parallel_chunks(part_size, (start, edit chunk) => {
      settle(edit chunk, starts[start / part_size..], part_count)
    })

    parallel.parts(edit @frontiers, starts[..=kind_count * part_count], (k, edit run) => {
      run.copy_from(parts[k % part_count].reached(k / part_count))
    })
  }

  @bytes += nodes.size * branches_bytes
  @add(Layer.of(nodes))
}

fn Sweeper.add(edit self, take layer: Layer) {
  @size += layer.nodes().size
  @layers.push(layer)
}

// One core's share of a layer.
type Part {
  menu: Menu = Menu.new(),
  recent: Recent = Recent.new(),

  // The frontiers that each kind of step reaches. The lists have spare room after their counts.
  words: [List<Frontier>; kind_count] = [[], [], [], []],
  counts: [Int; kind_count] = [0; kind_count],
}

fn Part.reached(self, kind: Int) -> [Frontier] { @words[kind][..@counts[kind]] }

// Leaves the nodes with provisional branches.
fn Part.cross(
  edit self,
  dot: Dot,
  lookahead: Lookahead,
  frontiers: [Frontier],
  edit nodes: [Branches],
) {
  @menu.forget()
  @recent.restart(dot, frontiers.size)
  @counts = [0; kind_count]
  for start in 0..frontiers.size by block_size {
    block = frontiers[start..min(start + block_size, frontiers.size)]
    @menu.sort(dot, block, before => allowed_steps(dot, before, :meet_clue, lookahead))
    var targets = [[dead_end; block_size]; 2]
    for kind in 0..kind_count {
      if @menu.step_count(kind) == 0 { continue }
      @words[kind].grow_to(@counts[kind] + @menu.step_count(kind), 0)
      @counts[kind] = take_steps(
        @menu,
        dot,
        block,
        kind,
        edit @recent,
        edit @words[kind],
        @counts[kind],
        edit targets[kind / 2],
      )
    }

    write_nodes(dot, block, targets, edit nodes[start..start + block.size])
  }
}

// Adds to the first `known` words, and returns how many there are then.
fn take_steps(
  menu: Menu,
  dot: Dot,
  block: [Frontier],
  kind: Int,
  edit recent: Recent,
  edit words: [Frontier],
  known: Int,
  edit targets: [Node; block_size],
) -> Int {
  var count = u32(known)
  menu.each_step(dot, block, kind, (i, _, after) => {
    position = recent.position(after, count)
    words[count] = after
    count += u32(position == count)
    targets[i] = provisional(position, kind)
  })

  count
}
