// Finds how much each clue matters, with one sweep for many clues.
//
// Taking a clue out lets in the loops that break it and no other. Such a loop reaches the clue
// without breaking any, takes one step that breaks it, and ends without breaking any. So their
// number is a sum over those steps, of the ways to reach the step times the ways to end after it.
// Those ways are the same for every clue, and only have to be counted once.
//
// Each frontier has a bit for each clue that a loop through it could be breaking, as far as that
// clue's own lookahead can tell. It's dropped when it has none left.
import big { Nat }
import ./capped { capped, too_large }
import ./counting
import ./crossing { Menu, Recent, Steps, block_size, moved, provisional, settle, write_nodes }
import ./diagram { Branches, Node, branches_bytes, dead_end, no_branches }
import ./frontier { Dot, Frontier, frontier_bytes, kind_count }
import ./lookahead { Variants }
import ./moves { Aim, steps_where }
import ./numbering { TooMany, max_number }
import ./puzzle { Clue, Puzzle }
import ./sharing { Allowance }
import ./sweep { sweep, sweep_within }
import ./turning

part proofs/weights

// How much a clue matters: the number of loops that there would be if it alone were removed.
pub data Weight { cell: Int, clue: Clue, loops_without: Nat }

// A larger batch shares more work, but its layers are too large for the cache.
const max_batch_size = 16
const min_batches = 4

// A puzzle's count, and the weight of each clue in reading order.
pub data Weighed { total: Nat, weights: List<Weight> }

pub fn weigh(puzzle: Puzzle) -> Weighed {
  if puzzle.clues.all(clue => clue is none) {
    return Weighed { total: counting.count(sweep(puzzle)), weights: [] }
  }

  (turn, total) = turning.easiest(puzzle)
  turned = turn.apply(puzzle)
  cells = turned.cells_with_clues().sorted_by(cell => puzzle.grid.line_and_place(cell))
  batch_count = max(cells.size.ceil_div(max_batch_size), min_batches)
  batches = cells.chunks(cells.size.ceil_div(batch_count)).list()
  counts = sharing
    .map(batches, (batch, allowance) => counts_without(turned, total, batch, allowance))
    .flatten()
  weights = List.filled_by(cells.size, i => Weight {
    cell: turn.source(puzzle.grid, cells[i]),
    clue: turned.clues[cells[i]] else panic("the cell has a clue"),
    loops_without: counts[i],
  })

  Weighed { total, weights: weights.sorted_by(weight => weight.cell) }
}

// The shared sweep counts in a word. If a clue's answer is too large for one, it gets a sweep of
// its own.
fn counts_without(puzzle: Puzzle, total: Nat, cells: [Int], allowance: Allowance) -> List<Nat> {
  breaking = if total.to_u64() is none {
    List.filled(cells.size, too_large)
  } else {
    count_breaking(puzzle, cells, allowance)
  }

  List.filled_by(cells.size, i => {
    if breaking[i] < too_large { return total.add(Nat.from_u64(breaking[i])) }
    count_within(puzzle.with_clue(cells[i], none), allowance)
  })
}

fn count_within(puzzle: Puzzle, allowance: Allowance) -> Nat {
  (loops, rest) = sweep_within(puzzle, allowance)
  rest.hold(counting.bytes_for(loops))
  counting.count(loops)
}

// A step that breaks a clue, and the number of ways to reach it.
data Break { target: Node, ways: u64 }

const break_bytes = 16

// The steps from one dot. `clue` is the position in the batch of the one that they can break.
type Stage { nodes: List<Branches>, clue: Int?, breaks: List<Break> }

const stage_bytes = 64

fn Stage.bytes(self) -> Int {
  stage_bytes + @nodes.size * branches_bytes + @breaks.size * break_bytes
}

// What a batch's sweep keeps as it goes.
type Trail {
  reached: Reached = Reached {},
  next: Reached = Reached {},
  stages: List<Stage> = [],
  bytes_in_stages: Int = 0,
  widest: Int = 0,  // the most frontiers that any layer has had
}

fn Trail.new() -> Trail {
  var trail = Trail {}
  trail.reached.words[0].push(frontier.start)
  trail.reached.loads[0].push(Load { clues: u64.max_value(), ways: 1 })
  trail
}

// Moves on to the next layer. The stages before the first clue aren't needed.
fn Trail.advance(edit self, take stage: Stage) {
  swap(edit @reached, edit @next)
  @widest = max(@widest, @reached.size())
  if @stages.is_empty() and stage.clue is none { return }
  @bytes_in_stages += stage.bytes()
  @stages.push(stage)
}

fn Trail.bytes(self) -> Int {
  @bytes_in_stages + @widest * (bytes_per_frontier + margin_per_frontier)
}

// Two layers are held at once, and each has a word and a load for every frontier.
const bytes_per_frontier = 2 * (frontier_bytes + load_bytes)

// Their lists stay as large as they have ever been, which isn't at the same dot for all of them.
const margin_per_frontier = 32

// Returns the number of loops that break just that clue, for each of these cells in sweep order.
fn count_breaking(puzzle: Puzzle, cells: [Int], allowance: Allowance) -> List<u64> {
  rest = allowance.set_aside(Variants.bytes_for(puzzle, cells))
  var weigher = Weigher { variants: Variants.of(puzzle, cells) }, trail = Trail.new(), passed = 0
  for line in 0..=puzzle.grid.length() {
    for place in 0..puzzle.grid.dots_per_line() {
      is_at_clue =
        passed < cells.size and puzzle.grid.line_and_place(cells[passed]) == (line, place - 1)
      clue = if is_at_clue { passed } else { none }
      stage = weigher.cross(Dot.of(puzzle, line, place), clue, trail.reached, edit trail.next)
      trail.advance(stage)
      passed += Int(is_at_clue)
      rest.hold(trail.bytes())
    }
  }

  var last: List<u64> = [0]
  for word in trail.reached.words.flatten() { last.push(u64(word == frontier.closed)) }
  var found = List.filled(cells.size, u64(0))
  for at, loops in add_up(trail.stages, last) {
    if trail.stages[at].clue is some(clue) { found[clue] = loops }
  }

  found
}

// The ways to end from a node of one stage. `last` has them for the nodes after the last stage.
spec fn ways_to_end(stages: [Stage], last: [u64], at: Int, node: Int) -> Int {
  decreases stages.size - at
  claim result >= 0

  stage = stages.get(at) else return last.get(node) else 0
  branches = stage.nodes.get(node) else return 0
  ways_to_end(stages, last, at + 1, branches.skip())
    + ways_to_end(stages, last, at + 1, branches.draw)
}

spec fn loops_breaking(stages: [Stage], last: [u64], at: Int) -> Int {
  opaque
  stage = stages.get(at) else return 0
  stage.breaks.sum(step => step.ways * ways_to_end(stages, last, at + 1, step.target))
}

// Returns the number of loops that break a clue at each stage.
fn add_up(stages: [Stage], last: [u64]) -> List<u64> {
  claim result.size == stages.size
  claim every at, loops in result { loops == capped(loops_breaking(stages, last, at)) }

  var endings = copy last, earlier = List<u64>(), found = List.filled(stages.size, u64(0))
  for at, stage in reverse stages {
    // Capping every sum on the way comes to the same as capping the exact one.
    invariant are_endings(endings, stages, last, at)

    found[at] = loops_through(stage.breaks, endings)
    proof capping_the_endings(stages, last, at, endings)
    earlier.grow_to(stage.nodes.size, 0)
    earlier.truncate(stage.nodes.size)
    add_endings(stage.nodes, endings, edit earlier)
    swap(edit endings, edit earlier)
  }

  found
}

fn add_endings(nodes: [Branches], later: [u64], edit sums: [u64]) {
  require sums.size == nodes.size
  claim every node, branches in nodes { is_sum_for(branches, later, sums[node]) }

  for node, branches in nodes {
    sums[node] = later[branches.skip()].saturating_add(later[branches.draw])
  }
}

fn loops_through(breaks: [Break], endings: [u64]) -> u64 {
  claim every step in breaks { step.target < endings.size }
  claim result == capped(breaks.sum(step => loops_by(step, endings)))

  var loops: u64 = 0
  for i, step in breaks {
    invariant loops == capped(breaks[..i].sum(done => loops_by(done, endings)))

    loops = loops.saturating_add(step.ways.saturating_mul(endings[step.target]))
  }

  loops
}

// The clues that a frontier may be breaking, and the ways to reach it that have broken none.
data Load { clues: u64, ways: u64 }

const load_bytes = 16

// A layer's frontiers, by the kind of step that led to them.
type Reached {
  words: [List<Frontier>; kind_count] = [[], [], [], []],
  loads: [List<Load>; kind_count] = [[], [], [], []],
}

fn Reached.size(self) -> Int { @words.sum(words => words.size) }

// The clues that one step leaves possible, and whether it breaks one.
data Effect { clues: u64, is_break: Bool }

type Weigher {
  variants: Variants,
  menu: Menu = Menu.new(),
  effects: List<[Effect; kind_count]> = [],  // for each of the menu's choices
  recent: Recent = Recent.new(),
  breaks: [List<Break>; 2] = [[], []],  // those that skip the onward edge, and those that draw it
}

fn Weigher.cross(edit self, dot: Dot, clue: Int?, reached: Reached, edit next: Reached) -> Stage {
  if kind_count * reached.size() > max_number { fail TooMany {} }
  @menu.forget()
  @effects.clear()
  @recent.restart(dot, reached.size())
  for edit words in next.words { words.clear() }
  for edit loads in next.loads { loads.clear() }
  var nodes = List.filled(reached.size() + 1, no_branches), first = 1
  for list, words in reached.words {
    for start in 0..words.size by block_size {
      block = words[start..min(start + block_size, words.size)]
      @menu.sort(dot, block, before => choose(@variants, dot, clue, before, edit @effects))
      var targets = [[dead_end; block_size]; 2]
      for kind in 0..kind_count {
        loads = reached.loads[list][start..start + block.size]
        @menu.retain(kind, (i, choice) => loads[i].clues & @effects[choice][kind].clues != 0)
        if @menu.step_count(kind) == 0 { continue }
        if clue is none {
          @take_steps(dot, block, loads, kind, false, edit next, edit targets[kind / 2])
        } else {
          @take_steps(dot, block, loads, kind, true, edit next, edit targets[kind / 2])
        }
      }

      write_nodes(dot, block, targets, edit nodes[first..first + block.size])
      first += block.size
    }
  }

  var starts = [0; kind_count], breaks = List<Break>()
  for kind in 1..kind_count { starts[kind] = starts[kind - 1] + next.words[kind - 1].size }
  settle(edit nodes, starts, 1)
  for onward, edit pending in @breaks {
    (even, odd) = (u32(starts[2 * onward]), u32(starts[2 * onward + 1]))
    for step in pending {
      breaks.push(Break { ..step, target: moved(step.target, even, odd) })
    }

    pending.clear()
  }

  Stage { nodes, clue, breaks }
}

inline fn Weigher.take_steps(
  edit self,
  dot: Dot,
  block: [Frontier],
  loads: [Load],
  kind: Int,
  may_break: Bool,
  edit next: Reached,
  edit targets: [Node; block_size],
) {
  // Each frontier gains the ways of just those that now have a branch to it.
  claim every position, load in next.loads[kind] {
    has_gained((old next.loads)[kind], position, load, loads, kind, old targets, targets)
  }

  var count = u32(next.words[kind].size)
  next.words[kind].grow_by(@menu.step_count(kind), 0)
  next.loads[kind].grow_by(@menu.step_count(kind), Load { clues: 0, ways: 0 })
  edit words = next.words[kind][..]
  edit next_loads = next.loads[kind][..words.size]
  @menu.each_step(dot, block, kind, (i, choice, after) => {
    invariant every at, load in next_loads {
      has_gained((old next.loads)[kind], at, load, loads, kind, old targets, targets)
    }

    effect = @effects[choice][kind]
    position = @recent.position(after, count)
    words[count] = after
    count += u32(position == count)
    edit load = next_loads[position]
    load.clues |= loads[i].clues & effect.clues
    if may_break and effect.is_break {
      @breaks[kind / 2].push(Break { target: provisional(position, kind), ways: loads[i].ways })
    } else {
      load.ways = load.ways.saturating_add(loads[i].ways)
      add_branch(edit targets, i, provisional(position, kind))
    }
  })

  next.words[kind].truncate(count)
  next.loads[kind].truncate(count)
}

inline fn add_branch(edit targets: [Node; block_size], i: Int, target: Node) {
  require targets[i] == dead_end
  claim every loads: List<Load> {
    every node: Int {
      if node != dead_end and i < loads.size {
        ways_into(node, targets, loads)
          == ways_into(node, old targets, loads) + if node == target { loads[i].ways } else { 0 }
      }
    }
  } by {
    adding_a_branch(node, old targets, targets, loads, i)
  }

  targets[i] = target
}

// Returns the steps that some variant allows, and adds their effects to the list.
fn choose(
  variants: Variants,
  dot: Dot,
  clue: Int?,
  before: Frontier,
  edit effects: List<[Effect; kind_count]>,
) -> Steps {
  var found = [Effect { clues: 0, is_break: false }; kind_count]
  own_bit = if clue is some(position) { u64(1) << position } else { 0 }
  aim: Aim = if clue is none { :meet_clue } else { :either }
  steps = steps_where(dot, before, aim, move => {
    clues = variants.allowing(dot, before, move.onward, move.after)
      & if move.is_break { own_bit } else { ~own_bit }
    if clues != 0 { found[move.kind] = Effect { clues, is_break: move.is_break } }
    clues != 0
  })

  effects.push(found)
  steps
}
