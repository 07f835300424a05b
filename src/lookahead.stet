// Rules out frontiers that the clues ahead won't let anyone finish. On a puzzle with many clues,
// that's nearly all of them.
//
// A loop divides the cells into those inside it and those outside. Each cell has a window of 3 by 3
// cells around it, with a set of the ways that those could be divided. Neighboring windows have to
// agree where they overlap, which removes more and more ways. A step is then refused if what it
// knows about the nearby cells isn't in their windows. Only ways that no solution has are removed,
// so the diagram's loops are the same with or without any of this.
import ./enclosure { is_enclosed, lines_divide_the_cells }
import ./frontier { Dot, Frontier, Step, is_inside, is_occupied, owes, shows_the_lines }
import ./grid { Grid }
import ./puzzle { Clue, Puzzle, optional_clue_bytes }
import ./rules { Lines, goes_onward, is_solution, line_size }
import ./short_loops
import ./sizes { word_bytes }
import ./way_sets {
  Way, Ways, all_ways, bit_of, fits, has_sides, has_way, make_agree, narrow, overlap, puts_inside,
  way_at, ways_bytes, where_side, with_sides,
}

part proofs/windows

// The windows are in the order of the sweep.
pub type Lookahead { grid: Grid, windows: List<Ways> }

// It has ruled out nothing that a solution does.
pub spec fn Lookahead.is_safe_for(self, puzzle: Puzzle) -> Bool {
  @grid == puzzle.grid
    and @windows.size == @grid.length() * @grid.width()
    and fit_every_solution(@windows, puzzle)
}

spec fn fit_every_solution(windows: [Ways], puzzle: Puzzle) -> Bool {
  opaque
  every lines: Lines {
    if is_solution(puzzle, lines.drawing) { fits(windows, puzzle.grid.width(), lines.drawing) }
  }
}

pub fn Lookahead.of(puzzle: Puzzle) -> Lookahead {
  if puzzle.clues.all(clue => clue is none) { return Lookahead.blind(puzzle.grid) }
  var lookahead = Lookahead.ignoring(puzzle, [])
  lookahead.remove_short_loops()
  lookahead
}

// The memory that it takes to make one. Each cell has a window, up to two copies of its clue, and
// its line and place in a queue that may be half empty.
pub fn Lookahead.bytes_for(puzzle: Puzzle) -> Int {
  line_and_place = 2 * word_bytes
  puzzle.clues.size * (ways_bytes + 2 * optional_clue_bytes + 2 * line_and_place)
}

// Allows every step.
pub fn Lookahead.blind(grid: Grid) -> Lookahead { Lookahead { grid, windows: [] } }

// Given a lookahead that ignores these cells, returns one for the loops that break the clue in one
// of them, and no other.
pub fn Lookahead.breaking(take self, puzzle: Puzzle, cells: [Int], broken: Int) -> Lookahead {
  @apply(puzzle, cells.filter(cell => cell != broken), are_met: true)
  @apply(puzzle, [broken], are_met: false)
  self
}

// This takes a while, and is only worth it before a large sweep.
pub fn Lookahead.remove_short_loops(edit self) {
  short_loops.remove_short_loops(edit @windows, @grid)
}

// Holds for loops that meet every clue but those in these cells, and all but one of those.
pub fn Lookahead.ignoring(puzzle: Puzzle, cells: [Int]) -> Lookahead {
  claim if cells.is_empty() { result.is_safe_for(puzzle) }

  (width, length) = (puzzle.grid.width(), puzzle.grid.length())

  // Four sides of a cell are a whole loop, which only touches five cells.
  may_be_one_cell = puzzle.clues.count(clue => (clue else 0) > 0) <= 5 + min(cells.size, 1)
  var clues = copy puzzle.clues, windows = List<Ways>(), pending = Deque<(Int, Int)>()
  for cell in cells {
    invariant if cells.is_empty() { clues == puzzle.clues }

    clues[cell] = none
  }

  for line in 0..length {
    invariant windows.size == line * width and way_sets.are_on_grid(pending.items(), width)
    invariant if cells.is_empty() { fit_every_solution(windows, puzzle) }

    for place in 0..width {
      invariant if cells.is_empty() { fit_every_solution(windows, puzzle) }

      clue = clues[puzzle.grid.cell_at(line, place)]
      ways = first_window(puzzle.grid, line, place, clue, may_be_one_cell)
      proof if cells.is_empty() {
        adding_a_window(puzzle, windows, line, place, may_be_one_cell, ways)
      }

      windows.push(ways)
      pending.push_back((line, place))
    }
  }

  make_agree(edit windows, width, pending)
  Lookahead { grid: puzzle.grid, windows }
}

// Returns the ways that meet a cell's clue, and have no cell inside that's off the grid.
inline fn first_window(
  grid: Grid,
  line: Size,
  place: Size,
  clue: Clue?,
  may_be_one_cell: Bool,
) -> Ways {
  claim every way in 0..512 {
    every sides in 0..=4 {
      is_met = (sides < 4 or may_be_one_cell) and sides == (clue else sides)
      if has_sides(way, line, place, sides) and is_met and stays_on_grid(grid, line, place, way) {
        has_way(result, way)
      }
    }
  }

  var ways = with_sides(line, place, sides => {
    (sides < 4 or may_be_one_cell) and sides == (clue else sides)
  })

  for across in -1..2 {
    if line == 0 { ways = where_side(ways, -1, place + across, false) }
    if line == grid.length() - 1 { ways = where_side(ways, line + 1, place + across, false) }

    if place == 0 { ways = where_side(ways, line + across, -1, false) }
    if place == grid.width() - 1 { ways = where_side(ways, line + across, place + 1, false) }
  }

  ways
}

// Narrows this to the loops that meet the clues in these cells, or else to those that break them.
fn Lookahead.apply(edit self, puzzle: Puzzle, cells: [Int], are_met: Bool) {
  var pending = Deque<(Int, Int)>()
  for cell in cells {
    (line, place) = @grid.line_and_place(cell)
    allowed = with_sides(line, place, sides => (puzzle.clues[cell] == sides) == are_met)
    if narrow(edit @windows[line * @grid.width() + place], allowed) {
      pending.push_back((line, place))
    }
  }

  make_agree(edit @windows, @grid.width(), pending)
}

// The ways that fit a step, in the windows of the cells on either side of its dot's onward edge.
data Fitting { behind: Ways, ahead: Ways }

inline fn Fitting.of(dot: Dot, before: Frontier, onward: Bool, after: Frontier) -> Fitting {
  claim every way in 0..512 {
    if agrees_on_both(way, dot, before, onward, after) {
      (has_way(result.behind, way) or not agrees_behind(way, dot, before, after))
        and (has_way(result.ahead, way) or not agrees_ahead(way, dot, before, after))
    }
  }

  (line, place) = (dot.line, dot.place)

  // A line between two cells puts them on different sides.
  (here, back) = (is_inside(after), is_inside(before))
  two_back = back != is_occupied(before, place - 1)
  above = here != (dot.has_end(before) != onward)
  above_next = above != is_occupied(before, place + 1)

  prove every way in 0..512 { has_way(all_ways, way) }
  var shared = where_side(where_side(all_ways, line, place, here), line, place - 1, back)
  shared = where_side(shared, line - 1, place, above)
  if dot.third_side_of is not none {
    shared = where_side(shared, line + 1, place - 1, back != owes(after, place - 1))
  }

  var behind = where_side(shared, line, place - 2, two_back)
  if dot.follows_debt {
    behind = where_side(behind, line + 1, place - 2, two_back != owes(after, place - 2))
  }

  var ahead = where_side(shared, line - 1, place + 1, above_next)
  if dot.precedes_debt {
    ahead = where_side(ahead, line, place + 1, above_next != owes(after, place + 1))
  }

  Fitting { behind, ahead }
}

// What a lookahead says of a step depends only on the nearby bits, so it can be reused with the
// step.
pub proof fn a_lookahead_is_local(
  lookahead: Lookahead,
  dot: Dot,
  a: Frontier,
  b: Frontier,
  onward: Bool,
  flips: u64,
) {
  require dot.nearby(a) == dot.nearby(b), lookahead.has_windows_for(dot)
  claim Fitting.of(dot, a, onward, a ^ flips) == Fitting.of(dot, b, onward, b ^ flips)
  claim lookahead.allows(dot, a, onward, a ^ flips) == lookahead.allows(dot, b, onward, b ^ flips)

  frontier.nearby_bits_agree(dot, a, b)
  frontier.flips_keep_them_alike(dot, a, b, flips)
  frontier.nearby_bits_agree(dot, a ^ flips, b ^ flips)
}

pub spec fn Lookahead.has_windows_for(self, dot: Dot) -> Bool {
  dot.is_in_last_line or dot.line * @grid.width() + dot.place < @windows.size + Int(dot.ends_line)
}

// Returns false if no solution takes this step.
pub simd fn Lookahead.allows(
  self,
  dot: Dot,
  before: Frontier,
  onward: Bool,
  after: Frontier,
) -> Bool {
  if dot.is_in_last_line or @windows.is_empty() { return true }
  fitting = Fitting.of(dot, before, onward, after)
  cell = dot.line * @grid.width() + dot.place
  (dot.place == 0 or overlap(@windows[cell - 1], fitting.behind))
    and (dot.ends_line or overlap(@windows[cell], fitting.ahead))
}

// The lookaheads for up to 64 variants of a puzzle, each of which breaks one clue. Far from that
// clue they're mostly the same, so each cell lists its different windows, with a bit for each
// variant that has it.
pub type Variants { width: Int, windows: List<List<(Ways, u64)>> }

pub fn Variants.of(puzzle: Puzzle, cells: [Int]) -> Variants {
  require 1 <= cells.size <= 64

  windows = List.filled(puzzle.clues.size, List<(Ways, u64)>())
  var variants = Variants { width: puzzle.grid.width(), windows }
  variants.add(puzzle, cells, 0, Lookahead.ignoring(puzzle, cells))
  variants
}

// The most memory that it takes to make them, if no two have a window in common. That's a lookahead
// for each, and a margin for those that `add` is still working on.
pub fn Variants.bytes_for(puzzle: Puzzle, cells: [Int]) -> Int {
  margin = 2
  (cells.size + margin) * Lookahead.bytes_for(puzzle)
}

// Adds the variants for these cells, from bit `first` on, given a lookahead that ignores them. Each
// half shares the work of applying the other half's clues.
fn Variants.add(edit self, puzzle: Puzzle, cells: [Int], first: Int, take lookahead: Lookahead) {
  if cells.size == 1 {
    lookahead.apply(puzzle, cells, are_met: false)
    lookahead.remove_short_loops()
    @record(lookahead.windows, u64(1) << first)
    return
  }

  half = cells.size / 2
  var early = copy lookahead
  early.apply(puzzle, cells[half..], are_met: true)
  @add(puzzle, cells[..half], first, early)
  lookahead.apply(puzzle, cells[..half], are_met: true)
  @add(puzzle, cells[half..], first + half, lookahead)
}

fn Variants.record(edit self, windows: [Ways], bit: u64) {
  for cell, ways in windows {
    edit known = @windows[cell]
    if known.find_where(entry => entry.0 == ways) is some(at) {
      known[at].1 |= bit
    } else {
      known.push((ways, bit))
    }
  }
}

// Returns the bits of the variants that may have a solution which takes this step.
pub simd fn Variants.allowing(
  self,
  dot: Dot,
  before: Frontier,
  onward: Bool,
  after: Frontier,
) -> u64 {
  var allowed = u64.max_value()
  if dot.is_in_last_line { return allowed }
  fitting = Fitting.of(dot, before, onward, after)
  cell = dot.line * @width + dot.place
  if dot.place > 0 { allowed &= overlapping(@windows[cell - 1], fitting.behind) }
  if not dot.ends_line and allowed != 0 { allowed &= overlapping(@windows[cell], fitting.ahead) }
  allowed
}

inline fn overlapping(windows: [(Ways, u64)], fitting: Ways) -> u64 {
  var found: u64 = 0
  for (ways, bits) in windows {
    found |= if overlap(ways, fitting) { bits } else { 0 }
  }

  found
}
