// Rules out frontiers that the clues ahead won't let anyone finish. On a puzzle with many clues,
// that's nearly all of them.
//
// A loop divides the cells into those inside it and those outside. Each cell has a window of 3 by 3
// cells around it, with a set of the ways that those could be divided. Neighboring windows have to
// agree where they overlap, which removes more and more ways. A step is then refused if what it
// knows about the nearby cells isn't in their windows. Only ways that no solution has are removed,
// so the diagram's loops are the same with or without any of this.
import ./frontier { Dot, Frontier, is_inside, is_occupied, owes }
import ./grid { Grid }
import ./puzzle { Puzzle }

// A set of the 512 ways to divide a window. A way has a bit for each cell, which is set if it's
// inside. That bit is chosen by the cell's line and place modulo 3, and not by where it is in the
// window, so windows that overlap use the same bits for the cells that they share.
type Ways = [u64; 8]

const no_ways: Ways = [0; 8]

// For a line and a place from -3 on.
inline fn bit_of(line: Int, place: Int) -> Int { 3 * modulo_3(line) + modulo_3(place) }

inline fn modulo_3(n: Int) -> Int { Int(u64(n + 3) % 3) }

fn ways_where(test: fn(Int) -> Bool) -> Ways {
  var ways = no_ways
  for way in 0..512 {
    if test(way) { ways[way / 64] |= u64(1) << (way % 64) }
  }

  ways
}

// `by_side[2 * bit + 1]` has the ways in which a cell is inside, and `by_side[2 * bit]` the others.
const by_side: List<Ways> =
  List.filled_by(18, i => ways_where(way => (way >> (i / 2)) & 1 == i % 2))

// `by_sides_drawn[5 * bit + n]` has the ways in which the middle cell has n sides drawn.
const by_sides_drawn: List<Ways> = List.filled_by(45, i => {
  ways_where(way => sides_drawn(way, i / 15, i / 5 % 3) == i % 5)
})

// Returns none if four lines would meet at one of the cell's corners.
fn sides_drawn(way: Int, line: Int, place: Int) -> Int? {
  middle = (way >> bit_of(line, place)) & 1
  var sides = 0
  for step in [-1, 1] {
    ahead = ((way >> bit_of(line + step, place)) & 1) ^ middle
    sides += ahead + (((way >> bit_of(line, place + step)) & 1) ^ middle)
    for turn in [-1, 1] {
      beside = ((way >> bit_of(line, place + turn)) & 1) ^ middle
      corner = ((way >> bit_of(line + step, place + turn)) & 1) ^ middle
      if ahead == 1 and beside == 1 and corner == 0 { return none }
    }
  }

  sides
}

// The windows are in the order of the sweep.
pub type Lookahead { grid: Grid, windows: List<Ways> }

pub fn Lookahead.of(puzzle: Puzzle) -> Lookahead {
  if puzzle.clues.all(clue => clue is none) { return Lookahead.blind(puzzle.grid) }
  Lookahead.ignoring(puzzle, [])
}

// Allows every step.
pub fn Lookahead.blind(grid: Grid) -> Lookahead { Lookahead { grid, windows: [] } }

// Holds for the loops that break the clue in a cell, and no other.
pub fn Lookahead.breaking(puzzle: Puzzle, cell: Int) -> Lookahead {
  var lookahead = Lookahead.ignoring(puzzle, [cell])
  lookahead.apply(puzzle, [cell], are_met: false)
  lookahead
}

// Holds for loops that meet every clue but those in these cells, and all but one of those.
fn Lookahead.ignoring(puzzle: Puzzle, cells: [Int]) -> Lookahead {
  (width, length) = (puzzle.grid.width(), puzzle.grid.length())

  // Four sides of a cell are a whole loop, which only touches five cells.
  may_be_one_cell = puzzle.clues.count(clue => (clue else 0) > 0) <= 5 + min(cells.size, 1)
  var clues = copy puzzle.clues, windows = List<Ways>(), pending = Deque<(Int, Int)>()
  for cell in cells { clues[cell] = none }
  for line in 0..length {
    for place in 0..width {
      clue = clues[puzzle.grid.cell_at(line, place)]
      var ways = with_sides(line, place, sides => {
        (sides < 4 or may_be_one_cell) and sides == (clue else sides)
      })

      for across in -1..=1 {
        if line == 0 { ways = where_side(ways, -1, place + across, false) }
        if line == length - 1 { ways = where_side(ways, length, place + across, false) }
        if place == 0 { ways = where_side(ways, line + across, -1, false) }
        if place == width - 1 { ways = where_side(ways, line + across, width, false) }
      }

      windows.push(ways)
      pending.push_back((line, place))
    }
  }

  make_agree(edit windows, width, pending)
  Lookahead { grid: puzzle.grid, windows }
}

// Returns the ways in which a cell has a number of sides drawn that passes a test.
inline fn with_sides(line: Int, place: Int, test: fn(Int) -> Bool) -> Ways {
  var ways = no_ways
  for sides in 0..=4 {
    if not test(sides) { continue }
    for k in 0..8 {
      ways[k] |= by_sides_drawn[5 * bit_of(line, place) + sides][k]
    }
  }

  ways
}

// Narrows this to the loops that meet the clues in these cells, or else to those that break them.
fn Lookahead.apply(edit self, puzzle: Puzzle, cells: [Int], are_met: Bool) {
  var pending = Deque<(Int, Int)>()
  for cell in cells {
    (line, place) = @grid.line_and_place(cell)
    allowed = with_sides(line, place, sides => (puzzle.clues[cell] == sides) == are_met)
    if narrow(edit @windows[line * @grid.width() + place], allowed) {
      pending.push_back((line, place))
    }
  }

  make_agree(edit @windows, @grid.width(), pending)
}

// Removes each way that a neighboring window has no match for, until there are none. `pending` has
// the line and place of each window that has changed.
simd fn make_agree(edit windows: [Ways], width: Int, take pending: Deque<(Int, Int)>) {
  length = windows.size / width
  var is_pending = List.filled(windows.size, false)
  for (line, place) in pending { is_pending[line * width + place] = true }
  while pending.pop_front() is some((line, place)) {
    is_pending[line * width + place] = false
    ways = windows[line * width + place]
    for step in [-1, 1] {
      if 0 <= line + step < length {
        at = (line + step) * width + place
        allowed = without_line(ways, modulo_3(line - step))
        if narrow(edit windows[at], allowed) and not replace(edit is_pending[at], true) {
          pending.push_back((line + step, place))
        }
      }

      if 0 <= place + step < width {
        at = line * width + place + step
        allowed = without_place(ways, modulo_3(place - step))
        if narrow(edit windows[at], allowed) and not replace(edit is_pending[at], true) {
          pending.push_back((line, place + step))
        }
      }
    }
  }
}

// Returns whether any ways were removed.
inline fn narrow(edit ways: Ways, allowed: Ways) -> Bool {
  var removed: u64 = 0
  for k in 0..8 { removed |= ways[k] & ~allowed[k] }
  for k in 0..8 { ways[k] &= allowed[k] }
  removed != 0
}

// Returns the ways that match one of these, apart from the three cells in one line.
inline fn without_line(ways: Ways, line: Int) -> Ways {
  match line {
    0 => without_cell(without_cell(without_cell(ways, 0), 1), 2)
    1 => without_cell(without_cell(without_cell(ways, 3), 4), 5)
    else => without_cell(without_cell(without_cell(ways, 6), 7), 8)
  }
}

inline fn without_place(ways: Ways, place: Int) -> Ways {
  match place {
    0 => without_cell(without_cell(without_cell(ways, 0), 3), 6)
    1 => without_cell(without_cell(without_cell(ways, 1), 4), 7)
    else => without_cell(without_cell(without_cell(ways, 2), 5), 8)
  }
}

// A way's low six bits choose a bit of a word, and the other three choose the word.
inline fn without_cell(ways: Ways, bit: Int) -> Ways {
  var either = no_ways
  if bit >= 6 {
    for k in 0..8 { either[k] = ways[k] | ways[k ^ (1 << (bit - 6))] }
  } else {
    for k in 0..8 {
      outside = (ways[k] | (ways[k] >> (1 << bit))) & by_side[2 * bit][0]
      either[k] = outside | (outside <<% (1 << bit))
    }
  }

  either
}

inline fn where_side(ways: Ways, line: Int, place: Int, inside: Bool) -> Ways {
  var kept = no_ways
  for k in 0..8 {
    kept[k] = ways[k] & by_side[2 * bit_of(line, place) + Int(inside)][k]
  }

  kept
}

inline fn overlap(a: Ways, b: Ways) -> Bool {
  var common: u64 = 0
  for k in 0..8 { common |= a[k] & b[k] }
  common != 0
}

// The ways that fit a step, in the windows of the cells on either side of its dot's onward edge.
data Fitting { behind: Ways, ahead: Ways }

// Only reads the bits that are in `Dot.nearby`.
inline fn Fitting.of(dot: Dot, before: Frontier, onward: Bool, after: Frontier) -> Fitting {
  (line, place) = (dot.line, dot.place)

  // A line between two cells puts them on different sides.
  (here, back) = (is_inside(after), is_inside(before))
  two_back = back != is_occupied(before, place - 1)
  above = here != (dot.has_end(before) != onward)
  above_next = above != is_occupied(before, place + 1)

  var shared = where_side(by_side[2 * bit_of(line, place) + Int(here)], line, place - 1, back)
  shared = where_side(shared, line - 1, place, above)
  if dot.third_side_of is not none {
    shared = where_side(shared, line + 1, place - 1, back != owes(after, place - 1))
  }

  var behind = where_side(shared, line, place - 2, two_back)
  if dot.follows_debt {
    behind = where_side(behind, line + 1, place - 2, two_back != owes(after, place - 2))
  }

  var ahead = where_side(shared, line - 1, place + 1, above_next)
  if dot.precedes_debt {
    ahead = where_side(ahead, line, place + 1, above_next != owes(after, place + 1))
  }

  Fitting { behind, ahead }
}

// Returns false if no solution takes this step.
pub simd fn Lookahead.allows(
  self,
  dot: Dot,
  before: Frontier,
  onward: Bool,
  after: Frontier,
) -> Bool {
  if dot.is_in_last_line or @windows.is_empty() { return true }
  fitting = Fitting.of(dot, before, onward, after)
  cell = dot.line * @grid.width() + dot.place
  (dot.place == 0 or overlap(@windows[cell - 1], fitting.behind))
    and (dot.ends_line or overlap(@windows[cell], fitting.ahead))
}

// The lookaheads for up to 64 variants of a puzzle, each of which breaks one clue. Far from that
// clue they're mostly the same, so each cell lists its different windows, with a bit for each
// variant that has it.
pub type Variants { width: Int, windows: List<List<(Ways, u64)>> }

pub fn Variants.of(puzzle: Puzzle, cells: [Int]) -> Variants {
  require 1 <= cells.size <= 64

  windows = List.filled(puzzle.clues.size, List<(Ways, u64)>())
  var variants = Variants { width: puzzle.grid.width(), windows }
  variants.add(puzzle, cells, 0, Lookahead.ignoring(puzzle, cells))
  variants
}

// Adds the variants for these cells, from bit `first` on, given a lookahead that ignores them. Each
// half shares the work of applying the other half's clues.
fn Variants.add(edit self, puzzle: Puzzle, cells: [Int], first: Int, take lookahead: Lookahead) {
  if cells.size == 1 {
    lookahead.apply(puzzle, cells, are_met: false)
    @record(lookahead.windows, u64(1) << first)
    return
  }

  half = cells.size / 2
  var early = copy lookahead
  early.apply(puzzle, cells[half..], are_met: true)
  @add(puzzle, cells[..half], first, early)
  lookahead.apply(puzzle, cells[..half], are_met: true)
  @add(puzzle, cells[half..], first + half, lookahead)
}

fn Variants.record(edit self, windows: [Ways], bit: u64) {
  for cell, ways in windows {
    edit known = @windows[cell]
    if known.find_where(entry => entry.0 == ways) is some(at) {
      known[at].1 |= bit
    } else {
      known.push((ways, bit))
    }
  }
}

// Returns the bits of the variants that may have a solution which takes this step.
pub simd fn Variants.allowing(
  self,
  dot: Dot,
  before: Frontier,
  onward: Bool,
  after: Frontier,
) -> u64 {
  var allowed = u64.max_value()
  if dot.is_in_last_line { return allowed }
  fitting = Fitting.of(dot, before, onward, after)
  cell = dot.line * @width + dot.place
  if dot.place > 0 { allowed &= overlapping(@windows[cell - 1], fitting.behind) }
  if not dot.ends_line and allowed != 0 { allowed &= overlapping(@windows[cell], fitting.ahead) }
  allowed
}

inline fn overlapping(windows: [(Ways, u64)], fitting: Ways) -> u64 {
  var found: u64 = 0
  for (ways, bits) in windows {
    found |= if overlap(ways, fitting) { bits } else { 0 }
  }

  found
}
